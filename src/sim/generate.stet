// Writes a random scenario as text, so that it can be read, edited and run again.
import cli
import random { Rng }

// With more jobs or faults, the last could come after a year, which a scenario can't express.
const max_count = 50_000_000

pub type NodeCount = Int where 2 <= it <= max_count, "has to be from 2 to 50,000,000"
pub type Count = Int where 0 <= it <= max_count, "has to be from 0 to 50,000,000"

pub data Shape {
  seed: Int = 1,         // the same seed gives the same scenario
  nodes: NodeCount = 5,  // how many nodes
  jobs: Count = 8,       // how many jobs
  faults: Count = 4,     // how many crashes and splits
}

Shape is cli.Cli

// Each kind of work only calls those after it.
const works: List<Text> = ["report", "invoice", "search", "price", "scan", "fetch"]
const keys: List<Text> = ["acme", "birch", "cobalt", "delta"]
const ms_between_jobs = 100

pub fn generate(shape: Shape) -> Text {
  var rng = random.new(shape.seed)
  nodes = List.filled_by(shape.nodes, index => "n{index + 1}")
  span_ms = (shape.jobs + 1) * ms_between_jobs

  var text =
    "nodes {nodes.join(" ")}\nseed {shape.seed}\nlatency 1ms to 8ms\nloss 2%\nduplicates 2%\n\n"
  for level in 0..works.size { text.add(work_block(level, nodes, edit rng)) }
  for index in 0..shape.jobs { text.add(job_line(index * ms_between_jobs, nodes, edit rng)) }
  text + fault_lines(shape.faults, span_ms, nodes, edit rng)
}

fn pick(choices: [Text], edit rng: Rng) -> Text { choices[rng.below(choices.size)] }

fn work_block(level: Int, nodes: [Text], edit rng: Rng) -> Text {
  var text = "work {works[level]} $key on {rng.sample(nodes, 2).join(" ")}\n"
  text.add("  compute {rng.between(10, 40 * (level + 1))}ms\n")
  callees = works[level + 1..]
  call_count = if callees.is_empty() { 0 } else { rng.between(1, 2) }
  for _ in 0..call_count {
    argument = if rng.chance(0.15) { "$now" } else { "$key" }
    timeout = if rng.chance(0.25) { " within {rng.between(600, 1500)}ms" } else { "" }
    text.add("  call {pick(callees, edit rng)} {argument}{timeout}\n")
    if rng.chance(0.25) { text.add("  wait\n  compute {rng.between(5, 40)}ms\n") }
  }

  text + "\n"
}

fn job_line(time_ms: Int, nodes: [Text], edit rng: Rng) -> Text {
  node = pick(nodes, edit rng)
  work = pick(works[..3], edit rng)
  key = pick(keys, edit rng)
  "at {time_ms}ms job {node} {work} {key} within {rng.between(2, 4)}s\n"
}

// The faults are spread evenly over the span. Each waits for the last of its kind to be over.
fn fault_lines(count: Int, span_ms: Int, nodes: [Text], edit rng: Rng) -> Text {
  var text = "", restart_times = Map<Text, Int>(), heal_time = 0
  for index in 0..count {
    due = (index + 1) * span_ms / (count + 1)
    length = rng.between(10, 500)
    if rng.chance(0.7) {
      node = pick(nodes, edit rng)
      start = max(due, restart_times.get(node) else 0)
      restart_times[node] = start + length
      text.add("at {start}ms crash {node}\nat {start + length}ms restart {node}\n")
    } else {
      group_size = rng.between(1, nodes.size / 2)
      start = max(due, heal_time)
      heal_time = start + length
      text.add(
        "at {start}ms split {rng.sample(nodes, group_size).join(" ")}\nat {heal_time}ms heal\n"
      )
    }
  }

  text
}
