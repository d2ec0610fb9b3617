// Writes small scenarios from all that the format allows, where `generate` keeps to realistic ones.
// Times are multiples of one tick and are often zero, so that many things happen at the same
// moment.
import random { Rng }

type Writer {
  rng: Rng,
  tick_ms: Int,
  nodes: List<Text>,
  parameter_counts: List<Int>,
  heartbeat: Int = 0,
}

// The text can be given to the `run` command, to look into a failure.
pub fn odd_scenario(seed: Int, has_failover: Bool = false) -> Text {
  var rng = random.new(seed)
  tick_ms = [1, 3, 10][rng.below(3)]
  nodes = List.filled_by(rng.between(1, 5), index => "n{index}")
  parameter_counts = List.filled_by(rng.between(2, 5), _ => rng.below(4))

  var writer = Writer { rng, tick_ms, nodes, parameter_counts }
  var text = "nodes {nodes.join(" ")}\nseed {seed}\n{writer.settings()}"
  for level in 0..parameter_counts.size { text.add(writer.work(level)) }
  for _ in 0..writer.rng.between(1, 4) { text.add(writer.job()) }
  text.add(writer.faults())
  if has_failover { text + writer.failover() } else { text }
}

// Turns about half of a written scenario's calls into tries.
pub fn with_tries(text: Str, seed: Int) -> Text {
  var rng = random.new(seed), changed = ""
  for line in text.lines() {
    keyword = if rng.chance(0.5) { "try" } else { "call" }
    changed.add("{line.replace("  call ", "  {keyword} ")}\n")
  }

  changed
}

fn Writer.pick<T: Copy>(edit self, choices: [T]) -> T { choices[@rng.below(choices.size)] }

fn Writer.time(self, ticks: Int) -> Text { "{ticks * @tick_ms}ms" }

fn Writer.some_nodes(edit self) -> Text {
  count = @rng.between(1, @nodes.size)
  @rng.sample(@nodes, count).join(" ")
}

// The lease may be too short for the latency, and the grace period may outlast every deadline.
fn Writer.settings(edit self) -> Text {
  @heartbeat = @rng.between(2, 6)
  lease = @heartbeat + @pick([1, 3, 10, 15, 40, 40])
  grace = @pick([0, 1, 10, 20, 40, 40, 1000])
  min_latency = @pick([0, 0, 1, 2])
  max_latency = min_latency + @pick([0, 0, 0, 1, 3, 12])
  """
    heartbeat {@time(@heartbeat)}
    lease {@time(lease)}
    grace {@time(grace)}
    latency {@time(min_latency)} to {@time(max_latency)}
    loss {@pick([0, 0, 0, 5, 20, 20, 50])}%
    duplicates {@pick([0, 0, 30, 100])}%

    """
}

// It may be too short for the lease or the latency.
fn Writer.failover(edit self) -> Text {
  ticks = @heartbeat + @pick([1, 3, 5, 10, 15, 40])
  "failover {@time(ticks)}\n"
}

// Each kind of work only calls those after it.
fn Writer.work(edit self, level: Int) -> Text {
  parameters = List.filled_by(@parameter_counts[level], index => "$p{index}")
  var text = "work w{level} {parameters.join(" ")} on {@some_nodes()}\n"
  for _ in 0..@pick([0, 1, 2, 2, 3, 3, 4, 4, 5]) {
    kind = @rng.below(7)
    if kind == 0 {
      text.add("  wait\n")
    } else if kind <= 2 or level == @parameter_counts.size - 1 {
      text.add("  compute {@time(@pick([0, 1, 2, 5, 10, 30, 30]))}\n")
    } else {
      callee = min(level + @pick([1, 1, 1, 2]), @parameter_counts.size - 1)
      timeout = if @rng.chance(0.4) {
        " within {@time(@pick([0, 5, 20, 40, 60, 60, 80, 80, 100, 500]))}"
      } else {
        ""
      }

      text.add("  call {@task(callee, parameters + ["a", "b", "$now"])}{timeout}\n")
    }
  }

  text
}

// There are few words, so that different callers often want identical work.
fn Writer.task(edit self, level: Int, words: [Text]) -> Text {
  arguments = List.filled_by(@parameter_counts[level], _ => @pick(words))
  "w{level} {arguments.join(" ")}"
}

fn Writer.job(edit self) -> Text {
  start = @time(@pick([0, 0, 5, 10, 30]))
  node = @nodes[@rng.below(@nodes.size)]
  task = @task(@pick([0, 0, 1]), ["a", "b"])
  "at {start} job {node} {task} within {@time(@pick([0, 20, 60, 100, 150, 200, 200]))}\n"
}

// Nothing is put right at the end, so a node may stay down and splits may pile up and never heal.
fn Writer.faults(edit self) -> Text {
  var text = "", ticks = @rng.below(30), down = List<Text>()
  for _ in 0..@rng.below(14) {
    ticks += @pick([0, 1, 1, 2, 5, 15])
    at = "at {@time(ticks)}"
    node = @nodes[@rng.below(@nodes.size)]
    if not down.is_empty() and @rng.chance(0.75) {
      text.add("{at} restart {down.remove(@rng.below(down.size))}\n")
    } else if not down.has(node) and @rng.chance(0.65) {
      down.push(node)
      text.add("{at} crash {node}\n")
    } else if @rng.chance(0.5) {
      text.add("{at} split {@some_nodes()}\n")
    } else {
      text.add("{at} heal\n")
    }
  }

  text
}
