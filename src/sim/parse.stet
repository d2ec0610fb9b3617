// Reads a scenario file. README.md describes the format.
import /src/node/context { Timing }
import /src/node/protocol { NodeName, Task, Time }
import ./line { Line, split_lines }
import ./network { Conditions }
import ./parse_work { Block, Signatures, check_call, read_node, split_timeout }
import ./scenario { Action, Scenario, Submission }

// The lines are sorted by kind first, so that a name can be used above the line that defines it.
data Sections {
  nodes: List<Line> = [],
  settings: List<Line> = [],
  blocks: List<Block> = [],
  actions: List<Line> = [],
}

pub fn parse(text: Str) -> Scenario {
  sections = sort_lines(text)
  nodes = read_nodes(sections.nodes)
  signatures = parse_work.read_signatures(sections.blocks, nodes)
  var scenario = Scenario {
    nodes: nodes.keys(),
    catalog: parse_work.read_catalog(sections.blocks, signatures),
    actions: read_actions(sections.actions, nodes, signatures),
  }

  apply_settings(edit scenario, sections.settings)
  scenario
}

fn sort_lines(text: Str) -> Sections {
  var sections = Sections {}, is_in_block = false
  for line in split_lines(text) {
    keyword = line.words[0]
    match keyword {
      "compute" | "call" | "try" | "wait" => {
        if not is_in_block {
          fail line.mistake("`{keyword}` has to be below a `work` line")
        }

        sections.blocks[sections.blocks.size - 1].steps.push(line)
        continue
      }
      "work" => sections.blocks.push(Block { head: line, steps: [] })
      "nodes" => sections.nodes.push(line)
      "at" => sections.actions.push(line)
      else => sections.settings.push(line)
    }

    is_in_block = keyword == "work"
  }

  sections
}

fn read_nodes(lines: [Line]) -> Set<NodeName> {
  var nodes = Set<NodeName>()
  for line in lines {
    for word in line.words[1..] {
      if not nodes.add(line.name(word)) { fail line.mistake("the node `{word}` is already listed") }
    }
  }

  nodes
}

fn apply_settings(edit scenario: Scenario, lines: [Line]) {
  var heartbeat = scenario.timing.heartbeat, lease = scenario.timing.lease, seen = Set<Text>()
  var failover: (Line, Duration)? = none
  for line in lines {
    if not seen.add(line.words[0]) { fail line.mistake("`{line.words[0]}` is already set") }
    match line.words {
      ["heartbeat", word] => heartbeat = line.duration(word)
      ["lease", word] => lease = line.duration(word)
      ["grace", word] => scenario.timing.grace = line.duration(word)
      ["failover", word] => failover = (line, line.duration(word))
      ["latency", word] => set_latency(edit scenario.conditions, line, word, word)
      ["latency", low, "to", high] => set_latency(edit scenario.conditions, line, low, high)
      ["loss", word] => scenario.conditions.loss = line.percent(word)
      ["duplicates", word] => scenario.conditions.duplicates = line.percent(word)
      ["seed", word] =>
        scenario.seed = word.to_int() else fail line.mistake("`{word}` isn't a whole number")
      else => fail line.mistake("can't understand `{line.words.join(" ")}`")
    }
  }

  if lines.last_where(each => each.words[0] is "heartbeat" | "lease") is some(line) {
    set_heartbeat(edit scenario.timing, line, heartbeat, lease)
  }

  (line, time) = failover else return
  if scenario.timing.failover_refusal(time) is some(refusal) { fail line.mistake(refusal) }
  scenario.timing.failover = time
}

fn set_heartbeat(edit timing: Timing, line: Line, heartbeat: Duration, lease: Duration) {
  if not (0s < heartbeat < lease) {
    fail line.mistake("the heartbeat ({heartbeat}) has to be above 0 and below the lease ({lease})")
  }

  timing = Timing { ..timing, heartbeat, lease }
}

fn set_latency(edit conditions: Conditions, line: Line, low: Str, high: Str) {
  min_latency = line.duration(low)
  max_latency = line.duration(high)
  if min_latency > max_latency { fail line.mistake("the lower latency has to come first") }
  conditions = Conditions { ..conditions, min_latency, max_latency }
}

fn read_actions(
  lines: [Line],
  nodes: Set<NodeName>,
  signatures: Signatures,
) -> List<(Time, Action)> {
  var timed = List<(Time, Action, Line)>()
  for line in lines {
    action = read_action(line, nodes, signatures)
    timed.push((line.duration(line.words[1]), action, line))
  }

  timed.sort_by(((time, _, _)) => time)
  var down = Set<NodeName>()
  for (_, action, line) in timed {
    if action is :fault(:crash(node)) and not down.add(node) {
      fail line.mistake("`{node}` is already down by then")
    }

    if action is :fault(:restart(node)) and not down.swap_remove(node) {
      fail line.mistake("`{node}` isn't down then")
    }
  }

  timed.map(((time, action, _)) => (time, action))
}

const job_usage = "`at TIME job NODE WORK ARGUMENT... within TIME`"

fn read_action(line: Line, nodes: Set<NodeName>, signatures: Signatures) -> Action {
  match line.words {
    [_, _, "crash", node] => :fault(:crash(read_node(line, node, nodes)))
    [_, _, "restart", node] => :fault(:restart(read_node(line, node, nodes)))
    [_, _, "split", _, ..] =>
      :fault(:split(line.words[3..].map(node => read_node(line, node, nodes))))
    [_, _, "heal"] => :fault(:heal)
    [_, _, "job", node, work, ..] => {
      (words, some(timeout)) =
        split_timeout(line, line.words[5..]) else fail line.mistake("expected {job_usage}")
      check_call(line, work, words.size, signatures)
      task = Task { work, arguments: words.map(word => line.name(word)) }
      :submit(Submission { node: read_node(line, node, nodes), task, timeout })
    }
    else => fail line.mistake(
      "expected `at TIME` and then `job ...`, `crash NODE`, `restart NODE`, `split NODE...` or `heal`"
    )
  }
}
