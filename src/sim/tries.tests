// Runs of work that tries its calls.
import /src/node/protocol { CallId }
import ./audit { audit }
import ./generate { Shape, generate }
import ./odd_scenarios { odd_scenario, with_tries }
import ./parse { parse }
import ./simulation { Trace }

// Runs a scenario before the observer. Its lines may be joined by semicolons.
fn run(lines: Str) -> Trace {
  scenario = parse(lines.replace("; ", "\n"))
  log = simulation.run(scenario)
  audit(scenario, log)
  log
}

test "the rules hold in drawn scenarios with tries" (seed: Int, has_failover: Bool) {
  _ = run(with_tries(odd_scenario(seed, has_failover), seed))

  setting = if has_failover { "failover 100ms" } else { "" }
  _ = run(with_tries(generate(Shape { seed, jobs: 4, faults: 6 }), seed) + setting)
}

// The ways in which calls went on in a run.
fn sights(log: Trace) -> Set<Text> {
  var seen = Set<Text>(), orphans = Set<CallId>(), went_on = Set<CallId>()
  for index, (_, entry) in log.entries {
    :event(:call(id, event)) = entry else continue
    match event {
      :orphaned(_, _) => { orphans.add(id) }
      :adopted(_) => {
        orphans.swap_remove(id)
        if went_on.has(id) { seen.add("and was adopted") }
      }
      :went_on_without(_) => {
        went_on.add(id)
        if orphans.has(id) { seen.add("as an orphan") }
        if log.entries[index - 1].1 is :event(:call(_, :collected(parent))) and parent == id {
          seen.add("after a reply")
        }
      }
      :finished(outcome) if went_on.has(id) => {
        seen.add(if outcome == :timed_out { "and failed" } else { "and finished" })
      }
      else => {}
    }
  }

  seen
}

test "the first odd scenarios with tries keep the rules, and go on in every way" {
  set_time_limit(120s)
  has_failover = each(false, true)
  var seen = Set<Text>()
  for seed in 0..1000 {
    seen.add_all(sights(run(with_tries(odd_scenario(seed, has_failover), seed))))
  }

  expect seen.keys().sorted()
    == ["after a reply", "and failed", "and finished", "and was adopted", "as an orphan"]
}
