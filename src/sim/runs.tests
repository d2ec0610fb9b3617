// The helpers that all tests of whole runs share.
import ./audit { audit }
import ./parse { parse }
import ./scenario { Scenario }
import ./simulation { Trace }

// A test may join a scenario's lines with semicolons.
pub fn as_lines(text: Str) -> Text { text.replace("; ", "\n") }

// Runs the scenario before the observer, which fails the test if a rule is broken.
pub fn run_audited(scenario: Scenario) -> Trace {
  log = simulation.run(scenario)
  audit(scenario, log)
  log
}

pub fn play(text: Str) -> Trace { run_audited(parse(as_lines(text))) }

// Lists the jobs' answers, the failovers, the tried children that calls went on without, and the
// calls that started on any of these nodes, each with its time.
pub fn story(log: Trace, starts_on: [Str] = []) -> Text {
  found = log.entries.filter_map(((time, entry)) => match entry {
    :event(:call(id, :started(_))) if starts_on.has(id.node) => "{id.node} {time.ms()}"
    :event(:failover(failover)) => "{failover.from} to {failover.to} {time.ms()}"
    :event(:call(_, :went_on_without(task))) => "without {task} {time.ms()}"
    :event(:job(_, :answered(:value(_)))) => "done {time.ms()}"
    :event(:job(_, :answered(:timed_out))) => "timed out {time.ms()}"
    else => none
  })

  found.join(", ")
}
