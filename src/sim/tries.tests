// Runs of work that tries its calls.
import /src/node/protocol { CallId }
import ./generate { Shape, generate }
import ./odd_scenarios { odd_scenario, with_tries }
import ./runs { play, story }
import ./simulation { Trace }

// The page starts at 2ms. A visit that it asks for then is answered at 206ms.
fn page_story(steps: Str) -> Text {
  log = play("""
    nodes web api log1 log2; at 0ms job web page within 1s
    work visit on log1 log2; compute 200ms
    work page on api; {steps}
    """)

  story(log, starts_on: ["log1", "log2"])
}

// With the long latency, the answer is put on the agenda before the alarm that it ties with.
test "an answer that comes at a try's deadline, or after it, is ignored" {
  expect page_story("try visit within 205ms") == "log1 4, done 208"
  expect page_story("try visit within 204ms") == "log1 4, without visit() 206, done 208"
  expect page_story("try visit within 260ms; latency 30ms")
    == "log1 60, without visit() 290, done 320"
  expect page_story("try visit within 203ms; compute 300ms")
    == "log1 4, without visit() 205, done 304"
}

test "a parent doesn't go on at a moment when it times out" {
  expect page_story("try visit within 997ms; at 0ms crash log1")
    == "without visit() 999, timed out 1000"
  expect page_story("try visit within 998ms; at 0ms crash log1") == "timed out 1000"

  (first, second) = each(("try", "call"), ("call", "try"))
  expect page_story("{first} visit within 50ms; {second} visit within 50ms")
    == "log1 4, log2 4, timed out 54"
}

test "a try that's given no time starts nothing, and takes no host's turn" {
  expect page_story("try visit within 0ms; call visit") == "without visit() 2, log1 4, done 208"
}

test "a call that's given no time takes a host's turn, and an orphan waits to be adopted for it" {
  second_job = "at 10ms job api visit within 1s"
  expect page_story("call visit within 0ms; {second_job}") == "timed out 4, log2 12, done 214"

  faults = "at 10ms crash web; at 200ms restart web"
  expect page_story("compute 150ms; call visit within 0ms; {faults}") == "timed out 229"
}

test "an orphan waits to be adopted before it tries a call, unless that's given no time" {
  faults = "at 10ms crash web; at 200ms restart web"
  expect page_story("compute 150ms; try visit within 10ms; {faults}")
    == "log1 229, without visit() 237, done 239"
  expect page_story("compute 150ms; try visit within 0ms; {faults}")
    == "without visit() 152, done 229"
}

test "a tried child fails over, but not once its parent goes on" {
  outage = "failover 100ms; at 0ms crash log1"
  expect page_story("try visit; {outage}") == "log1 to log2 102, log2 104, done 308"
  expect page_story("try visit within 100ms; compute 300ms; {outage}")
    == "without visit() 102, done 304"
}

test "a tried child is adopted after its parent's node restarts" {
  expect page_story("try visit within 250ms; at 60ms crash api; at 70ms restart api")
    == "log1 4, done 208"
}

test "the rules hold in drawn scenarios with tries" (seed: Int, has_failover: Bool) {
  _ = play(with_tries(odd_scenario(seed, has_failover), seed))

  setting = if has_failover { "failover 100ms" } else { "" }
  _ = play(with_tries(generate(Shape { seed, jobs: 4, faults: 6 }), seed) + setting)
}

// The ways in which calls went on in a run.
fn sights(log: Trace) -> Set<Text> {
  var seen = Set<Text>(), orphans = Set<CallId>(), went_on = Set<CallId>()
  for index, (_, entry) in log.entries {
    :event(:call(id, event)) = entry else continue
    match event {
      :orphaned(_, _) => { orphans.add(id) }
      :adopted(_) => {
        orphans.swap_remove(id)
        if went_on.has(id) { seen.add("and was adopted") }
      }
      :went_on_without(_) => {
        went_on.add(id)
        if orphans.has(id) { seen.add("as an orphan") }
        if log.entries[index - 1].1 is :event(:call(_, :collected(parent))) and parent == id {
          seen.add("after a reply")
        }
      }
      :finished(outcome) if went_on.has(id) => {
        seen.add(if outcome == :timed_out { "and failed" } else { "and finished" })
      }
      else => {}
    }
  }

  seen
}

test "the first odd scenarios with tries keep the rules, and go on in every way" {
  set_time_limit(120s)
  has_failover = each(false, true)
  var seen = Set<Text>()
  for seed in 0..1000 {
    seen.add_all(sights(play(with_tries(odd_scenario(seed, has_failover), seed))))
  }

  expect seen.keys().sorted()
    == ["after a reply", "and failed", "and finished", "and was adopted", "as an orphan"]
}
