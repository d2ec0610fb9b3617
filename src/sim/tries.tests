// Runs of work that tries its calls.
import server/scenarios { CommandResult, run_command }
import /src/main { printed, run_brief, with_tool }
import /src/node/protocol { CallId }
import ./generate { Shape, generate }
import ./odd_scenarios { odd_scenario, with_tries }
import ./runs { as_lines, play, story }
import ./simulation { Trace }

// A job for a page that has these steps.
fn visit_scenario(steps: Str, visit: Str = "compute 200ms") -> Text {
  as_lines("""
    nodes web api db log
    work page $u on api; {steps}
    work visit $u on log; {visit}
    work query $u on db; compute 100ms
    at 0ms job web page ann within 1s
    """)
}

fn page_answer(answer: Str) -> CommandResult { printed("Job 1: page(ann) on web, {answer}") }

test "a page goes on without a tried call that times out, and says so" with scenarios {
  slow = visit_scenario("compute 10ms; try visit $u within 50ms; wait; compute 10ms")
  beside = visit_scenario("try visit $u within 50ms; call query $u; try visit $u within 0ms")
  deep = visit_scenario("try visit $u; wait; compute 10ms", "call query $u within 30ms")
  with_tool(() => {
    expect run_brief(slow) == page_answer("done at 74ms with result 0443af00")
    expect run_brief(beside) == page_answer("done at 108ms with result 184d9036")
    expect run_brief(deep) == page_answer("done at 48ms with result 0443af00")
    expect run_command("run -", input: slow).stdout.contains(" 62ms  went on without visit(ann)\n")
  })
}

test "a page that tries a call still times out for its own deadline, or another call"
    with scenarios {
  hurried = visit_scenario("try visit $u").replace("within 1s", "within 150ms")
  needy = visit_scenario("try visit $u within 20ms; call query $u within 60ms")
  with_tool(() => {
    expect run_brief(hurried) == page_answer("timed out at 150ms")
    expect run_brief(needy) == page_answer("timed out at 64ms")
  })
}

test "an orphan goes on without a tried call, and is adopted" with scenarios {
  scenario = visit_scenario("try visit $u within 150ms; wait; compute 200ms", "compute 500ms")
  with_tool(() => {
    expect run_brief("{scenario}; at 30ms crash web; at 200ms restart web")
      == page_answer("done at 354ms with result 0443af00")
  })
}

test "a tried call that answers in time counts as useful in the totals" with scenarios {
  scenario = visit_scenario("compute 10ms; try visit $u within 50ms; call query $u", "compute 20ms")
  with_tool(() => {
    expect run_command("run - --totals", input: scenario) == printed("""
      Jobs                           1
        done                         1
        timed out                    0
        unanswered                   0
      Calls                          3
        never orphaned               3
        orphaned and adopted         0
        orphaned and stopped         0
      Messages                      21
      Work                       130ms
        useful                   130ms
          saved by adoption        0ms
        wasted                     0ms
          lost in a crash          0ms
          canceled as an orphan    0ms
          timed out                0ms
          no longer wanted         0ms
      """)
  })
}

// The second job finds log down. The first one's visit is answered, unless the crash is at 10ms.
test "a page has the same result whether or not its tried call answers" with scenarios {
  scenario = visit_scenario("try visit $u within 50ms; call query $u", "compute {each(10, 20)}ms")
  later = "at {each(10, 200)}ms crash log; at 300ms job web page ann within 1s"
  with_tool(() => {
    expect run_brief("{scenario}; {later}") == printed("""
      Job 1: page(ann) on web, done at 108ms with result 184d9036
      Job 2: page(ann) on web, done at 408ms with result 184d9036
      """)
  })
}

test "a tried call of unknown work is a mistake" with scenarios {
  with_tool(() => {
    expect run_brief(visit_scenario("try vist $u within 50ms"))
      == CommandResult { exit_code: 1, stderr: "orphans: line 3: there's no work named `vist`\n" }
  })
}

// The page starts at 2ms. A visit that it asks for then is answered at 206ms.
fn page_story(steps: Str) -> Text {
  log = play("""
    nodes web api log1 log2; at 0ms job web page within 1s
    work visit on log1 log2; compute 200ms
    work page on api; {steps}
    """)

  story(log, starts_on: ["log1", "log2"])
}

// With the long latency, the answer is put on the agenda before the alarm that it ties with.
test "an answer that comes at a try's deadline, or after it, is ignored" {
  expect page_story("try visit within 205ms") == "log1 4, done 208"
  expect page_story("try visit within 204ms") == "log1 4, without visit() 206, done 208"
  expect page_story("try visit within 260ms; latency 30ms")
    == "log1 60, without visit() 290, done 320"
  expect page_story("try visit within 203ms; compute 300ms")
    == "log1 4, without visit() 205, done 304"
}

test "a parent doesn't go on at a moment when it times out" {
  expect page_story("try visit within 997ms; at 0ms crash log1")
    == "without visit() 999, timed out 1000"
  expect page_story("try visit within 998ms; at 0ms crash log1") == "timed out 1000"

  (first, second) = each(("try", "call"), ("call", "try"))
  expect page_story("{first} visit within 50ms; {second} visit within 50ms")
    == "log1 4, log2 4, timed out 54"
}

test "a try that's given no time starts nothing, and takes no host's turn" {
  expect page_story("try visit within 0ms; call visit") == "without visit() 2, log1 4, done 208"
}

test "a call that's given no time takes a host's turn, and an orphan waits to be adopted for it" {
  second_job = "at 10ms job api visit within 1s"
  expect page_story("call visit within 0ms; {second_job}") == "timed out 4, log2 12, done 214"

  faults = "at 10ms crash web; at 200ms restart web"
  expect page_story("compute 150ms; call visit within 0ms; {faults}") == "timed out 229"
}

test "an orphan waits to be adopted before it tries a call, unless that's given no time" {
  faults = "at 10ms crash web; at 200ms restart web"
  expect page_story("compute 150ms; try visit within 10ms; {faults}")
    == "log1 229, without visit() 237, done 239"
  expect page_story("compute 150ms; try visit within 0ms; {faults}")
    == "without visit() 152, done 229"
}

test "a tried child fails over, but not once its parent goes on" {
  outage = "failover 100ms; at 0ms crash log1"
  expect page_story("try visit; {outage}") == "log1 to log2 102, log2 104, done 308"
  expect page_story("try visit within 100ms; compute 300ms; {outage}")
    == "without visit() 102, done 304"
}

test "a tried child is adopted after its parent's node restarts" {
  expect page_story("try visit within 250ms; at 60ms crash api; at 70ms restart api")
    == "log1 4, done 208"
}

test "the rules hold in drawn scenarios with tries" (seed: Int, has_failover: Bool) {
  _ = play(with_tries(odd_scenario(seed, has_failover), seed))

  setting = if has_failover { "failover 100ms" } else { "" }
  _ = play(with_tries(generate(Shape { seed, jobs: 4, faults: 6 }), seed) + setting)
}

// The ways in which calls went on in a run.
fn sights(log: Trace) -> Set<Text> {
  var seen = Set<Text>(), orphans = Set<CallId>(), went_on = Set<CallId>()
  for index, (_, entry) in log.entries {
    :event(:call(id, event)) = entry else continue
    match event {
      :orphaned(_, _) => { orphans.add(id) }
      :adopted(_) => {
        orphans.swap_remove(id)
        if went_on.has(id) { seen.add("and was adopted") }
      }
      :went_on_without(_) => {
        went_on.add(id)
        if orphans.has(id) { seen.add("as an orphan") }
        if log.entries[index - 1].1 is :event(:call(_, :collected(parent))) and parent == id {
          seen.add("after a reply")
        }
      }
      :finished(outcome) if went_on.has(id) => {
        seen.add(if outcome == :timed_out { "and failed" } else { "and finished" })
      }
      else => {}
    }
  }

  seen
}

test "the first odd scenarios with tries keep the rules, and go on in every way" {
  set_time_limit(120s)
  has_failover = each(false, true)
  var seen = Set<Text>()
  for seed in 0..1000 {
    seen.add_all(sights(play(with_tries(odd_scenario(seed, has_failover), seed))))
  }

  expect seen.keys().sorted()
    == ["after a reply", "and failed", "and finished", "and was adopted", "as an orphan"]
}
