import /src/node/protocol { CallId, Time }
import /src/sim/generate { Shape, generate }
import /src/sim/odd_scenarios { odd_scenario, with_tries }
import /src/sim/parse { parse }
import /src/sim/replay { Life, Replay, replay }
import /src/sim/runs { play }
import /src/sim/simulation

fn report_of(lines: Str) -> Text {
  full_report(play("nodes web db; work scan on db; compute 200ms; {lines}"))
}

test "an adopted call is traced under its new parent" {
  expect report_of("at 0ms job web scan within 1s; at 60ms crash web; at 300ms restart web") == """
    Faults
         60ms  web crashed
        300ms  web restarted

    Job 1: scan() on web, done at 329ms with result f0cb074b
    ├─ web.0#1 attempt at 0ms, deadline 1000ms
    │  └─ db.0#1 scan(): adopted, see web.1#1
    └─ web.1#1 attempt at 300ms, deadline 1000ms
       └─ db.0#1 scan(): 200ms useful, 200ms of it saved
                2ms  started by web.0#1, deadline 1000ms
              150ms  orphaned: its lease ran out, grace until 450ms
              202ms  finished
              327ms  adopted by web.1#1, deadline 1000ms
              327ms  published to web.1#1
              329ms  collected by web.1#1
              331ms  released by its parent

    Jobs                           1
      done                         1
      timed out                    0
      unanswered                   0
    Calls                          1
      never orphaned               0
      orphaned and adopted         1
      orphaned and stopped         0
    Messages                      17
    Work                       200ms
      useful                   200ms
        saved by adoption      200ms
      wasted                     0ms
        lost in a crash          0ms
        canceled as an orphan    0ms
        timed out                0ms
        no longer wanted         0ms

    """
}

test "a result that's repeated after it was collected is only mentioned once" {
  // It's collected at 240ms, and sent again at 245ms, while the release is on its way.
  report = report_of("latency 20ms; at 0ms job web scan within 1s")
  expect report.count("published to web.0#1") == 1
}

test "a job without a result says why" {
  expect report_of("at 0ms job web scan within 9ms")
    .starts_with("Job 1: scan() on web, timed out at 9ms\n")
  expect report_of("at 0ms crash web; at 1ms job web scan within 1s")
    .contains("unanswered because its node was down")
  expect report_of("at 0ms job web scan within 1s; at 1ms crash web")
    .contains("unanswered because its node never came back")
}

// Each millisecond in which the call computed.
fn milliseconds(life: Life) -> List<Int> {
  var all = List<Int>()
  for (start, end) in life.busy {
    for ms in start.ms()..end.ms() { all.push(ms) }
  }

  all
}

// Goes down from a job's result, giving each useful call the milliseconds that an adoption saved.
// One that came after the result had been collected played no part in it.
fn mark_useful(
  run: Replay,
  parent: CallId,
  id: CallId,
  above: List<Time>,
  edit useful: Map<CallId, Set<Int>>,
) {
  life = run.calls[id]
  adoptions = above + life.adopted_before[parent]
  saved = milliseconds(life).filter(ms => adoptions.any(time => ms < time.ms()))
  useful.get_or_insert(id, Set()).extend(saved)
  for _, (_, child) in life.collected {
    // A tried child that reported a timeout gave its parent no value.
    if run.calls[child].outcome != :timed_out {
      mark_useful(run, id, child, adoptions, edit useful)
    }
  }
}

fn printed_ms(report: Str, label: Str) -> Int {
  row = report.lines().last_where(line => line.trim().starts_with(label))
    else panic("no such total")
  figure = row.trim().trim_prefix(label).trim().trim_suffix("ms").replace(",", "")
  figure.to_int() else panic("a total is a number")
}

// Counts the run's work a millisecond at a time, and expects the report to print just that.
fn check_figures(text: Str) {
  scenario = parse(text)
  log = simulation.run(scenario)
  report = full_report(log)
  run = replay(scenario.catalog, log)
  var useful = Map<CallId, Set<Int>>(), useful_ms = 0, saved_ms = 0, wasted_ms = 0
  for attempt, root in run.roots { mark_useful(run, attempt, root, [], edit useful) }

  for id, life in run.calls {
    ms = milliseconds(life).size
    heading = "─ {id} {life.task}: {ms}ms"
    if useful.get(id) is some(saved) {
      useful_ms += ms
      saved_ms += saved.size
      note = if saved.is_empty() { "" } else { ", {saved.size}ms of it saved" }
      expect report.count("{heading} useful{note}\n") == 1
    } else {
      wasted_ms += ms
      expect report.count("{heading} wasted, ") == 1
    }
  }

  expect report.count("ms useful") + report.count("ms wasted") == run.calls.size
  expect report.ends_with(totals_report(log))
  expect printed_ms(report, "Work") == useful_ms + wasted_ms
  expect printed_ms(report, "useful") == useful_ms
  expect printed_ms(report, "saved by adoption") == saved_ms
  expect printed_ms(report, "wasted") == wasted_ms
  causes = ["lost in a crash", "canceled as an orphan", "timed out", "no longer wanted"]
  expect causes.sum(cause => printed_ms(report, cause)) == wasted_ms
}

test "the report counts each millisecond once, in generated scenarios" (seed: Int) {
  text = generate(Shape { seed, nodes: 3, jobs: 4, faults: 5 })
  for setting in ["", "failover 100ms"] { check_figures(text + setting) }
}

test "the report counts each millisecond once, in odd scenarios" (seed: Int) {
  for has_failover in [false, true] { check_figures(odd_scenario(seed, has_failover)) }
}

test "the report counts each millisecond once, in the first odd scenarios" {
  set_time_limit(120s)
  has_failover = each(false, true)
  for seed in 0..500 { check_figures(odd_scenario(seed, has_failover)) }
}

test "the report counts each millisecond once, with tries" (seed: Int, has_failover: Bool) {
  check_figures(with_tries(odd_scenario(seed, has_failover), seed))
  check_figures(with_tries(generate(Shape { seed, nodes: 3, jobs: 4, faults: 5 }), seed))
}

test "the report mentions a result once, and once more for each adoption that it's sent after" (
  seed: Int,
  is_odd: Bool,
) {
  text = if is_odd { odd_scenario(seed) } else { generate(Shape { seed, jobs: 4 }) }
  log = simulation.run(parse(text))
  var adoptions = Map<CallId, Int>(), mentions = Map<(CallId, Int), Text>()
  for (time, entry) in log.entries {
    :event(:call(id, event)) = entry else continue
    if event is :adopted(_) { adoptions.increment(id) }
    if event is :published(parent) {
      _ = mentions.get_or_insert(
        (id, adoptions.get(id) else 0),
        "{time.ms()}ms  published to {parent}",
      )
    }
  }

  lines = full_report(log).lines().filter(line => line.contains("published to"))
  printed = lines.map(line => "{line.replace("│", "").trim()}")
  expect printed.sorted() == mentions.values().sorted()
}

test "failovers are listed in order, under the job whose tree has their caller in full" {
  // The first job starts the report, which the second adopts between its two failovers.
  log = play("""
    nodes web api db1 db2 db3
    failover 100ms
    work lookup on web
      compute 1s
      call report
    work report on api
      call scan
    work scan on db1 db2 db3
      compute 50ms
    at 0ms crash db1
    at 0ms crash db2
    at 0ms job web lookup within 2s
    at 1110ms crash web
    at 1120ms restart web
    at 1120ms job web report within 2s
    """)

  second = """
    Job 2: report() on web, done at 1303ms with result d1009ecb
       1102ms  api.0#1 gave up on db1 for scan(), and called db2
       1247ms  api.0#1 gave up on db2 for scan(), and called db3

    """

  expect brief_report(log) == "Job 1: lookup() on web, timed out at 2000ms\n{second}"
  expect full_report(log).contains("\n{second}└─ web.1#2 attempt")
}

test "the totals count failovers just before messages, if failover is on" {
  job = "nodes db2; work far on db db2; at 0ms split web; at 0ms job web far within 250ms"
  (time, count) = each(("100ms", 2), ("1s", 0))
  rows = report_of("failover {time}; {job}").lines().map(line => line.words().list().join(" "))
  expect rows.join("; ").contains("; Failovers {count}; Messages ")
  expect not report_of(job).contains("Failovers")
}

test "a call that goes to a replacement and back is drawn once, and its work counts as saved" {
  report = report_of(
    "nodes api1 api2; failover 150ms; work page on api1 api2; call slow; work slow on db; "
      + "compute 1s; at 0ms job web page within 2s; "
      + "at 110ms split api1; at 300ms crash api2; at 300ms heal"
  )

  expect report.count("db.0#1 slow(): ") == 2
  expect report.contains("db.0#1 slow(): 1000ms useful, 433ms of it saved")
  expect report.contains("db.0#1 slow(): adopted, see api1.0#1")
}
