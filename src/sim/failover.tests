// Runs of callers that give up on their hosts.
import server/scenarios { CommandResult }
import /src/main { page_work, printed, run_brief, with_tool }
import /src/node/protocol { CallId }
import ./odd_scenarios { odd_scenario }
import ./parse { parse }
import ./runs { play, run_audited, story }
import ./simulation { Trace }
import ./warnings { acknowledgment_time, adoption_warning, renewal_time }

const scans = "nodes web api db1 db2 db3; work scan on db1 db2; compute 400ms"
const scan_job = "{scans}; at 0ms job web scan within 2s"
const scan_call = "{scans}; work report on web; call scan; at 0ms job web report within 2s"

// The caller is a job, or a call that runs on the job's node and so keeps the same time.
fn scan_for_either_caller() -> Text { each(scan_job, scan_call) }

test "a caller gives up one failover time after its last acknowledgment, or its first request" {
  caller = scan_for_either_caller()
  expect story(play("{caller}; failover 150ms")) == "done 404"
  expect story(play("{caller}; failover 150ms; at 110ms crash db1")) == "db1 to db2 254, done 658"
  expect story(play("{caller}; failover 150ms; at 0ms crash db1")) == "db1 to db2 150, done 554"
}

test "a caller goes round the hosts until its deadline, and doesn't give up just then" {
  log = play("""
    nodes web db1 db2 db3; failover 100ms; work scan on db1 db2 db1 db3
    at 0ms split web; at 0ms job web scan within 500ms
    """)

  expect story(log)
    == "db1 to db2 100, db2 to db3 200, db3 to db1 300, db1 to db2 400, timed out 500"
}

test "work with one host never fails over, even if that's listed twice" {
  log = play("""
    nodes web db; failover 100ms; work scan on {each("db", "db db")}
    at 0ms crash db; at 0ms job web scan within 500ms
    """)

  expect story(log) == "timed out 500"
}

// At 20ms the message is put on the agenda before the alarm that it ties with, and at 25ms after.
test "an acknowledgment or a result that arrives exactly at the failover time is too late" {
  latency = each(20, 25)
  tie = "{scan_for_either_caller()}; latency {latency}ms; failover {2 * latency}ms"
  quick = tie.replace("400ms", "0ms")
  expect story(play(each(tie, quick))).starts_with("db1 to db2 {2 * latency}, db2 to db1 ")
  expect story(play(quick.replace("failover {2 * latency}ms", "failover {2 * latency + 1}ms")))
    == "done {2 * latency}"
}

test "the old call's result is ignored, and it isn't released" with scenarios {
  (caller, caller_id, answer) = each(
    (scan_job, "web.0#1", "scan() on web, done at 328ms with result f0cb074b"),
    (scan_call, "web.0#2", "report() on web, done at 328ms with result d1009ecb"),
  )

  scenario = "{caller.replace("400ms", "180ms")}; failover 40ms; at 110ms split db1; at 160ms heal"
  expect play(scenario).entries.any(((time, entry)) => {
    time == 200ms and entry is :event(:call(id, :orphaned(:lease_expired, _))) and id.node == "db1"
  })

  with_tool(() => {
    hasty = run_brief(scenario)
    expect hasty.stderr.contains("warning")
    expect CommandResult { ..hasty, stderr: "" } == printed("""
      Job 1: {answer}
          144ms  {caller_id} gave up on db1 for scan(), and called db2
      """)
  })
}

test "a caller that comes round to a host again takes back its orphan, and any tree below it"
    with scenarios {
  cut_off = "failover 120ms; at 110ms split web; at 330ms heal"
  expect story(play("{scan_for_either_caller()}; {cut_off}"))
    == "db1 to db2 224, db2 to db1 344, done 404"

  with_tool(() => {
    tree = run_brief("{page_work}; at 0ms job web page ann within 2s; {cut_off}")
    expect tree.stderr == adoption_warning(127)
    expect CommandResult { ..tree, stderr: "" } == printed("""
      Job 1: page(ann) on web, done at 438ms with result 184d9036
          224ms  web.0#1 gave up on api1 for page(ann), and called api2
          344ms  web.0#1 gave up on api2 for page(ann), and called api1
      """)
  })
}

test "a call that fails over keeps its arguments and its deadline" with scenarios {
  scenario = """
    nodes web api db1 db2 disk
    failover 150ms
    work quote on api
      compute 20ms
      call rates $now within 500ms
    work rates $time on db1 db2
      compute 400ms
    work save on disk
      compute 50ms
    at 0ms job web quote within 2s
    at 110ms crash db1
    at 110ms crash disk
    at 200ms job web save within 1s
    """

  with_tool(() => {
    expect run_brief(scenario) == printed("""
      Job 1: quote() on web, timed out at 524ms
          256ms  api.0#1 gave up on db1 for rates(22ms), and called db2
      Job 2: save() on web, timed out at 1200ms
      """)
  })
}

test "an orphan doesn't fail over, and counts afresh from its adoption" with scenarios {
  scenario = """
    {scans}; failover 150ms; work report on api; call scan; at 0ms job web report within 2s
    at 110ms crash web; at 110ms crash db1; at 340ms restart web
    """

  _ = play(scenario)
  with_tool(() => {
    expect run_brief(scenario) == printed("""
      Job 1: report() on web, done at 923ms with result d1009ecb
          517ms  api.0#1 gave up on db1 for scan(), and called db2
      """)
  })
}

// The page is due to give up at 256ms, and the news takes 2ms.
test "a caller may still give up in the millisecond in which news of a restart orphans it" {
  (restart, expected) = each((253, "done 508"), (254, "db1 to db2 256, timed out 700"))
  log = play("""
    nodes web api db1 db2; failover 150ms; work page on api; call query
    work query on db1 db2; compute 500ms; at 0ms job web page within 700ms
    at 110ms split db1; at 240ms crash web; at {restart}ms restart web; at 260ms heal
    """)

  expect story(log) == expected
}

test "a job fails over, and later ones skip its host for ten failover times" with scenarios {
  scenario = """
    {page_work}
    failover 150ms
    at 0ms job web page ann within 2s
    at 10ms job web page bob within 2s
    at 110ms crash api1
    at 600ms job web page cat within 2s
    at 610ms job web page dan within 2s
    at 2s job web page eve within 2s
    """

  with_tool(() => {
    expect run_brief(scenario) == printed("""
      Job 1: page(ann) on web, done at 438ms with result 184d9036
          254ms  web.0#1 gave up on api1 for page(ann), and called api2
      Job 2: page(bob) on web, done at 448ms with result 9c36801f
      Job 3: page(cat) on web, done at 1038ms with result 753c1f88
      Job 4: page(dan) on web, done at 1048ms with result 9f352fb1
      Job 5: page(eve) on web, done at 2588ms with result 5da23f25
         2150ms  web.0#5 gave up on api1 for page(eve), and called api2
      """)
  })
}

test "later jobs skip the silent host until it's heard from, but a failover doesn't" {
  jobs = [300, 310, 1010].map(ms => "at {ms}ms job web scan within 2s").join("; ")
  outage = "{scan_job}; failover 150ms; at 0ms crash db1; {jobs}"
  expect story(play(outage)) == "db1 to db2 150, done 554, done 704, done 714, done 1414"
  expect story(play("{outage}; at 800ms restart db1; at 900ms crash db1"))
    .ends_with("done 714, db1 to db2 1160, done 1564")
  expect story(play("{outage}; at 1000ms crash db2")).contains("done 714, db2 to db1 1160")
}

test "a failover doesn't move the turn" {
  log = play("""
    nodes web db1 db2 db3; failover 150ms; work scan on db1 db2 db3; at 0ms crash db1
    at 0ms job web scan within 1s; at 200ms crash db2; at 200ms job web scan within 1s
    """)

  expect story(log) == "db1 to db2 150, done 154, db2 to db3 350, done 354"
}

// Lists each adoption by a new parent.
fn Trace.handovers(self) -> Text {
  var parents = Map<CallId, CallId>(), found = List<Text>()
  for (time, entry) in @entries {
    :event(:call(id, :started(request) | :adopted(request))) = entry else continue
    parent = request.link.parent
    if parents.put(id, parent) is some(last) and last != parent {
      found.push("{id} to {parent} {time.ms()}")
    }
  }

  found.join(", ")
}

// The page starts on api1. Its query starts on db2 at 24ms, as db1's turn on api1 has been used.
const pages = """
  nodes web api1 api2 api3 db1 db2; failover 150ms
  work page on api1 api2 api3; compute 20ms; call query ann
  work query $user on db1 db2; compute 800ms
  at 0ms job api1 query other within 1ms
  at 0ms job web page within 2s
  """

test "a replacement goes to the old call's orphan, and adopts it" {
  log = play("{pages}; at 110ms {each("crash", "split")} api1")
  expect log.handovers() == "db2.0#1 to api2.0#1 278"
  expect story(log) == "timed out 1, api1 to api2 254, done 828"
}

test "a replacement adopts from a call that was never heard from, or from two hosts ago" {
  quick = pages.replace("compute 20ms; ", "")
  expect play("{quick}; at 3ms split api1 db2; at 5ms heal; at 5ms crash api1").handovers()
    == "db2.0#1 to api2.0#1 154"
  expect play("{pages}; at 110ms crash api1; at 110ms crash api2").handovers()
    == "db2.0#1 to api3.0#1 428"
}

test "other calls on the replacement's host don't adopt its orphan, or go to its node" {
  other = "work other on api2; call query ann; at 210ms job web other within 2s"
  log = play(
    "{pages}; {other}; at 110ms crash api1; {each("", "at 120ms restart api1; at 130ms crash api1")}"
  )
  expect log.handovers() == "db2.0#1 to api2.0#2 278"
  expect log.entries.any(((_, entry)) => {
    entry is :event(:call(id, :started(request)))
      and id.node == "db1"
      and request.link.parent.node == "api2"
  })
}

test "a replacement doesn't adopt for other arguments, or after the grace period" {
  scenario = each(pages.replace("query ann", "query $now"), "{pages}; grace 78ms")
  expect play("{scenario}; at 110ms crash api1").handovers() == ""
}

test "a replacement that has been adopted itself still adopts the old call's orphan" {
  log = play(
    "{pages.replace("20ms", "100ms")}; at 110ms crash api1; at 260ms crash web; at 260ms restart web"
  )
  expect log.handovers() == "api2.0#1 to web.1#1 287, db2.0#1 to api2.0#1 358"
}

test "a replacement adopts an orphan that never heard of its old parent's adoption" {
  log = play("""
    {pages}; at 110ms split db2; at 110ms crash web; at 120ms restart web
    at 160ms crash api1; at 170ms heal
    """)

  expect log.handovers() == "api1.0#2 to web.1#1 147, db2.0#1 to api2.0#1 323"
}

test "a call that's taken back replaces its own replacement" {
  log = play("""
    {pages.replace("on api1 api2 api3", "on api1 api2")}
    at 110ms split api1; at 300ms crash api2; at 300ms heal
    """)

  expect log.handovers() == "db2.0#1 to api2.0#1 278, db2.0#1 to api1.0#2 437"
  expect story(log) == "timed out 1, api1 to api2 254, api2 to api1 433, done 828"
}

test "the rules hold in odd scenarios with failover" (seed: Int) {
  _ = play(odd_scenario(seed, has_failover: true))
}

test "the rules hold in the first odd scenarios with failover" {
  set_time_limit(120s)
  for seed in 0..1000 { _ = play(odd_scenario(seed, has_failover: true)) }
}

// The warning about adoption is no excuse, so the failover time here may get it.
test "with no faults, loss or warnings, nobody gives up" (seed: Int) {
  var scenario = parse(odd_scenario(seed))
  scenario.actions.retain(((_, action)) => action is :submit(_))
  scenario.conditions.loss = 0
  scenario.timing.lease = renewal_time(scenario) + 1ms
  scenario.timing.failover = max(scenario.timing.lease, acknowledgment_time(scenario) + 1ms)
  expect not run_audited(scenario).entries.any(((_, entry)) => entry is :event(:failover(_)))
}
