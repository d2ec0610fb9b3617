// Runs of callers that give up on their hosts.
import ./parse { parse }
import ./simulation { Trace }

// The lines may be joined by semicolons.
fn run(lines: Str) -> Trace { simulation.run(parse(lines.replace("; ", "\n"))) }

// Lists the failovers and the jobs' answers, with their times.
fn Trace.story(self) -> Text {
  found = @entries.filter_map(((time, entry)) => match entry {
    :event(:failover(failover)) => "{failover.from} to {failover.to} {time.ms()}"
    :event(:job(_, :answered(:value(_)))) => "done {time.ms()}"
    :event(:job(_, :answered(:timed_out))) => "timed out {time.ms()}"
    else => none
  })

  found.join(", ")
}

const scans = "nodes web api db1 db2 db3; work scan on db1 db2; compute 400ms"
const scan_job = "{scans}; at 0ms job web scan within 2s"

// The caller is a job, or a call that runs on the job's node and so keeps the same time.
fn scan_for_either_caller() -> Text {
  each(scan_job, "{scans}; work report on web; call scan; at 0ms job web report within 2s")
}

test "a caller gives up one failover time after its last acknowledgment, or its first request" {
  caller = scan_for_either_caller()
  expect run("{caller}; failover 150ms").story() == "done 404"
  expect run("{caller}; failover 150ms; at 110ms crash db1").story() == "db1 to db2 254, done 658"
  expect run("{caller}; failover 150ms; at 0ms crash db1").story() == "db1 to db2 150, done 554"
}

test "a caller goes round the hosts until its deadline, and doesn't give up just then" {
  log = run("""
    nodes web db1 db2 db3; failover 100ms; work scan on db1 db2 db1 db3
    at 0ms split web; at 0ms job web scan within 500ms
    """)

  expect log.story()
    == "db1 to db2 100, db2 to db3 200, db3 to db1 300, db1 to db2 400, timed out 500"
}

test "work with one host never fails over, even if that's listed twice" {
  log = run("""
    nodes web db; failover 100ms; work scan on {each("db", "db db")}
    at 0ms crash db; at 0ms job web scan within 500ms
    """)

  expect log.story() == "timed out 500"
}

// At 20ms the message is put on the agenda before the alarm that it ties with, and at 25ms after.
test "an acknowledgment or a result that arrives exactly at the failover time is too late" {
  latency = each(20, 25)
  tie = "{scan_for_either_caller()}; latency {latency}ms; failover {2 * latency}ms"
  quick = tie.replace("400ms", "0ms")
  expect run(each(tie, quick)).story().starts_with("db1 to db2 {2 * latency}, db2 to db1 ")
  expect run(quick.replace("failover {2 * latency}ms", "failover {2 * latency + 1}ms")).story()
    == "done {2 * latency}"
}

test "the old call's result is ignored, and it isn't released" {
  log = run("""
    {scan_for_either_caller().replace("400ms", "180ms")}
    failover 40ms; at 110ms split db1; at 160ms heal
    """)

  expect log.story() == "db1 to db2 144, done 328"
  expect log.entries.any(((time, entry)) => {
    time == 200ms and entry is :event(:call(id, :orphaned(:lease_expired, _))) and id.node == "db1"
  })
}

test "a caller that comes round to a host again takes its orphan back" {
  log = run("{scan_for_either_caller()}; failover 120ms; at 110ms split web; at 330ms heal")
  expect log.story() == "db1 to db2 224, db2 to db1 344, done 404"
}

test "an orphan doesn't fail over, and counts afresh from its adoption" {
  log = run("""
    {scans}; failover 150ms; work report on api; call scan; at 0ms job web report within 2s
    at 110ms crash web; at 110ms crash db1; at 340ms restart web
    """)

  expect log.story() == "db1 to db2 517, done 923"
}

test "later jobs skip the silent host until it's heard from, but a failover doesn't" {
  jobs = [300, 310, 1010].map(ms => "at {ms}ms job web scan within 2s").join("; ")
  outage = "{scan_job}; failover 150ms; at 0ms crash db1; {jobs}"
  expect run(outage).story() == "db1 to db2 150, done 554, done 704, done 714, done 1414"
  expect run("{outage}; at 800ms restart db1; at 900ms crash db1")
    .story()
    .ends_with("done 714, db1 to db2 1160, done 1564")
  expect run("{outage}; at 1000ms crash db2").story().contains("done 714, db2 to db1 1160")
}

test "a failover doesn't move the turn" {
  log = run("""
    nodes web db1 db2 db3; failover 150ms; work scan on db1 db2 db3; at 0ms crash db1
    at 0ms job web scan within 1s; at 200ms crash db2; at 200ms job web scan within 1s
    """)

  expect log.story() == "db1 to db2 150, done 154, db2 to db3 350, done 354"
}
