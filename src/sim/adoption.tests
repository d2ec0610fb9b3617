// Checks that no adoption is missed, where the observer only checks that none is wrong. Examples
// come first. In the drawn runs that follow, the network loses nothing from a restart on, and is
// quick, so a caller knows of all its orphans.
import random { Rng }
import server/scenarios { run_command }
import /src/main { printed, run_brief, with_tool }
import /src/node/protocol { CallId, Link, NodeName, Request, Time }
import ./parse { parse }
import ./runs { play, run_audited }
import ./simulation { Trace }

test "a restarted caller adopts its orphan when latency varies, whatever the seed" with scenarios {
  scenario = """
    nodes web db1 db2
    latency 1ms to 8ms
    work page $m on web
      call scan $m
      compute 100ms
    work scan $m on db1 db2
      compute 500ms
    at 0ms job web page may within 50ms
    at 600ms job web page june within 1s
    at 900ms crash web
    at 1080ms restart web
    """

  with_tool(() => {
    for seed in 14..40 {
      expect run_brief(scenario, "--seed {seed}") == printed("""
        Job 1: page(may) on web, timed out at 50ms
        Job 2: page(june) on web, done at 1205ms with result 058ccb54
        """)
    }
  })
}

test "a restarted caller adopts its orphan when a split heals at the restart" with scenarios {
  scenario = """
    nodes web db1 db2
    latency 8ms
    work scan $m on db1 db2
      compute 500ms
    at 0ms job web scan may within 5s
    at 600ms job web scan june within 1s
    at 900ms crash web
    at 1000ms split web
    at 1080ms heal
    at 1080ms restart web
    """

  with_tool(() => {
    expect run_brief(scenario) == printed("""
      Job 1: scan(may) on web, done at 516ms with result 31066398
      Job 2: scan(june) on web, done at 1121ms with result 940de383
      """)
  })
}

test "a restarted caller puts off an orphan that has stopped offering itself" with scenarios {
  scenario = """
    nodes web api1 api2 db1 db2
    failover 150ms
    work batch on api1
      compute 180ms
      call query within 800ms
    work page on api1 api2
      compute 50ms
      call query within 800ms
    work query on db1 db2
      compute 500ms
    at 0ms job web batch within 1100ms
    at 150ms job web page within 1s
    at 300ms crash api1
    at 440ms restart api1
    """

  with_tool(() => {
    expect run_brief(scenario) == printed("""
      Job 1: batch() on web, done at 688ms with result aa9cb403
      Job 2: page() on web, done at 708ms with result 70f20efa
          429ms  web.0#2 gave up on api1 for page(), and called api2
      """)
  })
}

test "a restarted caller still follows a stale offer if no other fits" with scenarios {
  scenario = """
    nodes web api db1 db2
    work page $u on api
      compute 150ms
      call query $u
    work query $u on db1 db2
      compute 500ms
    at 0ms job web page ann within 2s
    at 700ms job web page bob within 2s
    at 900ms crash api
    at 950ms restart api
    at 1050ms split db2
    at 1160ms heal
    """

  with_tool(() => {
    expect run_brief(scenario) == printed("""
      Job 1: page(ann) on web, done at 658ms with result 184d9036
      Job 2: page(bob) on web, done at 1358ms with result 9c36801f
      """)
  })
}

test "a restarted caller gets the newest of its identical orphans first" with scenarios {
  scenario = """
    nodes web db
    work scan on db
      compute 500ms
    at 0ms job web scan within 1s
    at 40ms job web scan within 960ms
    at 110ms crash web
    at 150ms restart web
    """

  with_tool(() => {
    expect run_command("run - --brief", input: scenario) == printed("""
      Job 1: scan() on web, done at 544ms with result f0cb074b
      Job 2: scan() on web, done at 504ms with result f0cb074b
      """)
  })
}

const replicas: List<Text> = ["db1", "db2", "db3"]

// Jobs on web make many identical calls to the replicas, while any of the nodes restart.
fn replica_scenario(seed: Int) -> Text {
  var rng = random.new(seed)
  var text = """
    nodes web {replicas.join(" ")}
    latency {rng.between(0, 12)}ms
    grace 3s
    work scan $key on {replicas.join(" ")}
      compute {rng.between(100, 300)}ms
    work report on web

    """

  for _ in 0..rng.between(2, 5) {
    timeout = ["", " within 5s", " within 6s"][rng.below(3)]
    text.add("  call scan {["a", "a", "b"][rng.below(3)]}{timeout}\n")
    text.add("  compute {[0, 1, 10, 60][rng.below(4)]}ms\n")
  }

  for _ in 0..rng.between(1, 3) {
    work = ["report", "report", "scan a"][rng.below(3)]
    text.add("at {rng.below(100)}ms job web {work} within {rng.between(8, 10)}s\n")
  }

  text + restarts(edit rng)
}

fn restarts(edit rng: Rng) -> Text {
  var text = "", ms = 100
  for _ in 0..rng.between(1, 5) {
    ms += rng.below(80)
    node = if rng.chance(0.6) { "web" } else { replicas[rng.below(replicas.size)] }
    text.add("at {ms}ms crash {node}\nat {ms}ms restart {node}\n")
  }

  text
}

fn could_adopt(request: Request, held: Request) -> Bool {
  request.link.parent.node == held.link.parent.node
    and request.link.parent.restart > held.link.parent.restart
    and request.task == held.task
    and request.deadline >= held.deadline
}

// Only a first request is judged. Later ones have to go to the same host, even if it has restarted.
// A caller is excused in the two cases where its offers mislead it, which both take a failover:
// - When a replica has taken an orphan from a host, other callers can't know it for a time,
//   `doubt`. One that comes for it then may be given another, whose offer is then as misleading.
// - An offer is used up even by a request that's refused. A restarted node may have sent one, if a
//   call there was given up on and ran out of lease.
fn expect_no_missed_adoption(log: Trace, doubt: Duration) {
  var running = Map<CallId, Request>(), doubted_until = Map<NodeName, Time>()
  var given_up = Set<(Link, NodeName)>(), refused_callers = Set<NodeName>()
  for (now, entry) in log.entries {
    if entry is :event(:failover(failover)) { given_up.add((failover.link, failover.from)) }
    :event(:call(id, event)) = entry else continue
    if event is :orphaned(:lease_expired, _)
        and id.restart > 0
        and given_up.has((running[id].link, id.node)) {
      refused_callers.add(id.node)
    }

    is_in_doubt = doubted_until.get(id.node) is some(until) and now < until
    if event is :adopted(request)
        and (is_in_doubt or request.link.parent.node != running[id].link.parent.node) {
      doubted_until[id.node] = now + doubt
    }

    if event is :started(request) and request.sequence == 1 {
      missed = running.filter_map((orphan, held) => {
        if could_adopt(request, held) { orphan } else { none }
      })

      if not is_in_doubt and not refused_callers.has(request.link.parent.node) {
        expect missed == []
      }
    }

    if event is :started(request) | :adopted(request) { running[id] = request }
    if event is :ended(_) { running.swap_remove(id) }
  }
}

fn check_adoptions(text: Str) {
  scenario = parse(text)
  log = run_audited(scenario)
  expect_no_missed_adoption(log, scenario.timing.heartbeat * 2 + scenario.conditions.max_latency)
}

test "work never starts afresh while an orphan could be adopted for it" (seed: Int) {
  check_adoptions(replica_scenario(seed))
}

test "work never starts afresh while an orphan could be adopted for it, in the first scenarios" {
  set_time_limit(120s)
  for seed in 0..500 { check_adoptions(replica_scenario(seed)) }
}

// Identical scans have one deadline, and their grace periods end in the midst of the calls that
// want them. Those ends are the only odd times, so no call ties with one.
fn twins_scenario(seed: Int) -> Text {
  var rng = random.new(seed)
  var text = """
    nodes web {replicas.join(" ")}
    heartbeat 20ms
    latency 0ms
    grace 101ms
    work scan on {replicas.join(" ")}
      compute 1s
    at 200ms crash web
    at {rng.between(170, 190) * 2}ms restart web

    """

  for job in 0..rng.between(4, 12) {
    start = rng.below(40) * 2
    deadline = if rng.chance(0.2) { 150 } else { 2000 }
    text.add("work report{job} on web\ncompute {rng.below(15) * 2}ms\ncall scan\n")
    text.add("at {start}ms job web report{job} within {deadline - start}ms\n")
  }

  text
}

test "no adoption is missed when identical orphans' grace periods end at different times" (
  seed: Int,
) {
  check_adoptions(twins_scenario(seed))
}

test "no adoption is missed as identical orphans' grace periods end, in the first scenarios" {
  set_time_limit(120s)
  for seed in 0..500 { check_adoptions(twins_scenario(seed)) }
}

// api1 crashes below jobs that want identical scans. Some fail over to api2, which adopts theirs,
// and the rest wait for api1 to restart.
fn rivals_scenario(seed: Int) -> Text {
  var rng = random.new(seed)
  var text = """
    nodes web api1 api2 {replicas.join(" ")}
    latency {rng.between(0, 12)}ms
    failover 150ms
    grace 3s
    work scan on {replicas.join(" ")}
      compute 1s
    at 300ms crash api1
    at {rng.between(400, 500)}ms restart api1

    """

  for job in 0..rng.between(2, 6) {
    text.add("work page{job} on {["api1", "api1 api2"][rng.below(2)]}\n")
    text.add("compute {rng.below(200)}ms\ncall scan{["", " within 5s"][rng.below(2)]}\n")
    text.add("at {rng.below(80)}ms job web page{job} within 8s\n")
  }

  text
}

test "no adoption is missed for the offer of an orphan that a replica took long ago" (seed: Int) {
  check_adoptions(rivals_scenario(seed))
}

test "no adoption is missed for an orphan that a replica took, in the first scenarios" {
  set_time_limit(120s)
  for seed in 0..300 { check_adoptions(rivals_scenario(seed)) }
}

// A job's scan runs on db2. Then the job's node restarts, or else the page between them is lost for
// good, and its replica restarts about when it has to take over. Either node may have been cut off
// until then. Nothing more is lost, and every round trip is shorter than a heartbeat.
fn downtime_scenario(seed: Int, is_replacement: Bool) -> Text {
  var rng = random.new(seed)
  heartbeat = rng.between(3, 30)
  latency = (heartbeat - 1) / 2
  crash = heartbeat * 10
  (work, caller, node, restart) = if is_replacement {
    ("page", "api1", "api2", crash + heartbeat * 4 + rng.below(heartbeat * 3))
  } else {
    ("scan june", "web", "web", crash + rng.below(heartbeat * 8))
  }

  var text = """
    nodes web api1 api2 db1 db2
    seed {seed}
    heartbeat {heartbeat}ms
    lease {heartbeat * 4}ms
    grace 3s
    latency {[0, latency][rng.below(2)]}ms to {latency}ms
    duplicates {[0, 50][rng.below(2)]}%
    work page on api1 api2
      call scan june
    work scan $month on db1 db2
      compute {heartbeat * 20}ms
    at 0ms job {caller} scan may within 1ms
    at {rng.below(heartbeat)}ms job web {work} within 3s
    at {crash}ms crash {node}

    """

  if is_replacement {
    text.add("failover {heartbeat * 7}ms\nat {crash}ms crash api1\n")
  }

  if rng.chance(0.5) { text.add("at {crash}ms split {node}\nat {restart}ms heal\n") }
  text + "at {restart}ms restart {node}"
}

fn check_downtime(seed: Int, is_replacement: Bool) {
  log = play(downtime_scenario(seed, is_replacement))
  hosts = log.entries.filter_map(((_, entry)) => {
    :event(:call(id, :started(request))) = entry else return none
    if request.task.arguments.has("june") { id.node } else { none }
  })

  expect hosts == ["db2"]
}

test "a node knows of its orphans by the time that it starts, however long it was down" (
  seed: Int,
  is_replacement: Bool,
) {
  check_downtime(seed, is_replacement)
}

test "a node knows of its orphans by the time that it starts, in the first downtimes" {
  set_time_limit(120s)
  is_replacement = each(false, true)
  for seed in 0..500 { check_downtime(seed, is_replacement) }
}
