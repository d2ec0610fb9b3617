import /src/node/effects { CallEvent, Ending }
import /src/node/work { Catalog }
import ./generate { Shape, generate }
import ./network { Conditions }
import ./odd_scenarios { odd_scenario }
import ./parse { parse }
import ./runs { play, run_audited, story }
import ./warnings { renewal_time }

// With no faults, the three calls start at 2ms, 4ms and 6ms, and the job is answered at 512ms.
// Each of the job's heartbeats takes as long to reach them.
const chain = """
  nodes web api db disk
  work report on api
    call query
  work query on db
    call scan
  work scan on disk
    compute 500ms
  at 0ms job web report within 2s
  """

fn run_chain(faults: Str) -> Trace { play("{chain}; {faults}") }

// Lists the calls that had such an event, and when.
fn Trace.when(self, matches: fn(CallEvent) -> Bool) -> Text {
  found = @entries.filter_map(((time, entry)) => {
    if entry is :event(:call(id, event)) and matches(event) { "{id} {time.ms()}" } else { none }
  })

  found.join(", ")
}

test "with no faults, each call runs once and nothing is orphaned" {
  log = run_chain("")
  expect log.when(event => event is :started(_)) == "api.0#1 2, db.0#1 4, disk.0#1 6"
  expect log.when(event => event is :orphaned(_, _)) == ""
  expect story(log) == "done 512"
}

test "a restarted caller adopts the whole tree, and the job loses no time" {
  log = run_chain("at 110ms crash web; at 150ms restart web")
  expect log.when(event => event is :orphaned(:caller_restarted, _)) == "api.0#1 152"
  expect log.when(event => event is :orphaned(:ancestor_restarted("web"), _))
    == "db.0#1 152, disk.0#1 152"
  expect log.when(event => event is :adopted(_)) == "api.0#1 177, db.0#1 179, disk.0#1 181"
  expect story(log) == "done 512"
}

test "a tree whose caller never returns stops, even where no message can reach" {
  log = run_chain("at 110ms crash web; at 110ms split api; at 110ms split db")
  expect log.when(event => event is :orphaned(:lease_expired, _))
    == "api.0#1 200, db.0#1 200, disk.0#1 200"
  expect log.when(event => event is :ended(:unadopted)) == "api.0#1 500, db.0#1 500, disk.0#1 500"
  expect story(log) == ""
}

test "a caller that restarts after the grace period starts again" {
  log = run_chain("at 110ms crash web; at 600ms restart web")
  expect log.when(event => event is :adopted(_)) == ""
  expect story(log) == "done 1137"
}

test "a call in the middle is run again, and adopts its old child" {
  log = run_chain("at 110ms crash db; at 150ms restart db")
  expect log.when(event => event is :started(_)).ends_with("disk.0#1 6, db.1#1 179")
  expect log.when(event => event is :adopted(_)) == "disk.0#1 181"
  expect story(log) == "done 512"
}

test "an orphan that finishes during a split keeps its result until its parent is back" {
  log = run_chain("at 390ms split disk; at 600ms heal")
  expect log.when(event => event is :orphaned(_, _)) == "disk.0#1 475"
  expect log.when(event => event is :finished(_)).starts_with("disk.0#1 506")
  expect log.when(event => event is :adopted(_)) == "disk.0#1 606"
  expect story(log) == "done 612"
}

test "a tree can be adopted twice" {
  log = run_chain(
    "at 110ms crash web; at 150ms restart web; at 300ms crash web; at 400ms restart web"
  )
  expect log.when(event => event is :adopted(request) and request.link.parent.restart == 2)
    == "api.0#1 427"
  expect story(log) == "done 512"
}

test "a job times out if a host stays down" {
  expect story(run_chain("at 110ms crash disk")) == "timed out 2000"
}

test "a child that's given no time fails its parent at once, even if nobody else wakes it" {
  log = play("""
    nodes web api db
    work report on api
      compute 10ms
      call scan within 0ms
    work scan on db
    at 0ms job web report within 2s
    {each("", "at 5ms crash web")}
    """)

  expect log.when(event => event is :finished(:timed_out)) == "api.0#1 12"
}

// The first job takes db1's turn, so that the second one's scan runs on db2.
fn run_replicas(call: Str) -> Trace {
  play("""
    nodes web db1 db2
    work report on web
      {call}
    work scan $key on db1 db2
      compute 500ms
      call verify
    work verify on db1
      compute 100ms
    at 0ms job web scan other within 1ms
    at 0ms job web report within 2s
    at 510ms crash web
    at 520ms restart web
    """)
}

test "an offer leads the restarted caller to the replica that has its orphan" {
  log = run_replicas("call scan june")
  expect log.when(event => event is :adopted(_)) == "db2.0#1 547, db1.0#1 549"
  expect story(log) == "timed out 1, done 608"
}

test "adoption extends the deadlines of the whole subtree" {
  expect story(run_replicas("call scan june within 560ms")) == "timed out 1, done 608"
}

// Random runs seldom reach this, since a restart is announced to every node.
test "a descendant that never hears of the restart has its deadline extended too" {
  log = play("""
    nodes web api db disk
    work report on api
      call query within 550ms
    work query on db
      call scan
    work scan on disk
      compute 600ms
    at 0ms job web report within 2s
    at 110ms crash api
    at 120ms split disk
    at 120ms restart api
    at 121ms heal
    """)

  expect log.when(event => event is :adopted(_)) == "db.0#1 154"
  expect log.when(event => event == :extended(702ms)) == "disk.0#1 156"
  expect story(log) == "done 612"
}

test "an orphan with different arguments isn't adopted" {
  log = run_replicas("call scan $now")
  expect log.when(event => event is :adopted(_)) == ""
  expect log.when(event => event is :ended(:unadopted)) == "db2.0#1 822, db1.0#1 822"
}

test "an offer that was repeated as its orphan was adopted doesn't hide another orphan" {
  log = play("""
    nodes web db1 db2
    work report on web
      call scan within 1s
      compute 10ms
      call scan within 1s
    work scan on db1 db2
      compute 500ms
    at 0ms job web report within 3s
    at 400ms crash web
    at 410ms restart web
    """)

  expect log.when(event => event is :adopted(_)) == "db2.0#1 437, db1.0#1 447"
  expect story(log) == "done 514"
}

test "an offer from a node that has restarted since doesn't hide another orphan" {
  log = play("""
    nodes web db1 db2
    work report on web
      compute 100ms
      call scan
      compute 400ms
      call scan
    work scan on db1 db2
      compute 1s
    at 0ms job web report within 5s
    at 600ms crash web
    at 610ms restart web
    at 650ms crash db1
    at 660ms restart db1
    """)

  expect log.when(event => event is :adopted(_)) == "db2.0#1 737"
}

// The two scans of june are on db2. The later one's grace period ends at 485ms, between the calls.
test "an orphan's offer isn't used up by a call that adopts its twin" {
  log = play("""
    nodes web db1 db2
    work report on web
      compute 10ms
      call scan june
    work scan $month on db1 db2
      compute 500ms
    at 0ms job web scan may within 1ms
    at 0ms job web scan june within 700ms
    at 5ms job web scan may within 1ms
    at 10ms job web report within 690ms
    at 105ms crash web
    at 455ms restart web
    """)

  expect log.when(event => event is :adopted(_)) == "db2.0#2 482, db2.0#1 492"
  expect story(log) == "timed out 1, timed out 6, done 504, done 524"
}

// The orphan's offer from 156ms, whose grace period ends at 171ms, arrives after the one from
// 164ms.
test "an offer that was overtaken doesn't hide the later one" {
  log = play("""
    nodes web db1 db2
    seed 7
    latency 0ms to 12ms
    grace 40ms
    work scan $month on db1 db2
      compute 500ms
    at 0ms job web scan may within 1ms
    at 0ms job web scan june within 600ms
    at 130ms crash web
    at 130ms restart web
    at 156ms crash web
    at 156ms restart web
    """)

  expect log.when(event => event is :adopted(request) and request.link.parent.restart == 2)
    == "db2.0#1 190"
}

// The rough network's messages often overtake each other, and sometimes outlast a lease.
table Weather | conditions: Conditions {
  instant     | Conditions { min_latency: 0ms, max_latency: 0ms }
  fair        | Conditions { min_latency: 1ms, max_latency: 8ms, loss: 2, duplicates: 2 }
  lossy       | Conditions { min_latency: 0ms, max_latency: 5ms, loss: 30 }
  rough       | Conditions { min_latency: 0ms, max_latency: 45ms, loss: 10, duplicates: 40 }
}

test "the rules hold through random crashes and splits" (
  seed: Int,
  extra_nodes: ExtraNodes,
  weather: Weather,
  grace: Grace,
) {
  var scenario = parse(generate(Shape { seed, nodes: 2 + extra_nodes, jobs: 6, faults: 6 }))
  scenario.conditions = weather.conditions
  scenario.timing.grace = grace.length
  for failover in failover_times {
    scenario.timing.failover = failover
    _ = run_audited(scenario)
  }
}

type ExtraNodes = Int where 0 <= it <= 4

table Grace | length: Duration {
  zero      | 0ms
  short     | 60ms
  normal    | 300ms
  long      | 10s
}

const failover_times: List<Duration?> = [none, 30ms, 120ms]

test "the rules hold in odd scenarios" (seed: Int) { _ = play(odd_scenario(seed)) }

// The kinds of thing that happened in a run, of those that the observer is meant to see.
fn sights(log: Trace) -> Set<Text> {
  var seen = Set<Text>(), deadlines = Map<CallId, Time>(), down = 0, splits = 0
  for (_, entry) in log.entries {
    match entry {
      :fault(:crash(_)) => down += 1
      :fault(:restart(_)) => down -= 1
      :fault(:split(_)) => splits += 1
      :fault(:heal) => splits = 0
      :event(:job(_, :answered(:value(_)))) => { seen.add("a result") }
      :event(:call(_, :orphaned(:ancestor_restarted(_), _))) => { seen.add("a deep orphan") }
      :event(:call(id, :started(request))) => deadlines[id] = request.deadline
      :event(:call(id, :adopted(request))) => {
        if request.deadline > deadlines[id] { seen.add("a later deadline") }
        seen.add(if request.link.parent.restart > 0 { "an adoption" } else { "a reunion" })
      }
      :event(:call(_, :ended(ending))) => { seen.add("{ending}") }
      else => {}
    }

    if splits > 1 { seen.add("two splits") }
  }

  if down > 0 { seen.add("a node that stays down") }
  if splits > 0 { seen.add("a split that never heals") }
  seen
}

test "the first odd scenarios keep the rules, and between them have every kind of trouble" {
  set_time_limit(120s)
  var seen = Set<Text>()
  for seed in 0..1000 { seen.add_all(sights(play(odd_scenario(seed)))) }

  expect seen == Set.of(
    Ending.all.map(ending => "{ending}") + [
      "a result",
      "a deep orphan",
      "an adoption",
      "a reunion",
      "a later deadline",
      "two splits",
      "a node that stays down",
      "a split that never heals",
    ]
  )
}

test "with no faults or loss, a lease that gets no warning makes no orphans" (seed: Int) {
  var scenario = parse(odd_scenario(seed))
  scenario.actions.retain(((_, action)) => action is :submit(_))
  scenario.conditions.loss = 0
  scenario.timing.lease = renewal_time(scenario) + 1ms
  expect run_audited(scenario).when(event => event is :orphaned(_, _)) == ""
}

test "with no faults or loss, no call is taken for an orphan" (seed: Int) {
  var scenario = parse(generate(Shape { seed, jobs: 3, faults: 0 }))
  scenario.conditions.loss = 0
  expect run_audited(scenario).when(event => event is :orphaned(_, _)) == ""
}

// How long the work takes if messages take no time, or none if one of its timeouts is too short.
fn ideal_duration(catalog: Catalog, work: Str) -> Duration? {
  var now = 0s, last_child_end = 0s
  for step in catalog[work].steps {
    match step {
      :compute(duration) => now += duration
      :wait => now = max(now, last_child_end)
      :call(invocation) => {
        duration = try ideal_duration(catalog, invocation.work)
        if invocation.timeout is some(timeout) and duration >= timeout { return none }
        last_child_end = max(last_child_end, now + duration)
      }
    }
  }

  max(now, last_child_end)
}

test "on a perfect network, each job that has enough time is done at the ideal moment" (seed: Int) {
  var scenario = parse(generate(Shape { seed, jobs: 3, faults: 0 })), expected = List<Text>()
  scenario.conditions = Weather.instant.conditions
  for (time, action) in scenario.actions {
    :submit(job) = action else continue
    if ideal_duration(scenario.catalog, job.task.work) is some(duration)
        and duration < job.timeout {
      expected.push("done {(time + duration).ms()}")
    }
  }

  answers = story(run_audited(scenario))
  done = answers.split_text(", ").filter(answer => answer.starts_with("done"))
  expect done.sorted().join(", ") == expected.sorted().join(", ")
}
