// Checks failover on drawn scenarios that are all about it, where the odd ones seldom get as far as
// an adoption by a replacement.
import random { Rng }
import /src/node/protocol { CallId, Link, Request, Time }
import ./runs { play }
import ./simulation { Trace }

const apis: List<Text> = ["api1", "api2", "api3"]

// Jobs on web call pages on the api hosts, which make many identical queries.
fn workload(edit rng: Rng) -> Text {
  var text = """
    nodes web {apis.join(" ")} db1 db2 db3
    grace 3s
    work query $key on db1 db2 db3
      compute {rng.between(100, 900)}ms
    work site on web
      call page
      call page
    work page on {apis.join(" ")}

    """

  for _ in 0..rng.between(1, 4) {
    text.add("  compute {[0, 1, 10, 60][rng.below(4)]}ms\n")
    text.add("  call query {["a", "a", "b"][rng.below(3)]}{["", " within 5s"][rng.below(2)]}\n")
  }

  for _ in 0..rng.between(1, 4) {
    text.add("at {rng.below(200)}ms job web {["page", "site"][rng.below(2)]} within 8s\n")
  }

  text
}

const failover_time = 150ms

// One or two api hosts go down for good, and nothing else goes wrong.
fn run_outage(seed: Int, latency: Duration) -> Trace {
  var rng = random.new(seed)
  var text = "{workload(edit rng)}failover {failover_time}\nlatency {latency}\n"
  count = rng.between(1, 2)
  for api in rng.sample(apis, count) { text.add("at {rng.below(600)}ms crash {api}\n") }
  play(text)
}

// With no restarts, an orphan's parent was replaced if another call has that parent's link.
fn expect_no_missed_adoption(log: Trace) {
  var running = Map<CallId, Request>(), links = Map<CallId, Link>()
  for (_, entry) in log.entries {
    :event(:call(id, event)) = entry else continue
    if event is :started(request) and links.get(request.link.parent) is some(link) {
      for _, held in running {
        expect held.link.parent == request.link.parent
          or links.get(held.link.parent) != link
          or held.task != request.task
          or held.deadline > request.deadline
      }
    }

    if event is :started(request) | :adopted(request) {
      running[id] = request
      links[id] = request.link
    }

    if event is :ended(_) { running.swap_remove(id) }
  }
}

// A host's last acknowledgment was sent before it crashed, and at most a heartbeat before.
fn expect_timely_failovers(log: Trace, latency: Duration) {
  var crashed_at = Map<Text, Time>(), answered = Set<(Link, Text)>()
  for (now, entry) in log.entries {
    if entry is :fault(:crash(node)) { crashed_at[node] = now }
    if entry is :event(:call(id, :started(request))) { answered.add((request.link, id.node)) }
    :event(:failover(failover)) = entry else continue
    expect crashed_at.has(failover.from)
    if answered.has((failover.link, failover.from)) {
      last_heard = now - failover_time - latency
      expect last_heard <= crashed_at[failover.from] <= last_heard + 25ms
    }
  }
}

fn check_outage(seed: Int) {
  latency = 1ms * seed.floor_mod(13)
  log = run_outage(seed, latency)
  expect not log.entries.any(((_, entry)) => entry is :event(:job(_, :answered(:timed_out))))
  expect_no_missed_adoption(log)
  expect_timely_failovers(log, latency)
}

test "in an outage, callers give up in time, no adoption is missed and every job is done" (
  seed: Int,
) {
  check_outage(seed)
}

test "in the first outages, callers give up in time, no adoption is missed and every job is done" {
  set_time_limit(120s)
  for seed in 0..200 { check_outage(seed) }
}

// api3 adopts an orphan, takes its result and crashes. api1 still has that orphan's old offer.
test "an offer that's no longer repeated doesn't hide another orphan" { check_outage(304942678059) }

// Short crashes and splits come thick and fast, on a network that may be poor.
fn run_storm(seed: Int) -> Trace {
  var rng = random.new(seed), ms = 0
  var text = workload(edit rng).replace("within 8s", "within 2s")
  text.add("seed {seed}\nfailover {[30, 60, 100, 150][rng.below(4)]}ms\n")
  text.add("latency 0ms to {[2, 10, 40][rng.below(3)]}ms\nloss {[0, 0, 10, 40][rng.below(4)]}%\n")
  nodes = apis + apis + ["web", "web", "db1", "db2"]
  var up_at = Map<Text, Int>()
  for _ in 0..rng.between(2, 10) {
    ms += rng.below(150)
    node = nodes[rng.below(nodes.size)]
    end = ms + rng.below(400)
    if rng.chance(0.5) and ms >= (up_at.get(node) else 0) {
      text.add("at {ms}ms crash {node}\nat {end}ms restart {node}\n")
      up_at[node] = end
    } else {
      text.add("at {ms}ms split {node}\nat {end}ms heal\n")
    }
  }

  play(text)
}

test "the rules hold in a storm" (seed: Int) { _ = run_storm(seed) }

test "the first storms keep the rules, and hand calls over in every way" {
  set_time_limit(120s)
  var seen = Set<Text>()
  for seed in 0..200 {
    var parents = Map<CallId, List<CallId>>()
    for (_, entry) in run_storm(seed).entries {
      :event(:call(id, :started(request) | :adopted(request))) = entry else continue
      parent = request.link.parent
      edit earlier = parents.get_or_insert(id, [])
      if earlier.last() is some(last) and last != parent {
        kind = if last.node == parent.node { "after a restart" } else { "to a replacement" }
        seen.add(if earlier.has(parent) { "back again" } else { kind })
      }

      earlier.push(parent)
    }
  }

  expect seen.keys().sorted() == ["after a restart", "back again", "to a replacement"]
}
