// Checks that no adoption is missed, where the observer only checks that none is wrong. The network
// here loses nothing and is quick, and no time runs out, so a caller knows of all its orphans.
import random { Rng }
import /src/node/protocol { CallId, Request }
import ./audit { audit }
import ./parse { parse }
import ./simulation { Trace }

const replicas: List<Text> = ["db1", "db2", "db3"]

// Jobs on web make many identical calls to the replicas, while any of the nodes restart.
fn replica_scenario(seed: Int) -> Text {
  var rng = random.new(seed)
  var text = """
    nodes web {replicas.join(" ")}
    latency {rng.between(0, 12)}ms
    grace 3s
    work scan $key on {replicas.join(" ")}
      compute {rng.between(100, 300)}ms
    work report on web

    """

  for _ in 0..rng.between(2, 5) {
    timeout = ["", " within 5s", " within 6s"][rng.below(3)]
    text.add("  call scan {["a", "a", "b"][rng.below(3)]}{timeout}\n")
    text.add("  compute {[0, 1, 10, 60][rng.below(4)]}ms\n")
  }

  for _ in 0..rng.between(1, 3) {
    work = ["report", "report", "scan a"][rng.below(3)]
    text.add("at {rng.below(100)}ms job web {work} within {rng.between(8, 10)}s\n")
  }

  text + restarts(edit rng)
}

fn restarts(edit rng: Rng) -> Text {
  var text = "", ms = 100
  for _ in 0..rng.between(1, 5) {
    ms += rng.below(80)
    node = if rng.chance(0.6) { "web" } else { replicas[rng.below(replicas.size)] }
    text.add("at {ms}ms crash {node}\nat {ms}ms restart {node}\n")
  }

  text
}

fn could_adopt(request: Request, held: Request) -> Bool {
  request.link.parent.node == held.link.parent.node
    and request.link.parent.restart > held.link.parent.restart
    and request.task == held.task
    and request.deadline >= held.deadline
}

// Only a first request is judged. Later ones have to go to the same host, even if it has restarted.
fn expect_no_missed_adoption(log: Trace) {
  var running = Map<CallId, Request>()
  for (_, entry) in log.entries {
    :event(:call(id, event)) = entry else continue
    if event is :started(request) and request.sequence == 1 {
      expect running.filter_map((orphan, held) => {
        if could_adopt(request, held) { orphan } else { none }
      }) == []
    }

    if event is :started(request) | :adopted(request) { running[id] = request }
    if event is :ended(_) { running.swap_remove(id) }
  }
}

fn check_adoptions(seed: Int) {
  scenario = parse(replica_scenario(seed))
  log = simulation.run(scenario)
  audit(scenario, log)
  expect_no_missed_adoption(log)
}

test "work never starts afresh while an orphan could be adopted for it" (seed: Int) {
  check_adoptions(seed)
}

test "work never starts afresh while an orphan could be adopted for it, in the first scenarios" {
  set_time_limit(120s)
  for seed in 0..500 { check_adoptions(seed) }
}
