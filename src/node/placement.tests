import random
import ./offers { Audience }
import ./samples { call_id, first_request, task }
import ./succession { Caller, Post }

const hosts: Hosts = ["db1", "db2", "db3"]

fn offer_from_db3() -> Offer {
  Offer {
    orphan: call_id("db3"),
    link: first_request().link,
    task: task("scan"),
    deadline: 1s,
    grace_end: 400ms,
    stale_at: 50ms,
  }
}

fn with_offer_from_db3() -> Placement {
  var placement = Placement()
  placement.add_offer(offer_from_db3())
  placement.add_offer(offer_from_db3())  // Offers are repeated, in case one is lost.
  placement
}

test "hosts take turns" {
  var placement = Placement()
  for expected in ["db1", "db2", "db3", "db1"] {
    expect placement.choose(task("scan"), 1s, hosts, Restarts(), 0ms) == expected
  }
}

test "an offer draws one call to the orphan's node" {
  var placement = with_offer_from_db3()
  expect placement.choose(task("scan"), 1s, hosts, Restarts(), 399ms) == "db3"
  expect placement.choose(task("scan"), 1s, hosts, Restarts(), 399ms) == "db1"
}

test "an offer is passed over for other arguments, an earlier deadline or a late call" {
  var placement = with_offer_from_db3()
  (argument, deadline, now) = each(("b", 1s, 200ms), ("a", 999ms, 200ms), ("a", 1s, 400ms))
  expect placement.choose(task("scan", argument), deadline, hosts, Restarts(), now) == "db1"
}

test "a patient caller leaves the earlier deadline's offer for an urgent one" {
  var placement = with_offer_from_db3()
  placement.add_offer(Offer { ..offer_from_db3(), orphan: call_id("db2"), deadline: 2s })
  expect placement.choose(task("scan"), 2s, hosts, Restarts(), 0ms) == "db2"
  expect placement.choose(task("scan"), 1s, hosts, Restarts(), 0ms) == "db3"
}

test "an offer is put off from the moment that it's stale, but still beats a turn" {
  var placement = with_offer_from_db3()
  offer = offer_from_db3()
  placement.add_offer(Offer { ..offer, orphan: call_id("db2"), deadline: 900ms, stale_at: 60ms })
  (now, expected) = each((49ms, "db3 db2 db1"), (50ms, "db2 db3 db1"), (60ms, "db3 db2 db1"))
  expect placement.next_hosts(3, now) == expected
}

test "an offer that's repeated after it was taken still beats a turn" {
  var placement = with_offer_from_db3()
  offer = offer_from_db3()
  expect placement.choose(task("scan"), 1s, hosts, Restarts(), 0ms) == "db3"

  // Its node may have had another orphan to give, whose own offer was lost.
  placement.add_offer(offer)
  expect placement.choose(task("scan"), 1s, hosts, Restarts(), 30ms) == "db3"
  expect placement.choose(task("scan"), 1s, hosts, Restarts(), 30ms) == "db1"
}

test "a stale offer comes before a fresh one from an orphan that has already drawn a call" {
  var placement = with_offer_from_db3()
  offer = offer_from_db3()
  expect placement.next_hosts(1, 0ms) == "db3"

  placement.add_offer(Offer { ..offer, stale_at: 200ms })
  placement.add_offer(Offer { ..offer, orphan: call_id("db2") })
  expect placement.next_hosts(3, 100ms) == "db2 db3 db1"
}

fn Placement.next_hosts(edit self, count: Int, now: Time) -> Text {
  List.filled_by(count, _ => @choose(task("scan"), 9s, hosts, Restarts(), now)).join(" ")
}

test "a silent host is skipped for ten failover times, and the turn goes on from the one chosen" {
  var placement = Placement()
  placement.avoid("db1", 100ms, 150ms)
  expect placement.next_hosts(3, 1599ms) == "db2 db3 db2"
  expect placement.next_hosts(3, 1600ms) == "db3 db1 db2"
}

test "a host isn't skipped once it's heard from, even if that's just as the caller gives up" {
  var placement = Placement()
  (heard_at, expected) = each((99ms, "db2"), (100ms, "db1"))
  placement.hear_from("db1", heard_at)
  placement.avoid("db1", 100ms, 150ms)
  placement.avoid("db3", 100ms, 150ms)
  expect placement.next_hosts(1, 100ms) == expected

  placement.hear_from("db3", 101ms)
  expect placement.next_hosts(2, 101ms).contains("db3")
}

test "no host is skipped if all would be, or for an offer" {
  var placement = with_offer_from_db3()
  placement.avoid("db3", 0ms, 150ms)
  expect placement.next_hosts(1, 0ms) == "db3"

  for host in hosts { placement.avoid(host, 0ms, 150ms) }
  expect placement.next_hosts(4, 0ms) == "db1 db2 db3 db1"
}

// Each offer is sent no sooner than the last. In between, the orphan may have had another parent.
test "a restarted caller goes by an orphan's last offer, in whatever order they arrive" (
  seed: Int,
) {
  var rng = random.new(seed), sent = List<Offer>()
  var last = offer_from_db3()
  rival = Offer { ..last, orphan: call_id("db2"), deadline: 900ms, grace_end: 1s, stale_at: 1s }
  post = Post { link: last.link, failovers: 0 }
  parent = Frozen.of(Caller { work: "page", post, predecessors: Predecessors() })
  for _ in 0..rng.between(1, 3) {
    audience: Audience = if rng.chance(0.3) { :replacement(parent) } else { :restarted_caller }
    sent.push(Offer { ..last, audience })
    last.stale_at += 10ms * rng.below(2)
    last.grace_end += 10ms * rng.below(2)
    last.deadline += 10ms * rng.below(2)
  }

  sent.push(last)
  rng.shuffle(edit sent)
  (now, deadline) =
    each((last.stale_at - 1ms, 2s), (last.grace_end - 1ms, 2s), (0ms, last.deadline - 1ms))

  choices = [sent, [last]].map(offers => {
    var placement = Placement()
    for offer in offers + [rival] { placement.add_offer(offer) }
    List.filled_by(2, _ => placement.choose(task("scan"), deadline, hosts, Restarts(), now))
  })

  expect choices[0] == choices[1]
}
