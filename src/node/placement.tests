import ./samples { call_id, first_request, task }

const hosts: Hosts = ["db1", "db2", "db3"]

fn with_offer_from_db3() -> Placement {
  var placement = Placement()
  offer = Offer {
    orphan: call_id("db3"),
    link: first_request().link,
    task: task("scan"),
    deadline: 1s,
    grace_end: 400ms,
  }

  placement.add_offer(offer)
  placement.add_offer(offer)  // Offers are repeated, in case one is lost.
  placement
}

test "hosts take turns" {
  var placement = Placement()
  for expected in ["db1", "db2", "db3", "db1"] {
    expect placement.choose(task("scan"), 1s, hosts, Restarts(), 0ms) == expected
  }
}

test "an offer draws one call to the orphan's node" {
  var placement = with_offer_from_db3()
  expect placement.choose(task("scan"), 1s, hosts, Restarts(), 399ms) == "db3"
  expect placement.choose(task("scan"), 1s, hosts, Restarts(), 399ms) == "db1"
}

test "an offer is passed over for other arguments, an earlier deadline or a late call" {
  var placement = with_offer_from_db3()
  (argument, deadline, now) = each(("b", 1s, 200ms), ("a", 999ms, 200ms), ("a", 1s, 400ms))
  expect placement.choose(task("scan", argument), deadline, hosts, Restarts(), now) == "db1"
}

test "a patient caller leaves the earlier deadline's offer for an urgent one" {
  var placement = with_offer_from_db3()
  link = first_request().link
  placement.add_offer(Offer {
    orphan: call_id("db2"),
    link,
    task: task("scan"),
    deadline: 2s,
    grace_end: 400ms,
  })

  expect placement.choose(task("scan"), 2s, hosts, Restarts(), 0ms) == "db2"
  expect placement.choose(task("scan"), 1s, hosts, Restarts(), 0ms) == "db3"
}

test "an offer that's repeated after it was taken still beats a turn" {
  var placement = with_offer_from_db3()
  offer = copy placement.offers[task("scan")][call_id("db3")]
  expect placement.choose(task("scan"), 1s, hosts, Restarts(), 0ms) == "db3"

  // Its node may have had another orphan to give, whose own offer was lost.
  placement.add_offer(offer)
  expect placement.choose(task("scan"), 1s, hosts, Restarts(), 30ms) == "db3"
  expect placement.choose(task("scan"), 1s, hosts, Restarts(), 30ms) == "db1"
}
