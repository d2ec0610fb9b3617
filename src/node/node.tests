import ./effects { Message }
import ./samples { call_id, catalog, first_request, summary, task }

fn new_node(name: Str) -> Node { Node(name, Timing {}, Frozen.of(catalog())) }

fn Node.hears(edit self, now: Time, sender: Str, message: Message, restart: Int = 0) -> Outbox {
  var out = Outbox {}
  @receive(Envelope { sender, restart, message }, now, edit out)
  out
}

fn Node.wakes(edit self, now: Time) -> Outbox {
  var out = Outbox {}
  @wake(call_id(@name, @restart), now, edit out)
  out
}

// Has web send a job to disk, and returns disk's reply, which hasn't been delivered.
fn run_job(edit web: Node, edit disk: Node) -> Message {
  var out = Outbox {}
  web.submit(Job { number: 1, task: task("read"), deadline: 1s }, 0ms, edit out)
  _ = disk.hears(5ms, "web", out.messages[0].1)
  disk.wakes(55ms).messages[0].1
}

test "a job is answered once, however often the reply arrives" {
  var web = new_node("web"), disk = new_node("disk")
  reply = run_job(edit web, edit disk)
  first = web.hears(60ms, "disk", reply)
  expect first.events.has(:job(1, :answered(:value(work.result_of(task("read"), [])))))
  expect summary(first) == "release to disk"

  again = web.hears(61ms, "disk", reply)
  expect again.events.is_empty() and summary(again) == "release to disk"
}

test "a duplicated request starts one call" {
  var db = new_node("db")
  for now in [1ms, 2ms] { _ = db.hears(now, "api", :request(first_request())) }
  expect db.calls.size == 1
}

test "a request that arrives after its release starts nothing" {
  var db = new_node("db")
  if each(false, true) { _ = db.hears(1ms, "api", :request(first_request())) }
  _ = db.hears(2ms, "api", :release(first_request().link))
  now = each(3ms, 99ms, 102ms)
  _ = db.hears(now, "mail", :release(Link { parent: call_id("mail"), slot: 0 }))
  _ = db.hears(now, "api", :request(first_request()))
  expect db.calls.is_empty() and db.by_link.is_empty()
}

// Returns what the node sent as it came back.
fn Node.reboot(edit self, now: Time) -> Outbox {
  var out = Outbox {}
  saved = @crash(edit out)
  self = Node.recover(saved, ["web", "disk"], now, edit out)
  out
}

test "a result for a dead caller is refused, and is accepted after adoption" {
  var web = new_node("web"), disk = new_node("disk")
  stale_reply = run_job(edit web, edit disk)
  expect summary(web.reboot(56ms)) == "restarted to disk"  // This one is lost.

  refusal = web.hears(60ms, "disk", stale_reply)
  expect refusal.events.is_empty() and summary(refusal) == "restarted to disk"
  expect summary(disk.hears(65ms, "web", :restarted, restart: 1)) == "offer to web"

  request = web.wakes(81ms).messages[0].1
  reply = disk.hears(86ms, "web", request, restart: 1).messages[0].1
  expect web.hears(91ms, "disk", reply).events is [_, :job(1, :answered(:value(_)))]
}

test "the old parent's late release doesn't cancel an adopted call" {
  var db = new_node("db")
  _ = db.hears(1ms, "api", :request(first_request()))
  _ = db.hears(50ms, "api", :request(samples.successor_request()), restart: 1)
  _ = db.hears(51ms, "api", :release(first_request().link))
  expect db.calls.keys() == [call_id("db")]
}

test "of two callers that want one orphan, the second gets a new call" {
  var db = new_node("db")
  first = samples.successor_request()
  second = Request { ..first, link: Link { ..first.link, slot: 1 } }
  _ = db.hears(1ms, "api", :request(first_request()))
  for request in [first, second] { _ = db.hears(50ms, "api", :request(request), restart: 1) }
  expect db.by_link
    == Map.of_pairs([(first.link, call_id("db")), (second.link, call_id("db", serial: 2))])
}

test "callers with different deadlines each adopt the orphan that fits" {
  var db = new_node("db")
  deadlines = each([1s, 2s], [2s, 1s])
  for slot, deadline in deadlines {
    link = Link { parent: call_id("api"), slot }
    _ = db.hears(1ms, "api", :request(Request { ..first_request(), link, deadline }))
  }

  for slot, deadline in each([1s, 2s], [2s, 1s]) {
    link = Link { parent: call_id("api", restart: 1), slot }
    _ = db.hears(50ms, "api", :request(Request { ..first_request(), link, deadline }), restart: 1)
  }

  expect db.calls.size == 2 and db.calls.all((_, call) => not call.custody.is_orphan())
}

test "an offer is turned down if its parent has ended, but kept if it died in a crash" {
  var web = new_node("web")
  link = Link { parent: call_id("web"), slot: 0 }
  offer = Offer {
    orphan: call_id("disk"),
    link,
    task: task("read"),
    deadline: 1s,
    grace_end: 1s,
    stale_at: 1s,
  }

  expect summary(web.hears(1ms, "disk", :offer(offer))) == "release to disk"

  _ = web.reboot(2ms)
  expect summary(web.hears(3ms, "disk", :offer(offer))) == ""
}

test "with failover on, a host acknowledges just the requests that start, renew or adopt a call" {
  var db = Node("db", Timing { failover: 150ms }, Frozen.of(catalog()))
  renewal = Request { ..first_request(), sequence: 2 }
  expect summary(db.hears(1ms, "api", :request(first_request()))) == "acknowledgment to api"
  expect summary(db.hears(2ms, "api", :request(renewal))) == "acknowledgment to api"
  expect summary(db.hears(3ms, "api", :request(each(first_request(), renewal)))) == ""
  expect summary(db.hears(4ms, "api", :request(samples.successor_request()), restart: 1))
    == "offer to api, acknowledgment to api"
  expect summary(db.hears(5ms, "api", :request(Request { ..renewal, sequence: 3 }))) == ""

  var plain = new_node("db")
  expect summary(plain.hears(1ms, "api", :request(first_request()))) == ""
}

test "an orphan answers a restart with one offer, if it's for that node, and keeps its heartbeat" {
  var db = new_node("db")
  _ = db.hears(1ms, "api", :request(first_request()))
  if each(false, true) { expect summary(db.wakes(100ms)) == "offer to api" }
  expect summary(db.hears(100ms, "api", :restarted, restart: 1)) == "offer to api"
  expect summary(db.hears(101ms, "api", :restarted, restart: 1)) == ""
  expect summary(db.hears(102ms, "mail", :restarted, restart: 1)) == ""
  expect summary(db.hears(103ms, "api", :restarted, restart: 2)) == "offer to api"
  expect summary(db.wakes(125ms)) == "offer to api"
}

test "an offer is stale two heartbeats after it's sent" {
  var db = new_node("db")
  _ = db.hears(1ms, "api", :request(first_request()))
  expect db.wakes(100ms).messages is [(_, :offer(offer))] and offer.stale_at == 150ms
}
