import ./effects { Message }
import ./samples { call_id, catalog, first_request, summary, task }

fn new_node(name: Str) -> Node { Node(name, Timing {}, catalog()) }

fn Node.hears(edit self, now: Time, sender: Str, message: Message, restart: Int = 0) -> Outbox {
  var out = Outbox {}
  @receive(Envelope { sender, restart, message }, now, edit out)
  out
}

fn Node.wakes(edit self, now: Time) -> Outbox {
  var out = Outbox {}
  @wake(call_id(@name, @restart), now, edit out)
  out
}

// Has web send a job to disk, and returns disk's reply, which hasn't been delivered.
fn run_job(edit web: Node, edit disk: Node) -> Message {
  var out = Outbox {}
  web.submit(Job { number: 1, task: task("read"), deadline: 1s }, 0ms, edit out)
  _ = disk.hears(5ms, "web", out.messages[0].1)
  disk.wakes(55ms).messages[0].1
}

test "a job is answered once, however often the reply arrives" {
  var web = new_node("web"), disk = new_node("disk")
  reply = run_job(edit web, edit disk)
  first = web.hears(60ms, "disk", reply)
  expect first.events.has(:job(1, :answered(:value(work.result_of(task("read"), [])))))
  expect summary(first) == "release to disk"

  again = web.hears(61ms, "disk", reply)
  expect again.events.is_empty() and summary(again) == "release to disk"
}

test "a duplicated request starts one call" {
  var db = new_node("db")
  for now in [1ms, 2ms] { _ = db.hears(now, "api", :request(first_request())) }
  expect db.calls.size == 1
}

test "a request that arrives after its release starts nothing" {
  var db = new_node("db")
  if each(false, true) { _ = db.hears(1ms, "api", :request(first_request())) }
  _ = db.hears(2ms, "api", :release(first_request().link))
  now = each(3ms, 99ms, 102ms)
  _ = db.hears(now, "mail", :release(Link { parent: call_id("mail"), slot: 0 }))
  _ = db.hears(now, "api", :request(first_request()))
  expect db.calls.is_empty() and db.by_link.is_empty()
}
