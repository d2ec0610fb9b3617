import ./protocol { Link }
import ./samples { call_id, first_request, restarted, successor_request, task }

// Its grace period lasts from 100ms to 400ms.
fn orphan() -> Custody {
  var custody = Custody(first_request())
  _ = custody.review(Restarts(), 100ms, 300ms)
  custody
}

fn adopts(request: Request, now: Time = 200ms) -> Bool {
  var custody = orphan()
  custody.adopt(request, Restarts(), now)
}

fn request_from(parent: CallId) -> Request {
  Request { ..successor_request(), link: Link { parent, slot: 0 }, sequence: 2 }
}

test "a call is an orphan when its lease ends or an ancestor's node restarts" {
  expect orphan_cause(first_request(), Restarts(), 99ms) is none
  expect orphan_cause(first_request(), Restarts(), 100ms) == :lease_expired
  expect orphan_cause(first_request(), restarted("api"), 0ms) == :caller_restarted
  expect orphan_cause(first_request(), restarted("web"), 0ms) == :ancestor_restarted("web")
  expect orphan_cause(first_request(), restarted("mail"), 0ms) is none
}

test "adoption needs identical work and arguments" {
  expect adopts(successor_request())
  expect not adopts(Request { ..successor_request(), task: task("scan", "b") })
  expect not adopts(Request { ..successor_request(), task: task("sort", "a") })
}

test "adoption ends with the grace period" {
  expect adopts(successor_request(), 399ms)
  expect not adopts(successor_request(), 400ms)
}

test "adoption may extend a deadline but not shorten it" {
  expect adopts(Request { ..successor_request(), deadline: 1001ms })
  expect not adopts(Request { ..successor_request(), deadline: 999ms })
}

test "a parent that may be alive can take its orphan back, and nobody else can have it" {
  expect adopts(request_from(call_id("api")))
  expect not adopts(request_from(call_id("api", serial: 2)))
  expect not adopts(request_from(call_id("mail", restart: 1)))
}

test "a request that was overtaken doesn't shorten the lease" {
  var custody = Custody(first_request())
  expect custody.renew(
    Request { ..first_request(), lease_end: 160ms, sequence: 3 },
    Restarts(),
    70ms,
  )
  overtaken = Request { ..first_request(), lease_end: 130ms, sequence: 2 }
  expect not custody.renew(overtaken, Restarts(), 71ms)
  expect custody.request.lease_end == 160ms
}

test "an orphan publishes only after adoption, and then to its new parent" {
  var custody = orphan()
  expect custody.publish(call_id("db"), :value(7), Restarts(), 200ms) is none
  expect custody.adopt(successor_request(), Restarts(), 200ms)
  expect custody.publish(call_id("db"), :value(7), Restarts(), 200ms)?.link
    == successor_request().link
}
