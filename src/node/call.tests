import ./context { Timing }
import ./protocol { Restarts }
import ./samples { call_id, catalog, first_request, successor_request }

// A call of scan, which computes for 150ms and then calls read. Its lease ends at 100ms.
type Bench { call: Call, placement: Placement = Placement(), out: Outbox = Outbox {} }

fn Bench.new(request: Request = first_request()) -> Bench {
  var out = Outbox {}
  var bench = Bench { call: Call.start(call_id("db"), request, 0ms, edit out) }
  _ = bench.sent_at(0ms)
  bench
}

// Delivers the request, if there is one, advances the call and lists what it sent.
fn Bench.sent_at(edit self, now: Time, request: Request? = none) -> Text {
  @out = Outbox {}
  works = catalog()
  restarts = Restarts()
  context = Context { now, timing: Timing {}, catalog: works, restarts }
  if request is some(sent) { _ = @call.on_request(sent, context, edit @out) }
  _ = @call.advance(context, edit @placement, edit @out)
  samples.summary(@out)
}

fn Bench.saw(self, event: effects.CallEvent) -> Bool { @out.events.has(:call(@call.id, event)) }

test "an orphan offers itself, and makes its next call only once it's adopted" {
  var bench = Bench()
  expect bench.sent_at(99ms) == ""
  expect bench.sent_at(100ms) == "offer to api"
  expect bench.sent_at(150ms) == "offer to api"
  expect bench.sent_at(160ms, successor_request()) == "request to disk"
}

test "an orphan that isn't adopted releases its children" {
  var bench = Bench(Request { ..first_request(), lease_end: 200ms })
  expect bench.sent_at(150ms) == "request to disk"
  expect bench.sent_at(200ms) == "offer to api"
  expect bench.sent_at(499ms) == "offer to api"
  expect bench.sent_at(500ms) == "release to disk"
  expect bench.saw(:ended(:unadopted))
}

test "a call whose child is late times out, and isn't offered once it's an orphan" {
  var bench = Bench(successor_request())
  expect bench.sent_at(150ms) == "request to disk"
  expect bench.sent_at(650ms) == "release to disk, reply to api"
  expect bench.saw(:finished(:timed_out))
  expect bench.sent_at(900ms) == ""
  expect bench.saw(:ended(:hopeless))
}

test "a call stops at its deadline" {
  var bench = Bench(Request { ..successor_request(), deadline: 150ms })
  expect bench.sent_at(150ms) == ""
  expect bench.saw(:ended(:expired))
}

test "a result that arrives exactly at the child's deadline is late" {
  var bench = Bench(successor_request())
  _ = bench.sent_at(150ms)
  [(_, :request(request))] = bench.out.messages else panic("the call has just started its child")
  reply = Custody(request).publish(call_id("disk"), :value(7), Restarts(), 600ms)
    else panic("the child may publish")

  (now, is_late) = each((649ms, false), (650ms, true))
  bench.call.on_reply(reply, now, edit bench.out)
  expect bench.call.is_waiting_for(0) == is_late
}
