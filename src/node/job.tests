import ./custody { Custody }
import ./protocol { Restarts }
import ./samples { call_id, catalog, task }

fn new_attempt() -> Attempt {
  var out = Outbox {}
  Attempt.start(call_id("web"), Job { number: 1, task: task("read"), deadline: 1s }, 25ms, edit out)
}

fn Attempt.effects_at(edit self, now: Time) -> Outbox {
  var out = Outbox {}, placement = Placement()
  works = catalog()
  restarts = Restarts()
  _ = @advance(
    Context { now, timing: Timing {}, catalog: works, restarts },
    edit placement,
    edit out,
  )
  out
}

test "each heartbeat of an attempt extends the lease" {
  var attempt = new_attempt()
  expect attempt.effects_at(24ms).messages.is_empty()
  expect attempt.effects_at(25ms).messages is [("disk", :request(first))]
    and first.lease_end == 125ms
  expect attempt.effects_at(49ms).messages.is_empty()
  expect attempt.effects_at(50ms).messages is [("disk", :request(next))] and next.lease_end == 150ms
}

test "a job times out at its deadline" {
  var attempt = new_attempt()
  expect attempt.effects_at(999ms).events.is_empty()
  expect attempt.effects_at(1s).events == [:job(1, :answered(:timed_out))]
}

test "a result that arrives exactly at the job's deadline is late" {
  var attempt = new_attempt(), out = Outbox {}
  [(_, :request(request))] = attempt.effects_at(950ms).messages else panic("it sends a request")
  reply = Custody(request).publish(call_id("disk"), :value(7), Restarts(), 990ms)
    else panic("the child may publish")

  (now, outcome) = each((999ms, Outcome.value(7)), (1s, Outcome.timed_out))
  attempt.on_reply(reply, now, edit out)
  expect out.events.is_empty() == (outcome == :timed_out)
  expect attempt.effects_at(now).events == [:job(1, :answered(outcome))]
}
