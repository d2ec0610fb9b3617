// The root of a call tree. A job outlives crashes, and its node makes a new attempt after each.
import ./child { Child, Parent, patience_for }
import ./context { Context, Timing }
import ./custody { Reply }
import ./effects { Message, Outbox }
import ./placement { Placement }
import ./protocol { Acknowledgment, CallId, Outcome, Task, Time }

pub data Job { number: Int, task: Task, deadline: Time }

pub type Attempt {
  pub readonly id: CallId,
  pub readonly job: Job,
  child: Child? = none,
  answer: Outcome? = none,
  next_heartbeat: Time,
}
  claim if @child is some(child) { child.task == @job.task }
  claim every method { @id == old @id and @job == old @job }

pub fn Attempt.start(
  take id: CallId,
  take job: Job,
  not_before: Time,
  edit out: Outbox,
) -> Attempt {
  out.events.push(:job(job.number, :attempted(id)))
  Attempt { id, job, next_heartbeat: not_before }
}

pub fn Attempt.on_acknowledgment(edit self, acknowledgment: Acknowledgment, now: Time) {
  if edit @child is some(child) { child.on_acknowledgment(acknowledgment, now) }
}

pub fn Attempt.on_reply(edit self, reply: Reply, now: Time, edit out: Outbox) {
  // It uses one result, and only from the host that it's asking.
  claim if old @answer is none
      and now < @job.deadline
      and (@child is some(child)
        and reply.call.node == child.host
        and not child.is_failover_due(now)) {
    @answer == reply.outcome
  } else {
    self == old self
  }

  if now >= @job.deadline or @answer is not none { return }
  if not (@child is some(child) and child.is_asking(reply.call.node, now)) { return }
  out.record(reply.call, :collected(@id))
  @answer = reply.outcome
}

// All that an attempt may ever send.
pub spec fn Attempt.may_send(self, message: Message, now: Time, timing: Timing) -> Bool {
  message is :request(request)
    and request.link.parent == @id
    and request.ancestors.is_empty()
    and request.task == @job.task
    and request.deadline <= @job.deadline
    and request.lease_end == now + timing.lease
}

// Does all that's due. Returns when to call it again, or none if the job has been answered.
pub fn Attempt.advance(
  edit self,
  context: Context,
  edit placement: Placement,
  edit out: Outbox,
) -> Time? {
  claim (result is none) == (context.now >= @job.deadline or old @answer is not none)
  claim if result is some(alarm) { context.now < alarm <= @job.deadline }

  // It gives up on its host only when that's due, and is woken in time to.
  claim if old @child is some(child) {
    @child?.host == child.host or child.is_failover_due(context.now)
  }

  claim if result is some(alarm) and @child?.give_up_time() is some(time) { alarm <= time }

  // An answered job sends nothing, so its tree's lease runs out.
  claim if result is none { out.messages == old out.messages }
  claim out.has_only_added(old out, (_, message) => @may_send(message, context.now, context.timing))
  claim if result is not none and context.now >= old @next_heartbeat {
    out.messages.size == old out.messages.size + 1
  }

  if context.now >= @job.deadline { @answer = :timed_out }
  if @answer is some(outcome) {
    out.events.push(:job(@job.number, :answered(outcome)))
    return none
  }

  if edit @child is some(child) and child.is_failover_due(context.now) {
    child.fail_over(@id, context, edit placement, edit out)
    @next_heartbeat = context.now
  }

  if context.now >= @next_heartbeat {
    @send_request(context, edit placement, edit out)
    @next_heartbeat = context.now + context.timing.heartbeat
  }

  alarm = min(@next_heartbeat, @job.deadline)
  if @child?.give_up_time() is some(time) { min(alarm, time) } else { alarm }
}

// This is the only place where a lease is extended. Calls just pass theirs on.
fn Attempt.send_request(edit self, context: Context, edit placement: Placement, edit out: Outbox) {
  var child = @child.take() else @new_child(context, edit placement)
  lease_end = context.now + context.timing.lease
  request =
    child.next_request(Parent { id: @id, ancestors: [], deadline: @job.deadline, lease_end })
  out.send(child.host, :request(request))
  @child = child
}

fn Attempt.new_child(self, context: Context, edit placement: Placement) -> Child {
  hosts = context.catalog[@job.task.work].hosts
  host = placement.choose(@job.task, @job.deadline, hosts, context.restarts, context.now)
  Child(0, host, @job.task, none, patience_for(@job.task, context))
}
