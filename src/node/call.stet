// One running call: it works through its steps, and keeps in touch with its parent and children.
// This file has its life from start to end, and `advance` is where the parts meet.
part call/steps, call/children, call/failover, call/heartbeat

import ./child { Child, child_deadline, patience_for }
import ./context { Context }
import ./custody { Custody, Reply, orphan_cause }
import ./effects { Ending, Message, Outbox }
import ./offers { Offer, for_each_recipient }
import ./placement { Placement }
import ./protocol { Acknowledgment, CallId, Link, NodeName, Outcome, Request, Time }
import ./work { Invocation, result_of }

pub type Call {
  pub readonly id: CallId,
  pub readonly custody: Custody,
  next_step: Size = 0,
  busy_until: Time,
  children: List<Child> = [],
  outcome: Outcome? = none,
  next_heartbeat: Time,
}
  claim every method { @id == old @id }
  // Custody claims these of its own methods, which says nothing of a call that replaces it whole.
  claim every method {
    @custody.request.task == old @custody.request.task
      and @custody.request.deadline >= old @custody.request.deadline
  }
  // A call can't give itself more time, or change its own parent.
  claim every method except [on_request] { @custody.request == old @custody.request }
  claim every method except [on_request, advance] { @custody == old @custody }
  // A child's result is taken only from a reply, and its host changes only when that's due.
  claim every method except [on_reply] {
    every slot, child in old @children {
      @children.get(slot) is some(kept) and kept.value() == child.value()
    }
  }
  claim every method except [advance, fail_over_where_due] {
    every slot, child in old @children { @children.get(slot)?.host == child.host }
  }
  // A child that it went on without stays that way, whatever comes later.
  claim every method {
    every slot, child in old @children {
      @children.get(slot) is some(kept)
        and kept.is_tried == child.is_tried
        and (child.is_pending() or kept.state == child.state)
    }
  }

pub fn Call.start(take id: CallId, request: Request, now: Time, edit out: Outbox) -> Call {
  out.record(id, :started(request))
  Call { id, custody: Custody(request), busy_until: now, next_heartbeat: now }
}

fn Call.deadline(self) -> Time { @custody.request.deadline }

// Renews the lease, or has the request's sender adopt the call, if custody allows. Returns whether
// it did either.
pub fn Call.on_request(edit self, request: Request, context: Context, edit out: Outbox) -> Bool {
  claim out.messages == old out.messages
  claim @custody == old @custody or @custody.request == request
  claim if (old @custody).can_adopt(request, context.restarts, context.now) {
    @custody.request == request and not @custody.is_orphan()
  } else {
    @custody.request.link == old @custody.request.link
      and @custody.grace_end == old @custody.grace_end
  }

  claim if result { @custody.request == request } else { self == old self }

  // Adoption, and no other request, gives the children's hosts a new failover time.
  claim if (old @custody).can_adopt(request, context.restarts, context.now) {
    every child in @children {
      child.patience is not some(patience) or patience.since == context.now
    }
  } else {
    @children == old @children
  }

  deadline = @deadline()
  lease_end = @custody.request.lease_end
  if @custody.adopt(request, context.restarts, context.now) {
    out.record(@id, :adopted(request))
    @next_heartbeat = context.now

    // As an orphan it asked its children's hosts nothing, so their silence meant nothing.
    for edit child in @children { child.restart_patience(context.now) }
  } else if @custody.renew(request, context.restarts, context.now) {
    if request.deadline > deadline { out.record(@id, :extended(request.deadline)) }

    // A new lease is passed on at once, or it would age by a heartbeat at each level of the tree.
    if request.lease_end > lease_end { @next_heartbeat = context.now }
  } else {
    return false
  }

  true
}

// Does all that's due. Returns when to call it again, or none if the call has ended. The claims
// are on four subjects, which are numbered.
pub fn Call.advance(
  edit self,
  context: Context,
  edit placement: Placement,
  edit out: Outbox,
) -> Time? {
  spec grace = context.timing.grace

  // 1. Being an orphan, and ending.
  // A grace period begins as soon as there's a cause, and is never begun again.
  claim @custody.grace_end
    == if (old @custody).is_orphan() {
      old @custody.grace_end
    } else if orphan_cause(@custody.request, context.restarts, context.now) is not none {
      context.now + grace
    } else {
      none
    }

  // It ends at its deadline, or as an orphan whose grace period is over or that has failed.
  claim (result is none)
    == (context.now >= @custody.request.deadline
      or (@custody.grace_end is some(grace_end)
        and (context.now >= grace_end or @outcome == :timed_out)))

  // An alarm for the present moment would be taken for the one that has just rung, and be lost.
  claim if result is some(alarm) { context.now < alarm <= @custody.expiry() }

  // So a call that's woken on time, and hears no more requests, can't outlast its lease by more
  // than a grace period.
  claim if context.now <= (old @custody).expiry() and result is some(alarm) {
    alarm <= @custody.stop_time(grace) <= (old @custody).stop_time(grace)
  }

  // 2. Messages.
  claim out.has_only_added(old out, (to, message) => @may_send(to, message))

  // It releases its children in the step in which it ends or fails, and otherwise cancels nothing.
  claim if result is none {
    (@outcome is not none or @has_released_pending_children(out))
      and out.has_only_added(old out, (_, message) => @is_own_release(message))
  }

  claim if @outcome != old @outcome { @has_released_pending_children(out) }
  claim if result is not none and @outcome != :timed_out {
    out.has_only_added(old out, (_, message) => message is not :release(_))
  }

  // 3. Children's deadlines.
  // It fails only for a late child that isn't tried.
  claim if @outcome == :timed_out and old @outcome is none { @needs_late_child(context.now) }

  // It goes on without a child at that child's deadline, and no sooner, and is woken in time to.
  claim every slot, child in old @children {
    @children.get(slot)?.state == child.state or child.has_missed_deadline(@deadline(), context.now)
  }

  claim if result is some(alarm) and @outcome is none {
    every child in @children {
      not child.is_pending() or alarm <= child.deadline(@deadline())
    }
  }

  // 4. Failover.
  // It gives up on a host only when that's due, and never as an orphan.
  claim every slot, child in old @children {
    @children.get(slot)?.host == child.host
      or (child.is_failover_due(context.now) and child.is_pending() and not @custody.is_orphan())
  }

  // Otherwise it does give up, and is woken in time to.
  claim if result is some(alarm) and @outcome is none and not @custody.is_orphan() {
    every child in @children {
      not child.is_pending() or child.give_up_time() is not some(time) or alarm <= time
    }
  }

  now = context.now
  if @custody.review(context.restarts, now, context.timing.grace) is some(cause) {
    out.record(@id, :orphaned(cause, now + context.timing.grace))
    @next_heartbeat = now
  }

  if now < @deadline() and @outcome is none { @run_steps(context, edit placement, edit out) }
  if @ending(now) is some(ending) {
    @end(ending, edit out)
    return none
  }

  if @may_fail_over() { @fail_over_where_due(context, edit placement, edit out) }
  if now >= @next_heartbeat {
    @send_heartbeat(context, edit out)
    @next_heartbeat = now + context.timing.heartbeat
  }

  @next_alarm(now)
}

pub fn Call.on_release(self, edit out: Outbox) {
  claim out.has_only_added(old out, (_, message) => @is_own_release(message))
  claim if @outcome is none { @has_released_pending_children(out) }

  @end(:released, edit out)
}

// A cancellation spreads down the tree by these releases. If one is lost, the lease does the job.
fn Call.end(self, ending: Ending, edit out: Outbox) {
  @release_children(edit out)
  out.record(@id, :ended(ending))
}

fn Call.ending(self, now: Time) -> Ending? {
  if now >= @deadline() { return :expired }
  grace_end = try @custody.grace_end
  if now >= grace_end { :unadopted } else if @outcome == :timed_out { :hopeless } else { none }
}

fn Call.next_alarm(self, now: Time) -> Time {
  custody_end = @custody.grace_end else @custody.request.lease_end
  var alarm = min(@next_heartbeat, min(custody_end, @first_deadline()))
  if @may_fail_over() { alarm = @first_failover(alarm) }
  if @busy_until > now { min(alarm, @busy_until) } else { alarm }
}
