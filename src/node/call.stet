// One running call: it works through its steps, and keeps in touch with its parent and children.
import ./child { Child, child_deadline, patience_for }
import ./context { Context }
import ./custody { Custody, Reply, orphan_cause }
import ./effects { Ending, Message, Outbox }
import ./offers { Offer, for_each_recipient }
import ./placement { Placement }
import ./protocol { Acknowledgment, CallId, Link, NodeName, Outcome, Request, Time }
import ./work { Invocation, result_of }

pub type Call {
  pub readonly id: CallId,
  pub readonly custody: Custody,
  next_step: Size = 0,
  busy_until: Time,
  children: List<Child> = [],
  outcome: Outcome? = none,
  next_heartbeat: Time,
}
  claim every method { @id == old @id }
  // Custody claims these of its own methods, which says nothing of a call that replaces it whole.
  claim every method {
    @custody.request.task == old @custody.request.task
      and @custody.request.deadline >= old @custody.request.deadline
  }
  // A call can't give itself more time, or change its own parent.
  claim every method except [on_request] { @custody.request == old @custody.request }
  claim every method except [on_request, advance] { @custody == old @custody }
  // A child's result is taken only from a reply, and its host changes only when that's due.
  claim every method except [on_reply] {
    every slot, child in old @children {
      @children.get(slot) is some(kept) and kept.value() == child.value()
    }
  }
  claim every method except [advance, fail_over_where_due] {
    every slot, child in old @children { @children.get(slot)?.host == child.host }
  }
  // A child that it went on without stays that way, whatever comes later.
  claim every method {
    every slot, child in old @children {
      @children.get(slot) is some(kept)
        and kept.is_tried == child.is_tried
        and (child.is_pending() or kept.state == child.state)
    }
  }

pub fn Call.start(take id: CallId, request: Request, now: Time, edit out: Outbox) -> Call {
  out.record(id, :started(request))
  Call { id, custody: Custody(request), busy_until: now, next_heartbeat: now }
}

fn Call.deadline(self) -> Time { @custody.request.deadline }

pub fn Call.is_waiting_for(self, slot: Int) -> Bool {
  @outcome is none and @children[slot].is_pending()
}

// Renews the lease, or has the request's sender adopt the call, if custody allows. Returns whether
// it did either.
pub fn Call.on_request(edit self, request: Request, context: Context, edit out: Outbox) -> Bool {
  claim out.messages == old out.messages
  claim @custody == old @custody or @custody.request == request
  claim if (old @custody).can_adopt(request, context.restarts, context.now) {
    @custody.request == request and not @custody.is_orphan()
  } else {
    @custody.request.link == old @custody.request.link
      and @custody.grace_end == old @custody.grace_end
  }

  claim if result { @custody.request == request } else { self == old self }

  // Adoption, and no other request, gives the children's hosts a new failover time.
  claim if (old @custody).can_adopt(request, context.restarts, context.now) {
    every child in @children {
      child.patience is not some(patience) or patience.since == context.now
    }
  } else {
    @children == old @children
  }

  deadline = @deadline()
  lease_end = @custody.request.lease_end
  if @custody.adopt(request, context.restarts, context.now) {
    out.record(@id, :adopted(request))
    @next_heartbeat = context.now

    // As an orphan it asked its children's hosts nothing, so their silence meant nothing.
    for edit child in @children { child.restart_patience(context.now) }
  } else if @custody.renew(request, context.restarts, context.now) {
    if request.deadline > deadline { out.record(@id, :extended(request.deadline)) }

    // A new lease is passed on at once, or it would age by a heartbeat at each level of the tree.
    if request.lease_end > lease_end { @next_heartbeat = context.now }
  } else {
    return false
  }

  true
}

pub fn Call.on_acknowledgment(edit self, acknowledgment: Acknowledgment, now: Time) {
  @children[acknowledgment.link.slot].on_acknowledgment(acknowledgment, now)
}

// An orphan collects nothing. Its children are orphans too, even if they haven't heard yet.
pub fn Call.on_reply(edit self, reply: Reply, now: Time, edit out: Outbox) {
  claim out.has_only_added(old out, (_, message) => @is_own_release(message))
  claim if @custody.is_orphan() { self == old self }
  claim if @outcome != old @outcome { @has_released_unanswered(out) }

  // Whatever a tried child says, the call doesn't fail, and releases nobody.
  claim if (old @children).get(reply.link.slot) is some(child) and child.is_tried {
    @outcome == old @outcome and out.messages == old out.messages
  }

  // It uses one result for each child, and only from the host that it's asking.
  claim self == old self
    or ((old @children).get(reply.link.slot) is some(child)
      and child.is_pending()
      and old @outcome is none
      and reply.call.node == child.host
      and not child.is_overdue(now))
  claim every other, child in old @children {
    other == reply.link.slot or @children.get(other) == child
  }

  slot = reply.link.slot
  if @custody.is_orphan() or not @is_waiting_for(slot) { return }
  if now >= @children[slot].deadline(@deadline()) { return }
  if not @children[slot].is_asking(reply.call.node, now) { return }

  out.record(reply.call, :collected(@id))
  match reply.outcome {
    :value(value) => @children[slot].collect(value)
    :timed_out if @children[slot].is_tried => @children[slot].go_without(@id, edit out)
    :timed_out => @finish(:timed_out, now, edit out)
  }
}

// Does all that's due. Returns when to call it again, or none if the call has ended.
pub fn Call.advance(
  edit self,
  context: Context,
  edit placement: Placement,
  edit out: Outbox,
) -> Time? {
  spec grace = context.timing.grace
  claim out.has_only_added(old out, (to, message) => @may_send(to, message))
  claim if result is none {
    @has_released_children(out)
      and out.has_only_added(old out, (_, message) => @is_own_release(message))
  }

  // A call that fails waits for nothing more, so it has to release its children in that step.
  claim if @outcome != old @outcome { @has_released_unanswered(out) }

  // It fails only for a late child that isn't tried, and cancels nothing unless it fails or ends.
  claim if @outcome == :timed_out and old @outcome is none { @needs_late_child(context.now) }
  claim if result is not none and @outcome != :timed_out {
    out.has_only_added(old out, (_, message) => message is not :release(_))
  }

  // It goes on without a child at that child's deadline, and no sooner, and is woken in time to.
  claim every slot, child in old @children {
    @children.get(slot)?.state == child.state or child.is_late(@deadline(), context.now)
  }

  claim if result is some(alarm) and @outcome is none {
    every child in @children {
      not child.is_pending() or alarm <= child.deadline(@deadline())
    }
  }

  // A grace period begins as soon as there's a cause, and is never begun again.
  claim @custody.grace_end
    == if (old @custody).is_orphan() {
      old @custody.grace_end
    } else if orphan_cause(@custody.request, context.restarts, context.now) is not none {
      context.now + grace
    } else {
      none
    }

  claim (result is none)
    == (context.now >= @custody.request.deadline
      or (@custody.grace_end is some(grace_end)
        and (context.now >= grace_end or @outcome == :timed_out)))

  // It gives up on a host only when that's due, and never as an orphan.
  claim every slot, child in old @children {
    @children.get(slot)?.host == child.host
      or (child.is_overdue(context.now) and child.is_pending() and not @custody.is_orphan())
  }

  // Otherwise it does give up, and is woken in time to.
  claim if result is some(alarm) and @outcome is none and not @custody.is_orphan() {
    every child in @children {
      not child.is_pending() or child.give_up_time() is not some(time) or alarm <= time
    }
  }

  // An alarm for the present moment would be taken for the one that has just rung, and be lost.
  claim if result is some(alarm) { context.now < alarm <= @custody.expiry() }

  // So a call that's woken on time, and hears no more requests, can't outlast its lease by more
  // than a grace period.
  claim if context.now <= (old @custody).expiry() and result is some(alarm) {
    alarm <= @custody.stop_time(grace) <= (old @custody).stop_time(grace)
  }

  now = context.now
  if @custody.review(context.restarts, now, context.timing.grace) is some(cause) {
    out.record(@id, :orphaned(cause, now + context.timing.grace))
    @next_heartbeat = now
  }

  if now < @deadline() and @outcome is none { @run_steps(context, edit placement, edit out) }
  if @ending(now) is some(ending) {
    @end(ending, edit out)
    return none
  }

  if @may_fail_over() { @fail_over_where_due(context, edit placement, edit out) }
  if now >= @next_heartbeat {
    @send_heartbeat(context, edit out)
    @next_heartbeat = now + context.timing.heartbeat
  }

  @next_alarm(now)
}

pub fn Call.on_release(self, edit out: Outbox) {
  claim out.has_only_added(old out, (_, message) => @is_own_release(message))
  claim @has_released_children(out)

  @end(:released, edit out)
}

// A cancellation spreads down the tree by these releases. If one is lost, the lease does the job.
fn Call.end(self, ending: Ending, edit out: Outbox) {
  @release_children(edit out)
  out.record(@id, :ended(ending))
}

fn Call.ending(self, now: Time) -> Ending? {
  if now >= @deadline() { return :expired }
  grace_end = try @custody.grace_end
  if now >= grace_end { :unadopted } else if @outcome == :timed_out { :hopeless } else { none }
}

// Whether the call isn't waiting for any child that's already late.
spec fn Call.is_on_time(self, now: Time) -> Bool {
  @outcome is not none
    or every child in @children { not child.is_pending() or now < child.deadline(@deadline()) }
}

// An orphan goes on computing, in the hope of adoption, but starts no new calls.
fn Call.run_steps(edit self, context: Context, edit placement: Placement, edit out: Outbox) {
  proved require @outcome is none and context.now < @deadline()
  claim @is_on_time(context.now)
  claim if @outcome is not none { @has_released_unanswered(out) }
  claim if @outcome == :timed_out {
    @needs_late_child(context.now)
  } else {
    out.messages == old out.messages
  }

  claim every slot, child in old @children {
    @children.get(slot) == child or child.is_late(@deadline(), context.now)
  }

  claim out.has_only_added(old out, (_, message) => @is_own_release(message))

  now = context.now
  if now >= @first_deadline() {
    if @needs_late_child(now) { return @finish(:timed_out, now, edit out) }
    @drop_late_children(now, edit out)
  }

  steps = context.catalog[@custody.request.task.work].steps
  while now >= @busy_until {
    step = steps.get(@next_step) else return @finish_if_complete(now, edit out)
    match step {
      :compute(duration) => {
        @busy_until = now + duration
        out.record(@id, :computing(duration))
      }
      :call(invocation)
        if invocation.is_tried and invocation.timeout is some(time) and time <= 0s =>
          out.record(@id, :went_on_without(invocation.task(@custody.request.task, now)))
      :call(_) if @custody.is_orphan() => return
      :call(invocation) => {
        deadline = @start_child(invocation, context, edit placement)
        if now >= deadline { return @finish(:timed_out, now, edit out) }
      }
      :wait => if @children.any(child => child.is_pending()) { return }
    }

    @next_step += 1
  }
}

fn Call.needs_late_child(self, now: Time) -> Bool {
  claim result == any child in @children {
    not child.is_tried and child.value() is none and now >= child.deadline(@deadline())
  }

  @children.any(child => not child.is_tried and child.is_late(@deadline(), now))
}

// They need no release, since a call stops by itself at its deadline.
fn Call.drop_late_children(edit self, now: Time, edit out: Outbox) {
  deadline = @deadline()
  for edit child in @children {
    if child.is_tried and child.is_late(deadline, now) { child.go_without(@id, edit out) }
  }
}

// Returns the child's deadline, which has already come if its timeout is zero.
fn Call.start_child(
  edit self,
  invocation: Invocation,
  context: Context,
  edit placement: Placement,
) -> Time {
  now = context.now
  task = invocation.task(@custody.request.task, now)
  cutoff = invocation.timeout.map(timeout => now + timeout)
  hosts = context.catalog[task.work].hosts
  deadline = child_deadline(@deadline(), cutoff)
  host = placement.choose(task, deadline, hosts, context.restarts, now, @custody.predecessors)
  patience = patience_for(task, context)
  @children.push(Child(@children.size, host, task, cutoff, patience, invocation.is_tried))
  @next_heartbeat = now
  deadline
}

fn Call.may_fail_over(self) -> Bool { @outcome is none and not @custody.is_orphan() }

fn Call.fail_over_where_due(
  edit self,
  context: Context,
  edit placement: Placement,
  edit out: Outbox,
) {
  proved require context.now < @deadline()  // So there is a later time to give up at.
  claim every child in @children { not (child.is_pending() and child.is_overdue(context.now)) }
  claim every slot, child in old @children {
    @children.get(slot) == child or (child.is_pending() and child.is_overdue(context.now))
  }

  for edit child in @children {
    if child.is_pending() and child.is_overdue(context.now) {
      child.fail_over(@id, context, edit placement, edit out)
      @next_heartbeat = context.now
    }
  }
}

fn Call.finish_if_complete(edit self, now: Time, edit out: Outbox) {
  if @children.any(child => child.is_pending()) { return }

  // A crash can decide whether a tried child answers, and a crash mustn't change a result.
  needed = @children.filter_map(child => if child.is_tried { none } else { child.value() })
  @finish(:value(result_of(@custody.request.task, needed)), now, edit out)
}

fn Call.finish(edit self, outcome: Outcome, now: Time, edit out: Outbox) {
  @release_children(edit out)
  @outcome = outcome
  @next_heartbeat = now
  out.record(@id, :finished(outcome))
}

spec fn Call.is_own_release(self, message: Message) -> Bool {
  message is :release(link) and link.parent == @id
}

spec fn Call.has_released_children(self, out: Outbox) -> Bool {
  every slot, child in @children {
    not @is_waiting_for(slot)
      or out.messages.has((child.host, :release(Link { parent: @id, slot })))
  }
}

spec fn Call.has_released_unanswered(self, out: Outbox) -> Bool {
  every slot, child in @children {
    not child.is_pending() or out.messages.has((child.host, :release(Link { parent: @id, slot })))
  }
}

fn Call.release_children(self, edit out: Outbox) {
  claim out.has_only_added(old out, (_, message) => @is_own_release(message))
  claim @has_released_children(out)
  claim if not @children.any(child => child.is_pending()) { out.messages == old out.messages }

  for slot, child in @children {
    if @is_waiting_for(slot) { out.send(child.host, :release(Link { parent: @id, slot })) }
  }
}

// All that a call may ever send.
pub spec fn Call.may_send(self, to: NodeName, message: Message) -> Bool {
  own = @custody.request
  match message {
    :request(request) => not @custody.is_orphan()
      and request.link.parent == @id
      and request.ancestors == own.ancestors + [own.link.parent]
      and request.deadline <= own.deadline
      and request.lease_end <= own.lease_end
    :reply(reply) => not @custody.is_orphan()
      and to == own.link.parent.node
      and reply.link == own.link
      and reply.call == @id
      and reply.outcome == @outcome
    :offer(offer) => @custody.is_orphan()
      and match offer.audience {
        :restarted_caller => to == own.link.parent.node
        :replacement(parent) => to != own.link.parent.node and own.caller == parent
      }
      and offer.orphan == @id
      and offer.task == own.task
    :release(_) => @is_own_release(message)
    :acknowledgment(_) | :restarted => false
  }
}

// Any message may be lost, so the call repeats whichever suits its state until that changes.
fn Call.send_heartbeat(edit self, context: Context, edit out: Outbox) {
  claim out.has_only_added(old out, (to, message) => @may_send(to, message))
  claim if @custody.is_orphan() and @custody.request.caller is not none {
    out.messages.size > old out.messages.size
  } else if @custody.is_orphan() or @outcome is not none {
    out.messages.size == old out.messages.size + 1
  }

  link = @custody.request.link
  if @custody.is_orphan() {
    @send_offers(context, edit out, _ => true)
  } else if @outcome is some(outcome) {
    reply = @custody.publish(@id, outcome, context.restarts, context.now)
      else panic("a call that has just passed its review may publish")
    out.send(link.parent.node, :reply(reply))
    out.record(@id, :published(link.parent))
  } else {
    parent = @custody.as_parent(@id, context.timing.failover is not none)
    for edit child in @children {
      if not child.is_pending() { continue }
      request = child.next_request(parent)
      out.send(child.host, :request(request))
    }
  }
}

// Makes an extra offer to one node, if the call is an orphan that offers itself there.
pub fn Call.repeat_offer(self, node: NodeName, context: Context, edit out: Outbox) {
  claim out.has_only_added(old out, (to, message) => @may_send(to, message))

  @send_offers(context, edit out, recipient => recipient == node)
}

fn Call.send_offers(self, context: Context, edit out: Outbox, is_included: fn(NodeName) -> Bool) {
  grace_end = @custody.grace_end else return
  Request { link, task, deadline, .. } = @custody.request
  stale_at = context.now + context.timing.heartbeat * 2
  for_each_recipient(@custody.request, context.catalog, (to, audience) => {
    if not is_included(to) { return }
    out.send(to, :offer(Offer { orphan: @id, link, task, deadline, grace_end, stale_at, audience }))
  })
}

// The earliest deadline of the call and the children that it's waiting for.
fn Call.first_deadline(self) -> Time {
  claim result <= @deadline()
  claim every now: Time { (now < result) == (now < @deadline() and @is_on_time(now)) }

  var first = @deadline()
  for slot, child in @children {
    if @is_waiting_for(slot) { first = min(first, child.deadline(@deadline())) }
  }

  first
}

// When it's next due to give up on a host, or `limit` if that's sooner.
fn Call.first_failover(self, limit: Time) -> Time {
  claim result <= limit
  claim every child in @children {
    not child.is_pending() or child.give_up_time() is not some(time) or result <= time
  }

  claim every now: Time {
    (now < result)
      == (now < limit
        and every child in @children { not (child.is_pending() and child.is_overdue(now)) })
  }

  var first = limit
  for child in @children {
    if child.is_pending() and child.give_up_time() is some(time) { first = min(first, time) }
  }

  first
}

fn Call.next_alarm(self, now: Time) -> Time {
  custody_end = @custody.grace_end else @custody.request.lease_end
  var alarm = min(@next_heartbeat, min(custody_end, @first_deadline()))
  if @may_fail_over() { alarm = @first_failover(alarm) }
  if @busy_until > now { min(alarm, @busy_until) } else { alarm }
}
