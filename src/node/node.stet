// A server. It passes each message and alarm to the call or job that it's for.
import ./call { Call }
import ./context { Knowledge, Timing }
import ./custody { Custody, Reply, is_live, orphan_cause }
import ./effects { Envelope, Message, Outbox }
import ./job { Attempt, Job }
import ./offers { Offer }
import ./orphan_finder { OrphanFinder }
import ./placement { Placement }
import ./protocol { Acknowledgment, CallId, Link, NodeName, Request, Time }
import ./tombstones { Tombstones }
import ./work { Catalog }

// All that survives a crash.
pub type Saved {
  name: NodeName,
  restart: Int,
  timing: Timing,
  catalog: Frozen<Catalog>,
  jobs: List<Job>,
}

pub type Node {
  name: NodeName,
  pub readonly restart: Int = 0,
  known: Knowledge,
  ready_at: Time = 0s,  // It starts no work before then.
  last_serial: Int = 0,
  placement: Placement = Placement(),
  released: Tombstones = Tombstones(),
  attempts: Map<CallId, Attempt> = Map(),
  calls: Map<CallId, Call> = Map(),
  by_link: Map<Link, CallId> = Map(),
  finder: OrphanFinder = OrphanFinder(),
  alarms: Map<CallId, Time> = Map(),
}
  // Links and calls pair off, so only its current parent can reach a call.
  claim every link, id in @by_link { @request_of(id)?.link == link }
  claim every id, call in @calls {
    call.id == id and @by_link.get(call.custody.request.link) == id
  }
  // No name is used twice.
  claim every id, _ in @calls { id.serial <= @last_serial and not @attempts.has(id) }
  claim every id, attempt in @attempts { attempt.id == id and id.serial <= @last_serial }
  // No call is ever left without an alarm, which is what stops one that no message can reach.
  claim every method {
    if (old self).has_every_alarm() { @has_every_alarm() }
  }

pub fn Node.new(take name: NodeName, timing: Timing, take catalog: Frozen<Catalog>) -> Node {
  claim result.has_every_alarm()

  Node { name, known: Knowledge { timing, catalog } }
}

pub fn Node.crash(self, edit out: Outbox) -> Saved {
  for id, _ in @calls { out.record(id, :ended(:crashed)) }
  jobs = @attempts.map((_, attempt) => attempt.job).sorted_by(job => job.number)
  Knowledge { timing, catalog, .. } = @known
  Saved { name: @name, restart: @restart, timing, catalog, jobs }
}

// The node announces its restart, and then listens for one heartbeat, so that offers can arrive
// before it chooses where to send its calls.
pub fn Node.recover(saved: Saved, nodes: [NodeName], now: Time, edit out: Outbox) -> Node {
  claim result.has_every_alarm() and result.restart == saved.restart + 1

  Saved { name, timing, catalog, .. } = saved
  var node = Node {
    name,
    restart: saved.restart + 1,
    known: Knowledge { timing, catalog },
    ready_at: now + timing.heartbeat,
  }

  _ = node.known.restarts.learn(name, node.restart)
  for peer in nodes {
    if peer != name { out.send(peer, :restarted) }
  }

  for job in saved.jobs { node.submit(job, now, edit out) }
  node
}

pub fn Node.submit(edit self, take job: Job, now: Time, edit out: Outbox) {
  claim out.has_only_added(old out, (to, message) => @may_send(to, message, now))

  id = @new_id()
  @attempts[id] = Attempt.start(id, job, max(now, @ready_at), edit out)
  @wake(id, now, edit out)
}

pub fn Node.receive(edit self, envelope: Envelope, now: Time, edit out: Outbox) {
  // A call's parent, task, deadline and lease come from a request, and from nowhere else.
  claim every id, call in @calls {
    call.custody.request == (old self).request_of(id)
      or envelope.message == :request(call.custody.request)
  }

  claim @has_asked_for_alarms(old self, out) and out.has_alarms_of(old out)

  // What's sent on news of a restart is judged by `repeat_offers` and `review_calls`, before the
  // message is handled.
  claim if envelope.restart <= (old @known.restarts).number(envelope.sender) {
    out.has_only_added(old out, (to, message) => @may_send(to, message, now))
  }

  if @known.timing.failover is not none { @placement.hear_from(envelope.sender, now) }
  if @known.restarts.learn(envelope.sender, envelope.restart) {
    if envelope.message is :restarted { @repeat_offers(envelope.sender, now, edit out) }
    @review_calls(now, edit out)
    @finder.note_restart(@calls, @known.restarts)
  }

  match envelope.message {
    :request(request) => @on_request(request, now, edit out)
    :acknowledgment(acknowledgment) => @on_acknowledgment(acknowledgment, now)
    :reply(reply) => @on_reply(reply, now, edit out)
    :offer(offer) => @on_offer(offer, edit out)
    :release(link) => @on_release(link, now, edit out)
    :restarted => {}
  }
}

// Lets a call or an attempt do what's due. It's harmless to wake one early, or after it has ended.
pub fn Node.wake(edit self, id: CallId, now: Time, edit out: Outbox) {
  claim every other: CallId { other == id or @calls.get(other) == (old @calls).get(other) }
  claim every other: CallId {
    other == id or @attempts.get(other) == (old @attempts).get(other)
  }

  claim not @calls.has(id) or @request_of(id) == (old self).request_of(id)
  claim every other: CallId {
    other == id or @alarms.get(other) == (old @alarms).get(other)
  }

  claim out.has_only_added(old out, (to, message) => @may_send(to, message, now))

  // A call is gone once its time is up, and otherwise has an alarm that's still to ring.
  claim if (old @calls).get(id) is some(call)
      and (now >= call.custody.request.deadline
        or (call.custody.grace_end is some(grace_end) and now >= grace_end)) {
    not @calls.has(id)
  }

  claim @has_alarm(id)
  claim @has_asked_for_alarms(old self, out) and out.has_alarms_of(old out)
  claim if @calls.has(id) { @alarms.get(id) is some(alarm) and now < alarm }

  context = @known.at(now)
  next_alarm = if edit @calls.get(id) is some(call) {
    call.advance(context, edit @placement, edit out)
  } else if edit @attempts.get(id) is some(attempt) {
    attempt.advance(context, edit @placement, edit out)
  } else {
    return
  }

  alarm = next_alarm else return @forget(id)
  if @alarms.put(id, alarm) != alarm { out.alarms.push((alarm, id)) }
}

fn Node.forget(edit self, id: CallId) {
  if @calls.swap_remove(id) is some(call) {
    @by_link.swap_remove(call.custody.request.link)
    @finder.remove(id, call.custody.request.task)
  }

  @attempts.swap_remove(id)
  @alarms.swap_remove(id)
}

fn Node.new_id(edit self) -> CallId {
  @last_serial += 1
  CallId { node: @name, restart: @restart, serial: @last_serial }
}

// A restarted node has missed or forgotten the earlier offers, and the next heartbeat's may reach
// it after it has chosen its hosts.
fn Node.repeat_offers(self, restarted: NodeName, now: Time, edit out: Outbox) {
  claim out.alarms == old out.alarms
  claim out.has_only_added(old out, (to, message) => @may_send(to, message, now))

  for _, call in @calls { call.repeat_offer(restarted, @known.at(now), edit out) }
}

// Each call checks its own ancestry, so a deep descendant needn't wait to hear from its parent.
fn Node.review_calls(edit self, now: Time, edit out: Outbox) {
  claim every id, call in @calls { call.custody.request == (old self).request_of(id) }
  claim @has_asked_for_alarms(old self, out) and out.has_alarms_of(old out)
  claim out.has_only_added(old out, (to, message) => @may_send(to, message, now))

  // No call is missed.
  claim every _, call in @calls {
    call.custody.is_orphan() or orphan_cause(call.custody.request, @known.restarts, now) is none
  }

  ids = @calls.keys()
  for done, id in ids {
    invariant every other, call in @calls {
      ids[done..].has(other)
        or call.custody.is_orphan()
        or orphan_cause(call.custody.request, @known.restarts, now) is none
    }

    invariant out.has_only_added(
      old out,
      (to, message) => @may_send(to, message, now)
        and not ids[done..].any(later => author(message) == later),
    )

    @wake(id, now, edit out)
  }
}

fn Node.on_request(edit self, request: Request, now: Time, edit out: Outbox) {
  claim @has_asked_for_alarms(old self, out) and out.has_alarms_of(old out)
  claim out.has_only_added(old out, (to, message) => @may_send(to, message, now))

  // The request reaches its own link's call or an orphan that it may adopt, and no other.
  claim every id, call in old @calls {
    @calls.get(id) == call
      or call.custody.request.link == request.link
      or call.custody.can_adopt(request, @known.restarts, now)
  }

  claim every id, call in @calls {
    call.custody.request == (old self).request_of(id) or call.custody.request == request
  }

  // A live request isn't ignored. If it has no call yet, it gets one, which has just what it asked.
  claim if now >= @ready_at
      and not @released.has(request.link)
      and is_live(request, @known.restarts, now)
      and not (old @by_link).has(request.link) {
    @by_link.get(request.link) is some(id) and @request_of(id) == request
  }

  if now < @ready_at { return }  // The caller will repeat it.
  if @released.has(request.link) or not is_live(request, @known.restarts, now) { return }

  id = @by_link.get(request.link)
    else @finder.take_for(request, @calls, @known.at(now))
    else return @start_call(request, now, edit out)
  @pass_request(id, request, now, edit out)
}

fn Node.start_call(edit self, request: Request, now: Time, edit out: Outbox) {
  proved require not @by_link.has(request.link)

  id = @new_id()
  @calls[id] = Call.start(id, request, now, edit out)
  @by_link[request.link] = id
  if @known.timing.failover is not none { @finder.add(id, request.task) }
  @acknowledge(id, edit out)
  @wake(id, now, edit out)
}

fn Node.pass_request(edit self, id: CallId, request: Request, now: Time, edit out: Outbox) {
  proved require @by_link.get(request.link) == id
    or (not @by_link.has(request.link)
      and @calls.get(id) is some(orphan)
      and orphan.custody.can_adopt(request, @known.restarts, now))

  edit call = @calls[id]
  if call.custody.request.link != request.link {
    @by_link.swap_remove(call.custody.request.link)
    @by_link[request.link] = id
  }

  if call.on_request(request, @known.at(now), edit out) { @acknowledge(id, edit out) }
  @wake(id, now, edit out)
}

fn Node.acknowledge(self, call: CallId, edit out: Outbox) {
  if @known.timing.failover is none { return }
  Custody { request, has_changed_parent, .. } = @calls[call].custody
  link = request.link
  out.send(link.parent.node, :acknowledgment(Acknowledgment { call, link, has_changed_parent }))
}

// This can only put off a failover, so the caller's alarm will do as it is.
fn Node.on_acknowledgment(edit self, acknowledgment: Acknowledgment, now: Time) {
  parent = acknowledgment.link.parent
  if edit @calls.get(parent) is some(call) { call.on_acknowledgment(acknowledgment, now) }
  if edit @attempts.get(parent) is some(attempt) { attempt.on_acknowledgment(acknowledgment, now) }
}

fn Node.on_reply(edit self, reply: Reply, now: Time, edit out: Outbox) {
  claim @has_asked_for_alarms(old self, out) and out.has_alarms_of(old out)
  claim out.has_only_added(old out, (to, message) => @may_send(to, message, now))
  claim every id, call in old @calls { @calls.get(id) == call or id == reply.link.parent }
  claim every id, attempt in old @attempts {
    @attempts.get(id) == attempt or id == reply.link.parent
  }

  claim every id, call in @calls { call.custody.request == (old self).request_of(id) }

  parent = reply.link.parent

  // The sender missed the announcement. Its call isn't released, since it may yet be adopted.
  if @known.restarts.has_killed(parent) { return out.send(reply.call.node, :restarted) }

  if edit @calls.get(parent) is some(call) { call.on_reply(reply, now, edit out) }
  if edit @attempts.get(parent) is some(attempt) { attempt.on_reply(reply, now, edit out) }
  @wake(parent, now, edit out)
  @release_if_unwanted(reply.link, reply.call.node, edit out)
}

fn Node.on_offer(edit self, offer: Offer, edit out: Outbox) {
  // Only the parent's own node can tell that an orphan is unwanted.
  claim if offer.audience is :replacement(_) { out.messages == old out.messages }

  if offer.audience is :restarted_caller and not @known.restarts.has_killed(offer.link.parent) {
    // The parent didn't die in a crash, so it either takes the orphan back or has no use for it.
    return @release_if_unwanted(offer.link, offer.orphan.node, edit out)
  }

  @placement.add_offer(offer)
}

fn Node.release_if_unwanted(self, link: Link, host: NodeName, edit out: Outbox) {
  is_wanted = @attempts.has(link.parent)
    or (@calls.get(link.parent) is some(call) and call.is_waiting_for(link.slot))
  if not is_wanted { out.send(host, :release(link)) }
}

fn Node.on_release(edit self, link: Link, now: Time, edit out: Outbox) {
  // Its current parent can always end a call, and a former one can't.
  claim every id, call in old @calls {
    @calls.get(id) == if call.custody.request.link == link { none } else { call }
  }

  @released.add(link, now, @known.timing.lease)
  id = @by_link.get(link) else return
  @calls[id].on_release(edit out)
  @forget(id)
}

spec fn Node.request_of(self, id: CallId) -> Request? { @calls.get(id)?.custody.request }

// Whether the call, if it's running, will be woken in time to become an orphan or to end.
spec fn Node.has_alarm(self, id: CallId) -> Bool {
  call = @calls.get(id) else return true
  @alarms.get(id) is some(alarm) and alarm <= call.custody.expiry()
}

spec fn Node.has_every_alarm(self) -> Bool {
  every id, _ in @calls { @has_alarm(id) }
}

// Whether each alarm that the node has set since it was `earlier` is in the outbox.
spec fn Node.has_asked_for_alarms(self, earlier: Node, out: Outbox) -> Bool {
  every id, alarm in @alarms {
    earlier.alarms.get(id) == alarm or out.alarms.has((alarm, id))
  }
}

// The call or attempt that a message speaks for. A release or an acknowledgment may come from a
// step in which that ends.
spec fn author(message: Message) -> CallId? {
  match message {
    :request(request) => request.link.parent
    :reply(reply) => reply.call
    :offer(offer) => offer.orphan
    :acknowledgment(_) | :release(_) | :restarted => none
  }
}

// Whether the message's author is running here, and may send it.
spec fn Node.may_send(self, to: NodeName, message: Message, now: Time) -> Bool {
  if message is :acknowledgment(acknowledgment) {
    return @known.timing.failover is not none and to == acknowledgment.link.parent.node
  }

  id = author(message) else return true
  (@calls.get(id) is some(call) and call.may_send(to, message))
    or (@attempts.get(id) is some(attempt) and attempt.may_send(message, now, @known.timing))
}
