// A server. It passes each message and alarm to the call or job that it's for.
import ./call { Call }
import ./context { Context, Timing }
import ./custody { Reply, is_live }
import ./effects { Envelope, Outbox }
import ./job { Attempt, Job }
import ./placement { Placement }
import ./protocol { CallId, Link, NodeName, Offer, Request, Restarts, Time }
import ./tombstones { Tombstones }
import ./work { Catalog }

pub type Node {
  name: NodeName,
  pub readonly restart: Int = 0,
  timing: Timing,
  catalog: Catalog,
  last_serial: Int = 0,
  restarts: Restarts = Restarts(),
  placement: Placement = Placement(),
  released: Tombstones = Tombstones(),
  attempts: Map<CallId, Attempt> = Map(),
  calls: Map<CallId, Call> = Map(),
  by_link: Map<Link, CallId> = Map(),
  alarms: Map<CallId, Time> = Map(),
}

pub fn Node.new(take name: NodeName, timing: Timing, take catalog: Catalog) -> Node {
  Node { name, timing, catalog }
}

pub fn Node.submit(edit self, take job: Job, now: Time, edit out: Outbox) {
  id = @new_id()
  @attempts[id] = Attempt.start(id, job, now, edit out)
  @wake(id, now, edit out)
}

pub fn Node.receive(edit self, envelope: Envelope, now: Time, edit out: Outbox) {
  match envelope.message {
    :request(request) => @on_request(request, now, edit out)
    :reply(reply) => @on_reply(reply, now, edit out)
    :offer(offer) => @on_offer(offer, edit out)
    :release(link) => @on_release(link, now, edit out)
  }
}

// Lets a call or an attempt do what's due. It's harmless to wake one early, or after it has ended.
pub fn Node.wake(edit self, id: CallId, now: Time, edit out: Outbox) {
  context = Context { now, timing: @timing, catalog: @catalog, restarts: @restarts }
  next_alarm = if edit @calls.get(id) is some(call) {
    call.advance(context, edit @placement, edit out)
  } else if edit @attempts.get(id) is some(attempt) {
    attempt.advance(context, edit @placement, edit out)
  } else {
    return
  }

  alarm = next_alarm else return @forget(id)
  if @alarms.put(id, alarm) != alarm { out.alarms.push((alarm, id)) }
}

fn Node.forget(edit self, id: CallId) {
  if @calls.swap_remove(id) is some(call) { @by_link.swap_remove(call.custody.request.link) }
  @attempts.swap_remove(id)
  @alarms.swap_remove(id)
}

fn Node.new_id(edit self) -> CallId {
  @last_serial += 1
  CallId { node: @name, restart: @restart, serial: @last_serial }
}

fn Node.on_request(edit self, request: Request, now: Time, edit out: Outbox) {
  if @released.has(request.link) or not is_live(request, @restarts, now) { return }

  if @by_link.get(request.link) is some(id) {
    @pass_request(id, request, now, edit out)
  } else {
    @start_call(request, now, edit out)
  }
}

fn Node.start_call(edit self, request: Request, now: Time, edit out: Outbox) {
  id = @new_id()
  @calls[id] = Call.start(id, request, now, edit out)
  @by_link[request.link] = id
  @wake(id, now, edit out)
}

fn Node.pass_request(edit self, id: CallId, request: Request, now: Time, edit out: Outbox) {
  context = Context { now, timing: @timing, catalog: @catalog, restarts: @restarts }
  @calls[id].on_request(request, context, edit out)
  @wake(id, now, edit out)
}

fn Node.on_reply(edit self, reply: Reply, now: Time, edit out: Outbox) {
  parent = reply.link.parent
  if edit @calls.get(parent) is some(call) { call.on_reply(reply, now, edit out) }
  if edit @attempts.get(parent) is some(attempt) { attempt.on_reply(reply, now, edit out) }
  @wake(parent, now, edit out)
  @release_if_unwanted(reply.link, reply.call.node, edit out)
}

fn Node.on_offer(self, offer: Offer, edit out: Outbox) {
  @release_if_unwanted(offer.link, offer.orphan.node, edit out)
}

fn Node.release_if_unwanted(self, link: Link, host: NodeName, edit out: Outbox) {
  is_wanted = @attempts.has(link.parent)
    or (@calls.get(link.parent) is some(call) and call.is_waiting_for(link.slot))
  if not is_wanted { out.send(host, :release(link)) }
}

fn Node.on_release(edit self, link: Link, now: Time, edit out: Outbox) {
  @released.add(link, now, @timing.lease)
  id = @by_link.get(link) else return
  @calls[id].on_release(edit out)
  @forget(id)
}
