// Decides whose child a call is: when it's an orphan, who may adopt it, and when it may publish.
import ./child { Parent }
import ./protocol { CallId, Link, NodeName, Outcome, Request, Restarts, Time }
import ./succession { Caller, Post, Predecessors, is_from_replacement }

pub type Cause = caller_restarted | ancestor_restarted(NodeName) | lease_expired

// A call's tie to its one current parent.
pub type Custody {
  pub readonly request: Request,            // This is the latest that was accepted.
  pub readonly grace_end: Time?,            // Only an orphan has one.
  pub readonly predecessors: Predecessors,  // The calls that it replaces, under any of its parents.
  pub readonly has_changed_parent: Bool = false,
}
  claim every method { @request.task == old @request.task }
  // Descendants hear of a change late or never, so an earlier deadline would leave theirs too late.
  claim every method { @request.deadline >= old @request.deadline }
  // A call is taken only from a parent that has died or been given up on.
  claim every method {
    @request.link == old @request.link
      or (@request.link.parent.node == old @request.link.parent.node
        and @request.link.parent.restart > old @request.link.parent.restart)
      or is_from_replacement(@request, old @request)
  }
  claim every method except [adopt] {
    @request.link == old @request.link and (old @grace_end is none or @grace_end == old @grace_end)
  }

// Says why a call that's held under this request is an orphan, if it is one.
pub fn orphan_cause(request: Request, restarts: Restarts, now: Time) -> Cause? {
  claim (result is none)
    == (now < request.lease_end
      and not restarts.has_killed(request.link.parent)
      and every ancestor in request.ancestors { not restarts.has_killed(ancestor) })

  if restarts.has_killed(request.link.parent) { return :caller_restarted }
  if request.ancestors.first_where(ancestor => restarts.has_killed(ancestor)) is some(dead) {
    return :ancestor_restarted(dead.node)
  }

  if now >= request.lease_end { :lease_expired } else { none }
}

// Whether somebody is still waiting behind this request, as far as the node can tell.
pub fn is_live(request: Request, restarts: Restarts, now: Time) -> Bool {
  now < request.deadline and orphan_cause(request, restarts, now) is none
}

pub fn Custody.new(take request: Request) -> Custody {
  var predecessors = Predecessors()
  predecessors.learn(request)
  Custody { request, grace_end: none, predecessors }
}

pub fn Custody.is_orphan(self) -> Bool { @grace_end is not none }

// The moment at which the call has to become an orphan or end, unless a request comes first.
pub spec fn Custody.expiry(self) -> Time {
  min(@request.deadline, @grace_end else @request.lease_end)
}

// The latest that the call may still be running, if no more requests come.
pub spec fn Custody.stop_time(self, grace: Duration) -> Time {
  min(@request.deadline, @grace_end else (@request.lease_end + grace))
}

// Makes the call an orphan if it has just become one, and then returns the cause.
pub fn Custody.review(edit self, restarts: Restarts, now: Time, grace: Duration) -> Cause? {
  claim @request == old @request
  claim result == if (old self).is_orphan() { none } else { orphan_cause(@request, restarts, now) }
  claim if result is none { @grace_end == old @grace_end } else { @grace_end == now + grace }

  if @is_orphan() { return none }
  cause = try orphan_cause(@request, restarts, now)
  @grace_end = now + grace
  cause
}

fn Custody.can_serve(self, request: Request, restarts: Restarts, now: Time) -> Bool {
  request.task == @request.task
    and request.deadline >= @request.deadline
    and now < @request.deadline
    and is_live(request, restarts, now)
}

fn is_repeat(later: Request, earlier: Request) -> Bool {
  later.link == earlier.link and later.sequence > earlier.sequence
}

fn is_successor(later: CallId, earlier: CallId) -> Bool {
  later.node == earlier.node and later.restart > earlier.restart
}

// Accepts a newer request from the parent of a call that isn't an orphan.
pub fn Custody.renew(edit self, request: Request, restarts: Restarts, now: Time) -> Bool {
  claim if result { @request == request } else { self == old self }

  // A parent that keeps asking keeps its child.
  claim if not (old self).is_orphan()
      and request.link == old @request.link
      and request.task == old @request.task
      and request.sequence > old @request.sequence
      and now < old @request.deadline <= request.deadline
      and orphan_cause(request, restarts, now) is none {
    result
  }

  if @is_orphan() or not is_repeat(request, @request) { return false }
  if not @can_serve(request, restarts, now) { return false }
  @request = request
  @predecessors.learn(request)
  true
}

// An orphan can go to its caller's node after a restart, to its parent's replacement, or back to
// the parent that it had.
pub fn Custody.can_adopt(self, request: Request, restarts: Restarts, now: Time) -> Bool {
  grace_end = @grace_end else return false
  now < grace_end
    and @can_serve(request, restarts, now)
    and (is_repeat(request, @request)
      or is_successor(request.link.parent, @request.link.parent)
      or is_from_replacement(request, @request))
}

pub fn Custody.adopt(edit self, request: Request, restarts: Restarts, now: Time) -> Bool {
  claim result == (old self).can_adopt(request, restarts, now)
  claim if result { @request == request and not @is_orphan() } else { self == old self }
  claim if result {
    request.task.work == old @request.task.work
      and request.task.arguments == old @request.task.arguments
      and (old @grace_end is some(grace_end) and now < grace_end)
      and orphan_cause(request, restarts, now) is none
  }

  // A restarted caller or a replacement that asks for the same thing in time is never turned away.
  claim if (old @grace_end is some(grace_end) and now < grace_end)
      and request.task == old @request.task
      and now < old @request.deadline <= request.deadline
      and ((request.link.parent.node == old @request.link.parent.node
          and request.link.parent.restart > old @request.link.parent.restart)
        or is_from_replacement(request, old @request))
      and orphan_cause(request, restarts, now) is none {
    result
  }

  if not @can_adopt(request, restarts, now) { return false }
  if request.link != @request.link { @has_changed_parent = true }
  @request = request
  @predecessors.learn(request)
  @grace_end = none
  true
}

// What the call `id`, which is held in this custody, hands down to its own children.
pub fn Custody.as_parent(self, id: CallId, has_failover: Bool = false) -> Parent {
  claim result.deadline <= @request.deadline and result.lease_end <= @request.lease_end

  var ancestors = copy @request.ancestors
  ancestors.push(@request.link.parent)
  caller = if has_failover { Frozen.of(@as_caller()) } else { none }
  Parent { id, ancestors, deadline: @request.deadline, lease_end: @request.lease_end, caller }
}

fn Custody.as_caller(self) -> Caller {
  post = Post { link: @request.link, failovers: @request.failovers }
  Caller { work: @request.task.work, post, predecessors: @predecessors }
}

// A published result. Only this module can make one, so every result passes through `publish`.
pub type Reply { pub readonly call: CallId, pub readonly link: Link, pub readonly outcome: Outcome }

pub fn Custody.publish(
  self,
  call: CallId,
  outcome: Outcome,
  restarts: Restarts,
  now: Time,
) -> Reply? {
  claim (result is none)
    == (@is_orphan()
      or orphan_cause(@request, restarts, now) is not none
      or now >= @request.deadline)
  claim if result is some(reply) { reply.link == @request.link and reply.outcome == outcome }

  if @is_orphan() or not is_live(@request, restarts, now) { return none }
  Reply { call, link: @request.link, outcome }
}
