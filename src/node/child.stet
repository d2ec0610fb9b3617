// A caller's record of one call that it has made. Every request is written here.
import ./context { Context }
import ./effects { Failover, Outbox }
import ./placement { Placement }
import ./protocol { Acknowledgment, CallId, Link, NodeName, Request, Task, Time }
import ./succession { Caller }

// What a caller hands down to its children.
pub data Parent {
  id: CallId,
  ancestors: List<CallId>,
  deadline: Time,
  lease_end: Time,
  caller: Frozen<Caller>? = none,
}

// A caller gives up on a host that's silent for `limit`, counted from `since`.
pub data Patience { limit: Duration, since: Time } where limit > 0s

// For a child that's first asked for now. There's none if the child can never fail over.
pub fn patience_for(task: Task, context: Context) -> Patience? {
  claim if context.timing.failover is some(limit) and context.catalog[task.work].has_replicas() {
    result is some(patience) and patience.limit == limit and patience.since == context.now
  } else {
    result is none
  }

  limit = try context.timing.failover
  if not context.catalog[task.work].has_replicas() { return none }
  Patience { limit, since: context.now }
}

// A child is dropped when it times out and its caller goes on without it.
pub type State = pending | answered(u32) | dropped

pub type Child {
  slot: Int,
  pub readonly host: NodeName,
  pub readonly task: Task,
  cutoff: Time?,  // When the child's own timeout ends, if it has one.
  pub readonly is_tried: Bool,
  pub readonly patience: Patience?,
  failovers: Int = 0,
  adopted: List<CallId> = [],    // The calls that it's known to have taken from other parents.
  abandoned: List<CallId> = [],  // Those that it had taken by the last failover.
  requests_sent: Int,
  pub readonly state: State,
}
  claim @state != :dropped or @is_tried
  // Every host is asked for the same thing.
  claim every method { @task == old @task and @cutoff == old @cutoff }
  claim every method { @patience?.limit == old @patience?.limit }
  // A call is replaced only by giving up on its host.
  claim every method except [fail_over] {
    @host == old @host and @failovers == old @failovers and @abandoned == old @abandoned
  }

pub fn child_deadline(parent_deadline: Time, cutoff: Time?) -> Time {
  if cutoff is some(time) { min(time, parent_deadline) } else { parent_deadline }
}

pub fn Child.new(
  slot: Int,
  take host: NodeName,
  take task: Task,
  cutoff: Time?,
  patience: Patience? = none,
  is_tried: Bool = false,
) -> Child {
  Child { slot, host, task, cutoff, is_tried, patience, requests_sent: 0, state: :pending }
}

pub fn Child.is_pending(self) -> Bool { @state is :pending }

pub fn Child.value(self) -> u32? {
  if @state is :answered(value) { value } else { none }
}

pub fn Child.collect(edit self, value: u32) { @state = :answered(value) }

pub fn Child.go_without(edit self, parent: CallId, edit out: Outbox) {
  proved require @is_tried and @is_pending()

  @state = :dropped
  out.record(parent, :went_on_without(@task))
}

// This isn't stored, because an adoption can extend the parent's deadline.
pub fn Child.deadline(self, parent_deadline: Time) -> Time {
  child_deadline(parent_deadline, @cutoff)
}

pub fn Child.has_missed_deadline(self, parent_deadline: Time, now: Time) -> Bool {
  claim result
    == (@state == :pending and (now >= parent_deadline or (@cutoff is some(time) and now >= time)))

  @is_pending() and now >= @deadline(parent_deadline)
}

pub fn Child.give_up_time(self) -> Time? {
  @patience.map(patience => patience.since + patience.limit)
}

pub fn Child.is_failover_due(self, now: Time) -> Bool {
  claim result == (@patience is some(patience) and now >= patience.since + patience.limit)

  @give_up_time() is some(time) and now >= time
}

// Whether the caller still listens to this host. Once it's due to give up, it doesn't, even if its
// alarm is yet to ring.
pub fn Child.is_asking(self, host: NodeName, now: Time) -> Bool {
  host == @host and not @is_failover_due(now)
}

pub fn Child.restart_patience(edit self, now: Time) {
  if edit @patience is some(patience) { patience.since = now }
}

pub fn Child.on_acknowledgment(edit self, acknowledgment: Acknowledgment, now: Time) {
  claim if acknowledgment.call.node == @host and not (old self).is_failover_due(now) {
    @patience is not some(patience) or patience.since == now
  } else {
    self == old self
  }

  if not @is_asking(acknowledgment.call.node, now) { return }
  if acknowledgment.has_changed_parent { @adopted.push_unique(acknowledgment.call) }
  @restart_patience(now)
}

// Moves to the next host, to which the caller has to send a request at once. The old host isn't
// told, since a release would cancel the children that the replacement may adopt.
pub fn Child.fail_over(
  edit self,
  parent: CallId,
  context: Context,
  edit placement: Placement,
  edit out: Outbox,
) {
  proved require @is_failover_due(context.now)
  claim @host == context.catalog[@task.work].host_after(old @host)
  claim @patience?.since == context.now
  claim out.messages == old out.messages

  patience = @patience else panic("a child fails over only when that's due")
  placement.avoid(@host, context.now, patience.limit)
  to = context.catalog[@task.work].host_after(@host)
  link = Link { parent, slot: @slot }
  out.events.push(:failover(Failover { link, task: @task, from: @host, to }))
  @host = to
  @failovers += 1
  @abandoned = @adopted
  @restart_patience(context.now)
}

pub fn Child.next_request(edit self, parent: Parent) -> Request {
  claim result.task == @task and result.failovers == @failovers and result.abandoned == @abandoned
  claim result.deadline <= parent.deadline
  claim result.deadline == parent.deadline or result.deadline == @cutoff

  // This is why a whole tree stops in bounded time: when the root stops extending its lease, every
  // descendant's runs out too, even if no message gets through.
  claim result.lease_end <= parent.lease_end

  @requests_sent += 1
  Request {
    link: Link { parent: parent.id, slot: @slot },
    ancestors: parent.ancestors,
    task: @task,
    deadline: @deadline(parent.deadline),
    lease_end: parent.lease_end,
    sequence: @requests_sent,
    failovers: @failovers,
    abandoned: @abandoned,
    caller: parent.caller,
  }
}
