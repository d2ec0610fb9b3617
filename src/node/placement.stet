// Chooses the node that a new child is sent to.
import ./protocol { CallId, NodeName, Offer, Restarts, Task, Time }
import ./succession { Predecessors }
import ./work { Hosts }

// How many failover times a host is skipped for, after a caller has given up on it.
const skipped_failover_times = 10

type Offers = Map<Task, Map<CallId, Offer>>

pub type Placement {
  offers: Offers,
  taken: Set<CallId>,  // The orphans whose offers have drawn a call.
  // Their later offers. Most crossed the request that adopted them, so these are a last resort.
  repeats: Offers,
  turns: Map<Text, Size>,  // For each kind of work, the position of the host that's next.
  skipped_until: Map<NodeName, Time>,
  heard_at: Map<NodeName, Time>,
}

pub fn Placement.new() -> Placement {
  Placement {
    offers: Map(),
    taken: Set(),
    repeats: Map(),
    turns: Map(),
    skipped_until: Map(),
    heard_at: Map(),
  }
}

// Offers may overtake each other. One that's for a restarted caller gives way only to a later one.
pub fn Placement.add_offer(edit self, offer: Offer) {
  edit by_task = if @taken.has(offer.orphan) { @repeats } else { @offers }
  edit offers = by_task.get_or_insert(offer.task, Map())
  if offers.get(offer.orphan) is some(held) and held.parent is none and not is_later(offer, held) {
    return
  }

  offers[offer.orphan] = offer
}

// None of an orphan's times ever moves earlier, and it may make two offers in one millisecond.
fn is_later(offer: Offer, other: Offer) -> Bool {
  (offer.stale_at, offer.grace_end, offer.deadline)
    > (other.stale_at, other.grace_end, other.deadline)
}

// A message in the same millisecond counts as coming afterward, whichever was handled first.
pub fn Placement.avoid(edit self, host: NodeName, now: Time, failover: Duration) {
  if @heard_at.get(host) == now { return }
  @skipped_until[host] = now + failover * skipped_failover_times
}

pub fn Placement.hear_from(edit self, host: NodeName, now: Time) {
  @skipped_until.swap_remove(host)
  @heard_at[host] = now
}

// Prefers a node that has offered an orphan for the task, and otherwise takes the hosts in turn.
// An offer is only a hint: the orphan's node decides, and starts the work afresh if it must.
pub fn Placement.choose(
  edit self,
  task: Task,
  deadline: Time,
  hosts: Hosts,
  restarts: Restarts,
  now: Time,
  replaced: Predecessors = Predecessors(),  // The calls that the caller replaces.
) -> NodeName {
  while @take_offer(task, deadline, replaced, now) is some(orphan) {
    if not restarts.has_killed(orphan) { return orphan.node }
  }

  turn = @first_not_skipped(hosts, @turns.get(task.work) else 0, now)
  @turns[task.work] = (turn + 1) % hosts.size
  hosts[turn]
}

// If all the hosts would be skipped, none is.
fn Placement.first_not_skipped(self, hosts: Hosts, turn: Size, now: Time) -> Size {
  for step in 0..hosts.size {
    position = (turn + step) % hosts.size
    is_skipped = @skipped_until.get(hosts[position]) is some(until) and now < until
    if not is_skipped { return position }
  }

  turn
}

fn Placement.take_offer(
  edit self,
  task: Task,
  deadline: Time,
  replaced: Predecessors,
  now: Time,
) -> CallId? {
  orphan = take_best(edit @offers, task, deadline, replaced, now)
    else take_best(edit @repeats, task, deadline, replaced, now)
    else return none
  @taken.add(orphan)
  orphan
}

// A stale offer comes last. Of the rest, an orphan that only this caller may adopt comes first, and
// then the latest deadline that fits, which leaves the others for the callers that have less
// choice.
fn rank(offer: Offer, now: Time) -> (Bool, Bool, Time) {
  (now < offer.stale_at, offer.parent is not none, offer.deadline)
}

// Of equal orphans on one node, `Node.take_orphan` hands over the newest. That one's offer has to
// be used up, or the offer that's left would be for an orphan that has gone.
fn is_preferred(offer: Offer, other: Offer, now: Time) -> Bool {
  if rank(offer, now) != rank(other, now) { return rank(offer, now) > rank(other, now) }
  offer.parent is none
    and offer.orphan.serial > other.orphan.serial
    and offer.orphan.node == other.orphan.node
}

fn take_best(
  edit by_task: Offers,
  task: Task,
  deadline: Time,
  replaced: Predecessors,
  now: Time,
) -> CallId? {
  edit offers = by_task.get(task) else return none
  offers.retain((_, offer) => now < min(offer.grace_end, offer.deadline))
  var best: read Offer? = none
  for _, offer in offers {
    if offer.parent is some(parent) and not replaced.has(offer.link.parent, parent.post) {
      continue
    }

    is_better = if best is some(other) { is_preferred(offer, other, now) } else { true }
    if offer.deadline <= deadline and is_better { best = offer }
  }

  chosen = copy (try best).orphan
  offers.swap_remove(chosen)
  chosen
}
