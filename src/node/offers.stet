// The rules on offers: which nodes an orphan offers itself to, and which offer a caller follows.
import ./protocol { CallId, Link, NodeName, Request, Task, Time }
import ./succession { Caller, Predecessors }
import ./work { Catalog }

// Tells a node that an orphan can be adopted.
pub data Offer {
  orphan: CallId,
  link: Link,  // The orphan's place under its last parent.
  task: Task,
  deadline: Time,
  grace_end: Time,
  stale_at: Time,  // If it isn't repeated by then, the orphan has probably been adopted.
  audience: Audience = :restarted_caller,
}

// Which of the receiving node's callers an offer is for.
pub type Audience =
  // Any that started after the orphan's parent died there in a crash.
  | restarted_caller
  // Only one that replaces the orphan's parent, which this describes.
  | replacement(Frozen<Caller>)

// An orphan that's held under this request offers itself to its parent's node. With failover on,
// when the request describes its caller, it also goes to the other hosts of the parent's work.
// This visits each of those nodes once, if it's included.
pub fn for_each_recipient(
  request: Request,
  catalog: Catalog,
  is_included: fn(NodeName) -> Bool,
  visit: fn(NodeName, Audience),
) {
  home = request.link.parent.node
  if is_included(home) { visit(home, :restarted_caller) }

  parent = request.caller else return
  var visited = Set<Str>()
  for host in catalog[parent.work].hosts {
    if is_included(host) and host != home and visited.add(host) {
      visit(host, :replacement(parent))
    }
  }
}

// A call that's about to be made, and that an orphan might serve.
pub data Need {
  task: read Task,
  deadline: Time,
  replaced: read Predecessors,  // The calls that its caller replaces.
}

fn Offer.fits(self, need: Need) -> Bool {
  @deadline <= need.deadline and match @audience {
    :restarted_caller => true
    :replacement(parent) => need.replaced.has(@link.parent, parent.post)
  }
}

// An orphan's offers may overtake each other. A restarted caller goes by the last that was sent,
// and a replacement by the last to arrive.
fn Offer.gives_way_to(self, arrival: Offer) -> Bool {
  match @audience {
    // None of an orphan's times ever moves earlier, and it may make two offers in one millisecond.
    :restarted_caller =>
      (arrival.stale_at, arrival.grace_end, arrival.deadline) > (@stale_at, @grace_end, @deadline)
    :replacement(_) => true
  }
}

type OffersByTask = Map<Task, Map<CallId, Offer>>

// The offers that a node holds.
pub type Offers {
  taken: Set<CallId> = Set(),     // The orphans whose offers have drawn a call.
  repeats: OffersByTask = Map(),  // What those orphans have offered since.
  untaken: OffersByTask = Map(),  // The offers of all other orphans.
}

pub fn Offers.new() -> Offers { Offers {} }

pub fn Offers.add(edit self, offer: Offer) {
  edit by_task = if @taken.has(offer.orphan) { @repeats } else { @untaken }
  edit offers = by_task.get_or_insert(offer.task, Map())
  if offers.get(offer.orphan) is some(held) and not held.gives_way_to(offer) { return }
  offers[offer.orphan] = offer
}

// Uses up the best offer that fits, and returns its orphan. The order of preference is:
// 1. An orphan that hasn't drawn a call, since most repeats crossed the request that adopted them.
// 2. An offer that isn't stale.
// 3. An offer for a replacement, since only this caller may adopt that orphan.
// 4. The latest deadline, which leaves the others for callers that have less choice.
// 5. For a restarted caller, the newest of one node's orphans. That's the one that the node hands
//    over, so using up another's offer would leave an offer for an orphan that has gone.
pub fn Offers.take_best(edit self, need: Need, now: Time) -> CallId? {
  orphan = remove_best(edit @untaken, need, now)
    else remove_best(edit @repeats, need, now)
    else return none
  @taken.add(orphan)
  orphan
}

// These are points 2 to 5 of that order.
fn Offer.is_better_than(self, other: Offer, now: Time) -> Bool {
  is_fresh = now < @stale_at
  is_for_replacement = @audience is :replacement(_)
  if is_fresh != (now < other.stale_at) { return is_fresh }
  if is_for_replacement != (other.audience is :replacement(_)) { return is_for_replacement }
  if @deadline != other.deadline { return @deadline > other.deadline }
  not is_for_replacement
    and @orphan.serial > other.orphan.serial
    and @orphan.node == other.orphan.node
}

fn remove_best(edit by_task: OffersByTask, need: Need, now: Time) -> CallId? {
  edit offers = by_task.get(need.task) else return none
  offers.retain((_, offer) => now < min(offer.grace_end, offer.deadline))
  var best: read Offer? = none
  for _, offer in offers {
    is_better = best is not some(other) or offer.is_better_than(other, now)
    if is_better and offer.fits(need) { best = offer }
  }

  chosen = copy (try best).orphan
  offers.swap_remove(chosen)
  chosen
}
