// Chooses the node that a new child is sent to.
import ./protocol { CallId, NodeName, Offer, Task, Time }
import ./work { Hosts }

pub type Placement {
  offers: Map<Task, Map<CallId, Offer>>,
  turns: Map<Text, Size>,  // For each kind of work, the position of the host that's next.
}

pub fn Placement.new() -> Placement { Placement { offers: Map(), turns: Map() } }

pub fn Placement.add_offer(edit self, offer: Offer) {
  @offers.get_or_insert(offer.task, Map())[offer.orphan] = offer
}

// Prefers a node that has offered an orphan for the task, and otherwise takes the hosts in turn.
// An offer is only a hint: the orphan's node decides, and starts the work afresh if it must.
pub fn Placement.choose(
  edit self,
  task: Task,
  deadline: Time,
  hosts: Hosts,
  now: Time,
) -> NodeName {
  if @take_offer(task, deadline, now) is some(orphan) { return orphan.node }

  turn = @turns.get(task.work) else 0
  @turns[task.work] = (turn + 1) % hosts.size
  hosts[turn]
}

// The latest deadline that fits is taken, which leaves the others for more urgent callers.
fn Placement.take_offer(edit self, task: Task, deadline: Time, now: Time) -> CallId? {
  edit offers = @offers.get(task) else return none
  offers.retain((_, offer) => now < min(offer.grace_end, offer.deadline))
  var best: Offer? = none
  for _, offer in offers {
    is_better = if best is some(other) { offer.deadline > other.deadline } else { true }
    if offer.deadline <= deadline and is_better { best = offer }
  }

  chosen = try best
  offers.swap_remove(chosen.orphan)
  chosen.orphan
}
