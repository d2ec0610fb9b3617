// Chooses the node that a new child is sent to.
import ./offers { Need, Offer, Offers }
import ./protocol { NodeName, Restarts, Task, Time }
import ./succession { Predecessors }
import ./work { Hosts }

// How many failover times a host is skipped for, after a caller has given up on it.
const skipped_failover_times = 10

pub type Placement {
  offers: Offers,
  turns: Map<Text, Size>,  // For each kind of work, the position of the host that's next.
  skipped_until: Map<NodeName, Time>,
  heard_at: Map<NodeName, Time>,
}

pub fn Placement.new() -> Placement {
  Placement { offers: Offers(), turns: Map(), skipped_until: Map(), heard_at: Map() }
}

pub fn Placement.add_offer(edit self, offer: Offer) { @offers.add(offer) }

// A message in the same millisecond counts as coming afterward, whichever was handled first.
pub fn Placement.avoid(edit self, host: NodeName, now: Time, failover: Duration) {
  if @heard_at.get(host) == now { return }
  @skipped_until[host] = now + failover * skipped_failover_times
}

pub fn Placement.hear_from(edit self, host: NodeName, now: Time) {
  @skipped_until.swap_remove(host)
  @heard_at[host] = now
}

// Prefers a node that has offered an orphan for the task, and otherwise takes the hosts in turn.
// An offer is only a hint: the orphan's node decides, and starts the work afresh if it must.
pub fn Placement.choose(
  edit self,
  task: Task,
  deadline: Time,
  hosts: Hosts,
  restarts: Restarts,
  now: Time,
  replaced: Predecessors = Predecessors(),  // The calls that the caller replaces.
) -> NodeName {
  while @offers.take_best(Need { task, deadline, replaced }, now) is some(orphan) {
    if not restarts.has_killed(orphan) { return orphan.node }
  }

  turn = @first_not_skipped(hosts, @turns.get(task.work) else 0, now)
  @turns[task.work] = (turn + 1) % hosts.size
  hosts[turn]
}

// If all the hosts would be skipped, none is.
fn Placement.first_not_skipped(self, hosts: Hosts, turn: Size, now: Time) -> Size {
  for step in 0..hosts.size {
    position = (turn + step) % hosts.size
    is_skipped = @skipped_until.get(hosts[position]) is some(until) and now < until
    if not is_skipped { return position }
  }

  turn
}
