// All that decides a run.
import /src/node/context { Timing }
import /src/node/protocol { NodeName, Task, Time }
import /src/node/work { Catalog, tree_depth }
import ./network { Conditions }

pub type Fault = crash(NodeName) | restart(NodeName) | split(List<NodeName>) | heal

pub data Submission { node: NodeName, task: Task, timeout: Duration }
pub type Action = submit(Submission) | fault(Fault)

pub data Scenario {
  nodes: List<NodeName>,
  catalog: Catalog,
  timing: Timing = Timing {},
  conditions: Conditions = Conditions {},
  seed: Int = 1,
  actions: List<(Time, Action)>,  // These are in order of time.
}

// The longest that a healthy call can be left holding a lease before the next one reaches it,
// counted from when the job granted it. A lease that isn't longer than this makes false orphans.
pub fn Scenario.renewal_time(self) -> Duration {
  depth = tree_depth(@catalog) catch _ { panic("a scenario's work never calls itself") }
  @timing.heartbeat + @conditions.max_latency * depth
}

pub fn Scenario.has_restart(self) -> Bool {
  @actions.any(((_, action)) => action is :fault(:restart(_)))
}

pub fn Scenario.longest_round_trip(self) -> Duration { @conditions.max_latency * 2 }

// The longest that a caller can go without an acknowledgment from a healthy host.
pub fn Scenario.acknowledgment_time(self) -> Duration { @timing.heartbeat + @longest_round_trip() }

// The longest from a caller's last acknowledgment until the orphans below its dead host are on
// offer. It allows for one lost acknowledgment, in which case their lease is a heartbeat newer.
pub fn Scenario.offer_time(self) -> Duration {
  @timing.lease + @timing.heartbeat + @conditions.max_latency
}
