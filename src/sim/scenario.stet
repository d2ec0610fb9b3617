// All that decides a run.
import /src/node/context { Timing }
import /src/node/protocol { NodeName, Task, Time }
import /src/node/work { Catalog }
import ./network { Conditions }

pub type Fault = crash(NodeName) | restart(NodeName) | split(List<NodeName>) | heal

pub data Submission { node: NodeName, task: Task, timeout: Duration }
pub type Action = submit(Submission) | fault(Fault)

pub data Scenario {
  nodes: List<NodeName>,
  catalog: Catalog,
  timing: Timing = Timing {},
  conditions: Conditions = Conditions {},
  seed: Int = 1,
  actions: List<(Time, Action)>,  // These are in order of time.
}

pub fn Scenario.has_restart(self) -> Bool {
  @actions.any(((_, action)) => action is :fault(:restart(_)))
}
