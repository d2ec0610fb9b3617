// The kinds of work that calls do. Every node has the same catalog.
import fnv
import graph { Graph }
import ./protocol { NodeName, Task, Time }

pub type Catalog = Map<Text, Work>
pub type Hosts = List<NodeName> where it.size > 0

// After its last step, a call waits for any children that are left and then finishes.
pub data Work { hosts: Hosts, steps: List<Step> = [] }

pub fn Work.has_replicas(self) -> Bool { @hosts.any(host => host != @hosts[0]) }

// The host to fail over to. One that's listed twice counts only where it's first listed.
pub fn Work.host_after(self, host: NodeName) -> NodeName {
  position = @hosts.find(host) else panic("a child is only sent to one of its work's hosts")
  for index in position + 1..@hosts.size {
    if not @hosts[..index].has(@hosts[index]) { return @hosts[index] }
  }

  @hosts[0]
}

pub type Step =
  | compute(Duration)
  | call(Invocation)  // Starts a child, and goes on without waiting for it.
  | wait              // Waits for every child that has been started.

pub data Invocation {
  work: Text,
  arguments: List<Argument> = [],
  timeout: Duration? = none,
  is_tried: Bool = false,  // The caller goes on without this child if it times out.
}

pub type Argument =
  | literal(Text)
  | parameter(Size)  // The caller's own argument at this position.
  | now              // A timestamp, which differs when the call is made again.

// Whether it says `within 0ms`, so that the child times out before it can start.
pub fn Invocation.has_no_time(self) -> Bool { @timeout is some(time) and time <= 0s }

pub fn Invocation.task(self, caller: Task, now: Time) -> Task {
  arguments = @arguments.map(argument => match argument {
    :literal(text) => text
    :parameter(position) => caller.arguments[position]
    :now => "{now.ms()}ms"
  })

  Task { work: @work, arguments }
}

// A call's result is a digest of its task and the results of the children that it needs, so a job's
// result would change if any call that it needs were swapped for different work.
pub fn result_of(task: Task, child_results: [u32]) -> u32 {
  var digest = fnv.hash_32("{task}")
  for child_result in child_results { digest = fnv.hash_32(child_result.be_bytes(), digest) }
  digest
}

// The length of the longest chain of calls. Fails with a cycle of positions if work calls itself.
pub fn tree_depth(catalog: Catalog) -> Int {
  callees = catalog.map((_, work) => work.steps.filter_map(step => {
    if step is :call(invocation) { catalog.position(invocation.work) } else { none }
  }))

  var depths = List.filled(catalog.size, 0)
  for position in Graph.of_lists(callees).reverse_toposort() {
    depths[position] = 1 + (callees[position].map(callee => depths[callee]).max() else 0)
  }

  depths.max() else 0
}
