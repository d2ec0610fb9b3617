// What nodes say to each other, and the names that they use for calls.
import ./succession { Caller }

pub type NodeName = Text

// The time since the run began. All nodes read the same clock.
pub type Time = Duration

// Names a call by the node that runs it. The restart number keeps a node from reusing a name after
// a crash, and lets other nodes tell that the call died in one.
pub data CallId { node: NodeName, restart: Int, serial: Int }

pub CallId is Shown {
  fn text(self) -> Text { "{@node}.{@restart}#{@serial}" }
}

// A parent's place for one child. Callers address children by link, so a caller needn't know
// whether its request started a new call or adopted an old one.
pub data Link { parent: CallId, slot: Int }

pub data Task { work: Text, arguments: List<Text> = [] }

pub Task is Shown {
  fn text(self) -> Text { "{@work}({@arguments.join(", ")})" }
}

// Asks for a task to be done. The caller repeats it until it has a result, so the same message
// starts a call, renews its lease and adopts an orphan.
pub data Request {
  link: Link,               // Its parent holds the caller's restart number.
  ancestors: List<CallId>,  // These are the calls above the parent, from the root down.
  task: Task,
  deadline: Time,
  lease_end: Time,  // The call is an orphan from then on, unless a later request comes.
  sequence: Int,  // This orders a link's requests, which may overtake each other.
  failovers: Int = 0,  // How often the caller has given up on a host for this link.
  abandoned: List<CallId> = [],  // The calls on those hosts that came from other parents.
  caller: Frozen<Caller>? = none,  // Only a call says this, and only with failover on.
}

// Says that a request started, renewed or adopted a call. It's only sent with failover on.
pub data Acknowledgment { call: CallId, link: Link, has_changed_parent: Bool }

// A call times out when one of its children misses its deadline, unless that child is tried.
pub type Outcome = value(u32) | timed_out

// The highest restart number that a node has heard from each node.
pub type Restarts { latest: Map<NodeName, Int> }

pub fn Restarts.new() -> Restarts { Restarts { latest: Map() } }

// Every node begins at 0.
pub fn Restarts.number(self, node: NodeName) -> Int { @latest.get(node) else 0 }

// Returns whether this is news.
pub fn Restarts.learn(edit self, node: NodeName, restart: Int) -> Bool {
  claim result == (restart > (old self).number(node))
  claim @number(node) == max(restart, (old self).number(node))
  claim every other: NodeName { other == node or @number(other) == (old self).number(other) }

  if restart <= @number(node) { return false }
  @latest[node] = restart
  true
}

// Whether the call is known to have died in a crash.
pub fn Restarts.has_killed(self, call: CallId) -> Bool { call.restart < @number(call.node) }
