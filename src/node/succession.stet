// Decides which calls a replacement replaces, and so whose orphans it may adopt.
import ./protocol { CallId, Link, Request }

// A link between two of its failovers. A call holds the post of the last request that it accepted.
pub data Post { link: Link, failovers: Int }

// The calls that were given up on in a call's favor. Neither way of knowing them would do alone. A
// caller never learns the name of a call whose acknowledgments were lost, and a child never learns
// the new post of a parent that was cut off from it before being adopted.
pub type Predecessors {
  pub readonly failovers: Map<Link, Int> = Map(),  // It replaces each link's earlier posts.
  pub readonly names: Set<CallId> = Set(),
}

pub fn Predecessors.new() -> Predecessors { Predecessors {} }

pub fn Predecessors.is_empty(self) -> Bool { @failovers.is_empty() and @names.is_empty() }

// Takes in what a request says that the caller has given up on.
pub fn Predecessors.learn(edit self, request: Request) {
  if request.failovers > (@failovers.get(request.link) else 0) {
    @failovers[request.link] = request.failovers
  }

  @names.extend(request.abandoned)
}

pub fn Predecessors.has(self, call: CallId, post: Post) -> Bool {
  @names.has(call) or (@failovers.get(post.link) is some(failovers) and post.failovers < failovers)
}

// What a call tells its children about itself.
pub data Caller { work: Text, post: Post, predecessors: Predecessors }

// Whether the sender of `later` replaces the sender of `earlier`. A call that was given up on and
// taken back is among its own predecessors, but doesn't replace itself.
pub fn is_from_replacement(later: Request, earlier: Request) -> Bool {
  (some(replacement), some(replaced)) = (later.caller, earlier.caller) else return false
  later.link.parent != earlier.link.parent
    and replacement.predecessors.has(earlier.link.parent, replaced.post)
}
