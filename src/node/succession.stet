// Decides which calls a replacement replaces, and so whose orphans it may adopt.
import ./protocol { CallId, Link, Request }

// A link between two of its failovers. A call holds the post of the last request that it accepted.
pub data Post { link: Link, failovers: Int }

fn Post.is_after(self, other: Post) -> Bool { @failovers > other.failovers and @link == other.link }

// The calls that were given up on in a call's favor. Neither way of knowing them would do alone. A
// caller never learns the name of a call whose acknowledgments were lost, and a child never learns
// the new post of a parent that was cut off from it before being adopted.
pub type Predecessors {
  pub readonly posts: List<Post> = [],  // It replaces the earlier posts of each one's link.
  pub readonly names: List<CallId> = [],
}

pub fn Predecessors.new() -> Predecessors { Predecessors {} }

pub fn Predecessors.is_empty(self) -> Bool { @posts.is_empty() }

// Takes in what a request says that the caller has given up on.
pub fn Predecessors.learn(edit self, request: Request) {
  // A call has no predecessors but those that its callers gave up on.
  claim every post in @posts {
    (old @posts).has(post) or (post.link == request.link and post.failovers == request.failovers)
  }

  claim every name in @names { (old @names).has(name) or request.abandoned.has(name) }

  if request.failovers == 0 { return }
  post = Post { link: request.link, failovers: request.failovers }
  @posts.retain(known => not post.is_after(known))
  @posts.push_unique(post)
  for name in request.abandoned { @names.push_unique(name) }
}

pub fn Predecessors.has(self, call: CallId, post: Post) -> Bool {
  @names.has(call) or @posts.any(own => own.is_after(post))
}

// What a call tells its children about itself.
pub data Caller { work: Text, post: Post, predecessors: Predecessors }

// Whether the sender of `later` replaces the sender of `earlier`. A call that was given up on and
// taken back is among its own predecessors, but doesn't replace itself.
pub fn is_from_replacement(later: Request, earlier: Request) -> Bool {
  claim result
    == (later.link.parent != earlier.link.parent
      and later.caller is some(adopter)
      and earlier.caller is some(parent)
      and (adopter.predecessors.names.has(earlier.link.parent)
        or any post in adopter.predecessors.posts {
          post.link == parent.post.link and post.failovers > parent.post.failovers
        }))

  (some(replacement), some(replaced)) = (later.caller, earlier.caller) else return false
  later.link.parent != earlier.link.parent
    and replacement.predecessors.has(earlier.link.parent, replaced.post)
}
