// A caller's record of one call that it has made. Every request is written here.
import ./protocol { CallId, Link, NodeName, Request, Task, Time }

// What a caller hands down to its children.
pub data Parent { id: CallId, ancestors: List<CallId>, deadline: Time, lease_end: Time }

pub type Child {
  slot: Int,
  pub readonly host: NodeName,
  pub readonly task: Task,
  cutoff: Time?,  // When the child's own timeout ends, if it has one.
  requests_sent: Int,
  pub result: u32?,
}

pub fn child_deadline(parent_deadline: Time, cutoff: Time?) -> Time {
  if cutoff is some(time) { min(time, parent_deadline) } else { parent_deadline }
}

pub fn Child.new(slot: Int, take host: NodeName, take task: Task, cutoff: Time?) -> Child {
  Child { slot, host, task, cutoff, requests_sent: 0, result: none }
}

pub fn Child.is_pending(self) -> Bool { @result is none }

// This isn't stored, because an adoption can extend the parent's deadline.
pub fn Child.deadline(self, parent_deadline: Time) -> Time {
  child_deadline(parent_deadline, @cutoff)
}

pub fn Child.next_request(edit self, parent: Parent) -> Request {
  claim result.deadline <= parent.deadline
  claim result.deadline == parent.deadline or result.deadline == @cutoff

  // This is why a whole tree stops in bounded time: when the root stops extending its lease, every
  // descendant's runs out too, even if no message gets through.
  claim result.lease_end <= parent.lease_end

  @requests_sent += 1
  Request {
    link: Link { parent: parent.id, slot: @slot },
    ancestors: parent.ancestors,
    task: @task,
    deadline: @deadline(parent.deadline),
    lease_end: parent.lease_end,
    sequence: @requests_sent,
  }
}
