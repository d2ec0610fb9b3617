import ./custody { Custody }
import ./samples { call_id, first_request, task }

fn parent() -> Parent { Custody(first_request()).as_parent(call_id("db")) }

test "a request carries the ancestry, the lease and a rising sequence number" {
  var child = Child(2, "disk", task("read"), none)
  _ = child.next_request(parent())
  expect child.next_request(parent()) == Request {
    link: Link { parent: call_id("db"), slot: 2 },
    ancestors: [call_id("web"), call_id("api")],
    task: task("read"),
    deadline: 1s,
    lease_end: 100ms,
    sequence: 2,
  }
}

test "a timeout can shorten a child's deadline but not extend it" {
  (cutoff, deadline) = each((999ms, 999ms), (1s, 1s), (2h, 1s))
  var child = Child(0, "disk", task("read"), cutoff)
  expect child.next_request(parent()).deadline == deadline
}
