// Values that the tests of a node's rules share.
import ./effects { Outbox }
import ./protocol { CallId, Link, Request, Restarts, Task }
import ./work { Catalog, Invocation, Work }

pub fn call_id(node: Str, restart: Int = 0, serial: Int = 1) -> CallId {
  CallId { node, restart, serial }
}

pub fn task(work: Str, argument: Str = "a") -> Task { Task { work, arguments: [argument] } }

// A request from a call on api, which a job on web started.
pub fn first_request() -> Request {
  Request {
    link: Link { parent: call_id("api"), slot: 0 },
    ancestors: [call_id("web")],
    task: task("scan"),
    deadline: 1s,
    lease_end: 100ms,
    sequence: 1,
  }
}

// The same task, asked for again after api has restarted.
pub fn successor_request() -> Request {
  Request {
    ..first_request(),
    link: Link { parent: call_id("api", restart: 1), slot: 0 },
    lease_end: 900ms,
  }
}

pub fn restarted(node: Str) -> Restarts {
  var restarts = Restarts()
  _ = restarts.learn(node, 1)
  restarts
}

pub fn catalog() -> Catalog {
  read_call = Invocation { work: "read", arguments: [:parameter(0)], timeout: 500ms }
  Map.of_pairs([
    ("scan", Work { hosts: ["db"], steps: [:compute(150ms), :call(read_call)] }),
    ("read", Work { hosts: ["disk"], steps: [:compute(50ms)] }),
  ])
}

pub fn summary(out: Outbox) -> Text {
  lines = out.messages.map(((to, message)) => match message {
    :request(_) => "request to {to}"
    :acknowledgment(_) => "acknowledgment to {to}"
    :reply(_) => "reply to {to}"
    :offer(_) => "offer to {to}"
    :release(_) => "release to {to}"
    :restarted => "restarted to {to}"
  })

  lines.join(", ")
}
