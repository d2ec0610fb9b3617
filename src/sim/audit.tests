// Checks the rules in NOTES.md against whole runs, as an observer who can see every node at once.
// It reads only the trace and the scenario, and asks none of the code that decides custody.
import /src/node/context { Timing }
import /src/node/effects { CallEvent, Failover }
import /src/node/job { Job }
import /src/node/protocol { CallId, Link, NodeName, Outcome, Request, Task, Time }
import ./replay { replay }
import ./scenario { Scenario }
import ./simulation { Entry, Trace }

// A call, or an attempt at a job.
data Seen {
  task: Task,
  deadline: Time,
  link: Link? = none,
  links: List<Link> = [],  // All that it has had. An attempt has none.
  published_to: List<Link> = [],
  adopted_at: Time = 0s,
  orphaned_at: Time? = none,
  finished_at: Time? = none,
  ended_at: Time? = none,
}

type Observer {
  scenario: read Scenario,
  seen: Map<CallId, Seen> = Map(),
  jobs: Map<Int, Job> = Map(),
  open_jobs: Map<Int, CallId> = Map(),  // The latest attempt of each job that has no answer yet.
  answered: Set<Int> = Set(),
  down: Set<NodeName> = Set(),
  collected_at: Map<Link, Time> = Map(),
  failovers: Map<Link, List<(Time, Failover)>> = Map(),
}

pub fn audit(scenario: Scenario, log: Trace) {
  var observer = Observer { scenario }
  for (now, entry) in log.entries { observer.watch(now, entry) }

  for _, attempt in observer.open_jobs { expect observer.down.has(attempt.node) }
  for _, call in observer.seen { expect call.ended_at is not none }
  _ = replay(scenario.catalog, log)
}

fn Observer.failovers_of(self, link: Link) -> [(Time, Failover)] { @failovers.get(link) else [] }

// When the link's parent gave up on the host, unless it's asking that host now.
fn Observer.left_at(self, link: Link, host: NodeName) -> Time? {
  (_, latest) = try @failovers_of(link).last()
  if latest.to == host { return none }
  (time, _) = @failovers_of(link).last_where(((_, failover)) => failover.from == host)
    else panic("a call only runs on a host that was asked for it")
  time
}

// Whether some caller gave up on the first call's host, and then or later called the second's.
fn Observer.is_replaced_by(self, replaced: CallId, replacement: CallId) -> Bool {
  replaced != replacement and @seen[replaced].links.any(link => {
    failovers = @failovers_of(link)
    @seen[replacement].links.has(link)
      and failovers.find_where(((_, failover)) => failover.from == replaced.node) is some(first)
      and failovers[first..].any(((_, failover)) => failover.to == replacement.node)
  })
}

fn Observer.may_take(self, adopter: CallId, parent: CallId) -> Bool {
  (not @is_alive(parent) and adopter.node == parent.node and adopter.restart > parent.restart)
    or @is_replaced_by(parent, adopter)
}

// The last time so far at which a chain of waiting parents led from the call up to a job.
fn Observer.wanted_until(self, id: CallId, now: Time) -> Time {
  times = @seen[id].links.map(link => {
    parent = @seen[link.parent]
    waited_until = @left_at(link, id.node)
      else @collected_at.get(link)
      else parent.finished_at
      else parent.ended_at
      else now
    min(waited_until, @wanted_until(link.parent, now))
  })

  times.max() else now
}

// A call that nobody is waiting for is an orphan within a lease, and ends within a grace period.
fn Observer.expect_stopping(self, id: CallId, now: Time) {
  Timing { lease, grace, .. } = @scenario.timing
  lease_end = @wanted_until(id, now) + lease
  if @seen[id].orphaned_at is some(since) {
    expect since <= lease_end and now <= since + grace
  } else {
    expect now <= lease_end
  }
}

fn Observer.watch(edit self, now: Time, entry: Entry) {
  match entry {
    :submitted(_, job) => @jobs[job.number] = job
    :fault(:crash(node)) => {
      @down.add(node)
      for _, id in @open_jobs {
        if id.node == node and @is_alive(id) { @seen[id].ended_at = now }
      }
    }
    :fault(:restart(node)) => { @down.swap_remove(node) }
    :fault(_) => {}
    :event(:failover(failover)) => @watch_failover(now, failover)
    :event(:job(number, :attempted(id))) => {
      expect not @seen.has(id) and not @answered.has(number)
      @seen[id] = Seen { task: @jobs[number].task, deadline: @jobs[number].deadline }
      @open_jobs[number] = id
    }
    :event(:job(number, :answered(outcome))) => @watch_answer(now, number, outcome)
    :event(:call(id, event)) => @watch_call(now, id, event)
  }
}

fn Observer.is_alive(self, id: CallId) -> Bool { @seen[id].ended_at is none }

fn Observer.watch_answer(edit self, now: Time, number: Int, outcome: Outcome) {
  expect @answered.add(number)
  attempt = @open_jobs.swap_remove(number) else panic("an answer comes from an attempt")
  @seen[attempt].ended_at = now
  if outcome is :value(_) { expect now < @jobs[number].deadline }
}

fn Observer.watch_failover(edit self, now: Time, failover: Failover) {
  Failover { link, task, from, to } = failover
  caller = @seen[link.parent]
  expect @is_alive(link.parent) and caller.orphaned_at is none and caller.finished_at is none
  expect now < caller.deadline and not @collected_at.has(link)

  hosts = Set.of(@scenario.catalog[task.work].hosts).keys()
  expect from != to and hosts.find(from) is some(index) and to == hosts[(index + 1) % hosts.size]

  limit = @scenario.timing.failover else panic("nobody gives up with failover off")
  expect now >= caller.adopted_at + limit
  if @failovers_of(link).last() is some((time, last)) {
    expect from == last.to and task == last.task and now >= time + limit
  }

  @failovers.get_or_insert(link, []).push((now, failover))
}

fn Observer.watch_call(edit self, now: Time, id: CallId, event: CallEvent) {
  if event is not (:started(_) | :collected(_)) {
    expect @is_alive(id) and now <= @seen[id].deadline
    @expect_stopping(id, now)
  }

  match event {
    :started(request) => {
      expect not @seen.has(id) and @scenario.catalog[request.task.work].hosts.has(id.node)
      @seen[id] = Seen { task: request.task, deadline: request.deadline }
      @attach(id, request)
    }
    :orphaned(_, _) => {
      expect @seen[id].orphaned_at is none
      @seen[id].orphaned_at = now
    }
    :adopted(request) => {
      call = @seen[id]
      expect request.task.work == call.task.work and request.task.arguments == call.task.arguments
      expect call.orphaned_at is some(since) and now < since + @scenario.timing.grace
      expect call.link is some(link)
        and (link == request.link or @may_take(request.link.parent, link.parent))

      // Its descendants are about to be wanted again, which would hide one that's overdue.
      for other, seen in @seen {
        if seen.link is not none and @is_alive(other) { @expect_stopping(other, now) }
      }

      @attach(id, request)
      @seen[id].adopted_at = now
    }
    :extended(deadline) => @set_deadline(id, deadline)
    :published(parent) => {
      link = @seen[id].link else panic("only a call publishes")
      expect @seen[id].orphaned_at is none and link.parent == parent
      expect now < @wanted_until(id, now) + @scenario.timing.lease
      @seen[id].published_to.push(link)
    }
    :collected(parent) => {
      link = @seen[id].published_to.last_where(each => each.parent == parent)
        else panic("a result is only collected by a parent that it was sent to")

      // A replacement may have adopted the call while its result was on the way.
      expect @seen[id].link == link
        or @seen[id].links.any(other => @is_replaced_by(parent, other.parent))
      expect @is_alive(parent) and @seen[parent].orphaned_at is none
      expect now < @seen[parent].deadline
      expect @left_at(link, id.node) is none and @collected_at.put(link, now) is none
    }
    :finished(_) => @seen[id].finished_at = now
    :ended(_) => @seen[id].ended_at = now
    :went_on_without(_) => expect @seen[id].finished_at is none and now < @seen[id].deadline
    :computing(_) => {}
  }
}

fn Observer.attach(edit self, id: CallId, request: Request) {
  // Calls share a link only on different hosts, of which its parent has given up on all but one.
  for other, call in @seen {
    if other == id or call.link != request.link or not @is_alive(other) { continue }
    expect other.node != id.node
    expect [id, other].any(each => @left_at(request.link, each.node) is not none)
  }

  edit call = @seen[id]
  call.link = request.link
  call.links.push_unique(request.link)
  call.orphaned_at = none
  @set_deadline(id, request.deadline)
}

fn Observer.set_deadline(edit self, id: CallId, deadline: Time) {
  @seen[id].deadline = deadline
  expect @seen[id].link is some(link) and deadline <= @seen[link.parent].deadline
  expect @seen.all((_, child) => child.link?.parent != id or child.deadline <= deadline)
}
