// Checks the rules in NOTES.md against whole runs, as an observer who can see every node at once.
// It reads only the trace and the scenario, and asks none of the code that decides custody.
import /src/node/context { Timing }
import /src/node/effects { CallEvent }
import /src/node/job { Job }
import /src/node/protocol { CallId, Link, NodeName, Outcome, Request, Task, Time }
import ./replay { replay }
import ./scenario { Scenario }
import ./simulation { Entry, Trace }

// A call, or an attempt at a job.
data Seen {
  task: Task,
  deadline: Time,
  link: Link? = none,
  links: List<Link> = [],  // All that it has had. An attempt has none.
  published_to: List<CallId> = [],
  orphaned_at: Time? = none,
  finished_at: Time? = none,
  ended_at: Time? = none,
}

type Observer {
  scenario: read Scenario,
  seen: Map<CallId, Seen> = Map(),
  jobs: Map<Int, Job> = Map(),
  open_jobs: Map<Int, CallId> = Map(),  // The latest attempt of each job that has no answer yet.
  answered: Set<Int> = Set(),
  down: Set<NodeName> = Set(),
  collected_at: Map<Link, Time> = Map(),
}

pub fn audit(scenario: Scenario, log: Trace) {
  var observer = Observer { scenario }
  for (now, entry) in log.entries { observer.watch(now, entry) }

  for _, attempt in observer.open_jobs { expect observer.down.has(attempt.node) }
  for _, call in observer.seen { expect call.ended_at is not none }
  _ = replay(scenario.catalog, log)
}

// The last time so far at which a chain of waiting parents led from the call up to a job.
fn Observer.wanted_until(self, id: CallId, now: Time) -> Time {
  times = @seen[id].links.map(link => {
    parent = @seen[link.parent]
    waited_until = @collected_at.get(link) else parent.finished_at else parent.ended_at else now
    min(waited_until, @wanted_until(link.parent, now))
  })

  times.max() else now
}

// A call that nobody is waiting for is an orphan within a lease, and ends within a grace period.
fn Observer.expect_stopping(self, id: CallId, now: Time) {
  Timing { lease, grace, .. } = @scenario.timing
  lease_end = @wanted_until(id, now) + lease
  if @seen[id].orphaned_at is some(since) {
    expect since <= lease_end and now <= since + grace
  } else {
    expect now <= lease_end
  }
}

fn Observer.watch(edit self, now: Time, entry: Entry) {
  match entry {
    :submitted(_, job) => @jobs[job.number] = job
    :fault(:crash(node)) => {
      @down.add(node)
      for _, id in @open_jobs {
        if id.node == node and @is_alive(id) { @seen[id].ended_at = now }
      }
    }
    :fault(:restart(node)) => { @down.swap_remove(node) }
    :event(:failover(_)) | :fault(_) => {}
    :event(:job(number, :attempted(id))) => {
      expect not @seen.has(id) and not @answered.has(number)
      @seen[id] = Seen { task: @jobs[number].task, deadline: @jobs[number].deadline }
      @open_jobs[number] = id
    }
    :event(:job(number, :answered(outcome))) => @watch_answer(now, number, outcome)
    :event(:call(id, event)) => @watch_call(now, id, event)
  }
}

fn Observer.is_alive(self, id: CallId) -> Bool { @seen[id].ended_at is none }

fn Observer.watch_answer(edit self, now: Time, number: Int, outcome: Outcome) {
  expect @answered.add(number)
  attempt = @open_jobs.swap_remove(number) else panic("an answer comes from an attempt")
  @seen[attempt].ended_at = now
  if outcome is :value(_) { expect now < @jobs[number].deadline }
}

fn Observer.watch_call(edit self, now: Time, id: CallId, event: CallEvent) {
  if event is not (:started(_) | :collected(_)) {
    expect @is_alive(id) and now <= @seen[id].deadline
    @expect_stopping(id, now)
  }

  match event {
    :started(request) => {
      expect not @seen.has(id) and @scenario.catalog[request.task.work].hosts.has(id.node)
      @seen[id] = Seen { task: request.task, deadline: request.deadline }
      @attach(id, request)
    }
    :orphaned(_, _) => {
      expect @seen[id].orphaned_at is none
      @seen[id].orphaned_at = now
    }
    :adopted(request) => {
      call = @seen[id]
      expect request.task.work == call.task.work and request.task.arguments == call.task.arguments
      expect call.orphaned_at is some(since) and now < since + @scenario.timing.grace
      expect call.link is some(link) and (link == request.link or not @is_alive(link.parent))

      // Its descendants are about to be wanted again, which would hide one that's overdue.
      for other, seen in @seen {
        if seen.link is not none and @is_alive(other) { @expect_stopping(other, now) }
      }

      @attach(id, request)
    }
    :extended(deadline) => @set_deadline(id, deadline)
    :published(parent) => {
      expect @seen[id].orphaned_at is none and @seen[id].link?.parent == parent
      expect now < @wanted_until(id, now) + @scenario.timing.lease
      @seen[id].published_to.push(parent)
    }
    :collected(parent) => {
      expect @seen[id].published_to.has(parent) and @seen[id].link?.parent == parent
      expect @is_alive(parent) and @seen[parent].orphaned_at is none
      expect now < @seen[parent].deadline
      expect @seen[id].link is some(link) and @collected_at.put(link, now) is none
    }
    :finished(_) => @seen[id].finished_at = now
    :ended(_) => @seen[id].ended_at = now
    :computing(_) => {}
  }
}

fn Observer.attach(edit self, id: CallId, request: Request) {
  expect @seen.all(
    (other, call) => other == id or call.link != request.link or not @is_alive(other)
  )

  edit call = @seen[id]
  call.link = request.link
  call.links.push_unique(request.link)
  call.orphaned_at = none
  @set_deadline(id, request.deadline)
}

fn Observer.set_deadline(edit self, id: CallId, deadline: Time) {
  @seen[id].deadline = deadline
  expect @seen[id].link is some(link) and deadline <= @seen[link.parent].deadline
  expect @seen.all((_, child) => child.link?.parent != id or child.deadline <= deadline)
}
