// Checks the rules in NOTES.md against whole runs, as an observer who can see every node at once.
// It reads only the trace and the scenario, and asks none of the code that decides custody.
import /src/node/effects { CallEvent }
import /src/node/job { Job }
import /src/node/protocol { CallId, Link, NodeName, Outcome, Request, Task, Time }
import /src/node/work { Catalog, result_of }
import ./scenario { Scenario }
import ./simulation { Entry, Trace }

// A call, or an attempt at a job.
data Seen {
  task: Task,
  deadline: Time,
  link: Link? = none,
  parents: List<CallId> = [],  // All that it has had.
  published_to: List<CallId> = [],
  orphaned_at: Time? = none,
  ended_at: Time? = none,
}

type Observer {
  scenario: read Scenario,
  seen: Map<CallId, Seen> = Map(),
  jobs: Map<Int, Job> = Map(),
  open_jobs: Map<Int, CallId> = Map(),  // The latest attempt of each job that has no answer yet.
  answered: Set<Int> = Set(),
  down: Set<NodeName> = Set(),
}

pub fn audit(scenario: Scenario, log: Trace) {
  var observer = Observer { scenario }
  for (now, entry) in log.entries { observer.watch(now, entry) }

  for _, attempt in observer.open_jobs { expect observer.down.has(attempt.node) }
  for _, call in observer.seen { expect call.ended_at is not none }

  timing = scenario.timing
  for (now, entry) in log.entries {
    :event(:call(id, event)) = entry else continue
    if event is :published(_) { expect now < observer.wanted_until(id) + timing.lease }
    if event is :ended(_) {
      expect now <= observer.wanted_until(id) + timing.lease + timing.grace
    }
  }
}

// The last time at which a chain of live parents led from the call up to a job.
fn Observer.wanted_until(self, id: CallId) -> Time {
  times = @seen[id].parents.map(parent => {
    ended_at = @seen[parent].ended_at else panic("the run is over")
    if @seen[parent].parents.is_empty() { ended_at } else { min(ended_at, @wanted_until(parent)) }
  })

  times.max() else panic("every call has a parent")
}

fn Observer.watch(edit self, now: Time, entry: Entry) {
  match entry {
    :submitted(_, job) => @jobs[job.number] = job
    :fault(:crash(node)) => {
      @down.add(node)
      for _, id in @open_jobs {
        if id.node == node and @is_alive(id) { @seen[id].ended_at = now }
      }
    }
    :fault(:restart(node)) => { @down.swap_remove(node) }
    :fault(_) => {}
    :event(:job(number, :attempted(id))) => {
      expect not @seen.has(id) and not @answered.has(number)
      @seen[id] = Seen { task: @jobs[number].task, deadline: @jobs[number].deadline }
      @open_jobs[number] = id
    }
    :event(:job(number, :answered(outcome))) => @watch_answer(now, number, outcome)
    :event(:call(id, event)) => @watch_call(now, id, event)
  }
}

fn Observer.is_alive(self, id: CallId) -> Bool { @seen[id].ended_at is none }

fn Observer.watch_answer(edit self, now: Time, number: Int, outcome: Outcome) {
  expect @answered.add(number)
  attempt = @open_jobs.swap_remove(number) else panic("an answer comes from an attempt")
  @seen[attempt].ended_at = now

  :value(value) = outcome else return
  expect now < @jobs[number].deadline
  if evaluate(@scenario.catalog, @jobs[number].task) is some(expected) { expect value == expected }
}

fn Observer.watch_call(edit self, now: Time, id: CallId, event: CallEvent) {
  if event is not (:started(_) | :collected(_)) {
    expect @is_alive(id) and now <= @seen[id].deadline
  }

  match event {
    :started(request) => {
      expect not @seen.has(id)
      @seen[id] = Seen { task: request.task, deadline: request.deadline }
      @attach(id, request)
    }
    :orphaned(_, _) => {
      expect @seen[id].orphaned_at is none
      @seen[id].orphaned_at = now
    }
    :adopted(request) => {
      call = @seen[id]
      expect request.task.work == call.task.work and request.task.arguments == call.task.arguments
      expect call.orphaned_at is some(since) and now < since + @scenario.timing.grace
      expect call.link is some(link) and (link == request.link or not @is_alive(link.parent))
      @attach(id, request)
    }
    :extended(deadline) => @set_deadline(id, deadline)
    :published(parent) => {
      expect @seen[id].orphaned_at is none and @seen[id].link?.parent == parent
      @seen[id].published_to.push(parent)
    }
    :collected(parent) => {
      expect @seen[id].published_to.has(parent) and @seen[id].link?.parent == parent
      expect @is_alive(parent) and @seen[parent].orphaned_at is none
    }
    :ended(_) => @seen[id].ended_at = now
    :computing(_) | :finished(_) => {}
  }
}

fn Observer.attach(edit self, id: CallId, request: Request) {
  expect @seen.all(
    (other, call) => other == id or call.link != request.link or not @is_alive(other)
  )

  edit call = @seen[id]
  call.link = request.link
  call.parents.push_unique(request.link.parent)
  call.orphaned_at = none
  @set_deadline(id, request.deadline)
}

fn Observer.set_deadline(edit self, id: CallId, deadline: Time) {
  @seen[id].deadline = deadline
  expect @seen[id].link is some(link) and deadline <= @seen[link.parent].deadline
  expect @seen.all((_, child) => child.link?.parent != id or child.deadline <= deadline)
}

// A task's result on one machine that never fails, or none if it depends on the time.
fn evaluate(catalog: Catalog, task: Task) -> u32? {
  var results = List<u32>()
  for step in catalog[task.work].steps {
    :call(invocation) = step else continue
    if invocation.arguments.has(:now) { return none }
    results.push(try evaluate(catalog, invocation.task(task, 0s)))
  }

  result_of(task, results)
}
