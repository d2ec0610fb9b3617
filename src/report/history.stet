// Sorts a trace by the job or call that each entry is about.
import /src/node/effects { CallEvent, Ending, Failover }
import /src/node/job { Job }
import /src/node/protocol { CallId, NodeName, Outcome, Task, Time }
import /src/sim/simulation { Trace }

pub data JobRecord {
  job: Job,
  node: NodeName,
  attempts: List<(Time, CallId)> = [],  // There are none if its node was down when it came.
  answer: (Time, Outcome)? = none,
  failovers: List<(Time, Failover)> = [],  // Those by its attempts and by the calls in its tree.
}

pub data Span { start: Time, end: Time }
pub type Standing = never_orphaned | orphan | adopted

pub data CallRecord {
  task: Task,
  parent: CallId,  // This is the last that it had.
  standing: Standing = :never_orphaned,
  events: List<(Time, CallEvent)> = [],
  computing: List<Span> = [],
  outcome: Outcome? = none,
  ending: Ending? = none,
}

pub data History {
  jobs: Map<Int, JobRecord> = Map(),
  calls: Map<CallId, CallRecord> = Map(),
  children: Map<CallId, List<CallId>> = Map(),  // All that a call or an attempt started or adopted.
  inputs: Map<CallId, List<CallId>> = Map(),    // The children whose values it collected.
}

pub fn History.of(log: Trace) -> History {
  var history = History {}, failovers = List<(Time, Failover)>()
  for (time, entry) in log.entries {
    match entry {
      :submitted(node, job) => history.jobs[job.number] = JobRecord { job, node }
      :event(:job(number, :attempted(id))) => history.jobs[number].attempts.push((time, id))
      :event(:job(number, :answered(outcome))) => history.jobs[number].answer = (time, outcome)
      :event(:call(id, event)) => history.add(id, time, event)
      :event(:failover(failover)) => failovers.push((time, failover))
      :fault(_) => {}
    }
  }

  history.add_failovers(failovers)
  history
}

// A call belongs to the job of its last parent, which isn't known until the run is over.
fn History.add_failovers(edit self, failovers: [(Time, Failover)]) {
  var job_of_attempt = Map<CallId, Int>()
  for number, job in @jobs {
    for (_, attempt) in job.attempts { job_of_attempt[attempt] = number }
  }

  for (time, failover) in failovers {
    var root = copy failover.link.parent
    while @calls.get(root) is some(call) { root = call.parent }
    @jobs[job_of_attempt[root]].failovers.push((time, failover))
  }
}

fn History.add(edit self, id: CallId, time: Time, event: CallEvent) {
  if event is :started(request) {
    @calls[id] = CallRecord { task: request.task, parent: request.link.parent }
    @children.get_or_insert(request.link.parent, []).push(id)
  }

  edit call = @calls[id]
  match event {
    :computing(duration) => call.computing.push(Span { start: time, end: time + duration })
    :orphaned(_, _) => call.standing = :orphan
    :adopted(request) => {
      parent = request.link.parent
      if not call.has_had_parent(parent) { @children.get_or_insert(parent, []).push(id) }
      call.parent = parent
      call.standing = :adopted
    }
    :finished(outcome) => {
      call.outcome = outcome
      call.stop_computing(time)
    }
    :collected(parent) => if call.outcome is some(:value(_)) {
      @inputs.get_or_insert(parent, []).push(id)
    }
    :ended(ending) => {
      call.ending = ending
      call.stop_computing(time)
    }
    :started(_) | :extended(_) | :went_on_without(_) | :published(_) => {}
  }

  call.events.push((time, event))
}

// A call can go back to an earlier parent, if the caller above comes round to that one again.
fn CallRecord.has_had_parent(self, parent: CallId) -> Bool {
  parent == @parent or @events.any(((_, event)) => {
    event is :started(request) | :adopted(request) and request.link.parent == parent
  })
}

fn CallRecord.stop_computing(edit self, time: Time) {
  if edit @computing.last() is some(span) { span.end = min(span.end, time) }
}

pub fn CallRecord.work_ms(self) -> Int { @computing.sum(span => (span.end - span.start).ms()) }

pub fn CallRecord.work_ms_before(self, time: Time) -> Int {
  @computing.sum(span => (min(span.end, time) - min(span.start, time)).ms())
}

pub fn History.children_of(self, id: CallId) -> [CallId] { @children.get(id) else [] }
pub fn History.inputs_of(self, id: CallId) -> [CallId] { @inputs.get(id) else [] }
