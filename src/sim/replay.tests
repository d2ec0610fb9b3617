// Works out what each call should have done, from its steps and from what befell it in a run: when
// it started, was orphaned, was adopted, got results and stopped. It calls none of the program's
// code, so a slip in how a call computes, fills in arguments or makes its result shows up here.
import /src/node/effects { CallEvent }
import /src/node/protocol { CallId, Link, Outcome, Task, Time }
import /src/node/work { Catalog, Invocation, Step }
import ./simulation { Trace }

const end_of_time = 1_000_000h

pub data Life {
  task: Task,
  started_at: Time,
  stopped_at: Time = end_of_time,  // When it finished, or ended unfinished.
  outcome: Outcome? = none,
  link: Link,
  // For each parent that it sent its result to, its slot and its adoptions when it last did.
  published: Map<CallId, (Int, List<Time>)> = Map(),
  orphaned_at: List<Time> = [],
  adopted_at: List<Time> = [],
  computed_at: List<Time> = [],
  went_on: List<(Time, Task)> = [],
  collected: Map<Int, (Time, CallId)> = Map(),  // By slot.
  // For each call or attempt that collected its result, the adoptions that came before it was sent.
  adopted_before: Map<CallId, List<Time>> = Map(),
  // The rest is worked out.
  busy: List<(Time, Time)> = [],
  // By slot, with the times at which it may have been.
  called: List<(Invocation, List<Time>)> = [],
  // Likewise for the tries that were given no time, which have no slot.
  skipped: List<(Invocation, List<Time>)> = [],
}

pub data Replay {
  calls: Map<CallId, Life> = Map(),
  // By attempt, the call that gave each finished job its result.
  roots: Map<CallId, CallId> = Map(),
}

pub fn replay(catalog: Catalog, log: Trace) -> Replay {
  var run = Replay {}, requests = List<(Link, Task)>()
  var job_tasks = Map<Int, Task>()
  var attempts = Map<CallId, Int>()
  var job_inputs = Map<Int, (CallId, CallId)>()
  for (now, entry) in log.entries {
    match entry {
      :submitted(_, job) => job_tasks[job.number] = job.task
      :event(:job(number, :attempted(id))) => attempts[id] = number
      :event(:job(number, :answered(:value(value)))) => {
        (attempt, root) = job_inputs[number]
        expect run.calls[root].outcome == :value(value)
        if result_without_faults(catalog, job_tasks[number]) is some(plain) {
          expect value == plain
        }

        run.roots[attempt] = root
      }
      :event(:call(id, event)) => {
        if event is :collected(parent) and attempts.get(parent) is some(number) {
          job_inputs[number] = (parent, id)
        }

        if event is :started(request) | :adopted(request) {
          requests.push((request.link, request.task))
        }

        run.note(now, id, event)
      }
      :event(:failover(failover)) => requests.push((failover.link, failover.task))
      :event(:job(_, :answered(:timed_out))) | :fault(_) => {}
    }
  }

  for id in run.calls.keys() {
    edit life = run.calls[id]
    life.follow(catalog[life.task.work].steps)
  }

  for _, life in run.calls {
    run.check_outcome(life)
    run.check_going_on(life)
  }

  for (link, task) in requests {
    if attempts.get(link.parent) is some(number) {
      expect task == job_tasks[number]
    } else {
      parent = run.calls[link.parent]
      (invocation, times) = parent.called[link.slot]
      expect times.any(time => task == fill_in(invocation, parent.task, time))
    }
  }

  run
}

fn Replay.note(edit self, now: Time, id: CallId, event: CallEvent) {
  if event is :started(request) {
    @calls[id] = Life { task: request.task, started_at: now, link: request.link }
  }

  if event is :collected(parent) and @calls.has(parent) {
    slot = @calls[id].published[parent].0
    @calls[parent].collected[slot] = (now, id)
  }

  edit life = @calls[id]
  match event {
    :computing(_) => life.computed_at.push(now)
    :orphaned(_, _) => life.orphaned_at.push(now)
    :adopted(request) => {
      life.adopted_at.push(now)
      life.link = request.link
    }
    :finished(outcome) => {
      life.outcome = outcome
      life.stopped_at = now
    }
    :ended(_) => life.stopped_at = min(life.stopped_at, now)
    :published(parent) => life.published[parent] = (life.link.slot, life.adopted_at)
    :collected(parent) => life.adopted_before[parent] = life.published[parent].1
    :went_on_without(task) => life.went_on.push((now, task))
    :started(_) | :extended(_) => {}
  }
}

// `times` has when the next step begins. It has more than one only after a tie, which the trace's
// next `computing` event settles.
fn Life.follow(edit self, steps: List<Step>) {
  var times: List<Time> = [@started_at]
  for step in steps + [:wait] {
    match step {
      :compute(duration) => if @computed_at.get(@busy.size) is some(start) {
        expect times.has(start) and start <= @stopped_at
        @busy.push((start, min(start + duration, @stopped_at)))
        times = [start + duration]
      } else {
        expect times.any(time => time >= @stopped_at)
        times = [end_of_time]
      }
      :call(invocation) if invocation.is_tried and invocation.timeout == 0ms =>
        @skipped.push((invocation, times))
      :call(invocation) => {
        times = times.flat_map(time => @may_call_at(time))
        @called.push((invocation, times))
      }
      :wait => for slot in 0..@called.size {
        ends = @waited_until(slot)
        times = Set.of(times.flat_map(time => ends.map(end => max(time, end)))).keys()
      }
    }
  }

  expect @computed_at.size == @busy.size
  if @outcome is some(:value(_)) {
    expect times.has(@stopped_at)
  } else {
    expect times.any(time => time >= @stopped_at)
  }
}

// When it may have stopped waiting for a child, other than by failing.
fn Life.waited_until(self, slot: Int) -> List<Time> {
  if @collected.get(slot) is some((time, _)) { return [time] }
  (invocation, times) = @called[slot]
  if not invocation.is_tried { return [end_of_time] }
  times.map(time => time + (invocation.timeout else end_of_time))
}

// An orphan starts no calls until it's adopted. If it was orphaned at the very moment that it came
// to the step, either may have been first.
fn Life.may_call_at(self, ready: Time) -> List<Time> {
  for index, since in @orphaned_at {
    until = @adopted_at.get(index) else end_of_time
    if since < ready < until { return [until] }
    if since == ready < until { return [ready, until] }
  }

  [ready]
}

fn Replay.check_outcome(self, life: Life) {
  var values = List<u32>(), has_cause_to_fail = false
  for slot, (invocation, times) in life.called {
    cutoffs = times.map(time => time + (invocation.timeout else end_of_time))
    if life.collected.get(slot) is some((time, child)) {
      expect cutoffs.any(cutoff => time < cutoff)
      if invocation.is_tried { continue }
      if @calls[child].outcome is some(:value(value)) {
        values.push(value)
      } else {
        expect life.outcome == :timed_out and life.stopped_at == time
        has_cause_to_fail = true
      }
    } else if not invocation.is_tried {
      expect cutoffs.any(cutoff => life.stopped_at <= cutoff)
      if cutoffs.has(life.stopped_at) { has_cause_to_fail = true }
    }
  }

  needed = life.called.count(((invocation, _)) => not invocation.is_tried)
  match life.outcome {
    some(:value(value)) => expect values.size == needed and value == digest(life.task, values)
    some(:timed_out) => expect has_cause_to_fail
    none => {}
  }
}

// The call went on once for each try that timed out while it ran, at that moment, and for no other.
fn Replay.check_going_on(self, life: Life) {
  var tries = life.skipped.map(((invocation, times)) => life.lines_at_cutoff(invocation, times))
  for slot, (invocation, times) in life.called {
    if not invocation.is_tried { continue }
    if life.collected.get(slot) is some((heard_at, child)) {
      if @calls[child].outcome != :timed_out { continue }
      lines = times.map(time => (heard_at, fill_in(invocation, life.task, time)))
      tries.push(Expected { lines, is_optional: false })
    } else {
      tries.push(life.lines_at_cutoff(invocation, times))
    }
  }

  expect can_pair(tries, life.went_on)
}

// One try leaves one of these lines, or perhaps none if the call may have stopped first.
data Expected { lines: List<(Time, Task)>, is_optional: Bool }

fn Life.lines_at_cutoff(self, invocation: Invocation, times: [Time]) -> Expected {
  timeout = invocation.timeout else end_of_time
  lines = times.map(time => (time + timeout, fill_in(invocation, @task, time)))
  Expected {
    lines: lines.filter(((cutoff, _)) => cutoff <= @stopped_at),
    is_optional: @outcome is not some(:value(_))
      and lines.any(((cutoff, _)) => cutoff >= @stopped_at),
  }
}

fn can_pair(tries: [Expected], seen: [(Time, Task)]) -> Bool {
  first = tries.first() else return seen.is_empty()
  for line in first.lines {
    index = seen.find(line) else continue
    if can_pair(tries[1..], seen[..index] + seen[index + 1..]) { return true }
  }

  first.is_optional and can_pair(tries[1..], seen)
}

// A task's result on one machine that never fails, or none if it depends on the time.
fn result_without_faults(catalog: Catalog, task: Task) -> u32? {
  var values = List<u32>()
  for step in catalog[task.work].steps {
    :call(invocation) = step else continue
    if invocation.is_tried { continue }
    if invocation.arguments.has(:now) { return none }
    values.push(try result_without_faults(catalog, fill_in(invocation, task, 0s)))
  }

  digest(task, values)
}

fn fill_in(invocation: Invocation, caller: Task, time: Time) -> Task {
  var task = Task { work: invocation.work }
  for argument in invocation.arguments {
    match argument {
      :literal(word) => task.arguments.push(word)
      :parameter(position) => task.arguments.push(caller.arguments[position])
      :now => task.arguments.push("{time / 1ms}ms")
    }
  }

  task
}

// FNV-1a of the task as the report prints it, followed by its children's results in order.
fn digest(task: Task, values: [u32]) -> u32 {
  var bytes = concat([task.work, "(", task.arguments.join(", "), ")"]), hash: u32 = 0x811c_9dc5
  for value in values { bytes.put_be32(value) }
  for byte in bytes { hash = (hash ^ u32(byte)) *% 0x0100_0193 }
  hash
}
