// Draws each job's call tree, with what happened to every call.
import /src/node/custody { Cause }
import /src/node/effects { CallEvent, Ending, Failover }
import /src/node/protocol { CallId, Time }
import ./accounts { Account }
import ./history { CallRecord, History, JobRecord }

pub fn stamp(time: Time) -> Text { "{time.ms()}ms" }

// A line of a list of faults or failovers.
pub fn timed_line(time: Time, text: Str) -> Text { "  {stamp(time).pad_start(7)}  {text}\n" }

type Drawing { history: read History, accounts: read Map<CallId, Account>, text: Text = "" }

// What goes before an item's first line, and before the lines below it.
data Margin { first: Text, rest: Text }

fn branch(indent: Str, is_last: Bool) -> Margin {
  if is_last { return Margin { first: "{indent}└─ ", rest: "{indent}   " } }
  Margin { first: "{indent}├─ ", rest: "{indent}│  " }
}

// The job's first line, and its failovers.
pub fn job_heading(record: JobRecord) -> Text {
  job = record.job
  var text = "Job {job.number}: {job.task} on {record.node}, {describe_answer(record)}\n"
  for (time, failover) in record.failovers {
    text.add(timed_line(time, describe_failover(failover)))
  }

  text
}

pub fn draw_job(record: JobRecord, history: History, accounts: Map<CallId, Account>) -> Text {
  job = record.job
  var drawing = Drawing { history, accounts, text: job_heading(record) }
  for index, (time, attempt) in record.attempts {
    margin = branch("", index == record.attempts.size - 1)
    drawing.text.add(
      "{margin.first}{attempt} attempt at {stamp(time)}, deadline {stamp(job.deadline)}\n"
    )
    drawing.add_children(attempt, margin.rest)
  }

  drawing.text
}

// A call is drawn in full under its last parent, and only mentioned under earlier ones.
fn Drawing.add_children(edit self, parent: CallId, indent: Str) {
  children = @history.children_of(parent)
  for index, id in children {
    call = @history.calls[id]
    margin = branch(indent, index == children.size - 1)
    if call.parent != parent {
      @text.add("{margin.first}{id} {call.task}: adopted, see {call.parent}\n")
      continue
    }

    @text.add("{margin.first}{id} {call.task}: {describe_account(@accounts[id])}\n")
    stem = if @history.children_of(id).is_empty() { " " } else { "│" }
    for (time, text) in story(call) {
      @text.add("{margin.rest}{stem} {stamp(time).pad_start(7)}  {text}\n")
    }

    @add_children(id, margin.rest)
  }
}

fn describe_answer(record: JobRecord) -> Text {
  match record.answer {
    some((time, :value(value))) => "done at {stamp(time)} with result {value.hex(8)}"
    some((time, :timed_out)) => "timed out at {stamp(time)}"
    none if record.attempts.is_empty() => "unanswered because its node was down"
    none => "unanswered because its node never came back"
  }
}

fn describe_failover(failover: Failover) -> Text {
  Failover { link, task, from, to } = failover
  "{link.parent} gave up on {from} for {task}, and called {to}"
}

fn describe_account(account: Account) -> Text {
  if account.fate != :useful { return "{account.work_ms}ms wasted, {account.fate.label}" }
  saved = if account.saved_ms > 0 { ", {account.saved_ms}ms of it saved" } else { "" }
  "{account.work_ms}ms useful{saved}"
}

// A result is sent again until it's released, but is only mentioned again after an adoption.
fn story(call: CallRecord) -> List<(Time, Text)> {
  var lines = List<(Time, Text)>(), is_result_mentioned = false
  for (time, event) in call.events {
    if event is :adopted(_) { is_result_mentioned = false }
    if event is :published(_) {
      if is_result_mentioned { continue }
      is_result_mentioned = true
    }

    if describe_event(event) is some(text) { lines.push((time, text)) }
  }

  lines
}

fn describe_event(event: CallEvent) -> Text? {
  match event {
    :started(request) => "started by {request.link.parent}, deadline {stamp(request.deadline)}"
    :computing(_) => none
    :orphaned(cause, grace_end) =>
      "orphaned: {describe_cause(cause)}, grace until {stamp(grace_end)}"
    :adopted(request) => "adopted by {request.link.parent}, deadline {stamp(request.deadline)}"
    :extended(deadline) => "deadline extended to {stamp(deadline)}"
    :went_on_without(task) => "went on without {task}"
    :finished(:value(_)) => "finished"
    :finished(:timed_out) => "failed: a descendant timed out"
    :published(parent) => "published to {parent}"
    :collected(parent) => "collected by {parent}"
    :ended(ending) => describe_ending(ending)
  }
}

fn describe_cause(cause: Cause) -> Text {
  match cause {
    :caller_restarted => "its caller restarted"
    :ancestor_restarted(node) => "its ancestor on {node} restarted"
    :lease_expired => "its lease ran out"
  }
}

table describe_ending(ending: Ending) -> Str {
  :released  => "released by its parent"
  :crashed   => "lost in a crash"
  :expired   => "stopped at its deadline"
  :unadopted => "canceled: nobody adopted it"
  :hopeless  => "canceled: it has nothing to offer"
}
