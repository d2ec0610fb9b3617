// Writes the report of a run: its faults, its call trees and its totals.
import unicode
import /src/sim/scenario { Fault }
import /src/sim/simulation { Trace }
import ./accounts { Account, Fate, Totals, settle, work_ms_with }
import ./history { CallRecord, History }
import ./trees { draw_job, job_heading, timed_line }

pub fn full_report(log: Trace) -> Text {
  history = History.of(log)
  accounts = settle(history)
  var text = list_faults(log)
  for _, job in history.jobs { text.add("{draw_job(job, history, accounts)}\n") }
  text + summarize(log, history, accounts.values())
}

pub fn totals_report(log: Trace) -> Text {
  history = History.of(log)
  summarize(log, history, settle(history).values())
}

pub fn brief_report(log: Trace) -> Text {
  History.of(log).jobs.map((_, job) => job_heading(job)).join("")
}

fn list_faults(log: Trace) -> Text {
  var lines = ""
  for (time, entry) in log.entries {
    if entry is :fault(fault) { lines.add(timed_line(time, describe_fault(fault))) }
  }

  if lines.is_empty() { "" } else { "Faults\n{lines}\n" }
}

fn describe_fault(fault: Fault) -> Text {
  match fault {
    :crash(node) => "{node} crashed"
    :restart(node) => "{node} restarted"
    :split(group) => "a split cut off {group.join(", ")}"
    :heal => "the network healed"
  }
}

fn summarize(log: Trace, history: History, accounts: [Account]) -> Text {
  rows = job_rows(history)
    + call_rows(history)
    + failover_rows(log)
    + [count_row("Messages", log.messages_sent)]
    + work_rows(accounts)
  unicode.format_table(rows, [:left, :right])
}

type Row = List<Text>

fn count_row(label: Str, count: Int) -> Row { [label, count.with_commas()] }
fn work_row(label: Str, ms: Int) -> Row { [label, "{ms.with_commas()}ms"] }

fn job_rows(history: History) -> List<Row> {
  jobs = history.jobs
  [
    count_row("Jobs", jobs.size),
    count_row("  done", jobs.count((_, job) => job.answer is some((_, :value(_))))),
    count_row("  timed out", jobs.count((_, job) => job.answer is some((_, :timed_out)))),
    count_row("  unanswered", jobs.count((_, job) => job.answer is none)),
  ]
}

// A call that was orphaned more than once is counted by how the last time turned out.
fn call_rows(history: History) -> List<Row> {
  calls = history.calls
  [
    count_row("Calls", calls.size),
    count_row("  never orphaned", calls.count((_, call) => call.standing == :never_orphaned)),
    count_row("  orphaned and adopted", calls.count((_, call) => call.standing == :adopted)),
    count_row("  orphaned and stopped", calls.count((_, call) => call.standing == :orphan)),
  ]
}

fn failover_rows(log: Trace) -> List<Row> {
  if not log.has_failover { return [] }
  [count_row("Failovers", log.entries.count(((_, entry)) => entry is :event(:failover(_))))]
}

fn work_rows(accounts: [Account]) -> List<Row> {
  totals = Totals.of(accounts)
  var rows: List<Row> = [
    work_row("Work", totals.done_ms),
    work_row("  useful", totals.useful_ms),
    work_row("    saved by adoption", totals.saved_ms),
    work_row("  wasted", totals.wasted_ms),
  ]

  for fate in Fate.all {
    if fate != :useful {
      rows.push(work_row("    {fate.label}", work_ms_with(accounts, fate)))
    }
  }

  rows
}
