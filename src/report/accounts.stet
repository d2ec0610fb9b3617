// Totals the work that was useful, saved and wasted.
import /src/node/protocol { CallId, Time }
import ./history { CallRecord, History }

// What became of a call's work. All but the first are waste.
pub table Fate | label: Str {
  useful       | "useful"
  crashed      | "lost in a crash"
  canceled     | "canceled as an orphan"
  late         | "timed out"
  unwanted     | "no longer wanted"
}

// `saved_ms` is the part of a useful call's work that would have been lost but for an adoption.
pub data Account { fate: Fate, work_ms: Int, saved_ms: Int = 0 }

pub fn settle(history: History) -> Map<CallId, Account> {
  // Each call has one account, which holds all its work, and nothing else has one.
  claim every id, call in history.calls { result.get(id)?.work_ms == call.work_ms() }
  claim every id, account in result {
    history.calls.has(id) and (account.fate == :useful or account.saved_ms == 0)
  }

  var accounts = Map<CallId, Account>()
  for id, adopted_at in useful_calls(history) {
    invariant every settled, account in accounts {
      history.calls.get(settled) is some(record) and account.work_ms == record.work_ms()
    }

    call = history.calls[id]
    accounts[id] = Account {
      fate: :useful,
      work_ms: call.work_ms(),
      saved_ms: call.work_ms_before(adopted_at),
    }
  }

  for id, call in history.calls {
    invariant every settled, account in accounts {
      history.calls.get(settled) is some(record) and account.work_ms == record.work_ms()
    }

    invariant every other, _ in history.calls { _rest.has(other) or accounts.has(other) }

    if accounts.has(id) { continue }
    accounts[id] = Account { fate: cause_of_waste(history, id), work_ms: call.work_ms() }
  }

  accounts
}

// Finds the calls whose values a job or a useful call collected. Each comes with the last time that
// it or one of its ancestors was adopted on the way to the job's result, or 0 if none was.
fn useful_calls(history: History) -> Map<CallId, Time> {
  var useful = Map<CallId, Time>(), collectors = List<(CallId, Time)>()
  for _, job in history.jobs {
    for (_, attempt) in job.attempts { collectors.push((attempt, 0s)) }
  }

  while collectors.pop() is some((collector, inherited)) {
    for id in history.inputs_of(collector) {
      adopted_at = max(inherited, last_adoption(history.calls[id], collector))

      // A call whose release was lost can be adopted and collected again. It still counts once.
      if useful.get(id) is some(known) and known >= adopted_at { continue }
      useful[id] = adopted_at
      collectors.push((id, adopted_at))
    }
  }

  useful
}

// An adoption that came after the collector had the call's value did nothing for that collector,
// and nor did one by another parent while the value was on its way.
fn last_adoption(call: CallRecord, collector: CallId) -> Time {
  collection = call.events.find_where(((_, event)) => event == :collected(collector))
    else panic("a call's inputs are the calls that it collected")
  (time, _) = call.events[..collection].last_where(((_, event)) => {
    event is :adopted(request) and request.link.parent == collector
  }) else return 0s

  time
}

// A value that was collected shares the fate of the call that collected it.
fn cause_of_waste(history: History, id: CallId) -> Fate {
  var holder = copy id
  while collector_of(history.calls[holder]) is some(parent) { holder = parent }

  call = history.calls[holder]
  if call.outcome == :timed_out { return :late }
  match call.ending else panic("a run goes on until every call has ended") {
    :crashed => :crashed
    :unadopted | :hopeless => :canceled
    :expired => :late
    :released => if call.standing == :orphan { :canceled } else { :unwanted }
  }
}

fn collector_of(call: CallRecord) -> CallId? {
  if call.outcome == :timed_out { return none }
  for (_, event) in reverse call.events {
    if event is :collected(parent) { return parent }
  }

  none
}

pub fn work_ms_with(accounts: [Account], fate: Fate) -> Int {
  accounts.sum(account => if account.fate == fate { account.work_ms } else { 0 })
}

pub data Totals { done_ms: Int, useful_ms: Int, saved_ms: Int, wasted_ms: Int }

pub fn Totals.of(accounts: [Account]) -> Totals {
  // The kinds of waste leave nothing out, and count nothing twice.
  claim result.done_ms == result.useful_ms + result.wasted_ms
  claim result.done_ms == accounts.sum(account => account.work_ms)
  claim result.useful_ms
    == accounts.sum(account => if account.fate == :useful { account.work_ms } else { 0 })
  claim result.saved_ms == accounts.sum(account => account.saved_ms)

  Totals {
    done_ms: accounts.sum(account => account.work_ms),
    useful_ms: work_ms_with(accounts, :useful),
    saved_ms: accounts.sum(account => account.saved_ms),
    wasted_ms: work_ms_with(accounts, :crashed)
      + work_ms_with(accounts, :canceled)
      + work_ms_with(accounts, :late)
      + work_ms_with(accounts, :unwanted),
  }
}
