import /src/node/work { Catalog }
import /src/sim/generate { Shape, generate }
import /src/sim/parse { parse }
import /src/sim/runs { play }
import /src/sim/simulation

// With no faults, report computes from 0 to 10ms, lookup from 10 to 30ms and scan from 10 to 510ms.
const tree = """
  nodes web api db
  latency 0ms
  work report on api
    compute 10ms
    call lookup
    call scan
  work lookup on db
    compute 20ms
  work scan on db
    compute 500ms
  """

fn accounts_of(lines: Str) -> List<Account> { settle(History.of(play("{tree}; {lines}"))).values() }

fn after(faults: Str) -> List<Account> { accounts_of("at 0ms job web report within 2s; {faults}") }

test "with no faults, nothing is saved or wasted" {
  expect Totals.of(after("")) == Totals { done_ms: 530, useful_ms: 530, saved_ms: 0, wasted_ms: 0 }
}

test "an adoption at 175ms saves all that the tree had done, including a child that had returned" {
  expect Totals.of(after("at 110ms crash web; at 150ms restart web"))
    == Totals { done_ms: 530, useful_ms: 530, saved_ms: 10 + 20 + 165, wasted_ms: 0 }
}

test "with no grace period, a caller's crash wastes all that its tree had done" {
  expect Totals.of(after("grace 0s; at 110ms crash web; at 150ms restart web"))
    == Totals { done_ms: 700, useful_ms: 530, saved_ms: 0, wasted_ms: 10 + 20 + 140 }
}

test "a crash loses the results that the call had collected, and orphans its other children" {
  accounts = after("at 110ms crash api")
  expect work_ms_with(accounts, :crashed) == 10 + 20
  expect work_ms_with(accounts, :canceled) == 490
}

test "adopted work isn't saved if its job fails anyway" {
  accounts =
    accounts_of("at 0ms job web report within 300ms; at 110ms crash web; at 150ms restart web")
  expect Totals.of(accounts) == Totals { done_ms: 320, useful_ms: 0, saved_ms: 0, wasted_ms: 320 }
  expect work_ms_with(accounts, :late) == 320
}

test "a child that times out makes its sibling unwanted" {
  accounts = accounts_of(
    "work both on api; call scan; call lookup within 5ms; at 0ms job web both within 2s"
  )
  expect work_ms_with(accounts, :late) == 5 and work_ms_with(accounts, :unwanted) == 5
}

test "a tried child that times out, or says that it did, is wasted, and its sibling is useful" {
  accounts = accounts_of(
    "work both on api; call scan; try {each("lookup within 15ms", "nested")}; "
      + "work nested on api; compute 10ms; call lookup within 5ms; at 0ms job web both within 2s"
  )
  expect work_ms_with(accounts, :late) == 15 and work_ms_with(accounts, :useful) == 500
}

test "an orphan that its parent releases counts as canceled, and not as unwanted" {
  // scan is cut off, and is orphaned at 175ms. Its parent fails at 180ms.
  accounts = accounts_of(
    "work both on api; call scan; call slow within 180ms; work slow on api; compute 1s; "
      + "at 0ms job web both within 2s; at 90ms split db; at 179ms heal"
  )
  expect work_ms_with(accounts, :canceled) == 180 and work_ms_with(accounts, :unwanted) == 0
}

test "a call that two jobs collected is counted once" {
  // The split swallows the first job's release, so the finished call is there for the second.
  log = play("""
    nodes web db
    work scan on db
      compute 50ms
    at 0ms job web scan within 1s
    at 55ms split web
    at 55ms crash web
    at 60ms heal
    at 60ms restart web
    at 60ms job web scan within 1s
    """)

  history = History.of(log)
  expect history.jobs.all((_, job) => job.answer is some((_, :value(_))))
  expect settle(history).values() == [Account { fate: :useful, work_ms: 50, saved_ms: 50 }]
}

test "an adoption saves nothing if the job had its result already, and the adopter gets none" {
  // As above, but web crashes for good while the result is on its way to the second job.
  log = play("""
    nodes web db
    work scan on db
      compute 50ms
    at 0ms job web scan within 1s
    at 55ms split web
    at 55ms crash web
    at 60ms heal
    at 60ms restart web
    at 60ms job web scan within 1s
    at 88ms crash web
    """)

  history = History.of(log)
  expect history.jobs[1].answer is some((_, :value(_))) and history.jobs[2].answer is none
  expect settle(history).values() == [Account { fate: :useful, work_ms: 50, saved_ms: 0 }]
}

fn cost_ms(catalog: Catalog, work: Str) -> Int {
  catalog[work].steps.sum(step => match step {
    :compute(duration) => duration.ms()
    :call(invocation) => cost_ms(catalog, invocation.work)
    :wait => 0
  })
}

test "the useful work is what the finished jobs would cost with no faults" (seed: Int) {
  scenario = parse(generate(Shape { seed, nodes: 3, jobs: 5, faults: 5 }))
  history = History.of(simulation.run(scenario))
  accounts = settle(history)
  expect accounts.size == history.calls.size
  expect accounts.all((_, account) => 0 <= account.saved_ms <= account.work_ms)

  var expected_ms = 0, collected = Set<CallId>()
  for _, record in history.jobs {
    if record.answer is some((_, :value(_))) {
      expected_ms += cost_ms(scenario.catalog, record.job.task.work)
    }
  }

  // A result that was used a second time cost nothing more.
  for collector, inputs in history.inputs {
    if accounts.get(collector) is some(account) and account.fate != :useful { continue }
    for id in inputs {
      if not collected.add(id) {
        expected_ms -= cost_ms(scenario.catalog, history.calls[id].task.work)
      }
    }
  }

  expect Totals.of(accounts.values()).useful_ms == expected_ms
}
