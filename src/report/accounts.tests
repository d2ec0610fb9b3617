import /src/sim/parse { parse }
import /src/sim/simulation

// With no faults, report computes from 0 to 10ms, lookup from 10 to 30ms and scan from 10 to 510ms.
const tree = """
  nodes web api db
  latency 0ms
  work report on api
    compute 10ms
    call lookup
    call scan
  work lookup on db
    compute 20ms
  work scan on db
    compute 500ms
  """

fn accounts_of(lines: Str) -> List<Account> {
  settle(History.of(simulation.run(parse("{tree}\n{lines.replace("; ", "\n")}")))).values()
}

fn after(faults: Str) -> List<Account> { accounts_of("at 0ms job web report within 2s; {faults}") }

test "with no faults, nothing is saved or wasted" {
  expect Totals.of(after("")) == Totals { done_ms: 530, useful_ms: 530, saved_ms: 0, wasted_ms: 0 }
}

test "an adoption at 175ms saves all that the tree had done, including a child that had returned" {
  expect Totals.of(after("at 110ms crash web; at 150ms restart web"))
    == Totals { done_ms: 530, useful_ms: 530, saved_ms: 10 + 20 + 165, wasted_ms: 0 }
}

test "with no grace period, the same crash wastes that work" {
  expect Totals.of(after("grace 0s; at 110ms crash web; at 150ms restart web"))
    == Totals { done_ms: 700, useful_ms: 530, saved_ms: 0, wasted_ms: 10 + 20 + 140 }
}

test "a crash loses the results that the call had collected, and orphans its other children" {
  accounts = after("at 110ms crash api")
  expect work_ms_with(accounts, :crashed) == 10 + 20
  expect work_ms_with(accounts, :canceled) == 490
}

test "adopted work isn't saved if its job fails anyway" {
  accounts =
    accounts_of("at 0ms job web report within 300ms; at 110ms crash web; at 150ms restart web")
  expect Totals.of(accounts) == Totals { done_ms: 320, useful_ms: 0, saved_ms: 0, wasted_ms: 320 }
  expect work_ms_with(accounts, :late) == 320
}

test "a child that times out makes its sibling unwanted" {
  accounts = accounts_of(
    "work both on api; call scan; call lookup within 5ms; at 0ms job web both within 2s"
  )
  expect work_ms_with(accounts, :late) == 5 and work_ms_with(accounts, :unwanted) == 5
}
