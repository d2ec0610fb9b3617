// Checks that the memory which a run needs is in proportion to its scenario.
import tasks { Limits }
import ./parse { parse }
import ./simulation

fn expect_small_run(text: Str) {
  entry_count = tasks.isolated(limits: Limits { memory: 16 << 20 }, () => {
    simulation.run(parse(text)).entries.size
  })

  expect entry_count > 0
}

fn node_names(count: Int) -> Text { List.filled_by(count, index => "n{index}").join(" ") }

test "one job on a fleet of replicas needs little memory" {
  nodes = node_names(2000)
  expect_small_run("nodes {nodes}\nwork scan on {nodes}\nat 0ms job n0 scan within 1s")
}
