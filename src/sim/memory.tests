// Checks that the memory which a run needs is in proportion to its scenario.
import tasks { Limits }
import ./parse { parse }
import ./simulation

fn expect_small_run(text: Str) {
  entry_count = tasks.isolated(limits: Limits { memory: 16 << 20 }, () => {
    simulation.run(parse(text)).entries.size
  })

  expect entry_count > 0
}

fn node_names(count: Int) -> Text { List.filled_by(count, index => "n{index}").join(" ") }

test "one job on a fleet of replicas needs little memory" {
  nodes = node_names(2000)
  expect_small_run("nodes {nodes}\nwork scan on {nodes}\nat 0ms job n0 scan within 1s")
}

table Part | line: Str {
  works    | "work scan# on n0"
  steps    | "compute #ms"
  calls    | "call lookup key#"
  jobs     | "at #ms job n# lookup a within 1s"
  splits   | "at #ms split n#"
}

test "no part of a scenario is paid for again by each node" {
  part = each(Part.all)
  lines = List.filled_by(1000, index => part.line.replace("#", "{index}"))
  expect_small_run("""
    nodes {node_names(1000)}
    at 0ms job n0 lookup a within 1s
    work lookup $key on n1
    work report on n0
    {lines.join("\n")}
    """)
}
