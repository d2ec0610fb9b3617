import ./parse { parse }

test "a generated scenario is valid, and has the shape that was asked for" (
  seed: Int,
  extra_nodes: u8,
  jobs: u8,
  faults: u8,
) {
  nodes = 2 + Int(extra_nodes)
  scenario = parse(generate(Shape { seed, nodes, jobs, faults }))
  expect scenario.nodes.size == nodes
  expect scenario.actions.count(((_, action)) => action is :submit(_)) == jobs
  expect scenario.actions.count(((_, action)) => action is :fault(:crash(_) | :split(_))) == faults
}
