import ./samples { task }

test "arguments are filled in when the call is made" {
  invocation = Invocation { work: "scan", arguments: [:literal("eu"), :parameter(0), :now] }
  expect "{invocation.task(task("report", "june"), 1.5s)}" == "scan(eu, june, 1500ms)"
}

test "a result depends on the work, the arguments and the children's results" {
  results = [
    result_of(task("scan", "a"), [1, 2]),
    result_of(task("sort", "a"), [1, 2]),
    result_of(task("scan", "b"), [1, 2]),
    result_of(task("scan", "a"), [2, 1]),
  ]

  expect Set.of(results).size == 4
}

test "failover goes round the hosts, and one that's listed twice counts once" {
  work = Work { hosts: ["a", "b", "a", "c", "b"] }
  expect work.host_after("a") == "b" and work.host_after("b") == "c" and work.host_after("c") == "a"
  expect work.has_replicas() and not Work { hosts: ["a", "a"] }.has_replicas()
}
