const everything = """
  at 9ms restart a
  at 5ms job a f x within 1s
  at 5ms crash a
  at 7ms split a b
  at 8ms heal
  failover 201ms
  nodes a b
  nodes c
  heartbeat 200ms
  lease 1s
  grace 0s
  latency 1ms to 4ms
  loss 3%
  duplicates 4%
  seed -7
  work f $x on b
    call g $x $now within 5ms
    wait
  work g $x $time on b c
    compute 1ms
  """

fn mistake_in(text: Str) -> Text {
  _ = parse("nodes a\nwork f on a\n{text}") catch e { return "{e.line_number}: {e.message}" }
  "no mistake"
}

test "every setting is read, and actions are put in order of time" {
  scenario = parse(everything)
  expect scenario.nodes == ["a", "b", "c"] and scenario.seed == -7
  expect scenario.timing == Timing { heartbeat: 200ms, lease: 1s, grace: 0s, failover: 201ms }
  expect scenario.conditions
    == Conditions { min_latency: 1ms, max_latency: 4ms, loss: 3, duplicates: 4 }
  expect scenario.actions == [
    (
      5ms,
      :submit(Submission { node: "a", task: Task { work: "f", arguments: ["x"] }, timeout: 1s }),
    ),
    (5ms, :fault(:crash("a"))),
    (7ms, :fault(:split(["a", "b"]))),
    (8ms, :fault(:heal)),
    (9ms, :fault(:restart("a"))),
  ]
}

test "mistakes are reported with their line" {
  expect mistake_in("nodes a") == "3: the node `a` is already listed"
  expect mistake_in("seed 1\nwait") == "4: `wait` has to be below a `work` line"
  expect mistake_in("seed 1\ntry f") == "4: `try` has to be below a `work` line"
  expect mistake_in("seed 1\nseed 2") == "4: `seed` is already set"
  expect mistake_in("leese 1s") == "3: can't understand `leese 1s`"
  expect mistake_in("lease 25ms")
    == "3: the heartbeat (25ms) has to be above 0 and below the lease (25ms)"
  expect mistake_in("heartbeat 0s").starts_with("3: the heartbeat")
  expect mistake_in("failover 30ms\nheartbeat 30ms")
    == "3: the failover time (30ms) has to be above the heartbeat (30ms)"
  expect mistake_in("heartbeat 5ms\nfailover 6ms") == "no mistake"
  expect mistake_in("latency 2ms to 1ms") == "3: the lower latency has to come first"
  expect mistake_in("at 2s crash a\nat 1s crash a") == "3: `a` is already down by then"
  expect mistake_in("at 1s restart a") == "3: `a` isn't down then"
  expect mistake_in("at 1s job a f") == "3: expected {job_usage}"
  expect mistake_in("at 1s job a f x within 1s") == "3: `f` takes 0 arguments"
  expect mistake_in(each("at", "at 1s split")).starts_with("3: expected `at TIME` and then")
}

test "a file with any word left out or repeated is read or refused without a panic" {
  var lines = everything.lines().map(line => line.words().list())
  edit words = lines[each(0..lines.size)]
  index = each(0..words.size)
  if each(false, true) { words.insert(index, words[index]) } else { _ = words.remove(index) }
  _ = parse(lines.map(line => line.join(" ")).join("\n")) catch mistake {
    expect 1 <= mistake.line_number <= lines.size
  }
}
