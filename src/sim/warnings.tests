// When the command warns, in what words, and that no warning means no missed adoption.
import random
import server/scenarios { CommandResult, run_command }
import /src/main { page_work, printed, run_brief, with_tool }

test "a lease that's too short for the tree gets a warning" with scenarios {
  chain = "nodes a b\nwork f on b\ncall g\nwork g on a\ncompute 1s\nat 0ms job a f within 2s\nlatency 40ms"
  with_tool(() => {
    short = run_command("run -", input: "{chain}\nlease 105ms")
    expect short.stderr
      == "orphans: warning: healthy calls may be orphaned unless the lease is over 105ms\n"

    enough = run_command("run -", input: "{chain}\nlease 106ms")
    expect enough.stderr == "" and not enough.stdout.contains("adopted by")
    expect run_command("run -", input: "{chain}\nlease 104ms").stdout.contains("adopted by")
  })
}

test "a scenario that gets the lease's warning is still run" with scenarios {
  scenario = """
    nodes web db
    latency 40ms
    lease 65ms
    \u{a0}# A comment after a no-break space.
    work scan on db
      compute 100ms
    at 0ms job web scan within 1s
    """

  with_tool(() => {
    expect run_brief(scenario) == CommandResult {
      exit_code: 0,
      stdout: "Job 1: scan() on web, done at 180ms with result f0cb074b\n",
      stderr: "orphans: warning: healthy calls may be orphaned unless the lease is over 65ms\n",
    }
  })
}

pub fn adoption_warning(ms: Int) -> Text {
  "orphans: warning: replacements may come too soon to adopt unless the failover time is over "
    + "{ms}ms ({ms + 1}ms or more)\n"
}

test "a failover time that's short for the lease or the network gets a warning" with scenarios {
  slow = "nodes a; latency 1ms to 40ms"
  with_tool(() => {
    expect run_brief("{slow}; failover 105ms") == CommandResult {
      exit_code: 0,
      stderr: "orphans: warning: callers may give up too soon unless the failover time is at least "
        + "the lease (100ms) and over 105ms\n{adoption_warning(165)}",
    }

    expect run_brief("{slow}; failover 105ms", "--failover 106ms").stderr == adoption_warning(165)
    expect run_brief(page_work, "--failover 99ms").stderr.contains("warning: callers may give up")
    expect run_brief(page_work, "--failover {each(100, 127)}ms").stderr == adoption_warning(127)
    expect run_brief(page_work, "--failover 128ms").stderr == ""
  })
}

test "a failover time that's too short for adoption gets a warning" with scenarios {
  scenario = """
    nodes web api1 api2 db1 db2
    latency 0ms
    failover 100ms
    work page $u on api1 api2
      call query $u
    work query $u on db1 db2
      compute 500ms
    at 0ms job web page ann within 700ms
    at 0ms job web page bob within 700ms
    at 310ms crash api1
    """

  with_tool(() => {
    hasty = run_brief(scenario)
    expect hasty.stderr == adoption_warning(125)
    expect CommandResult { ..hasty, stderr: "" } == printed("""
      Job 1: page(ann) on web, timed out at 700ms
          400ms  web.0#1 gave up on api1 for page(ann), and called api2
      Job 2: page(bob) on web, done at 500ms with result 9c36801f
      """)
  })
}

test "a restart with a round trip of one heartbeat gets a warning" with scenarios {
  scenario = """
    nodes web db1 db2
    heartbeat 20ms
    latency 10ms
    work scan $m on db1 db2
      compute 500ms
    at 0ms job web scan may within 5s
    at 600ms job web scan june within 800ms
    at 1000ms crash web
    at 1010ms restart web
    """

  with_tool(() => {
    slow = run_brief(scenario)
    expect slow.stderr
      == "orphans: warning: restarted callers may miss their orphans unless the heartbeat is over "
        + "20ms (21ms or more)\n"
    expect run_brief(scenario.replace("latency 10ms", "latency 1ms to 10ms")).stderr == slow.stderr
    expect run_brief(scenario.replace("at 1010ms restart web", "")).stderr == ""
    expect CommandResult { ..slow, stderr: "" } == printed("""
      Job 1: scan(may) on web, done at 520ms with result 31066398
      Job 2: scan(june) on web, timed out at 1400ms
      """)
    expect run_brief(scenario.replace("heartbeat 20ms", "heartbeat 21ms")) == printed("""
      Job 1: scan(may) on web, done at 520ms with result 31066398
      Job 2: scan(june) on web, done at 1120ms with result 940de383
      """)
  })
}

// The job's scan runs on db2, and would start afresh on db1, where there's no time for it.
fn expect_adoption_or_warning(lines: Str) {
  outcome = run_brief("""
    nodes web api1 api2 db1 db2; grace 2s
    work page on api1 api2; call scan june
    work scan $month on db1 db2; compute 1s
    at 0ms job api1 scan may within 1ms
    at 0ms job web page within 1300ms
    {lines}
    """)

  expect outcome.stdout.contains("Job 2: page() on web, done") or outcome.stderr.contains("warning")
}

// api1 goes down for good, and the last acknowledgment from it may be lost.
fn draw_outage(seed: Int) -> Text {
  var rng = random.new(seed)
  heartbeat = rng.between(3, 25)
  latency = rng.below((heartbeat + 1) / 2)
  lease = heartbeat * rng.between(2, 4)
  crash = 500.round_up(heartbeat) + latency + 1
  split = "at {crash}ms split web; at {crash + latency}ms heal"
  """
    seed {seed}; heartbeat {heartbeat}ms; lease {lease}ms
    latency {[0, latency][rng.below(2)]}ms to {latency}ms
    failover {lease + rng.below(heartbeat * 2)}ms
    at {crash}ms crash api1; {if rng.chance(0.5) { split } else { "" }}
    """
}

test "with no warning, a replacement adopts, even if an acknowledgment is lost" (seed: Int)
    with scenarios {
  with_tool(() => expect_adoption_or_warning(draw_outage(seed)))
}

test "with no warning, a replacement adopts, in the first outages" with scenarios {
  set_time_limit(120s)
  with_tool(() => {
    for seed in 0..100 { expect_adoption_or_warning(draw_outage(seed)) }
  })
}

// The longest round trip is from about half a heartbeat to two.
fn draw_restart(seed: Int) -> Text {
  var rng = random.new(seed)
  heartbeat = rng.between(2, 25)
  latency = rng.between(heartbeat / 4, heartbeat)
  """
    seed {seed}; heartbeat {heartbeat}ms; latency {[0, latency][rng.below(2)]}ms to {latency}ms
    at 500ms crash api1; at {500 + rng.below(200)}ms restart api1
    """
}

test "with no warning, a restarted caller adopts" (seed: Int) with scenarios {
  with_tool(() => expect_adoption_or_warning(draw_restart(seed)))
}

test "with no warning, a restarted caller adopts, in the first restarts" with scenarios {
  set_time_limit(120s)
  with_tool(() => {
    for seed in 0..100 { expect_adoption_or_warning(draw_restart(seed)) }
  })
}
