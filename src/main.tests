// These tests run the real main on a simulated machine. Those on warnings, failover, tries and
// adoption are with the rest of their subject in src/sim, and use the helpers here.
import server/scenarios { CommandResult, run_command, start_command, write_file }
import ./sim/runs { as_lines }

const readme: [u8] = embed "../README.md"
const first_example: [u8] = embed "../examples/first.txt"
const restart_example: [u8] = embed "../examples/restart.txt"
const middle_example: [u8] = embed "../examples/middle.txt"
const split_example: [u8] = embed "../examples/split.txt"
const outage_example: [u8] = embed "../examples/outage.txt"
const try_example: [u8] = embed "../examples/try.txt"

pub fn with_tool(scene: fn()) {
  scenarios.run(main, autostart: false, () => {
    write_file("restart", restart_example)
    write_file("middle", middle_example)
    write_file("split", split_example)
    write_file("outage", outage_example)
    write_file("try", try_example)
    scene()
  })
}

pub fn run_brief(scenario: Str, options: Str = "") -> CommandResult {
  run_command("run - --brief {options}", input: as_lines(scenario))
}

pub fn printed(lines: Str) -> CommandResult { CommandResult { exit_code: 0, stdout: "{lines}\n" } }

// Pages on two hosts, whose queries run on two more. It has no jobs yet.
pub const page_work = """
  nodes web api1 api2 db1 db2
  work page $u on api1 api2
    compute 20ms
    call query $u
    wait
    compute 10ms
  work query $u on db1 db2
    compute 400ms
  """

// Returns the figure on the line of the totals that has this label.
fn total(arguments: Str, label: Str) -> Text {
  output = run_command("run {arguments} --totals").stdout
  row = output.lines().first_where(line => line.trim().starts_with(label))
    else panic("no such total")
  row.trim().trim_prefix(label).trim()
}

// The examples.

fn indented(text: Str) -> Text {
  text.lines().map(line => if line.is_empty() { "\n" } else { "    {line}\n" }).join("")
}

test "README.md shows the first example, and all that it prints" with scenarios {
  scenario = first_example.utf8_lossy()
  expect readme.contains(":\n\n{indented(scenario)}\n")
  with_tool(() => {
    report = run_command("run -", input: scenario).stdout
    expect readme.contains("It prints:\n\n{indented(report)}\n")
  })
}

test "the examples save and waste what their comments say" with scenarios {
  with_tool(() => {
    expect total("restart", "saved by adoption") == "475ms" and total("restart", "wasted") == "0ms"
    expect total("middle", "orphaned and adopted") == "1"
    expect total("middle", "orphaned and stopped") == "2"
    expect total("split", "orphaned and adopted") == "1"
    expect total("split", "orphaned and stopped") == "2"
    expect total("outage", "done") == "5" and total("outage", "Failovers") == "1"
    expect total("outage", "saved by adoption") == "254ms" and total("outage", "wasted") == "20ms"
  })
}

test "the example of a try goes on without its visit, and has the same result" with scenarios {
  with_tool(() => {
    expect run_command("run try").stdout.contains(" 352ms  went on without visit(ann)\n")
    expect run_command("run try --brief") == printed("""
      Job 1: page(ann) on web, done at 38ms with result 184d9036
      Job 2: page(ann) on web, done at 354ms with result 184d9036
      """)
  })
}

// Returns the result of the scenario's first job.
fn first_result(scenario: Str) -> Text {
  output = run_command("run -", input: scenario).stdout
  line = output.lines().first_where(each => each.starts_with("Job 1")) else panic("no such job")
  line.cut_text("with result ").1 else panic("the job has no result")
}

test "a crash changes a result only through $now" with scenarios {
  crashing = middle_example.utf8_lossy()
  calm = crashing.cut_text("at 200ms crash").0
  with_tool(() => {
    expect first_result(crashing) == "659cf095" and first_result(calm) == "3a6f8e7d"
    expect first_result(crashing.replace("$now", "noon"))
      == first_result(calm.replace("$now", "noon"))
  })
}

// Options.

test "options replace the scenario's grace period and seed" with scenarios {
  with_tool(() => {
    expect total("restart --grace 0s", "saved by adoption") == "0ms"
    expect total("restart --grace 0s", "wasted") == "396ms"
    expect run_command("run split") == run_command("run split --seed 1")
    expect run_command("run split") != run_command("run split --seed 2")
  })
}

test "a seed decides a run on a poor network" with scenarios {
  scenario = """
    nodes web api1 api2 db1 db2
    latency 1ms to 8ms
    loss 10%
    duplicates 10%
    failover 150ms
    work page $u on api1 api2
      compute 20ms
      call query $u
      call query $u
    work query $u on db1 db2
      compute 900ms
    at 0ms job web page ann within 3s
    at 10ms job web page ann within 3s
    at 20ms job web page ann within 3s
    at 110ms crash api1
    at 400ms restart api1
    at 500ms crash web
    at 560ms restart web
    """

  with_tool(() => {
    expect run_command("run - --totals --seed 3", input: scenario) == printed("""
      Jobs                             3
        done                           3
        timed out                      0
        unanswered                     0
      Calls                           14
        never orphaned                 5
        orphaned and adopted           6
        orphaned and stopped           3
      Failovers                        2
      Messages                     1,033
      Work                       7,195ms
        useful                   5,460ms
          saved by adoption      2,214ms
        wasted                   1,735ms
          lost in a crash           40ms
          canceled as an orphan  1,695ms
          timed out                  0ms
          no longer wanted           0ms
      """)
  })
}

test "--brief prints a line for each job, and can't go with --totals" with scenarios {
  jobs = "at 0ms job web page ann within 2s; at 10ms job web page bob within 2s"
  with_tool(() => {
    expect run_brief("{page_work}; {jobs}; at 110ms crash api1") == printed("""
      Job 1: page(ann) on web, timed out at 2000ms
      Job 2: page(bob) on web, done at 448ms with result 9c36801f
      """)

    refusal = run_brief(page_work, "--totals")
    expect refusal.exit_code == 2 and refusal.stdout == ""
    expect refusal.stderr.contains("--brief and --totals can't be used together")
  })
}

test "--failover overrides the line, and a host that's heard from isn't skipped" with scenarios {
  scenario = """
    {page_work}
    failover 150ms
    at 0ms job web page ann within 2s
    at 110ms crash api1
    at 1s job web page bob within 2s
    at 1100ms restart api1
    at 1200ms job web page cat within 2s
    at 1310ms crash api1
    """

  with_tool(() => {
    expect run_brief(scenario, "--failover 200ms --grace 0s") == printed("""
      Job 1: page(ann) on web, done at 742ms with result 184d9036
          304ms  web.0#1 gave up on api1 for page(ann), and called api2
      Job 2: page(bob) on web, done at 1438ms with result 9c36801f
      Job 3: page(cat) on web, done at 1942ms with result 753c1f88
         1504ms  web.0#3 gave up on api1 for page(cat), and called api2
      """)
  })
}

test "a failover time has to be above the heartbeat" with scenarios {
  refusal = "the failover time (25ms) has to be above the heartbeat (25ms)\n"
  with_tool(() => {
    expect run_brief("{page_work}; failover 25ms", each("", "--failover 1s"))
      == CommandResult { exit_code: 1, stderr: "orphans: line 9: {refusal}" }
    expect run_brief("{page_work}; failover 1s", "--failover 25ms")
      == CommandResult { exit_code: 2, stderr: "orphans: {refusal}" }
    expect run_brief(page_work, "--failover 26ms").exit_code == 0
    expect run_brief(page_work, "--failover 100500us").exit_code == 2
  })
}

// Input, failures and exit codes.

test "a # inside an argument is part of it" with scenarios {
  scenario = """
    # A page that logs its visit.
    nodes web api log
    work page $order on api #a comment
      try visit /a#top within 50ms # another
    work visit $u on log
      compute 2s
    at 0ms job web page order#17 within 1s
    """

  with_tool(() => {
    expect run_brief(scenario)
      == printed("Job 1: page(order#17) on web, done at 54ms with result 00f60d8e")
  })
}

test "each kind of failure has its exit code" with scenarios {
  with_tool(() => {
    expect run_command("run -", input: "nodes a\nat 1s crash b") == CommandResult {
      exit_code: 1,
      stderr: "orphans: line 2: `b` isn't listed in a `nodes` line\n",
    }

    write_file("binary", [u8(0xff)])
    expect run_command("run binary")
      == CommandResult { exit_code: 1, stderr: "orphans: the scenario isn't UTF-8\n" }
    expect run_command("run x")
      == CommandResult { exit_code: 2, stderr: "orphans: \"x\": no such file or folder\n" }
    expect run_command("run restart --grace 5us").exit_code == 2
  })
}

test "a reader that goes away ends the tool with 141" with scenarios {
  with_tool(() => {
    process = start_command("run restart")
    process.close_output()
    expect process.wait_for_exit(1m) == 141
  })
}

// Generated scenarios.

test "a generated scenario can be run" with scenarios {
  with_tool(() => {
    write_file("random", run_command("generate --seed 3 --jobs 5").stdout)
    expect total("random", "Jobs") == "5"
    expect run_command("generate --nodes 1").exit_code == 2
    expect run_command("generate --jobs 92337203685477580").exit_code == 2
  })
}

test "a seed decides a generated scenario" with scenarios {
  with_tool(() => {
    expect run_command("generate --seed 7 --nodes 3 --jobs 2 --faults 2") == printed("""
      nodes n1 n2 n3
      seed 7
      latency 1ms to 8ms
      loss 2%
      duplicates 2%

      work report $key on n3 n2
        compute 36ms
        call invoice $key
        wait
        compute 19ms
        call scan $key

      work invoice $key on n3 n2
        compute 49ms
        call search $key within 720ms

      work search $key on n3 n2
        compute 93ms
        call price $now

      work price $key on n1 n2
        compute 134ms
        call scan $key
        call fetch $key
        wait
        compute 25ms

      work scan $key on n1 n3
        compute 19ms
        call fetch $key
        call fetch $key

      work fetch $key on n3 n2
        compute 128ms

      at 0ms job n3 search acme within 3s
      at 100ms job n3 search birch within 4s
      at 100ms crash n2
      at 569ms restart n2
      at 200ms crash n3
      at 548ms restart n3
      """)
  })
}

// Whole reports.

test "the report traces a child that's adopted beside one that's canceled" with scenarios {
  scenario = """
    nodes web api db rates
    work invoice $c on api
      compute 20ms
      call scan $c within 900ms
      call quote $now
    work scan $c on db
      compute 700ms
    work quote $t on rates
      compute 400ms
    at 0ms job web invoice acme within 3s
    at 200ms crash api
    at 240ms restart api
    """

  with_tool(() => {
    expect run_command("run -", input: scenario) == printed("""
      Faults
          200ms  api crashed
          240ms  api restarted

      Job 1: invoice(acme) on web, done at 728ms with result 8dc65307
      └─ web.0#1 attempt at 0ms, deadline 3000ms
         ├─ api.0#1 invoice(acme): 20ms wasted, lost in a crash
         │  │     2ms  started by web.0#1, deadline 3000ms
         │  │   200ms  lost in a crash
         │  ├─ db.0#1 scan(acme): adopted, see api.1#1
         │  └─ rates.0#1 quote(22ms): 400ms wasted, canceled as an orphan
         │          24ms  started by api.0#1, deadline 3000ms
         │         242ms  orphaned: its caller restarted, grace until 542ms
         │         424ms  finished
         │         542ms  canceled: nobody adopted it
         └─ api.1#1 invoice(acme): 20ms useful
            │   277ms  started by web.0#1, deadline 3000ms
            │   726ms  finished
            │   726ms  published to web.0#1
            │   728ms  collected by web.0#1
            │   730ms  released by its parent
            ├─ db.0#1 scan(acme): 700ms useful, 275ms of it saved
            │       24ms  started by api.0#1, deadline 922ms
            │      242ms  orphaned: its caller restarted, grace until 542ms
            │      299ms  adopted by api.1#1, deadline 1197ms
            │      724ms  finished
            │      724ms  published to api.1#1
            │      726ms  collected by api.1#1
            │      728ms  released by its parent
            └─ rates.0#2 quote(297ms): 400ms useful
                   299ms  started by api.1#1, deadline 3000ms
                   699ms  finished
                   699ms  published to api.1#1
                   701ms  collected by api.1#1
                   703ms  released by its parent

      Jobs                             1
        done                           1
        timed out                      0
        unanswered                     0
      Calls                            5
        never orphaned                 3
        orphaned and adopted           1
        orphaned and stopped           1
      Messages                       151
      Work                       1,540ms
        useful                   1,120ms
          saved by adoption        275ms
        wasted                     420ms
          lost in a crash           20ms
          canceled as an orphan    400ms
          timed out                  0ms
          no longer wanted           0ms
      """)
  })
}

test "the report traces a tree that nobody comes back for, and a job that's dropped"
    with scenarios {
  scenario = """
    nodes web api db
    work report on api
      call scan
    work scan on db
      compute 2s
    at 0ms job web report within 5s
    at 110ms crash web
    at 110ms split db
    at 200ms job web report within 5s
    """

  with_tool(() => {
    expect run_command("run -", input: scenario) == printed("""
      Faults
          110ms  web crashed
          110ms  a split cut off db

      Job 1: report() on web, unanswered because its node never came back
      └─ web.0#1 attempt at 0ms, deadline 5000ms
         └─ api.0#1 report(): 0ms wasted, canceled as an orphan
            │     2ms  started by web.0#1, deadline 5000ms
            │   200ms  orphaned: its lease ran out, grace until 500ms
            │   500ms  canceled: nobody adopted it
            └─ db.0#1 scan(): 496ms wasted, canceled as an orphan
                     4ms  started by api.0#1, deadline 5000ms
                   200ms  orphaned: its lease ran out, grace until 500ms
                   500ms  canceled: nobody adopted it

      Job 2: report() on web, unanswered because its node was down

      Jobs                           2
        done                         0
        timed out                    0
        unanswered                   2
      Calls                          2
        never orphaned               0
        orphaned and adopted         0
        orphaned and stopped         2
      Messages                      42
      Work                       496ms
        useful                     0ms
          saved by adoption        0ms
        wasted                   496ms
          lost in a crash          0ms
          canceled as an orphan  496ms
          timed out                0ms
          no longer wanted         0ms
      """)
  })
}

test "the report traces a try and a call that are given no time" with scenarios {
  scenario = """
    nodes web api db
    work page on api
      call scan
      try scan within 0ms
      compute 30ms
      call scan within 0ms
    work scan on db
      compute 200ms
    at 0ms job web page within 1s
    """

  with_tool(() => {
    expect run_command("run -", input: scenario) == printed("""
      Job 1: page() on web, timed out at 34ms
      └─ web.0#1 attempt at 0ms, deadline 1000ms
         └─ api.0#1 page(): 30ms wasted, timed out
            │     2ms  started by web.0#1, deadline 1000ms
            │     2ms  went on without scan()
            │    32ms  failed: a descendant timed out
            │    32ms  published to web.0#1
            │    34ms  collected by web.0#1
            │    36ms  released by its parent
            └─ db.0#1 scan(): 30ms wasted, no longer wanted
                     4ms  started by api.0#1, deadline 1000ms
                    34ms  released by its parent

      Jobs                          1
        done                        0
        timed out                   1
        unanswered                  0
      Calls                         2
        never orphaned              2
        orphaned and adopted        0
        orphaned and stopped        0
      Messages                      9
      Work                       60ms
        useful                    0ms
          saved by adoption       0ms
        wasted                   60ms
          lost in a crash         0ms
          canceled as an orphan   0ms
          timed out              30ms
          no longer wanted       30ms
      """)
  })
}
