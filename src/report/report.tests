import /src/sim/parse { parse }
import /src/sim/simulation

fn report_of(lines: Str) -> Text {
  text = "nodes web db; work scan on db; compute 200ms; {lines}"
  full_report(simulation.run(parse(text.replace("; ", "\n"))))
}

test "an adopted call is traced under its new parent" {
  expect report_of("at 0ms job web scan within 1s; at 60ms crash web; at 300ms restart web") == """
    Faults
         60ms  web crashed
        300ms  web restarted

    Job 1: scan() on web, done at 329ms with result f0cb074b
    ├─ web.0#1 attempt at 0ms, deadline 1000ms
    │  └─ db.0#1 scan(): adopted, see web.1#1
    └─ web.1#1 attempt at 300ms, deadline 1000ms
       └─ db.0#1 scan(): 200ms useful, 200ms of it saved
                2ms  started by web.0#1, deadline 1000ms
              150ms  orphaned: its lease ran out, grace until 450ms
              202ms  finished
              327ms  adopted by web.1#1, deadline 1000ms
              327ms  published to web.1#1
              329ms  collected by web.1#1
              331ms  released by its parent

    Jobs                           1
      done                         1
      timed out                    0
      unanswered                   0
    Calls                          1
      never orphaned               0
      orphaned and adopted         1
      orphaned and stopped         0
    Messages                      16
    Work                       200ms
      useful                   200ms
        saved by adoption      200ms
      wasted                     0ms
        lost in a crash          0ms
        canceled as an orphan    0ms
        timed out                0ms
        no longer wanted         0ms

    """
}

test "a job without a result says why" {
  expect report_of("at 0ms job web scan within 9ms")
    .starts_with("Job 1: scan() on web, timed out at 9ms\n")
  expect report_of("at 0ms crash web; at 1ms job web scan within 1s")
    .contains("unanswered because its node was down")
  expect report_of("at 0ms job web scan within 1s; at 1ms crash web")
    .contains("unanswered because its node never came back")
}
