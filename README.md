# Orphaned Remote Work

When a server crashes, the calls that it made go on running on other machines, though nobody is waiting
for them. This program simulates servers that find those *orphans*, let a restarted caller adopt the
useful ones, and stop the rest. You describe the servers, their work and what goes wrong in a
*scenario*, and it reports what happened to every call and how much work was saved or wasted.

## A first run
This scenario is examples/first.txt:

    # web asks db for a scan, and crashes before it's done.
    nodes web db

    work scan on db
      compute 200ms

    at 0ms job web scan within 1s
    at 60ms crash web
    at 300ms restart web

Build the program, and run it:

    stet build
    tmp/main run examples/first.txt

It prints:

    Faults
         60ms  web crashed
        300ms  web restarted

    Job 1: scan() on web, done at 329ms with result f0cb074b
    ├─ web.0#1 attempt at 0ms, deadline 1000ms
    │  └─ db.0#1 scan(): adopted, see web.1#1
    └─ web.1#1 attempt at 300ms, deadline 1000ms
       └─ db.0#1 scan(): 200ms useful, 200ms of it saved
                2ms  started by web.0#1, deadline 1000ms
              150ms  orphaned: its lease ran out, grace until 450ms
              202ms  finished
              327ms  adopted by web.1#1, deadline 1000ms
              327ms  published to web.1#1
              329ms  collected by web.1#1
              331ms  released by its parent

    Jobs                           1
      done                         1
      timed out                    0
      unanswered                   0
    Calls                          1
      never orphaned               0
      orphaned and adopted         1
      orphaned and stopped         0
    Messages                      17
    Work                       200ms
      useful                   200ms
        saved by adoption      200ms
      wasted                     0ms
        lost in a crash          0ms
        canceled as an orphan    0ms
        timed out                0ms
        no longer wanted         0ms

A *job* is a call that you give to a server, or *node*. The node makes an *attempt* at it, and makes
another after each restart. A name such as `web.1#1` gives a node, how often it has restarted, and a
serial number. A call holds a *lease*, which is a promise that it's wanted until a certain time, and
which its job keeps extending. Here web's crash let the lease run out, so the scan became an orphan. An
orphan has a *grace period* in which to be adopted. The second attempt came in time, and got the result
without running the scan again.

Work is time spent computing. It's *useful* if a job or a useful parent collected its value, and
*wasted* otherwise. *Saved* work is the useful work that a call had already done when it, or an
ancestor, was last adopted on the way to the job's result.

## More to run
Each example begins with a comment that says what it shows.

    tmp/main run examples/restart.txt                       # a restarted caller adopts its tree
    tmp/main run examples/restart.txt --grace 0s --totals   # the same crash, with no adoption
    tmp/main run examples/middle.txt                        # one child is adopted, one canceled
    tmp/main run examples/split.txt --seed 2                # a crash that nobody hears of
    tmp/main run examples/outage.txt --brief                # a job moves to another host
    tmp/main run examples/try.txt                           # a page goes on without a call
    tmp/main generate --seed 7 --jobs 100 --faults 40 | tmp/main run - --totals

`generate` prints a random scenario, and `run -` reads one from standard input. `--grace` and `--seed`
replace the scenario's settings. `--totals` prints only the totals, and `--brief` only each job's first
line and its failovers, which are explained below. Those two can't be used together.

The exit code is 1 for a mistake in the scenario, 2 for a wrong option or a file that can't be read,
and 3 if output was lost. A job that fails in the simulation isn't an error.

## The rules that nodes follow
- A job is kept on its node's disk, but a crash loses all of the node's calls.
- A caller repeats its request at a fixed interval, the *heartbeat*. A request carries its ancestry,
  with each ancestor's restart number, a deadline and a lease. The job extends the lease at each
  heartbeat, and calls pass it down unchanged.
- A call is an orphan once its lease runs out, or its node hears that an ancestor's node restarted.
- An orphan keeps computing, but starts no calls and publishes nothing. It sends an *offer* to its
  caller's node, which then sends its next identical call there.
- A restarted node announces itself and waits one heartbeat, while its orphans answer with offers.
- Adoption spreads down the tree, as each call takes its own children back.
- An orphan that isn't adopted in its grace period is canceled, and cancels its children. Those that
  it can't reach stop by themselves, since their leases have run out too.
- A child that times out fails its parent, unless it was started with `try`. Then the parent goes on,
  and its history has a line such as `352ms  went on without visit(ann)`.

A scenario can also turn on *failover*, in which a caller gives up on a host that has gone silent:
- A host acknowledges each request that it accepts. A caller that gets no acknowledgment for the
  failover time calls the work's next host, and ignores the old one. The old call isn't told.
- The new call is the old one's *replacement*. An orphan also offers itself to the other hosts of its
  parent's work, where only its parent's replacement may adopt it.
- A node skips a host that it gave up on, for ten failover times or until it hears from it.

The totals then count the failovers. Under a job's first line are those by its attempts and by the
calls that are drawn in full in its tree, as in examples/outage.txt:

    Job 1: page(ann) on web, done at 438ms with result 184d9036
        254ms  web.0#1 gave up on api1 for page(ann), and called api2

NOTES.md has the finer rules.

## Scenarios
Each line says one thing, and times look like `250ms` or `2s`. A `#` at the start of a word begins a
comment. Elsewhere it's part of the word, as in `order#17`.

| Line | Meaning |
|-|-|
| `nodes web api db` | Names some nodes |
| `work scan $month on api db` | Defines work, its parameters and the nodes that can run it. Its steps follow |
| `compute 20ms` | A step that takes time |
| `call scan $month within 1s` | A step that starts a child and goes on. `within` is optional. An argument is a word, a parameter or `$now`, the time of the call |
| `try scan $month within 1s` | Like `call`, but if the child times out, the parent goes on without it. The parent's result doesn't depend on this child, even if it answers |
| `wait` | A step that waits for all children. Work also waits for them at its end |
| `at 0ms job web scan june within 2s` | Gives a node a job |
| `at 1s crash web`, `at 2s restart web` | Stops a node, and starts it again |
| `at 1s split web api`, `at 2s heal` | Cuts those nodes off from the rest, and ends every split |
| `heartbeat 25ms`, `lease 100ms`, `grace 300ms` | The nodes' timing. These are the defaults |
| `failover 150ms` | Turns failover on, and has to be above the heartbeat. `run --failover TIME` sets or overrides it |
| `latency 2ms`, `loss 0%`, `duplicates 0%`, `seed 1` | The network. These are the defaults. `latency 1ms to 8ms` gives a range |

A scenario and a seed always give the same report. If one of these times is too short, the program
prints a warning with the time that would be enough, and still runs the scenario:
- The lease should be longer than a heartbeat plus the time to pass a message down the deepest tree.
  Otherwise healthy calls may be orphaned.
- The failover time should be at least the lease, and longer than a heartbeat plus the longest round
  trip. Otherwise callers may give up too soon.
- The failover time should also be longer than the lease plus a heartbeat plus the longest latency.
  Otherwise a replacement may come too soon to adopt.
- If there's a `restart` line, the heartbeat should be longer than the longest round trip. Otherwise a
  restarted caller may miss its orphans.

## Limits
A job can time out beside work that it could have had, unless the failover time is over the lease plus
a heartbeat plus the longest latency (127ms by default), and the heartbeat is over the longest round
trip (4ms by default). Those two get warnings. These don't:
- A `try` with no `within` doesn't protect a job from a dead host. Its parent waits until its own deadline.
- A tried child that fails as an orphan is run again, since its parent never hears of it.
- An adoption can fail a job, since a child's `within` keeps running while it's an orphan. Without
  failover, so can an offer from a host that then goes down for good.
- An adoption may be missed if a caller and its host both crash, if offers are lost, or if an orphan
  has just gone.
- An offer is used up by the call that it draws, even if that request is refused or never arrives.
  Until the orphan offers itself again, another call can start afresh beside it.
- A restarted caller may adopt the call that it had given up on, and not the replacement that holds the work.
- A job whose node is down at its deadline is reported as timing out at the restart, and one that's
  given to a node that's down is dropped.
- With failover and hosts that stay down, memory grows by about 400 MB for each simulated day of a
  job's deadline.

## What's proved, and what's only tested
Each proof is about one step of one node, such as handling a message or waking a call to do what's due.
It goes by what that node knows, and says nothing of a step that panics. So all that takes several nodes
is only tested, and so are the simulation, the parser, the warnings, the report's text and that a node
acts on each message at all. These are the rules that must always hold, numbered as in NOTES.md.

1. **A call has one parent.** It's proved that the parent changes only by adoption, to a caller on the
   same node after a restart or to one that says it's a replacement, and that a former parent can't end
   the call. That the old parent really was given up on is only tested.
2. **Adoption needs identical work, within the grace period.** This is proved, and so is that nothing
   else makes a call stop being an orphan. That a request finds an orphan which it could adopt is only
   tested, and the limits above have cases where it doesn't.
3. **No child's deadline is later than its parent's.** It's proved that a caller never asks for a later
   deadline than its own, and that a call's deadline comes only from a request and never moves earlier.
   That this holds across a tree, and that `within` sets a child's deadline, are only tested.
4. **An orphan publishes nothing.** It's proved that a call which is marked as an orphan sends no result
   and no request, and that a result goes to the current parent. A call is marked when it's woken with
   its lease over or an ancestor known to be dead. That news of a restart reaches it is only tested.
5. **Unwanted work stops within a lease and a grace period.** It's proved that no call extends a lease,
   that every running call has an alarm, and that one which is woken on time and gets no more requests
   outlasts its lease by at most a grace period. A call that fails, or ends other than in a crash, is
   proved to tell the children that it's waiting for to stop. That alarms ring on time, and that a whole
   tree stops, are only tested.
6. **A job is answered at most once, and faults don't change its result.** It's proved that each attempt
   asks for the job's own work, and takes at most one result, before the deadline. That there's one
   answer across restarts, and what the result is, are only tested.
7. **The report counts each millisecond once.** It's proved that each call has one account, that only a
   useful call has saved work, and that the totals are the accounts' sums. Measuring a call's work,
   deciding what was useful or saved, and printing the figures are only tested.
8. **A caller uses at most one result for each call, from the host that it's asking.** This is proved, and
   so is that a caller changes host only when it's due to give up, and never as an orphan. That a call
   does take a result that's in time, and refuses one that's past the child's deadline, is only tested.
9. **With no faults, loss or warning, nobody gives up on a host.** It's proved that an acknowledgment
   which reaches a caller's record of a child counts just when it's in time and from the host that's
   being asked. The rest is only tested, including that acknowledgments are sent, which host comes next,
   and that a run without failover has none of this.
10. **A tried child can't fail its parent or change its result.** It's proved that such a child's reply or
    timeout never fails its parent or cancels a sibling, though the parent still stops at its own
    deadline, and that a parent goes on only without a tried child. That `try` marks a child as tried,
    and that the result leaves out its value, are only tested.
11. **On a quick network that loses nothing, a restarted node knows of its orphans before it starts
    anything.** This is only tested, and so is which offer a caller follows.

The tests run thousands of small random scenarios, with crashes, splits, loss, failover and tries. An
observer that sees every node checks the rules across nodes. A model that calls none of the nodes' code
works out each call's timing and result, and the report's figures are compared with a count from it.
Other random runs check that no adoption is missed where a caller can know of the orphan, and that
timings which get no warning are enough. `stet prove` and `stet test --scripts` run the checks, and
`stet prove --list-claims` prints every claim.

## The code
src/node has the rules, which use no clock or network of their own. Start with custody.stet, which
decides whose child a call is. Then call.stet is one running call, offers.stet has the rules on offers,
and node.stet routes the messages. For failover, read child.stet and succession.stet. src/sim has the
scenarios, their warnings, the network and the simulation, and src/report has the accounts and the
report. The observer is src/sim/audit.tests, and the model is src/sim/replay.tests. They may look like
copies of the code that they check, but have to stay apart from it.
