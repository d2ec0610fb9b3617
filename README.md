# Orphaned Remote Work

Simulated servers make nested remote calls while nodes crash and the network splits. The nodes work
out which calls are orphans, offer them for adoption during a grace period and cancel the rest.
Callers can also fail over from a silent host to a replica, which adopts the work below it. The report
traces each call tree, and totals the work that was saved and wasted.

    stet build
    tmp/main run examples/restart.txt                       # a restarted caller adopts its tree
    tmp/main run examples/restart.txt --grace 0s --totals   # the same crash, with no adoption
    tmp/main run examples/middle.txt                        # one child is adopted, one canceled
    tmp/main run examples/split.txt --seed 2                # a crash that nobody hears of
    tmp/main run examples/outage.txt --brief                # a job fails over, and keeps its query
    tmp/main run examples/try.txt                           # a page goes on without a call
    tmp/main generate --seed 7 --jobs 100 --faults 40 | tmp/main run - --totals

The exit code is 1 for a mistake in the scenario, 2 for a wrong option or a file that can't be read,
and 3 if output was lost. A job that fails in the simulation isn't an error.

## The report
This is part of the first example's:

    Job 1: report(june) on web, done at 658ms with result 908b30b1
    ├─ web.0#1 attempt at 0ms, deadline 2000ms
    │  └─ api.0#1 report(june): adopted, see web.1#1
    └─ web.1#1 attempt at 450ms, deadline 2000ms
       └─ api.0#1 report(june): 50ms useful, 20ms of it saved
          │     2ms  started by web.0#1, deadline 2000ms
          │   400ms  orphaned: its lease ran out, grace until 700ms
          │   477ms  adopted by web.1#1, deadline 2000ms
          │   656ms  finished
          │   656ms  published to web.1#1

`web.1#1` names a node, its restart number and a serial number. Work is time spent computing. It's
*useful* if a job or a useful parent collected its value, and *wasted* otherwise. *Saved* work is the
useful work that a call had already done when it, or an ancestor, was last adopted on the way to the
job's result.

When a tried child times out, its parent's history has a line such as `62ms  went on without visit(ann)`.

Under a job's first line are the failovers by its attempts and by the calls drawn in full in its tree:

    Job 1: page(ann) on web, done at 438ms with result 184d9036
        254ms  web.0#1 gave up on api1 for page(ann), and called api2

`--brief` prints only those two kinds of line, and `--totals` only the totals. They can't be used
together. With failover on, the totals count the failovers too.

## The rules that nodes follow
- A job is kept on its node's disk, and is attempted again after each restart. A crash loses all calls.
- A request carries its ancestry, with each ancestor's restart number, a deadline and a lease. The
  job extends the lease at each heartbeat, and calls pass it down unchanged.
- A call is an orphan once its lease runs out, or its node hears that an ancestor's node restarted.
- An orphan keeps computing, but starts no calls and publishes nothing. It offers itself to its
  caller's node, which sends its next identical call there. A caller puts off an orphan whose last
  offer was sent two heartbeats ago or more.
- A restarted node announces itself and waits one heartbeat, while its orphans answer with offers.
- Adoption spreads down the tree, as each call takes its own children back.
- An orphan that isn't adopted in its grace period is canceled, and cancels its children. Those that
  it can't reach stop by themselves, since their leases have run out too.

With failover on:
- A host acknowledges each request that it accepts. A caller that gets no acknowledgment for the
  failover time calls the work's next host, and ignores the old one. The old call isn't told.
- An orphan also offers itself to the other hosts of its parent's work. There, only a call that
  replaces its parent may adopt it.
- A node skips a host that it gave up on, for ten failover times or until it hears from it.

NOTES.md has the details.

## Scenarios
Each line says one thing, and times look like `250ms` or `2s`. A `#` at the start of a word begins a
comment. Elsewhere it's part of the word, as in `order#17`.

| Line | Meaning |
|-|-|
| `nodes web api db` | Names some nodes |
| `work scan $month on api db` | Defines work, its parameters and the nodes that can run it. Its steps follow |
| `compute 20ms` | A step that takes time |
| `call scan $month within 1s` | A step that starts a child and goes on. `within` is optional. An argument is a word, a parameter or `$now`, the time of the call |
| `try scan $month within 1s` | Like `call`, but if the child times out, the parent goes on without it. The parent's result doesn't depend on this child, even if it answers |
| `wait` | A step that waits for all children. Work also waits for them at its end |
| `at 0ms job web scan june within 2s` | Gives a node a job |
| `at 1s crash web`, `at 2s restart web` | Stops a node, and starts it again |
| `at 1s split web api`, `at 2s heal` | Cuts those nodes off from the rest, and ends every split |
| `heartbeat 25ms`, `lease 100ms`, `grace 300ms` | The nodes' timing. These are the defaults |
| `failover 150ms` | Turns failover on, and has to be above the heartbeat. `run --failover TIME` sets or overrides it |
| `latency 2ms`, `loss 0%`, `duplicates 0%`, `seed 1` | The network. These are the defaults. `latency 1ms to 8ms` gives a range |

A scenario and a seed always give the same report. The program warns, gives the time that would be
enough, and still runs, unless:
- The lease is longer than a heartbeat plus the time to pass a message down the deepest tree.
  Otherwise healthy calls may be orphaned.
- The failover time is at least the lease, and longer than a heartbeat plus the longest round trip.
  Otherwise callers may give up too soon.
- The failover time is longer than the lease plus a heartbeat plus the longest latency. Otherwise a
  replacement may come too soon to adopt.
- The heartbeat is longer than the longest round trip, if there's a restart. Otherwise a restarted
  caller may miss its orphans.

## Limits
A job can time out beside work that it could have had, unless the failover time is over the lease plus
a heartbeat plus the longest latency (127ms by default), and the heartbeat is over the longest round
trip (4ms by default). Those two get warnings. These don't:
- A `try` with no `within` doesn't protect a job from a dead host. Its parent waits until its own deadline.
- A tried child that fails as an orphan is run again, since its parent never hears of it.
- An adoption can fail a job, since a child's `within` keeps running while it's an orphan. Without
  failover, so can an offer from a host that then goes down for good.
- An adoption may be missed if a caller and its host both crash, if offers are lost, or if an orphan
  has just gone or has drawn a call that never reached it.
- A restarted caller may adopt the call that it had given up on, and not the replacement that holds the work.
- A job whose node is down at its deadline is reported as timing out at the restart, and one that's
  given to a node that's down is dropped.
- With failover and hosts that stay down, memory grows by about 400 MB for each simulated day of a
  job's deadline.

## What's proved, and what's tested
Each proof is about one step of one node, by what that node knows, and says nothing of a step that
panics. A step handles one message, or *wakes* a call to do what's due.

**Proved of a call:**
- It has one parent, which changes only by adoption. The new parent is on the old one's node after a
  restart, or says that it replaces the old one.
- It's adopted only while it's an orphan in its grace period, and for identical work and arguments.
  Nothing but adoption makes it stop being an orphan.
- Its deadline and lease come only from a request, and its deadline never moves earlier. A request
  for a child carries its ancestry, and never has a later deadline or lease than the call's own.
- An orphan sends no reply and no request. A reply goes to the current parent.
- When it's woken, it becomes an orphan if its lease has run out, and ends if its grace period or
  deadline is over. Otherwise it asks to be woken by then. So if it's woken on time and gets no more
  requests, it outlasts its lease by at most a grace period.
- When it fails, or ends other than in a crash, it sends a *release*, which tells a child to stop, to
  each child that it's still waiting for.
- It takes at most one result for each child, only from the host that it's asking, and only before
  it's due to give up on that host.
- It changes a child's host only when it's due to give up, and never as an orphan. If it's waiting and
  isn't an orphan, it asks to be woken by the time that it's next due.
- A tried child's reply or timeout never makes it fail, or release its other children. It still times
  out at its own deadline, even if it's only waiting for a tried child.
- It goes on without a child only if that child is tried, and never takes its result afterward. It asks
  to be woken by the child's deadline. When woken, it stops waiting if that has come, and doesn't go
  on without the child if it hasn't.

**Proved of each attempt at a job:**
- Its request is for the job's work and arguments, within the job's deadline, and with a lease that
  ends one lease from now. It makes no request in the step in which it's answered or times out.
- It takes at most one result, before its deadline, from the host that it's asking and before it's due
  to give up on that host.
- It changes that host only when it's due to, and asks to be woken by then.

For calls and attempts alike, an acknowledgment that reaches the record of a child counts only if it's
in time, and from the host that's being asked.

**Proved of a node:**
- Every running call has an alarm that's no later than its deadline, or the end of its lease or, for
  an orphan, its grace period.
- It never runs two calls as the same child of one parent. It passes a request only to that child or
  to an orphan that the sender may adopt, and a reply only to the parent that the reply names.
- A release ends the sender's own child, and no other call, even one that used to be the sender's.
- When it checks its calls after news of a restart, each one that lost an ancestor becomes an orphan.
- An offer that's meant for a replacement is never answered with a release.

**Proved of the accounts:** each call has one account, and only a useful call has any saved work. The
totals are the sums of the accounts, and useful and wasted work add up to all of it.

**Where those proofs stop.** These parts of the same rules are only tested:
- *Messages:* that a node acts on each one at all, and that it answers a reply or an offer with a
  release only when that child is no longer wanted.
- *Adoption:* that an orphan answers a restart with an offer, and that a caller finds an orphan which it
  could adopt. The limits above have cases where it doesn't.
- *Children:* that `within` sets a child's deadline, that a call takes a child's result if it's in time
  and refuses it if it's late, and what the call's own result is, including that it leaves out a tried
  child's value.
- *Tries:* that `try` starts its child and marks it as tried, that a reported timeout makes the parent
  go on, and that no other message does.
- *Failover:* that acknowledgments are sent and reach the right record, when failovers happen in a run,
  which hosts come next or are skipped, and that a replaced parent really was given up on.
- *Accounts:* measuring each call's work, deciding what was useful or saved, and printing the figures.

**Also only tested:** all that involves several nodes or the simulation, including that alarms ring on
time and that a whole tree stops. Random runs come from `generate`, and from a writer of odd scenarios
that has nodes that stay down, splits that pile up and never heal, any number of hosts, up to three
arguments, other heartbeats and leases, and times of zero. They have at most six nodes and six jobs,
and are run with and without failover, and with half their calls turned into tries.
- An observer that sees every node checks that the rules above hold across nodes, that a call which
  nobody is waiting for is an orphan within a lease and stops within a grace period more, and that a
  job is answered at most once. It checks that a call is taken only from a parent that has died or
  been replaced, and that each failover goes to the next host.
- A model that calls none of the nodes' code follows each call's steps, and checks its timing,
  timeouts, arguments and result, and when it goes on without a child. A job's result is the one that it
  has without faults, unless that depends on `$now`, which is checked to be the time of the call.
- Each call's useful, saved or wasted milliseconds in the report, and their totals, are compared with
  a count from that model. Finishing times on a perfect network are compared with another.
- With no faults or loss, a lease that gets no warning makes no orphans, and with a failover time that
  gets none about giving up too soon, nobody gives up.

Other random runs restart a caller and its replicas, on a network that has one short latency and loses
nothing. They check that work never starts afresh while an orphan could be adopted for it, even as
grace periods end, or with failover, where the caller can know. Others take replicas down for good,
and check that too, and that callers give up on time and every job is done. Others draw the heartbeat,
a range of latencies and the failover time, and check that one job's orphan is adopted after a restart
or an outage unless there's a warning. Others put the same work through many short crashes and splits,
in front of the observer. Offers that overtake each other, and where a comment begins, are tested on
drawn inputs. The causes of waste, skipping a silent host, the rest of the parser and most of the
report's text are tested by examples.

## The code
src/node has the rules, which use no clock or network of their own. Start with custody.stet, and
for failover, child.stet and succession.stet. src/sim has the scenarios, the network and the simulation,
and src/report has the accounts and the report.
