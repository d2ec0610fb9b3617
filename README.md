# Orphaned Remote Work

Simulated servers make nested remote calls while nodes crash and the network splits. The nodes work
out which calls are orphans, offer them for adoption during a grace period and cancel the rest. The
report traces each call tree, and totals the work that was saved and wasted.

    stet build
    tmp/main run examples/restart.txt                       # a restarted caller adopts its tree
    tmp/main run examples/restart.txt --grace 0s --totals   # the same crash, with no adoption
    tmp/main run examples/middle.txt                        # one child is adopted, one canceled
    tmp/main run examples/split.txt --seed 2                # a crash that nobody hears of
    tmp/main generate --seed 7 --jobs 100 --faults 40 | tmp/main run - --totals

The exit code is 1 for a mistake in the scenario, 2 for a wrong option or a file that can't be read,
and 3 if output was lost. A job that fails in the simulation isn't an error.

## The report
This is part of the first example's:

    Job 1: report(june) on web, done at 658ms with result 908b30b1
    ├─ web.0#1 attempt at 0ms, deadline 2000ms
    │  └─ api.0#1 report(june): adopted, see web.1#1
    └─ web.1#1 attempt at 450ms, deadline 2000ms
       └─ api.0#1 report(june): 50ms useful, 20ms of it saved
          │     2ms  started by web.0#1, deadline 2000ms
          │   400ms  orphaned: its lease ran out, grace until 700ms
          │   477ms  adopted by web.1#1, deadline 2000ms
          │   656ms  finished
          │   656ms  published to web.1#1

`web.1#1` names a node, its restart number and a serial number. Work is time spent computing. It's
*useful* if it went into a job's result, and *wasted* otherwise. *Saved* work is the useful work that
a call had already done when it, or an ancestor, was last adopted.

## The rules that nodes follow
- A job is kept on its node's disk, and is attempted again after each restart. A crash loses all calls.
- A request carries its ancestry, with each ancestor's restart number, a deadline and a lease. The
  job extends the lease at each heartbeat, and calls pass it down unchanged.
- A call is an orphan once its lease runs out, or its node hears that an ancestor's node restarted.
- An orphan keeps computing, but starts no calls and publishes nothing. It offers itself to its
  caller's node, which sends its next identical call there.
- Adoption spreads down the tree, as each call takes its own children back.
- An orphan that isn't adopted in its grace period is canceled, and cancels its children. Those that
  it can't reach stop by themselves, since their leases have run out too.

## Scenarios
Each line says one thing, `#` begins a comment, and times look like `250ms` or `2s`.

| Line | Meaning |
|-|-|
| `nodes web api db` | Names some nodes |
| `work scan $month on api db` | Defines work, its parameters and the nodes that can run it. Its steps follow |
| `compute 20ms` | A step that takes time |
| `call scan $month within 1s` | A step that starts a child and goes on. `within` is optional. An argument is a word, a parameter or `$now`, the time of the call |
| `wait` | A step that waits for all children. Work also waits for them at its end |
| `at 0ms job web scan june within 2s` | Gives a node a job |
| `at 1s crash web`, `at 2s restart web` | Stops a node, and starts it again |
| `at 1s split web api`, `at 2s heal` | Cuts those nodes off from the rest, and ends every split |
| `heartbeat 25ms`, `lease 100ms`, `grace 300ms` | The nodes' timing. These are the defaults |
| `latency 2ms`, `loss 0%`, `duplicates 0%`, `seed 1` | The network. These are the defaults. `latency 1ms to 8ms` gives a range |

The lease should be longer than a heartbeat plus the time to pass a message down the deepest tree.
The program warns if it isn't. A scenario and a seed always give the same report.

## What's proved, and what's tested
These are proved of each call, by what its own node knows:
- Its one parent changes only by adoption, and only to a later restart of the old parent's node.
- It's adopted only while it's an orphan in its grace period, and for identical work and arguments.
  Nothing but adoption makes it stop being an orphan.
- A request for a child never has a later deadline or lease than the call's own, and the call's
  deadline never moves earlier.
- An orphan can't make a reply, and a reply is addressed to the current parent.

It's also proved that the report's useful and wasted totals add up to all the work in its accounts.

The rest is only tested. An observer that sees every node checks random runs with crashes, splits and
lost, late and duplicated messages. It checks that the rules above hold across nodes, that abandoned
calls stop within a lease and a grace period, and that a job is answered at most once, with the result
that it has without faults (unless that depends on `$now`). Finishing times on a perfect network and
the total of useful work are compared with plain models. Finding an orphan to adopt, the saved total,
the causes of waste, the parser and the report's text are tested by examples.

## The code
src/node has the rules, which use no clock or network of their own. Start with custody.stet. src/sim
has the scenarios, the network and the simulation, and src/report has the accounts and the report.
