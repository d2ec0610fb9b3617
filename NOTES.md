# Notes

## Rules that must always hold
1. A call has at most one current parent, and is taken only from one that has died or been given up on.
2. An orphan is adopted only for identical work and arguments, and only during its grace period.
3. No child's deadline is later than its parent's, even after an adoption.
4. An orphan can't publish a result unless it has been adopted.
5. Work that nobody is waiting for stops within a lease and a grace period, down to the last
   descendant, whatever the network does.
6. A job is answered at most once. Crashes, splits and adoptions may delay its result or leave it with
   none, but never change it, except through `$now`: a call that's made later, or made again, passes a
   later time, and that's different work.
7. The report counts every millisecond of work once, as useful or as wasted.
8. A caller uses at most one result for each call, and only from the host that it's asking at that moment.
9. Without failover, nothing of it shows in a report: there are no acknowledgments, and no offers to
   other hosts. With it, and no faults or loss, nobody gives up unless there's a warning that calls may
   be orphaned or that callers may give up too soon.
10. A tried child that times out never fails its parent, and never cancels its siblings.
11. If nothing is lost from a restart on, and every round trip is shorter than a heartbeat, the restarted
    node knows of the orphans that it left by the time that it starts anything. So with no warning, split
    or loss, its work never starts afresh for want of an offer from one of them.
12. A tried child's value is never part of its parent's result.

## Other rules
- All nodes read one clock, and a node can compute any number of calls at once.
- Work may run more than once. Without failover, a caller repeats its request to the same host until
  its deadline.
- Until a call is an orphan, which is at most one lease after a crash above it, it may still send a
  result to its own parent.
- An orphan may be adopted by its parent's node after a restart, by its own parent, or by a call that
  replaces its parent. Other callers may not adopt it, even for identical work.
- If the adopter's deadline is earlier than the orphan's, the work starts afresh.
- A job isn't tried again when an adopted call times out. A child's `within` keeps running while it's
  an orphan, so an adoption can fail a job that would have been done with `--grace 0s`.
- Without an offer, a caller takes a work's hosts in turn, even for a call that's made again. So if a
  caller and its host both crash, the call may land on another replica. It doesn't replace the old call,
  and can't adopt its children.
- A restarted node waits one heartbeat for offers before it starts anything. If a round trip takes
  that long or longer, it may choose another replica before the offer comes. Any `restart` line then
  gets a warning, whether or not its node left an orphan.
- An orphan answers the announcement of a restart with an extra offer, if it offers itself to that node
  at all. Its heartbeats keep their times.
- A request that reaches a matching orphan adopts it, offer or not.
- Every caller puts off an orphan whose last offer was sent two heartbeats ago or more, since another
  may have taken it. It still goes there if no other offer fits. If an orphan's offers overtake each
  other, a restarted caller goes by the last that was sent, and a replacement by the last to arrive.
- Of identical orphans with one deadline on one host, a restarted caller gets the newest first.
- A caller ignores an offer once it knows that the orphan's node has restarted. An orphan that has
  already drawn a call draws another only if it offers itself again, and no other offer fits, not even
  a stale one.
- A result that arrives exactly at the deadline is late. Unless it's tried, a child that times out
  fails its parent, and its siblings are canceled. The failure goes up to the nearest `try`, or else to
  the job. An orphan that has failed is canceled at once.
- A child that's called `within 0ms` never starts, and fails its parent at once.
- A job that's given to a node that's down is dropped, and reported as unanswered.
- Jobs are numbered in order of time. Lines with the same time happen in the file's order, before any
  message or alarm at that time.
- A message is lost if a split separates its nodes when it's sent or when it arrives. A node's
  messages to itself are instant, and never lost to the network.
- Work counts as saved when a parent takes its orphan back after a split, as well as after a restart.
- A call repeats its result until it's released. The report mentions only the first time, and the
  first after each adoption.
- Times are whole milliseconds, up to a year. `generate` takes counts up to 50,000,000, which keeps
  its times within that.

### With `try`
- A parent goes on without a tried child at that child's deadline, even while it's computing, or when
  it collects the child's report that it timed out. An orphan collects nothing, so it goes on only at
  the deadline.
- A tried child that answers in time is collected, and its work is useful.
- A tried child that reports a timeout has no value to collect, so its work is wasted, as timed out.
- A child that's left at its deadline is sent no release, since it stops then by itself.
- `try` with `within 0ms` takes no host's turn. Even an orphan goes past it at once.
- If a tried child's deadline is also its parent's, or that of a sibling that isn't tried and hasn't
  answered, the parent times out, and the report doesn't say that it went on.

### With failover
- The failover time has to be above the heartbeat. A `failover` line that isn't is a mistake even if
  `--failover` overrides it.
- A host at once acknowledges each request that starts, renews or adopts a call, and no other.
- A caller gives up after the failover time, counted from the latest of its first request since choosing
  the host, its last acknowledgment from there, and its own adoption. An acknowledgment or result that
  arrives exactly then is too late. A caller that times out just then, or whose lease runs out, doesn't
  give up. One that news of a restart orphans in that same millisecond may.
- It at once calls the next host in the work's list, with the same arguments and deadline, and counts
  its heartbeats from then. A host that's listed twice counts only where it's first listed. Work with
  one host never fails over, and neither does an orphan.
- The old call isn't told, and its result is ignored unless the caller has come round to its host
  again. Like any call, it's released if it sends a result or an offer once its parent has stopped waiting.
- An orphan also offers itself to the other hosts of its parent's work.
- A replacement replaces every call that its caller had for that child on the hosts that it gave up on,
  and still does after it's adopted itself. It goes to their orphans before any others, unless it has
  put them off for their age.
- If a parent is given up on and then taken back, whichever of it and its replacement asks first has a
  child that's still an orphan, and the other starts that work afresh.
- If a call was adopted and then given up on, and neither its new parent nor its child ever heard of the
  adoption, nobody knows that it was replaced. That child's work starts afresh.
- After giving up on a host, a node skips it when taking hosts in turn, for ten failover times or until
  any message comes from it, even in that same millisecond. A crash makes the node forget this.
- The turn goes on from the host chosen. If all of a work's hosts would be skipped, none is. A failover
  or an offer skips nothing, and doesn't move the turn.
