# Notes

## Rules that must always hold
1. A call has at most one current parent, and is taken only from one that has died or been given up on.
2. An orphan is adopted only for identical work and arguments, and only during its grace period.
3. No child's deadline is later than its parent's, even after an adoption.
4. An orphan can't publish a result unless it has been adopted.
5. Work that nobody is waiting for stops within a lease and a grace period, down to the last
   descendant, whatever the network does.
6. A job is answered at most once. Crashes, splits and adoptions may delay its result or leave it with
   none, but never change it, except through `$now`: a call that's made later, or made again, passes a
   later time, and that's different work.
7. The report counts every millisecond of work once, as useful or as wasted.
8. A caller uses at most one result for each call, and only from the host that it's asking at that moment.
9. With no faults or loss, nobody gives up on a host unless there's a warning that calls may be orphaned
   or that callers may give up too soon. Without failover, nobody gives up at all, and there are no
   acknowledgments and no offers to other hosts.
10. A tried child that times out never fails its parent or cancels its siblings, and a tried child's
    value is never part of its parent's result.
11. If nothing is lost from a restart on, and every round trip is shorter than a heartbeat, the restarted
    node knows of the orphans that it left by the time that it starts anything. So with no warning, split
    or loss, its work never starts afresh for want of an offer from one of them.

## Other rules

### Time and the network
- All nodes read one clock, and a node can compute any number of calls at once.
- Times are whole milliseconds, up to a year. `generate` takes counts up to 50,000,000, which keeps
  its times within that.
- Jobs are numbered in order of time. Lines with the same time happen in the file's order, before any
  message or alarm at that time.
- A message is lost if a split separates its nodes when it's sent or when it arrives. A node's
  messages to itself are instant, and never lost to the network.
- A `failover` line that isn't above the heartbeat is a mistake even if `--failover` overrides it.

### Calls and results
- Without an offer, a caller takes a work's hosts in turn, even for a call that's made again. So work
  may run more than once, and on another host.
- A call repeats its result until it's released. The report mentions only the first time, and the
  first after each adoption.
- Until a call is an orphan, it may still send a result to its own parent, even after a crash above it.
- A result that arrives exactly at the deadline is late. When a child's timeout fails its parent, its
  siblings are canceled, and the failure goes up to the nearest `try`, or else to the job. An orphan that
  has failed is canceled at once.
- A child that's given `within 0ms` never starts. A `call` of it takes a host's turn and fails its parent
  at once, though an orphan stops in front of it, as of any call. A `try` of it takes no turn, and even
  an orphan goes past it.

### Adoption
- An orphan may be adopted by its parent's node after a restart, by its own parent, or by its parent's
  replacement. Other callers may not adopt it, even for identical work, and nor may one whose deadline is
  earlier than the orphan's. A request that reaches an orphan which it may adopt does so, offer or not.
- Work counts as saved whichever of those three adopts it. A job isn't tried again if an adopted call
  times out.
- An orphan offers itself at each heartbeat, and once more to a node that announces a restart, if that's
  one of those that it offers itself to. If its offers overtake each other, a restarted caller goes by the
  last that was sent, and a replacement by the last to arrive.
- A caller follows any offer that fits before it takes a host's turn, unless it knows that the orphan's
  node has restarted. It prefers, in this order:
  1. an orphan that hasn't already drawn a call, even if its offer is stale and the other's is fresh
  2. an offer that isn't stale, which it is from two heartbeats after it was sent
  3. an orphan of a call that the caller replaces
  4. the latest deadline
  5. for a restarted caller, the newest of the orphans on one host

### With `try`
- A parent goes on without a tried child at that child's deadline, even while it's computing, or when
  it collects the child's report that it timed out. An orphan collects nothing, so it goes on only at
  the deadline. A child that's left at its deadline is sent no release, since it stops then by itself.
- A tried child's work is useful if it answers in time, and is wasted, as timed out, if it reports a
  timeout.
- If a tried child's deadline is also its parent's, or that of a sibling that isn't tried and hasn't
  answered, the parent times out, and the report doesn't say that it went on.

### With failover
- A host at once acknowledges each request that starts, renews or adopts a call, and no other.
- The failover time is counted from the latest of the caller's first request since choosing the host, its
  last acknowledgment from there, and its own adoption. An acknowledgment or result that arrives exactly
  at its end is too late. A caller that times out just then, or whose lease runs out, doesn't give up.
  One that news of a restart orphans in that same millisecond may.
- The caller at once calls the next host, with the same arguments and deadline, and counts its heartbeats
  from then. A host that's listed twice counts only where it's first listed. Work with one host never
  fails over, and neither does an orphan.
- The old call's result counts again if the caller comes round to its host. Like any call, it's released
  if it sends a result or an offer once its parent has stopped waiting.
- A replacement replaces every call that its caller had for that child on the hosts that it gave up on,
  and still does after it's adopted itself. A call that's made again after a restart replaces nothing.
- If a parent is given up on and then taken back, whichever of it and its replacement asks first has a
  child that's still an orphan, and the other starts that work afresh.
- If a call was adopted and then given up on, and neither its new parent nor its child ever heard of the
  adoption, nobody knows that it was replaced. That child's work starts afresh.
- A host is skipped only when hosts are taken in turn, and the turn goes on from the one chosen. A failover
  or an offer skips nothing, and doesn't move the turn. If all of a work's hosts would be skipped, none is.
- Any message from a host ends its being skipped, even in the millisecond of the failover, and so does a
  crash of the node that skips it.
