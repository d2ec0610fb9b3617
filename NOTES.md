# Notes

## Open questions about the spec
- **When is a call an orphan?** No node can know at once that another has crashed. Here a call is an
  orphan once its node hears that an ancestor's node has restarted, or once its lease runs out. Until
  then, which is at most one lease after the crash, it may still send a result to its own parent.
- **Who may adopt?** Only the caller's node after a restart, since the old parent is then certainly
  dead. A parent that was only cut off may adopt its own orphan again. Other callers may not, even
  for identical work.
- **What if the adopter's deadline is earlier than the orphan's?** The work starts afresh. The orphan's
  descendants may be out of reach, and would be left with deadlines later than their parent's.
- **Should a job be tried again when an adopted call times out?** It isn't. A child's `within` keeps
  running while it's an orphan and can start no calls, so an adoption can fail a job that would have
  been done with `--grace 0s`. The alternative is to run that call afresh while the job has time.
- **How long should a restarted node wait for offers?** One heartbeat. If a round trip takes longer,
  as from `latency 13ms` with the default heartbeat, it may choose another replica before the offer
  comes, and there's no warning. Waiting longer would delay every restart.
- **Should a call that's made again go back to its old host?** Hosts are taken in turn. If a caller and
  its host both crash, the call may land on another replica, which can't adopt the old one's children.
  The alternative is to keep each call's host on disk, or to let other nodes adopt.
- **Should a caller fail over?** It doesn't, so a job times out if its host stays down, even when
  another replica is up. Failing over would run the work twice whenever a host is only cut off.

## Rules that must always hold
1. A call has at most one current parent, and is never taken from a parent that's still alive.
2. An orphan is adopted only for identical work and arguments, and only during its grace period.
3. No child's deadline is later than its parent's, even after an adoption.
4. An orphan can't publish a result unless it has been adopted.
5. Work that nobody is waiting for stops within a lease and a grace period, down to the last
   descendant, whatever the network does.
6. A job is answered at most once. Crashes, splits and adoptions may delay its result or leave it with
   none, but never change it, except through `$now`: a call that's made later, or made again, passes a
   later time, and that's different work.
7. The report counts every millisecond of work once, as useful or as wasted.

## Other rules
- All nodes read one clock, and a node can compute any number of calls at once.
- Work may run more than once. A caller repeats its request to the same host until its deadline, and
  doesn't fail over to another.
- Without an offer, a caller takes a work's hosts in turn. A restarted node waits one heartbeat for
  offers before it starts anything. A request that reaches a matching orphan adopts it, offer or not.
- A caller ignores an offer once it knows that the orphan's node has restarted. An orphan that has
  already drawn a call draws another only if it offers itself again, and no other offer fits.
- A result that arrives exactly at the deadline is late. A child that times out fails its parent,
  and so its job, and its siblings are canceled. An orphan that has failed is canceled at once.
- A child that's called `within 0ms` never starts, and fails its parent at once.
- A job that's given to a node that's down is dropped, and reported as unanswered.
- Jobs are numbered in order of time. Lines with the same time happen in the file's order, before any
  message or alarm at that time.
- A message is lost if a split separates its nodes when it's sent or when it arrives. A node's
  messages to itself are instant, and never lost to the network.
- Work counts as saved when a parent takes its orphan back after a split, as well as after a restart.
- A call repeats its result until it's released. The report mentions only the first time, and the
  first after each adoption.
- Times are whole milliseconds, up to a year. `generate` takes counts up to 50,000,000, which keeps
  its times within that.
