# Notes

## Open questions about the spec
- **When is a call an orphan?** No node can know at once that another has crashed. Here a call is an
  orphan once its node hears that an ancestor's node has restarted, or once its lease runs out. Until
  then, which is at most one lease after the crash, it may still send a result to its own parent.
- **Who may adopt?** Only the caller's node after a restart, since the old parent is then certainly
  dead. A parent that was only cut off may adopt its own orphan again. Other callers may not, even
  for identical work.
- **What if the adopter's deadline is earlier than the orphan's?** The work starts afresh. The orphan's
  descendants may be out of reach, and would be left with deadlines later than their parent's.

## Rules that must always hold
1. A call has at most one current parent, and is never taken from a parent that's still alive.
2. An orphan is adopted only for identical work and arguments, and only during its grace period.
3. No child's deadline is later than its parent's, even after an adoption.
4. An orphan can't publish a result unless it has been adopted.
5. Work that nobody is waiting for stops within a lease and a grace period, down to the last
   descendant, whatever the network does.
6. A job is answered at most once, and crashes and adoptions never change its result.
7. The report counts every millisecond of work once, as useful or as wasted.
