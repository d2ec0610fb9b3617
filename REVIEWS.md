# Reviews

## 2027-01-09, at c9886f4
Two bugs, both missed adoptions: a job times out while the work that it needs waits, on offer, on
another replica. I saw no panic, no wrong result and no breach of the ten rules in NOTES.md.

### What I tried
- 30,000 drawn scenarios with tries, failover, loss, splits and up to 40 faults. A separate script
  checked each full report's results, deadlines, grace periods, useful work and totals. All passed.
- 40,000 more on a perfect network, looking for work that started afresh beside an adoptable orphan.
- Odd text (a byte order mark, CRLF, Unicode spaces and names, cut-off lines, keywords as arguments),
  edge times and seeds, wrong options, a folder as input, a full disk, and `generate` piped into `run`.
- Size: 40,000 identical jobs adopted at once take 10 s, 20,000 in an outage 12 s, and a call that
  computes for 24 hours 4 s. The first two take three to four times as long when the jobs double.

### Bug 1: a restarted node follows an old offer for an orphan that a replica has since adopted

    nodes web api1 api2 db1 db2
    failover 150ms
    work batch on api1
      compute 180ms
      call query within 800ms
    work page on api1 api2
      compute 50ms
      call query within 800ms
    work query on db1 db2
      compute 500ms
    at 0ms job web batch within 1100ms
    at 150ms job web page within 1s
    at 300ms crash api1
    at 440ms restart api1

**Right:** job 1 is done at 688ms. When `api1.1#1` calls `query` at 657ms, its old query `db1.0#1` is
the only orphan left. That has identical work, an earlier deadline and grace until 675ms, and has been
offering itself to api1 on a network that loses nothing. README.md says that the caller's node "sends
its next identical call there". Without the `failover` line, or without job 2, it does.

**Seen:** `Job 1: batch() on web, timed out at 1100ms`, with no warning. The call goes to db2, whose
orphan api2 adopted at 483ms, and starts afresh. `db1.0#1` is "canceled: nobody adopted it", with 491ms
wasted. NOTES.md has a replacement put off such a stale offer, and makes no exception for a restart.

### Bug 2: with a range of latencies, a restarted caller can choose a host before the offer comes
Run this with `--seed 14`. The latency is the one that `generate` writes.

    nodes web db1 db2
    latency 1ms to 8ms
    work scan $m on db1 db2
      compute 500ms
    at 0ms job web scan may within 5s
    at 600ms job web scan june within 1s
    at 900ms crash web
    at 1080ms restart web

**Right:** job 2 adopts `db2.0#1`, an orphan from 975ms with grace until 1275ms, and is done at about
1120ms. NOTES.md allows a restarted node to miss an offer if a round trip takes longer than a heartbeat.
Here the longest is 16ms, the heartbeat is 25ms, and nothing is lost. With `latency 8ms`, which is never
quicker, the job is done at 1121ms.

**Seen:** `Job 2: scan(june) on web, timed out at 1600ms`, with no warning. It starts afresh on db1,
and the finished orphan is "canceled: nobody adopted it", with 500ms wasted. 233 of the seeds from 1 to
1,000 time out. It depends on the moment of the restart: at 1076ms or 1090ms, none of 100 did.

### For the owner to decide
These follow NOTES.md or a ticket, or aren't ruled out, but could hurt. A `;` stands for a new line.

1. **A tried child's answer never shows in a result.** This is NOTES.md's open question. A page that
   tries a 10ms visit `within 50ms` has the same result as with a 100ms one, yet the first counts as useful.
2. **`try` with no `within` doesn't protect a job from a dead host.** The parent waits until its own
   deadline, and times out, with no warning: `nodes web api log; work page on api; try visit;
   work visit on log; compute 10ms; at 0ms crash log; at 0ms job web page within 1s`.
3. **A tried child that fails as an orphan is run again,** since its parent never hears of it. This job
   times out, though its visit failed at 204ms. Without the crash it's done at 218ms: `nodes web api log db;
   work page on api; try visit; wait; compute 10ms; work visit on log; call query within 200ms;
   work query on db; compute 500ms; at 0ms job web page within 500ms; at 50ms crash web; at 300ms restart web`.
4. **A failover time that gets no warning can still come too soon for adoption.** If one acknowledgment
   is lost, the replacement calls before the child is an orphan. This job times out, and with
   `--failover 150ms` is done at 508ms: `nodes web api1 api2 db1 db2; failover 100ms;
   work page on api1 api2; call query; work query on db1 db2; compute 500ms;
   at 0ms job web page within 700ms; at 303ms split web; at 310ms heal; at 310ms crash api1`.
5. **An adoption can fail a job.** This one times out at 304ms, and with `--grace 0s` is done at 483ms:
   `nodes web api db; work page on api; call query within 300ms; work query on db; compute 200ms;
   at 0ms job web page within 2s; at 50ms crash web; at 50ms crash db; at 200ms restart db;
   at 250ms restart web`. Without failover, so can an offer from a host that then goes down for good.
6. **Other adoptions are missed with no warning,** as NOTES.md says: when a round trip is longer than a
   heartbeat (`latency 13ms` is enough), and when a caller and its host both crash.
7. **A job whose node is down at its deadline is reported as timing out at the restart.** One that was due
   at 1s, on a node that came back at 60s, says `timed out at 60000ms`. A job that's given to a node
   1ms before it restarts is dropped.
