# Reviews
Each describes the program as it was then. Bugs 1 to 5 and points 1, 4 and 9 have since been fixed,
given a warning or made rules, and README.md lists the other points as limits.

## 2027-01-09, at c9886f4
Two bugs, both missed adoptions: a job times out while the work that it needs waits, on offer, on
another replica. I saw no panic, no wrong result and no breach of the ten rules in NOTES.md.

### What I tried
- 30,000 drawn scenarios with tries, failover, loss, splits and up to 40 faults. A separate script
  checked each full report's results, deadlines, grace periods, useful work and totals. All passed.
- 40,000 more on a perfect network, looking for work that started afresh beside an adoptable orphan.
- Odd text (a byte order mark, CRLF, Unicode spaces and names, cut-off lines, keywords as arguments),
  edge times and seeds, wrong options, a folder as input, a full disk, and `generate` piped into `run`.
- Size: 40,000 identical jobs adopted at once take 10 s, 20,000 in an outage 12 s, and a call that
  computes for 24 hours 4 s. The first two take three to four times as long when the jobs double.

### Bug 1: a restarted node follows an old offer for an orphan that a replica has since adopted

    nodes web api1 api2 db1 db2
    failover 150ms
    work batch on api1
      compute 180ms
      call query within 800ms
    work page on api1 api2
      compute 50ms
      call query within 800ms
    work query on db1 db2
      compute 500ms
    at 0ms job web batch within 1100ms
    at 150ms job web page within 1s
    at 300ms crash api1
    at 440ms restart api1

**Right:** job 1 is done at 688ms. When `api1.1#1` calls `query` at 657ms, its old query `db1.0#1` is
the only orphan left. That has identical work, an earlier deadline and grace until 675ms, and has been
offering itself to api1 on a network that loses nothing. README.md says that the caller's node "sends
its next identical call there". Without the `failover` line, or without job 2, it does.

**Seen:** `Job 1: batch() on web, timed out at 1100ms`, with no warning. The call goes to db2, whose
orphan api2 adopted at 483ms, and starts afresh. `db1.0#1` is "canceled: nobody adopted it", with 491ms
wasted. NOTES.md has a replacement put off such a stale offer, and makes no exception for a restart.

### Bug 2: with a range of latencies, a restarted caller can choose a host before the offer comes
Run this with `--seed 14`. The latency is the one that `generate` writes.

    nodes web db1 db2
    latency 1ms to 8ms
    work scan $m on db1 db2
      compute 500ms
    at 0ms job web scan may within 5s
    at 600ms job web scan june within 1s
    at 900ms crash web
    at 1080ms restart web

**Right:** job 2 adopts `db2.0#1`, an orphan from 975ms with grace until 1275ms, and is done at about
1120ms. NOTES.md allows a restarted node to miss an offer if a round trip takes longer than a heartbeat.
Here the longest is 16ms, the heartbeat is 25ms, and nothing is lost. With `latency 8ms`, which is never
quicker, the job is done at 1121ms.

**Seen:** `Job 2: scan(june) on web, timed out at 1600ms`, with no warning. It starts afresh on db1,
and the finished orphan is "canceled: nobody adopted it", with 500ms wasted. 233 of the seeds from 1 to
1,000 time out. It depends on the moment of the restart: at 1076ms or 1090ms, none of 100 did.

### For the owner to decide
These follow NOTES.md or a ticket, or aren't ruled out, but could hurt. A `;` stands for a new line.

1. **A tried child's answer never shows in a result.** This is NOTES.md's open question. A page that
   tries a 10ms visit `within 50ms` has the same result as with a 100ms one, yet the first counts as useful.
2. **`try` with no `within` doesn't protect a job from a dead host.** The parent waits until its own
   deadline, and times out, with no warning: `nodes web api log; work page on api; try visit;
   work visit on log; compute 10ms; at 0ms crash log; at 0ms job web page within 1s`.
3. **A tried child that fails as an orphan is run again,** since its parent never hears of it. This job
   times out, though its visit failed at 204ms. Without the crash it's done at 218ms: `nodes web api log db;
   work page on api; try visit; wait; compute 10ms; work visit on log; call query within 200ms;
   work query on db; compute 500ms; at 0ms job web page within 500ms; at 50ms crash web; at 300ms restart web`.
4. **A failover time that gets no warning can still come too soon for adoption.** If one acknowledgment
   is lost, the replacement calls before the child is an orphan. This job times out, and with
   `--failover 150ms` is done at 508ms: `nodes web api1 api2 db1 db2; failover 100ms;
   work page on api1 api2; call query; work query on db1 db2; compute 500ms;
   at 0ms job web page within 700ms; at 303ms split web; at 310ms heal; at 310ms crash api1`.
5. **An adoption can fail a job.** This one times out at 304ms, and with `--grace 0s` is done at 483ms:
   `nodes web api db; work page on api; call query within 300ms; work query on db; compute 200ms;
   at 0ms job web page within 2s; at 50ms crash web; at 50ms crash db; at 200ms restart db;
   at 250ms restart web`. Without failover, so can an offer from a host that then goes down for good.
6. **Other adoptions are missed with no warning,** as NOTES.md says: when a round trip is longer than a
   heartbeat (`latency 13ms` is enough), and when a caller and its host both crash.
7. **A job whose node is down at its deadline is reported as timing out at the restart.** One that was due
   at 1s, on a node that came back at 60s, says `timed out at 60000ms`. A job that's given to a node
   1ms before it restarts is dropped.

## 2027-01-09, second review, at 27134b1
The code is the same as in the review above, so its two bugs are still there. I found three smaller
ones, each at the edge of a timing rule. In each, a job times out with no warning while the work that it
needs waits as an orphan. I saw no panic, no wrong result and no breach of the ten rules in NOTES.md.

### What I tried
- 12,000 drawn scenarios, each compared with a changed copy: times scaled or shifted, every message
  doubled, `try` made `call`, `--brief` and `--totals`. Only doubling changed an answer, in 16 of them.
  The five that I read all have a failover time that gets a warning.
- The same scenarios on builds from before `try` (1538213) and before failover (5d80c9b). Without
  those features, every report is the same, as the tickets ask.
- 200,000 more, with a separate script checking saved work (exactly, for calls with no children), that
  a call is taken only from a parent that has died or been given up on, deadlines after adoption, how
  soon work stops, and which job lists each failover. All passed.
- 100,000 more, looking for replacements that miss an orphan, and for orphans or failovers without
  faults at the shortest lease and failover time that get no warning. There were none of the second kind.
- 23 ways to write a time, 20,000 unsorted lines with ties, a link, a closed or full stderr, a closed
  stdin or stdout, the same scenario twice, and a report piped back in.
- Shapes: a chain of 1,000 calls takes 3 s, 20,000 children at once or in a row 6 to 8 s, and 7,000
  crashes under one job 1 s. 100,000 generated jobs take 14 s and 2.4 GB, and a chain of 10,000 calls
  17 s and 8.4 GB.

### Bug 3: with a failover time equal to the lease, a replacement misses an orphan on a perfect network

    nodes web api1 api2 db1 db2
    latency 0ms
    failover 100ms
    work page $u on api1 api2
      call query $u
    work query $u on db1 db2
      compute 500ms
    at 0ms job web page ann within 700ms
    at 0ms job web page bob within 700ms
    at 310ms crash api1

**Right:** the replacement adopts `query(ann)` on db1, an orphan from 400ms with grace until 700ms, and
job 1 is done at about 500ms. The failover ticket says that a replacement "goes to their nodes rather
than taking hosts in turn". The failover time is one that README.md allows, and unlike in point 4
above, there's no split and no lost acknowledgment. With `latency 1ms` the job is done at 504ms.

**Seen:** `Job 1: page(ann) on web, timed out at 700ms`, with no warning. The query starts afresh on
db2, and the orphan's 500ms are wasted. It isn't only a tie at `0ms`. With `latency 1ms to 8ms` and
`--seed 32`, the replacement starts at 405ms and does the same, as it does for 14 of the seeds from 1 to
1,000. With that range and `--failover 110ms`, none of them times out.

### Bug 4: a restarted caller misses its orphan when a round trip is exactly one heartbeat

    nodes web db1 db2
    heartbeat 20ms
    latency 10ms
    work scan $m on db1 db2
      compute 500ms
    at 0ms job web scan may within 5s
    at 600ms job web scan june within 800ms
    at 1000ms crash web
    at 1010ms restart web

**Right:** job 2 adopts `db2.0#1`, which offers itself at 1020ms, and is done at 1120ms, as it is with
`heartbeat 21ms`. NOTES.md allows a miss only if a round trip takes *longer* than a heartbeat. Unlike in
bug 2, the latency is fixed, so no seed matters.

**Seen:** `Job 2: scan(june) on web, timed out at 1400ms`, with no warning. It starts afresh on db1, and
the finished orphan is "canceled: nobody adopted it", with 500ms wasted.

### Bug 5: a call that's orphaned by a restart just when it's due to give up still gives up

    nodes web api db1 db2
    failover 150ms
    work page on api
      call query
    work query on db1 db2
      compute 500ms
    at 0ms job web page within 700ms
    at 110ms split db1
    at 240ms crash web
    at 254ms restart web
    at 260ms heal

**Right:** no failover. NOTES.md says that "a caller that times out or is orphaned just then doesn't
give up", and `api.0#1` is orphaned at 256ms, just when it's due to. Once adopted, it takes its query
back from db1, and the job is done at 508ms, as it is with the restart at 253ms.

**Seen:** both `256ms  api.0#1 gave up on db1 for query(), and called db2` and `256ms  orphaned: its
caller restarted`. The query starts afresh on db2, db1's 496ms are wasted, and the job times out at
700ms. This needs an exact tie, so the owner may prefer to narrow the rule.

### For the owner to decide
These go on from the list above.

8. **A restarted caller may adopt the call that it had given up on, and not the replacement that holds
   the work.** This job times out, and its finished query is canceled. If web restarts *later*, at
   520ms, it's done at 553ms: `nodes web api1 api2 db; failover 150ms; work page on api1 api2;
   call query; work query on db; compute 500ms; at 0ms job web page within 800ms; at 110ms split api1;
   at 280ms heal; at 320ms crash web; at 450ms restart web`.
9. **A `#` inside a word begins a comment, and can silently remove a step's `within`.** This job times
   out at 1000ms, and with `/a` for `/a#top` is done at 54ms: `nodes web api log; work page on api;
   try visit /a#top within 50ms; work visit $u on log; compute 2s; at 0ms job web page within 1s`.
10. **A long deadline, written to mean "no deadline", is costly if the hosts stay down.** With failover,
    memory grows by about 400 MB for each simulated day, even with `--totals`. This takes 6 s and 2.9 GB,
    so `within 1y`, which is allowed and which I didn't run, would need about 150 GB: `nodes web a b;
    failover 150ms; work w on a b; at 0ms crash a; at 0ms crash b; at 0ms job web w within 7d`.
