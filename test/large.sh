#!/bin/sh
# Runs large scenarios through the built program, $PROGRAM.
set -eu

"$PROGRAM" generate --nodes 50 --jobs 10000 --faults 2500 > random
"$PROGRAM" run random > out
grep -Eq '^Jobs +10,000$' out

# Thousands of identical orphans are on offer at once, and each job has to adopt its own.
{
  printf 'nodes web db\nwork scan on db\ncompute 500ms\nat 100ms crash web\nat 200ms restart web\n'
  seq 5000 | sed 's/.*/at 0ms job web scan within 2s/'
} > identical
"$PROGRAM" run identical --totals > out
grep -Eq '^  orphaned and adopted +5,000$' out
grep -Eq '^  wasted +0ms$' out

"$PROGRAM" run random --failover 150ms --brief > out
[ "$(grep -c '^Job ' out)" = 10000 ]

# Thousands of identical jobs fail over at once, and each replacement has to adopt its own orphan.
{
  printf 'nodes web api1 api2 db\nfailover 150ms\nat 100ms crash api1\n'
  printf 'work page on api1 api2\ncall scan\nwork scan on db\ncompute 500ms\n'
  seq 5000 | sed 's/.*/at 0ms job web page within 2s/'
} > outage
"$PROGRAM" run outage --totals > out
grep -Eq '^Failovers +2,500$' out
grep -Eq '^  orphaned and adopted +2,500$' out
grep -Eq '^  wasted +0ms$' out

# A page tries thousands of calls that time out one after another, while its query runs.
{
  printf 'nodes web api db\nat 0ms job web page within 2s\n'
  printf 'work scan on db\ncompute 600ms\nwork page on api\ncall scan\n'
  for _ in $(seq 10); do seq 500 | sed 's/.*/try scan within &ms/'; done
} > tries
"$PROGRAM" run tries > out
[ "$(grep -c 'went on without scan()$' out)" = 5000 ]
grep -q '^Job 1: page() on web, done at 608ms ' out
grep -Eq '^  useful +600ms$' out
grep -Eq '^    no longer wanted +0ms$' out
