// Finds the timings in a scenario that are too short for the rules to work as they're meant to.
// Such a scenario is still run, since seeing what goes wrong may be its purpose.
import /src/node/work { tree_depth }
import ./scenario { Scenario }

pub fn warnings(scenario: Scenario) -> List<Text> {
  found = [
    false_orphans(scenario),
    hasty_failovers(scenario),
    early_replacements(scenario),
    missed_offers(scenario),
  ]

  found.filter_map(warning => warning)
}

// The longest that a healthy call can be left holding a lease before the next one reaches it,
// counted from when the job granted it.
pub fn renewal_time(scenario: Scenario) -> Duration {
  depth = tree_depth(scenario.catalog) catch _ { panic("a scenario's work never calls itself") }
  scenario.timing.heartbeat + scenario.conditions.max_latency * depth
}

fn false_orphans(scenario: Scenario) -> Text? {
  needed = renewal_time(scenario)
  if scenario.timing.lease > needed { return none }
  "healthy calls may be orphaned unless the lease is over {needed}"
}

fn longest_round_trip(scenario: Scenario) -> Duration { scenario.conditions.max_latency * 2 }

// The longest that a caller can go without an acknowledgment from a healthy host.
pub fn acknowledgment_time(scenario: Scenario) -> Duration {
  scenario.timing.heartbeat + longest_round_trip(scenario)
}

// A caller gives up too soon if its host may be healthy, or the old call may still hold its lease.
fn hasty_failovers(scenario: Scenario) -> Text? {
  failover = try scenario.timing.failover
  lease = scenario.timing.lease
  needed = acknowledgment_time(scenario)
  if failover >= lease and failover > needed { return none }
  "callers may give up too soon unless the failover time is at least the lease ({lease}) and over "
    + "{needed}"
}

// A replacement has to come after the orphans below the dead host are on offer. That takes a lease
// and a message from the caller's last acknowledgment, and a heartbeat more if one was lost.
fn early_replacements(scenario: Scenario) -> Text? {
  failover = try scenario.timing.failover
  needed = scenario.timing.lease + scenario.timing.heartbeat + scenario.conditions.max_latency
  if failover > needed { return none }
  "replacements may come too soon to adopt unless the failover time is {over(needed)}"
}

// A restarted node waits one heartbeat for the answers to its announcement.
fn missed_offers(scenario: Scenario) -> Text? {
  needed = longest_round_trip(scenario)
  if scenario.timing.heartbeat > needed or not scenario.has_restart() { return none }
  "restarted callers may miss their orphans unless the heartbeat is {over(needed)}"
}

fn over(time: Duration) -> Text { "over {time} ({time + 1ms} or more)" }
