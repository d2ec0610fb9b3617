import ./protocol { Restarts, Time }
import ./work { Catalog }

pub data Timing {
  heartbeat: Duration = 25ms,  // How often requests, results and offers are repeated.
  lease: Duration = 100ms,  // How long a tree is trusted to be wanted after its job last said so.
  grace: Duration = 300ms,  // How long an orphan waits to be adopted.
  failover: Duration? = none,  // How long a caller bears with a silent host, if it ever gives up.
} where 0s < heartbeat < lease, grace >= 0s, failover is not some(time) or time > heartbeat

// Says why a failover time can't be used, if it can't.
pub fn Timing.failover_refusal(self, failover: Duration) -> Text? {
  if failover > @heartbeat { return none }
  "the failover time ({failover}) has to be above the heartbeat ({@heartbeat})"
}

// What a node knows, apart from its own calls and jobs.
pub data Knowledge {
  timing: Timing,
  catalog: Frozen<Catalog>,  // All nodes share it, since it may name every one of them.
  restarts: Restarts = Restarts(),
}

// That knowledge and the time, as they're lent to a call or a job for one message or alarm.
pub data Context { now: Time, timing: Timing, catalog: read Catalog, restarts: read Restarts }

pub fn Knowledge.at(self, now: Time) -> Context {
  Context { now, timing: @timing, catalog: @catalog.value, restarts: @restarts }
}
