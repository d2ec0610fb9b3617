import ./protocol { Restarts, Time }
import ./work { Catalog }

pub data Timing {
  heartbeat: Duration = 25ms,  // How often requests, results and offers are repeated.
  lease: Duration = 100ms,  // How long a tree is trusted to be wanted after its job last said so.
  grace: Duration = 300ms,  // How long an orphan waits to be adopted.
} where 0s < heartbeat < lease, grace >= 0s

// What a node knows while it handles one message or alarm.
pub data Context { now: Time, timing: Timing, catalog: read Catalog, restarts: read Restarts }
