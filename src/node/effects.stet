// What a node's rules ask of the world around them. The rules use no clock and no network: they are
// given the time, and fill an outbox.
import ./custody { Cause, Reply }
import ./offers { Offer }
import ./protocol { Acknowledgment, CallId, Link, NodeName, Outcome, Request, Task, Time }

pub type Message =
  | request(Request)
  | acknowledgment(Acknowledgment)
  | reply(Reply)
  | offer(Offer)
  | release(Link)  // The parent has the child's result, or no longer wants it.
  | restarted      // It's sent for the restart number on its envelope.

// Every message carries its sender's restart number.
pub data Envelope { sender: NodeName, restart: Int, message: Message }

pub type Ending =
  | released
  | crashed
  | expired    // Its deadline came.
  | unadopted  // Its grace period ended.
  | hopeless   // It was an orphan that had timed out, and so of no use to anyone.

pub type CallEvent =
  | started(Request)
  | computing(Duration)
  | orphaned(Cause, grace_end: Time)
  | adopted(Request)
  | extended(deadline: Time)  // An ancestor's adoption gave it more time.
  | went_on_without(Task)     // A child that it tried timed out.
  | finished(Outcome)
  | published(parent: CallId)
  | collected(parent: CallId)
  | ended(Ending)

pub type JobEvent = attempted(CallId) | answered(Outcome)

// A call or an attempt gave up on one host for a child, and called another.
pub data Failover { link: Link, task: Task, from: NodeName, to: NodeName }

pub type Event = call(CallId, CallEvent) | job(number: Int, JobEvent) | failover(Failover)

pub data Outbox {
  messages: List<(NodeName, Message)> = [],
  alarms: List<(Time, CallId)> = [],
  events: List<Event> = [],  // These are for the report. No rule reads them.
}

// Whether it has all the messages of an earlier outbox, and those added since are all allowed.
pub spec fn Outbox.has_only_added(
  self,
  earlier: Outbox,
  is_allowed: fn(NodeName, Message) -> Bool,
) -> Bool {
  earlier.messages.size <= @messages.size
    and (every index in 0..earlier.messages.size { @messages[index] == earlier.messages[index] })
    and every index in earlier.messages.size..@messages.size {
      is_allowed(@messages[index].0, @messages[index].1)
    }
}

pub spec fn Outbox.has_alarms_of(self, earlier: Outbox) -> Bool {
  every alarm in earlier.alarms { @alarms.has(alarm) }
}

pub fn Outbox.send(edit self, take to: NodeName, take message: Message) {
  @messages.push((to, message))
}

pub fn Outbox.record(edit self, take call: CallId, take event: CallEvent) {
  @events.push(:call(call, event))
}
