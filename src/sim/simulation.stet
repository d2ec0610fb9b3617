// Runs a scenario's nodes on its network, in simulated time, until nothing is left to happen.
import /src/node/effects { Envelope, Event, Outbox }
import /src/node/job { Job }
import /src/node/node { Node, Saved }
import /src/node/protocol { CallId, NodeName, Time }
import ./network { Network }
import ./scenario { Action, Fault, Scenario, Submission }

pub type Entry = submitted(NodeName, Job) | fault(Fault) | event(Event)

// What an observer who can see every node would have seen.
pub data Trace {
  entries: List<(Time, Entry)> = [],
  messages_sent: Int = 0,
  has_failover: Bool = false,
}

// An envelope is boxed because it's large, and the agenda moves its items about.
type Stimulus = action(Action) | delivery(to: NodeName, Box<Envelope>) | alarm(CallId)

// Things that are due at the same time happen in the order that they were scheduled.
data Scheduled { time: Time, order: Int, stimulus: Stimulus }

fn is_before(a: Scheduled, b: Scheduled) -> Bool { (a.time, a.order) < (b.time, b.order) }

type World {
  names: List<NodeName>,
  up: Map<NodeName, Node>,
  down: Map<NodeName, Saved> = Map(),
  network: Network,
  now: Time = 0s,
  agenda: Heap<Scheduled> = Heap(),
  scheduled_count: Int = 0,
  job_count: Int = 0,
  log: Trace,
}

pub fn run(scenario: Scenario) -> Trace {
  catalog = Frozen.of(scenario.catalog)
  var world = World {
    names: scenario.nodes,
    up: Map.of(scenario.nodes, name => (name, Node(name, scenario.timing, catalog))),
    network: Network(scenario.conditions, scenario.seed),
    log: Trace { has_failover: scenario.timing.failover is not none },
  }

  for (time, action) in scenario.actions { world.schedule(time, :action(action)) }
  while world.agenda.pop(is_before) is some(next) {
    world.now = next.time
    match next.stimulus {
      :action(:submit(submission)) => world.submit(submission)
      :action(:fault(fault)) => world.inject(fault)
      :delivery(to, envelope) => world.deliver(to, envelope.value)
      :alarm(call) => world.wake(call)
    }
  }

  world.log
}

fn World.schedule(edit self, time: Time, take stimulus: Stimulus) {
  @scheduled_count += 1
  @agenda.push(Scheduled { time, order: @scheduled_count, stimulus }, is_before)
}

fn World.record(edit self, take entry: Entry) { @log.entries.push((@now, entry)) }

fn World.submit(edit self, submission: Submission) {
  @job_count += 1
  job = Job { number: @job_count, task: submission.task, deadline: @now + submission.timeout }
  @record(:submitted(submission.node, job))
  @visit(submission.node, (edit node, now, edit out) => node.submit(job, now, edit out))
}

// A message that's on its way when the network splits is lost too.
fn World.deliver(edit self, to: NodeName, envelope: Envelope) {
  if not @network.connects(envelope.sender, to) { return }
  @visit(to, (edit node, now, edit out) => node.receive(envelope, now, edit out))
}

fn World.wake(edit self, call: CallId) {
  @visit(call.node, (edit node, now, edit out) => node.wake(call, now, edit out))
}

fn World.inject(edit self, fault: Fault) {
  @record(:fault(fault))
  var out = Outbox {}
  match fault {
    :crash(name) => {
      node = @up.swap_remove(name) else panic("a scenario only crashes a node that's up")
      @down[name] = node.crash(edit out)
      @dispatch(name, node.restart, out)
    }
    :restart(name) => {
      saved = @down.swap_remove(name) else panic("a scenario only restarts a node that's down")
      @up[name] = Node.recover(saved, @names, @now, edit out)
      @dispatch(name, @up[name].restart, out)
    }
    :split(group) => @network.split(group)
    :heal => @network.heal()
  }
}

// Lets a node act, unless it's down.
fn World.visit(edit self, name: NodeName, act: fn(edit Node, Time, edit Outbox)) {
  edit node = @up.get(name) else return
  var out = Outbox {}
  act(edit node, @now, edit out)
  restart = node.restart
  @dispatch(name, restart, out)
}

fn World.dispatch(edit self, sender: NodeName, restart: Int, take out: Outbox) {
  Outbox { messages, alarms, events } = take out
  for event in take events { @record(:event(event)) }
  for (time, call) in take alarms { @schedule(time, :alarm(call)) }
  for (to, message) in messages {
    @log.messages_sent += 1
    for delay in @network.transmit(sender, to) {
      @schedule(@now + delay, :delivery(to, Box.of(Envelope { sender, restart, message })))
    }
  }
}
