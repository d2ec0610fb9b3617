// Runs the steps of the call's work, as far as its result.
part of call

// An orphan goes on computing, in the hope of adoption, but starts no new calls.
fn Call.run_steps(edit self, context: Context, edit placement: Placement, edit out: Outbox) {
  proved require @outcome is none and context.now < @deadline()
  claim @is_on_time(context.now)
  claim if @outcome is not none { @has_released_pending_children(out) }
  claim if @outcome == :timed_out {
    @needs_late_child(context.now)
  } else {
    out.messages == old out.messages
  }

  claim every slot, child in old @children {
    @children.get(slot) == child or child.has_missed_deadline(@deadline(), context.now)
  }

  claim out.has_only_added(old out, (_, message) => @is_own_release(message))

  now = context.now
  if now >= @first_deadline() {
    if @needs_late_child(now) { return @finish(:timed_out, now, edit out) }
    @drop_late_children(now, edit out)
  }

  steps = context.catalog[@custody.request.task.work].steps
  while now >= @busy_until {
    step = steps.get(@next_step) else return @finish_if_complete(now, edit out)
    match step {
      :compute(duration) => {
        @busy_until = now + duration
        out.record(@id, :computing(duration))
      }
      // A try with no time needs no host and can't fail the call, so even an orphan goes past it.
      :call(invocation) if invocation.is_tried and invocation.has_no_time() =>
        out.record(@id, :went_on_without(invocation.task(@custody.request.task, now)))
      :call(_) if @custody.is_orphan() => return
      :call(invocation) => {
        @start_child(invocation, context, edit placement)

        // A `call` with no time is a late child like any other: it has taken a host's turn, and
        // that host gets a release. The call fails here, before it sends a request or goes on.
        if invocation.has_no_time() { return @finish(:timed_out, now, edit out) }
      }
      :wait => if @children.any(child => child.is_pending()) { return }
    }

    @next_step += 1
  }
}

fn Call.start_child(
  edit self,
  invocation: Invocation,
  context: Context,
  edit placement: Placement,
) {
  now = context.now
  task = invocation.task(@custody.request.task, now)
  cutoff = invocation.timeout.map(timeout => now + timeout)
  hosts = context.catalog[task.work].hosts
  deadline = child_deadline(@deadline(), cutoff)
  host = placement.choose(task, deadline, hosts, context.restarts, now, @custody.predecessors)
  patience = patience_for(task, context)
  @children.push(Child(@children.size, host, task, cutoff, patience, invocation.is_tried))
  @next_heartbeat = now
}

fn Call.finish_if_complete(edit self, now: Time, edit out: Outbox) {
  if @children.any(child => child.is_pending()) { return }

  // A crash can decide whether a tried child answers, and a crash mustn't change a result.
  needed = @children.filter_map(child => if child.is_tried { none } else { child.value() })
  @finish(:value(result_of(@custody.request.task, needed)), now, edit out)
}

fn Call.finish(edit self, outcome: Outcome, now: Time, edit out: Outbox) {
  @release_children(edit out)
  @outcome = outcome
  @next_heartbeat = now
  out.record(@id, :finished(outcome))
}
