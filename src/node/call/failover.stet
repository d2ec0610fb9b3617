// Gives up on the hosts of children that have been silent for the failover time.
part of call

pub fn Call.on_acknowledgment(edit self, acknowledgment: Acknowledgment, now: Time) {
  @children[acknowledgment.link.slot].on_acknowledgment(acknowledgment, now)
}

fn Call.may_fail_over(self) -> Bool { @outcome is none and not @custody.is_orphan() }

fn Call.fail_over_where_due(
  edit self,
  context: Context,
  edit placement: Placement,
  edit out: Outbox,
) {
  proved require context.now < @deadline()  // So there is a later time to give up at.
  claim every child in @children {
    not (child.is_pending() and child.is_failover_due(context.now))
  }

  claim every slot, child in old @children {
    @children.get(slot) == child or (child.is_pending() and child.is_failover_due(context.now))
  }

  for edit child in @children {
    if child.is_pending() and child.is_failover_due(context.now) {
      child.fail_over(@id, context, edit placement, edit out)
      @next_heartbeat = context.now
    }
  }
}

// When it's next due to give up on a host, or `limit` if that's sooner.
fn Call.first_failover(self, limit: Time) -> Time {
  claim result <= limit
  claim every child in @children {
    not child.is_pending() or child.give_up_time() is not some(time) or result <= time
  }

  claim every now: Time {
    (now < result)
      == (now < limit
        and every child in @children { not (child.is_pending() and child.is_failover_due(now)) })
  }

  var first = limit
  for child in @children {
    if child.is_pending() and child.give_up_time() is some(time) { first = min(first, time) }
  }

  first
}
