// The three ways in which a call stops waiting for a child: a reply, a deadline and a release.
part of call

pub fn Call.is_waiting_for(self, slot: Int) -> Bool {
  @outcome is none and @children[slot].is_pending()
}

// An orphan collects nothing. Its children are orphans too, even if they haven't heard yet.
pub fn Call.on_reply(edit self, reply: Reply, now: Time, edit out: Outbox) {
  claim out.has_only_added(old out, (_, message) => @is_own_release(message))
  claim if @custody.is_orphan() { self == old self }
  claim if @outcome != old @outcome { @has_released_pending_children(out) }

  // Whatever a tried child says, the call doesn't fail, and releases nobody.
  claim if (old @children).get(reply.link.slot) is some(child) and child.is_tried {
    @outcome == old @outcome and out.messages == old out.messages
  }

  // It uses one result for each child, and only from the host that it's asking.
  claim self == old self
    or ((old @children).get(reply.link.slot) is some(child)
      and child.is_pending()
      and old @outcome is none
      and reply.call.node == child.host
      and not child.is_failover_due(now))
  claim every other, child in old @children {
    other == reply.link.slot or @children.get(other) == child
  }

  slot = reply.link.slot
  if @custody.is_orphan() or not @is_waiting_for(slot) { return }
  if now >= @children[slot].deadline(@deadline()) { return }
  if not @children[slot].is_asking(reply.call.node, now) { return }

  out.record(reply.call, :collected(@id))
  match reply.outcome {
    :value(value) => @children[slot].collect(value)
    :timed_out if @children[slot].is_tried => @children[slot].go_without(@id, edit out)
    :timed_out => @finish(:timed_out, now, edit out)
  }
}

// Whether the call isn't waiting for any child that's already late.
spec fn Call.is_on_time(self, now: Time) -> Bool {
  @outcome is not none
    or every child in @children { not child.is_pending() or now < child.deadline(@deadline()) }
}

// The earliest deadline of the call and the children that it's waiting for.
fn Call.first_deadline(self) -> Time {
  claim result <= @deadline()
  claim every now: Time { (now < result) == (now < @deadline() and @is_on_time(now)) }

  var first = @deadline()
  for slot, child in @children {
    if @is_waiting_for(slot) { first = min(first, child.deadline(@deadline())) }
  }

  first
}

fn Call.needs_late_child(self, now: Time) -> Bool {
  claim result == any child in @children {
    not child.is_tried and child.value() is none and now >= child.deadline(@deadline())
  }

  @children.any(child => not child.is_tried and child.has_missed_deadline(@deadline(), now))
}

// They need no release, since a call stops by itself at its deadline.
fn Call.drop_late_children(edit self, now: Time, edit out: Outbox) {
  deadline = @deadline()
  for edit child in @children {
    if child.is_tried and child.has_missed_deadline(deadline, now) {
      child.go_without(@id, edit out)
    }
  }
}

spec fn Call.is_own_release(self, message: Message) -> Bool {
  message is :release(link) and link.parent == @id
}

spec fn Call.has_released_pending_children(self, out: Outbox) -> Bool {
  every slot, child in @children {
    not child.is_pending() or out.messages.has((child.host, :release(Link { parent: @id, slot })))
  }
}

// A call that has an outcome released its children when it finished, and doesn't do so again.
fn Call.release_children(self, edit out: Outbox) {
  claim out.has_only_added(old out, (_, message) => @is_own_release(message))
  claim if @outcome is none { @has_released_pending_children(out) }
  claim if not @children.any(child => child.is_pending()) { out.messages == old out.messages }

  for slot, child in @children {
    if @is_waiting_for(slot) { out.send(child.host, :release(Link { parent: @id, slot })) }
  }
}
