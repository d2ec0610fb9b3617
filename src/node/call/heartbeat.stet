// What a call sends at each heartbeat: its offers, its result or its requests.
part of call

// All that a call may ever send.
pub spec fn Call.may_send(self, to: NodeName, message: Message) -> Bool {
  own = @custody.request
  match message {
    :request(request) => not @custody.is_orphan()
      and request.link.parent == @id
      and request.ancestors == own.ancestors + [own.link.parent]
      and request.deadline <= own.deadline
      and request.lease_end <= own.lease_end
    :reply(reply) => not @custody.is_orphan()
      and to == own.link.parent.node
      and reply.link == own.link
      and reply.call == @id
      and reply.outcome == @outcome
    :offer(offer) => @custody.is_orphan()
      and match offer.audience {
        :restarted_caller => to == own.link.parent.node
        :replacement(parent) => to != own.link.parent.node and own.caller == parent
      }
      and offer.orphan == @id
      and offer.task == own.task
    :release(_) => @is_own_release(message)
    :acknowledgment(_) | :restarted => false
  }
}

// Any message may be lost, so the call repeats whichever suits its state until that changes.
fn Call.send_heartbeat(edit self, context: Context, edit out: Outbox) {
  claim out.has_only_added(old out, (to, message) => @may_send(to, message))
  claim if @custody.is_orphan() and @custody.request.caller is not none {
    out.messages.size > old out.messages.size
  } else if @custody.is_orphan() or @outcome is not none {
    out.messages.size == old out.messages.size + 1
  }

  link = @custody.request.link
  if @custody.is_orphan() {
    @send_offers(context, edit out, _ => true)
  } else if @outcome is some(outcome) {
    reply = @custody.publish(@id, outcome, context.restarts, context.now)
      else panic("a call that has just passed its review may publish")
    out.send(link.parent.node, :reply(reply))
    out.record(@id, :published(link.parent))
  } else {
    parent = @custody.as_parent(@id, context.timing.failover is not none)
    for edit child in @children {
      if not child.is_pending() { continue }
      request = child.next_request(parent)
      out.send(child.host, :request(request))
    }
  }
}

// Makes an extra offer to one node, if the call is an orphan that offers itself there.
pub fn Call.repeat_offer(self, node: NodeName, context: Context, edit out: Outbox) {
  claim out.has_only_added(old out, (to, message) => @may_send(to, message))

  @send_offers(context, edit out, recipient => recipient == node)
}

fn Call.send_offers(self, context: Context, edit out: Outbox, is_included: fn(NodeName) -> Bool) {
  grace_end = @custody.grace_end else return
  Request { link, task, deadline, .. } = @custody.request
  stale_at = context.now + context.timing.heartbeat * 2
  for_each_recipient(@custody.request, context.catalog, is_included, (to, audience) => {
    out.send(to, :offer(Offer { orphan: @id, link, task, deadline, grace_end, stale_at, audience }))
  })
}
