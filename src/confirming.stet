// The rules that only a replica in confirm mode follows.
part of replica

// Begins the view that it has just entered. What came early for that view is still here.
fn Replica.start_confirming(edit self, edit outbox: Outbox) {
  claim @forges_nothing(outbox, old self, old outbox, none)

  @endorsements.forget_before(@witness.view)
  @acknowledgments.forget_before(@witness.view)
  @longest_endorsement = none
  @longest_acknowledgment = none
  @endorse_accepted(edit outbox)
}

// Endorses whatever it has accepted and not yet endorsed.
fn Replica.endorse_accepted(edit self, edit outbox: Outbox) {
  claim @forges_nothing(outbox, old self, old outbox, none)

  while @witness.endorse_next() is some(endorsement) {
    invariant @forges_nothing(outbox, old self, old outbox, none)

    @longest_endorsement = endorsement
    outbox.broadcast(:endorsement(endorsement, copy @latest_order), sender: @witness.id)
    @on_endorsement(endorsement, edit outbox)
    @execute_if_confirmed(endorsement.content.acknowledgment(), edit outbox)
  }
}

// True if the message has this replica's signature on a history of this view that conflicts with
// the given one.
spec fn has_signed_against(message: ToReplica, signer: Int, view: Int, history: [Request]) -> Bool {
  message is :endorsement(endorsement, shown)
    and ((endorsement.signer == signer
        and endorsement.content.view == view
        and not agree(endorsement.content.history.requests(), history))
      or (shown is some(order)
        and order.signer == signer
        and order.content.view == view
        and not agree(order.content.history.requests(), history)))
}

spec fn Replica.is_due_to_catch(self, message: ToReplica) -> Bool {
  view = @witness.view
  @witness.mode == :confirm
    and @witness.id != primary_of(view)
    and @witness.history_view == view
    and @caught_view != view
    and message is :endorsement(endorsement, _)
    and endorsement.content.view == view
    and not agree(endorsement.content.history.requests(), @witness.history)
    and has_signed_against(message, primary_of(view), view, @witness.history)
}

spec fn has_complaint_to_all(outbox: Outbox, sender: Int, view: Int) -> Bool {
  every other in 0..4 {
    other == sender or any envelope in outbox.envelopes {
      envelope is :to_replica(to, :complaints([complaint]))
        and to == other
        and complaint.signer == sender
        and complaint.content.view == view
    }
  }
}

// A backup complains, once in a view, if an endorsement shows that the primary told two stories.
fn Replica.check_for_lie(
  edit self,
  endorsement: SignedEndorsement,
  shown: SignedOrder?,
  edit outbox: Outbox,
) {
  claim @forges_nothing(outbox, old self, old outbox, none)

  view = endorsement.content.view
  if @witness.mode != :confirm or @is_primary() or not @witness.is_active() { return }
  if view != @witness.view or @caught_view == view { return }
  if not endorsement.content.history.conflicts_with(@witness.history) { return }

  // A backup's word isn't enough, or one that lies could unseat every honest primary.
  is_signed_by_primary =
    endorsement.signer == primary_of(view) or (shown is some(order) and @is_contradicted_by(order))
  if not is_signed_by_primary { return }

  @caught_view = view
  @complain(edit outbox)
}

// True if its own primary signed this order, for this view, against what it has accepted.
fn Replica.is_contradicted_by(self, order: SignedOrder) -> Bool {
  is_from_primary(order)
    and order.content.view == @witness.view
    and order.content.history.conflicts_with(@witness.history)
}

// Acknowledges a history once, when it has three endorsements of it and has endorsed it itself.
fn Replica.on_endorsement(edit self, endorsement: SignedEndorsement, edit outbox: Outbox) {
  claim @forges_nothing(outbox, old self, old outbox, :endorsement(endorsement, none))

  endorsed = endorsement.content
  if @witness.mode != :confirm or endorsed.view < @witness.view { return }

  place = Place.of(endorsed.view, endorsed.history)
  @endorsements.add(place, endorsement)
  endorsements = @endorsements.quorum(place, endorsed) else return
  promise = @witness.acknowledge(:endorsements(endorsed, endorsements)) else return
  @endorsements.close(place)
  is_covered =
    @longest_acknowledgment is some(longest) and longest.content.history.size() >= place.size
  if not is_covered { @longest_acknowledgment = promise }

  outbox.broadcast(:acknowledgment(promise), sender: @witness.id)
  @on_acknowledgment(promise, edit outbox)
}

fn Replica.on_acknowledgment(edit self, promise: SignedAcknowledgment, edit outbox: Outbox) {
  claim @forges_nothing(outbox, old self, old outbox, :acknowledgment(promise))

  promised = promise.content
  if @witness.mode != :confirm or promised.view < @witness.view { return }

  @acknowledgments.add(Place.of(promised.view, promised.history), promise)
  @execute_if_confirmed(promised, edit outbox)
}

// Its own acknowledgment needn't be one of the three.
fn Replica.execute_if_confirmed(edit self, promised: Acknowledgment, edit outbox: Outbox) {
  claim @forges_nothing(outbox, old self, old outbox, none)

  place = Place.of(promised.view, promised.history)
  promises = @acknowledgments.quorum(place, promised) else return
  if not @witness.confirm(Confirmation { promise: promised, promises }) { return }
  @acknowledgments.close(place)
  @execute_until(@witness.confirmed_size, edit outbox)
}

// The longest of each makes up for any shorter one that was lost.
fn Replica.repeat_longest(self, edit outbox: Outbox) {
  if @longest_endorsement is some(endorsement) {
    outbox.broadcast(:endorsement(endorsement, @latest_order), sender: @witness.id)
  }

  if @longest_acknowledgment is some(promise) {
    outbox.broadcast(:acknowledgment(promise), sender: @witness.id)
  }
}
