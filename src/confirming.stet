// The rules that only a replica in confirm mode follows.
part of replica

// Begins the view that it has just entered. What came early for that view is still here.
fn Replica.start_confirming(edit self, edit outbox: Outbox) {
  claim @forges_nothing(outbox, old self, old outbox, none)

  @endorsements.forget_before(@witness.view)
  @acknowledgments.forget_before(@witness.view)
  @longest_endorsement = none
  @longest_acknowledgment = none
  @endorse_accepted(edit outbox)
}

// Endorses whatever it has accepted and not yet endorsed.
fn Replica.endorse_accepted(edit self, edit outbox: Outbox) {
  claim @forges_nothing(outbox, old self, old outbox, none)

  while @witness.endorse_next() is some(endorsement) {
    invariant @forges_nothing(outbox, old self, old outbox, none)

    @longest_endorsement = endorsement
    outbox.broadcast(:endorsement(endorsement, @latest_order), sender: @witness.id)
    @on_endorsement(endorsement, edit outbox)
    @execute_if_confirmed(endorsement.content.acknowledgment(), edit outbox)
  }
}

// Acknowledges a history once, when it has three endorsements of it and has endorsed it itself.
fn Replica.on_endorsement(edit self, endorsement: SignedEndorsement, edit outbox: Outbox) {
  claim @forges_nothing(outbox, old self, old outbox, :endorsement(endorsement, none))

  endorsed = endorsement.content
  if @witness.mode != :confirm or endorsed.view < @witness.view { return }

  place = Place.of(endorsed.view, endorsed.history)
  @endorsements.add(place, endorsement)
  endorsements = @endorsements.quorum(place, endorsed) else return
  promise = @witness.acknowledge_endorsed(endorsed, endorsements) else return
  @endorsements.close(place)
  is_covered =
    @longest_acknowledgment is some(longest) and longest.content.history.size() >= place.size
  if not is_covered { @longest_acknowledgment = promise }

  outbox.broadcast(:acknowledgment(promise), sender: @witness.id)
  @on_acknowledgment(promise, edit outbox)
}

fn Replica.on_acknowledgment(edit self, promise: SignedAcknowledgment, edit outbox: Outbox) {
  claim @forges_nothing(outbox, old self, old outbox, :acknowledgment(promise))

  promised = promise.content
  if @witness.mode != :confirm or promised.view < @witness.view { return }

  @acknowledgments.add(Place.of(promised.view, promised.history), promise)
  @execute_if_confirmed(promised, edit outbox)
}

// Its own acknowledgment needn't be one of the three.
fn Replica.execute_if_confirmed(edit self, promised: Acknowledgment, edit outbox: Outbox) {
  claim @forges_nothing(outbox, old self, old outbox, none)

  place = Place.of(promised.view, promised.history)
  promises = @acknowledgments.quorum(place, promised) else return
  if not @witness.confirm(Confirmation { promise: promised, promises }) { return }
  @acknowledgments.close(place)
  @execute_until(@witness.confirmed_size, edit outbox)
}

// The longest of each makes up for any shorter one that was lost.
fn Replica.repeat_longest(self, edit outbox: Outbox) {
  if @longest_endorsement is some(endorsement) {
    outbox.broadcast(:endorsement(endorsement, @latest_order), sender: @witness.id)
  }

  if @longest_acknowledgment is some(promise) {
    outbox.broadcast(:acknowledgment(promise), sender: @witness.id)
  }
}
