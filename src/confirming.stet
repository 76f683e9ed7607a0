// What a replica keeps and does in confirm mode alone. It trades endorsements and acknowledgments
// with the others until its witness takes a history as confirmed. The replica then executes that.
import ./messages {
  Acknowledgment, Confirmation, Endorsement, Outbox, SignedAcknowledgment, SignedEndorsement,
  SignedOrder, ToReplica, View, is_from_primary, primary_of,
}
import ./poll { Place, Poll }
import ./statement { Statement }
import ./witness { Witness }

pub type Confirmer {
  endorsements: Poll<Endorsement> = Poll.new(),
  acknowledgments: Poll<Acknowledgment> = Poll.new(),
  // The replica's own, of the last view that it entered.
  longest_endorsement: SignedEndorsement? = none,
  longest_acknowledgment: SignedAcknowledgment? = none,
  // The last view whose primary it caught lying.
  pub readonly caught_view: View? = none,
}

pub fn Confirmer.new() -> Confirmer { Confirmer {} }

pub spec fn Confirmer.holds(self, statement: Statement) -> Bool {
  (statement is :endorsement(signed)
      and (@endorsements.has(signed) or @longest_endorsement == signed))
    or (statement is :acknowledgment(signed)
      and (@acknowledgments.has(signed) or @longest_acknowledgment == signed))
}

// All that one of its steps can change.
spec data State { confirmer: Confirmer, witness: Witness, outbox: Outbox }

spec fn Confirmer.state(self, witness: Witness, outbox: Outbox) -> State {
  State { confirmer: self, witness, outbox }
}

spec fn State.holds(self, statement: Statement) -> Bool {
  @confirmer.holds(statement) or @witness.holds(statement) or statement.is_in_outbox(@outbox)
}

// True if a step left the view, the history and the last catch alone, and forged nothing.
spec fn State.follows(self, earlier: State, heard: ToReplica?) -> Bool {
  @witness.stands_as(earlier.witness)
    and @confirmer.caught_view == earlier.confirmer.caught_view
    and every statement: Statement {
      if @holds(statement) {
        earlier.holds(statement)
          or (heard is some(message) and statement.is_in_message(message))
          or @witness.has_signed(statement)
      }
    }
}

// What came early for this view is kept.
pub fn Confirmer.begin_view(edit self, view: View) {
  @endorsements.forget_before(view)
  @acknowledgments.forget_before(view)
  @longest_endorsement = none
  @longest_acknowledgment = none
}

// Endorses the next history that the witness has accepted, or returns false if none is left.
pub fn Confirmer.endorse_next(
  edit self,
  edit witness: Witness,
  latest_order: SignedOrder?,
  edit outbox: Outbox,
) -> Bool {
  spec shown = latest_order.map(order => ToReplica.order(order))
  claim @state(witness, outbox).follows((old self).state(old witness, old outbox), shown)

  endorsement = witness.endorse_next() else return false
  @longest_endorsement = endorsement
  outbox.broadcast(:endorsement(endorsement, latest_order), sender: witness.id)
  @on_endorsement(edit witness, endorsement, edit outbox)
  @try_confirming(edit witness, endorsement.content.acknowledgment())
  true
}

// Counts an endorsement or an acknowledgment. No other message is evidence in this mode.
pub fn Confirmer.count(edit self, edit witness: Witness, message: ToReplica, edit outbox: Outbox) {
  claim @state(witness, outbox).follows((old self).state(old witness, old outbox), message)

  match message {
    :endorsement(endorsement, _) => @on_endorsement(edit witness, endorsement, edit outbox)
    :acknowledgment(promise) => @on_acknowledgment(edit witness, promise)
    else => {}
  }
}

// Acknowledges a history once, when it has three endorsements of it and has endorsed it itself.
fn Confirmer.on_endorsement(
  edit self,
  edit witness: Witness,
  endorsement: SignedEndorsement,
  edit outbox: Outbox,
) {
  claim @state(witness, outbox)
    .follows((old self).state(old witness, old outbox), :endorsement(endorsement, none))

  endorsed = endorsement.content
  if endorsed.view < witness.view { return }

  place = Place.of(endorsed.view, endorsed.history)
  @endorsements.add(place, endorsement)
  endorsements = @endorsements.quorum(place, endorsed) else return
  promise = witness.acknowledge(:endorsements(endorsed, endorsements)) else return
  @endorsements.close(place)
  is_covered =
    @longest_acknowledgment is some(longest) and longest.content.history.size() >= place.size
  if not is_covered { @longest_acknowledgment = promise }

  outbox.broadcast(:acknowledgment(promise), sender: witness.id)
  @on_acknowledgment(edit witness, promise)
}

fn Confirmer.on_acknowledgment(edit self, edit witness: Witness, promise: SignedAcknowledgment) {
  claim @state(witness, Outbox {})
    .follows((old self).state(old witness, Outbox {}), :acknowledgment(promise))

  promised = promise.content
  if promised.view < witness.view { return }

  @acknowledgments.add(Place.of(promised.view, promised.history), promise)
  @try_confirming(edit witness, promised)
}

// Its own acknowledgment needn't be one of the three.
fn Confirmer.try_confirming(edit self, edit witness: Witness, promised: Acknowledgment) {
  claim @state(witness, Outbox {}).follows((old self).state(old witness, Outbox {}), none)

  place = Place.of(promised.view, promised.history)
  promises = @acknowledgments.quorum(place, promised) else return
  if witness.confirm(Confirmation { promise: promised, promises }) { @acknowledgments.close(place) }
}

// The longest of each makes up for any shorter one that was lost.
pub fn Confirmer.repeat_longest(
  self,
  witness: Witness,
  latest_order: SignedOrder?,
  edit outbox: Outbox,
) {
  if @longest_endorsement is some(endorsement) {
    outbox.broadcast(:endorsement(endorsement, latest_order), sender: witness.id)
  }

  if @longest_acknowledgment is some(promise) {
    outbox.broadcast(:acknowledgment(promise), sender: witness.id)
  }
}

// Returns true, once in a view, if the message shows a backup that the primary told two stories.
pub fn Confirmer.catch_lie(edit self, witness: Witness, message: ToReplica) -> Bool {
  :endorsement(endorsement, shown) = message else return false
  view = witness.view
  if witness.id == primary_of(view) or not witness.is_active() { return false }
  if endorsement.content.view != view or @caught_view == view { return false }
  if not endorsement.content.history.conflicts_with(witness.history) { return false }

  // A backup's word isn't enough, or one that lies could unseat every honest primary.
  is_signed_by_primary =
    endorsement.signer == primary_of(view) or (shown is some(order) and contradicts(order, witness))
  if not is_signed_by_primary { return false }

  @caught_view = view
  true
}

// True if the witness's own primary signed this order, for this view, against what it has accepted.
fn contradicts(order: SignedOrder, witness: Witness) -> Bool {
  is_from_primary(order)
    and order.content.view == witness.view
    and order.content.history.conflicts_with(witness.history)
}
