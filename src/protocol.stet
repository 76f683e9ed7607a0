// The four moments at which a replica's mode decides what it does: as it enters a view, accepts an
// order, hears evidence or hears a retry. The code in replica.stet is the same for both modes.
part of replica

// A mode, with what a replica keeps for that mode alone.
type Protocol = speculate | confirm(Confirmer)

fn Protocol.new(mode: Mode) -> Protocol {
  match mode {
    :speculate => :speculate
    :confirm => :confirm(Confirmer.new())
  }
}

// The last view whose primary it caught lying.
pub fn Replica.caught_view(self) -> View? {
  if @protocol is :confirm(confirmer) { confirmer.caught_view } else { none }
}

// Begins the view that the witness has just entered. This isn't a method of Replica, whose claims
// don't hold again until the approvals have been rolled back.
fn Protocol.begin_view(
  edit self,
  edit witness: Witness,
  edit approvals: Approvals,
  edit outbox: Outbox,
) {
  proved require (self is :confirm(_)) == (witness.mode == :confirm)

  match edit self {
    :speculate => execute_afresh(edit witness, edit approvals, edit outbox)
    :confirm(confirmer) => confirmer.begin_view(witness.view)
  }
}

// Acts on the requests that it has just accepted.
fn Replica.follow_order(edit self, edit outbox: Outbox) {
  claim @is_routine_step(outbox, old self, old outbox, none)

  match edit @protocol {
    :speculate => execute_until(@witness.history.size, edit @witness, edit @approvals, edit outbox)
    :confirm(confirmer) => while confirmer.endorse_next(edit @witness, @latest_order, edit outbox) {
      execute_until(@witness.confirmed_size, edit @witness, edit @approvals, edit outbox)
    }
  }
}

// Each mode has its own kinds of evidence, and ignores the other's.
fn Replica.on_evidence(edit self, message: ToReplica, edit outbox: Outbox) {
  claim @forges_nothing(outbox, old self, old outbox, message)
  claim @caught_view()
    == if (old self).is_due_to_catch(message) {
      old @witness.view
    } else {
      (old self).caught_view()
    }

  match edit @protocol {
    :speculate => if message is :certificate(certificate) {
      @on_certificate(certificate, edit outbox)
    }
    :confirm(confirmer) => {
      has_caught = confirmer.catch_lie(@witness, message)
      confirmer.count(edit @witness, message, edit outbox)
      execute_until(@witness.confirmed_size, edit @witness, edit @approvals, edit outbox)
      if has_caught { @complain(edit outbox) }
    }
  }
}

// Repeats the evidence that it has sent the other replicas, for a client that's retrying.
fn Replica.repeat_evidence(self, edit outbox: Outbox) {
  claim every statement: Statement {
    if statement.is_in_outbox(outbox) { statement.is_in_outbox(old outbox) or @holds(statement) }
  }

  match @protocol {
    :speculate => {}  // It's the client that repeats a certificate.
    :confirm(confirmer) => confirmer.repeat_longest(@witness, @latest_order, edit outbox)
  }
}

// Rolls back, by running the new view's history from the start.
fn execute_afresh(edit witness: Witness, edit approvals: Approvals, edit outbox: Outbox) {
  proved require witness.mode == :speculate
  claim only_replies(witness, outbox, old witness, old outbox)
  claim approvals.history == witness.history

  approvals = Approvals.after(witness.history)

  // Any of these clients may still be waiting, and replies from different views don't match.
  for answer in approvals.answers.values() { send_reply(edit witness, answer, edit outbox) }
}

fn Replica.on_certificate(edit self, certificate: Certificate, edit outbox: Outbox) {
  claim @is_routine_step(outbox, old self, old outbox, :certificate(certificate))

  acknowledgment = @witness.acknowledge(:replies(certificate)) else return
  outbox.send_to_client(certificate.reply.request.signer, :acknowledgment(acknowledgment))
}

// True if the message has this replica's signature on a history of this view that conflicts with
// the given one.
spec fn has_signed_against(message: ToReplica, signer: Int, view: Int, history: [Request]) -> Bool {
  message is :endorsement(endorsement, shown)
    and ((endorsement.signer == signer
        and endorsement.content.view == view
        and not agree(endorsement.content.history.requests(), history))
      or (shown is some(order)
        and order.signer == signer
        and order.content.view == view
        and not agree(order.content.history.requests(), history)))
}

spec fn Replica.is_due_to_catch(self, message: ToReplica) -> Bool {
  view = @witness.view
  @witness.mode == :confirm
    and @witness.id != primary_of(view)
    and @witness.history_view == view
    and @caught_view() != view
    and message is :endorsement(endorsement, _)
    and endorsement.content.view == view
    and not agree(endorsement.content.history.requests(), @witness.history)
    and has_signed_against(message, primary_of(view), view, @witness.history)
}

spec fn has_complaint_to_all(outbox: Outbox, sender: Int, view: Int) -> Bool {
  every other in 0..4 {
    other == sender or any envelope in outbox.envelopes {
      envelope is :to_replica(to, :complaints([complaint]))
        and to == other
        and complaint.signer == sender
        and complaint.content.view == view
    }
  }
}
