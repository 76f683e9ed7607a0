// The proof that completed requests stay completed, with the right results. None of this runs.
//
// It's about the four replicas at any one moment, after any messages in any order. One of them may
// have done anything. Of the rest, it uses only what every Witness is proved to satisfy.
part proofs/safety

import ./completion { Completion }
import ./history { Request, agree }
import ./messages {
  Acknowledgment, KeptCertificate, Reply, SignedAcknowledgment, SignedReply, SignedReport, View,
}
import ./opening { Evidence, Opening, is_agreement_of, is_certificate_of }
import ./quorum { ReplicaId }
import ./results { document_is_decided_once, gives, result_is_final }
import ./statement { Statement }
import ./witness { Witness, covers, is_confirmed }

// `witnesses[faulty]` is never looked at.
pub spec data World { witnesses: List<Witness>, faulty: ReplicaId }

pub spec fn World.is_honest(self, id: Int) -> Bool { 0 <= id < @witnesses.size and id != @faulty }

// The assumption: whatever bears an honest replica's signature was signed by that replica. It's
// needed of the completion's grounds, and of the evidence that honest replicas have acted on.
// simulation.stet proves that its runs meet it.
pub spec fn World.is_unforged(self, completion: Completion) -> Bool {
  @has_real_evidence() and @has_real_grounds(completion)
}

pub spec fn World.has_real_evidence(self) -> Bool {
  @witnesses.size == 4
    and every id in 0..@witnesses.size { id == @faulty or @acted_on_real_evidence(@witnesses[id]) }
}

spec fn World.acted_on_real_evidence(self, witness: Witness) -> Bool {
  (every opening in witness.openings { @are_real_reports(opening.reports) })
    and (every certificate in witness.certificates { @is_real_certificate(certificate) })
    and (every confirmation in witness.confirmations { @are_real_promises(confirmation.promises) })
}

spec fn World.has_real_grounds(self, completion: Completion) -> Bool {
  match completion.grounds {
    :four_replies(replies) | :two_replies(replies) => @are_real_replies(replies)
    :certificate(certificate, promises) =>
      @are_real_replies(certificate.replies) and @are_real_promises(promises)
  }
}

spec fn World.are_real_promises(self, promises: [SignedAcknowledgment]) -> Bool {
  every promise in promises {
    not @is_honest(promise.signer)
      or @witnesses[promise.signer].acknowledgments().has(promise.content)
  }
}

spec fn World.are_real_replies(self, replies: [SignedReply]) -> Bool {
  every reply in replies {
    not @is_honest(reply.signer) or @witnesses[reply.signer].replies().has(reply.content)
  }
}

spec fn World.is_real_certificate(self, certificate: KeptCertificate) -> Bool {
  match certificate {
    :replies(replied) => @are_real_replies(replied.replies)
    :endorsements(_, endorsements) => every endorsement in endorsements {
      not @is_honest(endorsement.signer)
        or @witnesses[endorsement.signer].endorsements().has(endorsement.content)
    }
  }
}

pub spec fn World.are_real_reports(self, reports: [SignedReport]) -> Bool {
  every report in reports {
    (not @is_honest(report.signer) or @witnesses[report.signer].reports().has(report.content))
      and (if report.content.certificate is some(kept) { @is_real_certificate(kept) })
  }
}

// A completed request is never rolled back. Its whole history is held by every honest replica that
// replied with it or acknowledged it, and by every honest replica that has entered a later view.
pub proof fn completed_is_never_rolled_back(world: World, completion: Completion, id: Int) {
  require world.is_unforged(completion), world.is_honest(id)

  spec witness = world.witnesses[id]
  spec completed = completion.reply
  claim if witness.replies().has(completed)
      or witness.has_acknowledged(completed.view, completed.history.requests())
      or witness.history_view > completed.view {
    completed.history.requests().is_prefix_of(witness.history)
  }

  completion_is_final(world, completion)
  final_history_is_held(world, completed.view, completed.history.requests(), id)
}

// No two completed requests have conflicting histories, whichever clients completed them.
pub proof fn completions_agree(world: World, a: Completion, b: Completion) {
  require world.is_unforged(a), world.is_unforged(b)

  claim agree(a.reply.history.requests(), b.reply.history.requests())

  // The first lies within a settled history.
  completion_is_final(world, a)

  // So does the second.
  completion_is_final(world, b)
  final_histories_agree(
    world,
    a.reply.view,
    a.reply.history.requests(),
    b.reply.view,
    b.reply.history.requests(),
  )
}

// A completed request's result is the one that running its history gives.
pub proof fn completed_result_is_right(world: World, completion: Completion) {
  require world.is_unforged(completion)

  claim gives(
    completion.reply.history.requests(),
    completion.reply.request,
    completion.reply.outcome,
  )

  // An honest replica signed it, and those sign only results that their histories give.
  honest_replica_replied(world, completion)
}

// Only one vote on a document completes as its decision. So one client is never told that it
// approved a document while another is told that it rejected it.
pub proof fn clients_hear_one_decision(world: World, a: Completion, b: Completion) {
  require world.is_unforged(a), world.is_unforged(b)
  require a.reply.request.content.document == b.reply.request.content.document
  require a.reply.outcome is :approved | :rejected, b.reply.outcome is :approved | :rejected

  claim a.reply.request == b.reply.request and a.reply.outcome == b.reply.outcome

  completions_agree(world, a, b)

  // The first result is the one that its own history gives.
  completed_result_is_right(world, a)

  // So is the second.
  completed_result_is_right(world, b)
  spec longer = if a.reply.history.requests().is_prefix_of(b.reply.history.requests()) {
    b.reply.history.requests()
  } else {
    a.reply.history.requests()
  }

  // The longer history gives the first result.
  result_is_final(a.reply.history.requests(), longer, a.reply.request, a.reply.outcome)

  // It gives the second too.
  result_is_final(b.reply.history.requests(), longer, b.reply.request, b.reply.outcome)
  document_is_decided_once(longer, a.reply.request, b.reply.request)
}

// In confirm mode, a replica executes only what it takes as confirmed, and refuses a view that
// opens without that. This shows that it never has to: any later view's opening keeps it all.
pub proof fn every_opening_keeps_confirmed(world: World, id: Int, opening: Opening) {
  require world.has_real_evidence(), world.is_honest(id)
  require world.are_real_reports(opening.reports), opening.view > world.witnesses[id].history_view

  spec witness = world.witnesses[id]
  claim witness.confirmed().is_prefix_of(opening.history)

  if witness.confirmed_size > 0 {
    confirmed_is_final(world, id, witness.history_view, witness.confirmed())
    final_history_is_kept(world, witness.history_view, witness.confirmed(), opening)
  }
}

// So that no execution is ever regretted, no two honest replicas confirm conflicting histories.
pub proof fn confirmed_histories_agree(world: World, i: Int, j: Int) {
  require world.has_real_evidence(), world.is_honest(i), world.is_honest(j)

  spec a = world.witnesses[i]
  spec b = world.witnesses[j]
  claim agree(a.confirmed(), b.confirmed())

  if a.confirmed_size > 0 and b.confirmed_size > 0 {
    // The first lies within a settled history.
    confirmed_is_final(world, i, a.history_view, a.confirmed())

    // So does the second.
    confirmed_is_final(world, j, b.history_view, b.confirmed())
    final_histories_agree(world, a.history_view, a.confirmed(), b.history_view, b.confirmed())
  }
}
