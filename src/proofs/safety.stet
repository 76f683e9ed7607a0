// The induction on views behind safety.stet.
part of safety

// A history that no later view can drop. In its view, either all four replicas replied with it
// speculatively, or three acknowledged it.
spec data Settled { view: View, history: List<Request>, is_fast: Bool }

spec fn World.has_speculated(self, id: Int, view: View, history: [Request]) -> Bool {
  @is_honest(id) and any reply in @witnesses[id].replies() {
    reply.mode == :speculate and reply.view == view and reply.history.requests() == history
  }
}

spec fn World.has_endorsed(self, id: Int, view: View, history: [Request]) -> Bool {
  @is_honest(id) and any endorsement in @witnesses[id].endorsements() {
    endorsement.view == view and endorsement.history.requests() == history
  }
}

spec fn World.has_vouched(self, id: Int, view: View, history: [Request]) -> Bool {
  @has_speculated(id, view, history) or @has_endorsed(id, view, history)
}

spec fn World.has_promised(self, id: Int, view: View, history: [Request]) -> Bool {
  @is_honest(id) and @witnesses[id].has_acknowledged(view, history)
}

// At least two of the three honest replicas put their names to this history.
spec fn World.is_vouched_for(self, view: View, history: [Request]) -> Bool {
  any j in 0..4 {
    @has_vouched(j, view, history) and any i in 0..j { @has_vouched(i, view, history) }
  }
}

spec fn World.is_promised(self, view: View, history: [Request]) -> Bool {
  any j in 0..4 {
    @has_promised(j, view, history) and any i in 0..j { @has_promised(i, view, history) }
  }
}

spec fn World.is_settled(self, settled: Settled) -> Bool {
  @has_real_evidence()
    and @is_vouched_for(settled.view, settled.history)
    and if settled.is_fast {
      every id in 0..4 {
        id == @faulty or @has_speculated(id, settled.view, settled.history)
      }
    } else {
      @is_promised(settled.view, settled.history)
    }
}

// Every view that opened after the history was settled, and before `limit`, opened with it.
spec fn World.keeps_until(self, settled: Settled, limit: Int) -> Bool {
  every id in 0..@witnesses.size {
    id == @faulty or every opening in @witnesses[id].openings {
      if settled.view < opening.view < limit { settled.history.is_prefix_of(opening.history) }
    }
  }
}

proof fn certificate_vouches(world: World, certificate: KeptCertificate) {
  require world.witnesses.size == 4, world.is_real_certificate(certificate), certificate.is_valid()

  claim world.is_vouched_for(certificate.view(), certificate.history())

  match certificate {
    :replies(replied) => {
      spec replies = replied.replies
      prove replies[0].signer != replies[1].signer
        and replies[0].signer != replies[2].signer
        and replies[1].signer != replies[2].signer
    }
    :endorsements(_, endorsements) => {
      prove endorsements[0].signer != endorsements[1].signer
        and endorsements[0].signer != endorsements[2].signer
        and endorsements[1].signer != endorsements[2].signer
    }
  }
}

// In the settled view, some honest replica signed both. In a later one, the history begins with
// that view's opening.
proof fn vouched_agrees(
  world: World,
  settled: Settled,
  view: View,
  history: [Request],
  limit: Int,
) {
  require world.is_settled(settled), world.keeps_until(settled, limit)
  require world.is_vouched_for(view, history), settled.view <= view < limit

  claim agree(history, settled.history)
  claim if view > settled.view { settled.history.is_prefix_of(history) }

  prove any id in 0..4 {
    world.has_vouched(id, view, history) and world.has_vouched(id, settled.view, settled.history)
  }
}

// What the step of the induction knows about the opening that it's considering.
spec fn World.is_next(self, settled: Settled, opening: Opening) -> Bool {
  @is_settled(settled)
    and @keeps_until(settled, opening.view)
    and @are_real_reports(opening.reports)
    and settled.view < opening.view
}

// The rank of the evidence that a settled history is sure to leave in any three reports.
spec fn is_strong_enough(item: Evidence, settled: Settled) -> Bool {
  item.view > settled.view
    or (item.view == settled.view and (item.is_certificate or settled.is_fast))
}

proof fn honest_report_has_it(world: World, settled: Settled, opening: Opening, at: Int) {
  require world.is_next(settled, opening), 0 <= at < 3, at < opening.reports.size
  require opening.reports[at].signer != world.faulty

  spec report = opening.reports[at].content
  claim if settled.is_fast { report.history_view >= settled.view }
  claim if settled.is_fast or report.history_view > settled.view {
    settled.history.is_prefix_of(report.history.requests())
  }

  spec id = opening.reports[at].signer
  prove world.witnesses[id].reports().has(report)
}

proof fn certificate_agrees(
  world: World,
  settled: Settled,
  opening: Opening,
  at: Int,
  item: Evidence,
) {
  require world.is_next(settled, opening), 0 <= at < 3, at < opening.reports.size
  require is_certificate_of(opening.reports[at].content, item), item.view >= settled.view

  claim agree(item.history, settled.history)
  claim if item.view > settled.view { settled.history.is_prefix_of(item.history) }

  if opening.reports[at].content.certificate is some(kept) {
    certificate_vouches(world, kept)
    vouched_agrees(world, settled, kept.view(), kept.history(), opening.view)
  }
}

// One of the two reports is honest, so what's common to both can't conflict with the settled
// history.
proof fn agreement_agrees(
  world: World,
  settled: Settled,
  opening: Opening,
  i: Int,
  j: Int,
  item: Evidence,
) {
  require world.is_next(settled, opening), 0 <= i < j < 3, j < opening.reports.size
  require is_agreement_of(opening.reports[i].content, opening.reports[j].content, item)
  require is_strong_enough(item, settled)

  claim agree(item.history, settled.history)

  honest_report_has_it(
    world,
    settled,
    opening,
    if opening.reports[i].signer == world.faulty { j } else { i },
  )
}

proof fn strong_evidence_agrees(world: World, settled: Settled, opening: Opening, at: Int) {
  require world.is_next(settled, opening), 0 <= at < opening.evidence.size
  require is_strong_enough(opening.evidence[at], settled)

  claim agree(opening.evidence[at].history, settled.history)

  spec item = opening.evidence[at]
  if at == 0 {
    agreement_agrees(world, settled, opening, 0, 1, item)
  } else if at == 1 {
    agreement_agrees(world, settled, opening, 0, 2, item)
  } else if at == 2 {
    agreement_agrees(world, settled, opening, 1, 2, item)
  } else if is_certificate_of(opening.reports[0].content, item) {
    certificate_agrees(world, settled, opening, 0, item)
  } else if is_certificate_of(opening.reports[1].content, item) {
    certificate_agrees(world, settled, opening, 1, item)
  } else {
    certificate_agrees(world, settled, opening, 2, item)
  }
}

spec fn has_trace_of(opening: Opening, settled: Settled) -> Bool {
  any item in opening.evidence {
    is_strong_enough(item, settled) and settled.history.is_prefix_of(item.history)
  }
}

// All four replicas replied, and two of the three reports are honest.
proof fn four_replies_leave_trace(world: World, settled: Settled, opening: Opening) {
  require world.is_next(settled, opening), settled.is_fast

  claim has_trace_of(opening, settled)

  spec i = if opening.reports[0].signer == world.faulty { 1 } else { 0 }
  spec j = if i == 1 or opening.reports[1].signer == world.faulty { 2 } else { 1 }
  honest_report_has_it(world, settled, opening, i)
  honest_report_has_it(world, settled, opening, j)
}

// Two honest replicas acknowledged, so one of them is among the three that reported.
proof fn promises_leave_trace(world: World, settled: Settled, opening: Opening) {
  require world.is_next(settled, opening), not settled.is_fast

  claim has_trace_of(opening, settled)

  spec at = if world.has_promised(opening.reports[0].signer, settled.view, settled.history) {
    0
  } else if world.has_promised(opening.reports[1].signer, settled.view, settled.history) {
    1
  } else {
    2
  }

  prove world.has_promised(opening.reports[at].signer, settled.view, settled.history)
  spec report = opening.reports[at].content
  prove world.witnesses[opening.reports[at].signer].reports().has(report)
  prove report.certificate is some(kept)
    and covers(kept.view(), kept.history(), settled.view, settled.history)
  if opening.evidence.first_where(item => is_certificate_of(report, item)) is some(item) {
    certificate_agrees(world, settled, opening, at, item)
  }
}

// Evidence that could displace the trace is strong enough to agree with the settled history. So if
// it conflicts with the trace, they part after that history.
proof fn next_opening_keeps(world: World, settled: Settled, opening: Opening) {
  require world.is_next(settled, opening)

  claim settled.history.is_prefix_of(opening.history)

  if settled.is_fast {
    four_replies_leave_trace(world, settled, opening)
  } else {
    promises_leave_trace(world, settled, opening)
  }

  prove every at, item in opening.evidence {
    if is_strong_enough(item, settled) { agree(item.history, settled.history) }
  } by {
    strong_evidence_agrees(world, settled, opening, at)
  }
}

proof fn later_views_keep(world: World, settled: Settled, limit: Int) {
  require world.is_settled(settled)

  claim world.keeps_until(settled, limit)
  decreases max(limit, 0)

  if limit > 0 {
    later_views_keep(world, settled, limit - 1)
    prove every id in 0..world.witnesses.size {
      if id != world.faulty {
        every opening in world.witnesses[id].openings {
          if settled.view < opening.view and opening.view == limit - 1 {
            settled.history.is_prefix_of(opening.history)
          }
        }
      }
    } by {
      prove every opening in world.witnesses[id].openings {
        if settled.view < opening.view and opening.view == limit - 1 {
          settled.history.is_prefix_of(opening.history)
        }
      } by {
        next_opening_keeps(world, settled, opening)
      }
    }
  }
}

// True if the history, or one that extends it, was settled in this view or an earlier one.
spec fn World.is_final(self, view: View, history: [Request]) -> Bool {
  any settled: Settled { @settles(settled, view, history) }
}

spec fn World.settles(self, settled: Settled, view: View, history: [Request]) -> Bool {
  @is_settled(settled) and settled.view <= view and history.is_prefix_of(settled.history)
}

// One of the three is honest, and acknowledged a certificate.
proof fn promises_settle(world: World, promise: Acknowledgment, promises: [SignedAcknowledgment]) {
  require world.has_real_evidence(), world.are_real_promises(promises), promises.size == 3
  require promises[0].signer != promises[1].signer,
    promises[0].signer != promises[2].signer,
    promises[1].signer != promises[2].signer
  require every signed in promises { signed.content == promise }

  spec history = promise.history.requests()
  claim world.is_settled(Settled { view: promise.view, history, is_fast: false })

  spec witness =
    world.witnesses[promises[if promises[0].signer == world.faulty { 1 } else { 0 }].signer]
  prove every certificate in witness.certificates {
    if certificate.is_valid() {
      world.is_vouched_for(certificate.view(), certificate.history())
    }
  } by {
    certificate_vouches(world, certificate)
  }
}

proof fn confirmed_is_final(world: World, id: Int, view: View, history: [Request]) {
  require world.has_real_evidence(), world.is_honest(id)
  require is_confirmed(world.witnesses[id].confirmations, view, history)

  claim world.is_final(view, history)

  prove every confirmation in world.witnesses[id].confirmations {
    if confirmation.promise.view <= view
        and history.is_prefix_of(confirmation.promise.history.requests()) {
      world.is_final(view, history)
    }
  } by {
    spec promise = confirmation.promise
    promises_settle(world, promise, confirmation.promises)
    prove world.settles(
      Settled { view: promise.view, history: promise.history.requests(), is_fast: false },
      view,
      history,
    )
  }
}

proof fn honest_replica_replied(world: World, completion: Completion) {
  require world.is_unforged(completion)

  claim any id in 0..4 {
    world.is_honest(id) and world.witnesses[id].replies().has(completion.reply)
  }

  spec replies = match completion.grounds {
    :four_replies(replies) | :two_replies(replies) => replies
    :certificate(certificate, _) => certificate.replies
  }

  prove replies[0].signer != replies[1].signer
  spec signed = replies[if replies[0].signer == world.faulty { 1 } else { 0 }]
  prove world.witnesses[signed.signer].replies().has(completion.reply)
}

proof fn completion_is_final(world: World, completion: Completion) {
  require world.is_unforged(completion)

  spec view = completion.reply.view
  spec history = completion.reply.history.requests()
  claim world.is_final(view, history)

  match completion.grounds {
    :four_replies(replies) => {
      prove every reply in replies {
        reply.signer == world.faulty or world.has_speculated(reply.signer, view, history)
      }

      prove world.settles(Settled { view, history, is_fast: true }, view, history)
    }
    :certificate(certificate, promises) => {
      promises_settle(world, certificate.acknowledgment(), promises)
    }
    :two_replies(_) => {
      // One of the two is honest, and replies only with what it has confirmed.
      honest_replica_replied(world, completion)
      prove every id in 0..4 {
        if world.is_honest(id) and world.witnesses[id].replies().has(completion.reply) {
          world.is_final(view, history)
        }
      } by {
        confirmed_is_final(world, id, view, history)
      }
    }
  }
}

proof fn final_history_is_kept(world: World, view: View, history: [Request], opening: Opening) {
  require world.is_final(view, history),
    world.are_real_reports(opening.reports),
    view < opening.view

  claim history.is_prefix_of(opening.history)

  prove every settled: Settled {
    if world.settles(settled, view, history) { history.is_prefix_of(opening.history) }
  } by {
    later_views_keep(world, settled, opening.view)
    next_opening_keeps(world, settled, opening)
  }
}

proof fn final_history_is_held(world: World, view: View, history: [Request], id: Int) {
  require world.has_real_evidence(), world.is_final(view, history), world.is_honest(id)

  spec witness = world.witnesses[id]
  claim if witness.history_view > view { history.is_prefix_of(witness.history) }

  prove every opening in witness.openings {
    if view < opening.view { history.is_prefix_of(opening.history) }
  } by {
    final_history_is_kept(world, view, history, opening)
  }
}

// Two honest replicas vouched for the later one, which therefore agrees with the earlier.
proof fn settled_histories_agree(world: World, a: Settled, b: Settled) {
  require world.is_settled(a), world.is_settled(b)

  claim agree(a.history, b.history)

  if a.view <= b.view {
    later_views_keep(world, a, b.view + 1)
    vouched_agrees(world, a, b.view, b.history, b.view + 1)
  } else {
    // The same, the other way around.
    later_views_keep(world, b, a.view + 1)
    vouched_agrees(world, b, a.view, a.history, a.view + 1)
  }
}

proof fn final_histories_agree(
  world: World,
  a_view: View,
  a: [Request],
  b_view: View,
  b: [Request],
) {
  require world.is_final(a_view, a), world.is_final(b_view, b)

  claim agree(a, b)

  prove every first: Settled {
    every second: Settled {
      if world.settles(first, a_view, a) and world.settles(second, b_view, b) { agree(a, b) }
    }
  } by {
    settled_histories_agree(world, first, second)
  }
}

pub spec fn World.is_genuine(self, statement: Statement) -> Bool {
  not @is_honest(statement.signer()) or @witnesses[statement.signer()].has_signed(statement)
}

proof fn genuine_replies_are_real(world: World, replies: [SignedReply]) {
  require every statement: Statement {
    if statement.is_in_replies(replies) { world.is_genuine(statement) }
  }

  claim world.are_real_replies(replies)

  prove every reply in replies { world.is_genuine(:reply(reply)) }
}

proof fn genuine_promises_are_real(world: World, promises: [SignedAcknowledgment]) {
  require every statement: Statement {
    if statement.is_in_acknowledgments(promises) { world.is_genuine(statement) }
  }

  claim world.are_real_promises(promises)

  prove every promise in promises { world.is_genuine(:acknowledgment(promise)) }
}

proof fn genuine_certificate_is_real(world: World, certificate: KeptCertificate) {
  require every statement: Statement {
    if statement.is_in_certificate(certificate) { world.is_genuine(statement) }
  }

  claim world.is_real_certificate(certificate)

  match certificate {
    :replies(replied) => genuine_replies_are_real(world, replied.replies)
    :endorsements(_, endorsements) => {
      prove every endorsement in endorsements { world.is_genuine(:endorsement(endorsement)) }
    }
  }
}

pub proof fn genuine_reports_are_real(world: World, reports: [SignedReport]) {
  require every statement: Statement {
    if statement.is_in_reports(reports) { world.is_genuine(statement) }
  }

  claim world.are_real_reports(reports)

  prove every report in reports { world.is_genuine(:report(report)) }
  prove every report in reports {
    if report.content.certificate is some(kept) { world.is_real_certificate(kept) }
  } by {
    if report.content.certificate is some(kept) { genuine_certificate_is_real(world, kept) }
  }
}

// These two put the assumption in the terms of the nodes' claims.
pub proof fn genuine_evidence_is_real(world: World) {
  require world.witnesses.size == 4
  require every statement: Statement {
    if any witness in world.witnesses { witness.holds(statement) } { world.is_genuine(statement) }
  }

  claim world.has_real_evidence()

  prove every witness in world.witnesses {
    every opening in witness.openings { world.are_real_reports(opening.reports) }
  } by {
    genuine_reports_are_real(world, opening.reports)
  }

  prove every witness in world.witnesses {
    every certificate in witness.certificates { world.is_real_certificate(certificate) }
  } by {
    genuine_certificate_is_real(world, certificate)
  }

  prove every witness in world.witnesses {
    every confirmation in witness.confirmations { world.are_real_promises(confirmation.promises) }
  } by {
    genuine_promises_are_real(world, confirmation.promises)
  }
}

pub proof fn genuine_is_unforged(world: World, completion: Completion) {
  require world.has_real_evidence()
  require every statement: Statement {
    if statement.is_in_completion(completion) { world.is_genuine(statement) }
  }

  claim world.is_unforged(completion)

  match completion.grounds {
    :four_replies(replies) | :two_replies(replies) => genuine_replies_are_real(world, replies)
    :certificate(_, promises) => genuine_promises_are_real(world, promises)
  }
}
