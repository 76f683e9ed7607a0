// The induction on views behind safety.stet.
part of safety

spec fn World.has_replied(self, id: Int, reply: Reply) -> Bool {
  @is_honest(id) and @witnesses[id].replies().has(reply)
}

// At least two of the three honest replicas signed this reply.
spec fn World.is_vouched_for(self, reply: Reply) -> Bool {
  any j in 0..4 {
    @has_replied(j, reply) and any i in 0..j { @has_replied(i, reply) }
  }
}

// Every view that opened after the completion's, and before `limit`, opened with its history.
spec fn World.keeps_until(self, completion: Completion, limit: Int) -> Bool {
  every id in 0..@witnesses.size {
    id == @faulty or every opening in @witnesses[id].openings {
      if completion.reply.view < opening.view < limit {
        completion.reply.history.is_prefix_of(opening.history)
      }
    }
  }
}

proof fn quorum_vouches(world: World, replies: [SignedReply], reply: Reply) {
  require world.witnesses.size == 4, world.are_real_replies(replies), replies.size >= 3
  require replies[0].signer != replies[1].signer,
    replies[0].signer != replies[2].signer,
    replies[1].signer != replies[2].signer
  require every signed in replies { signed.content == reply }

  claim world.is_vouched_for(reply)
}

proof fn completion_is_vouched_for(world: World, completion: Completion) {
  require world.is_unforged(completion)

  claim world.is_vouched_for(completion.reply)

  match completion.grounds {
    :four_replies(replies) | :two_replies(replies) =>
      quorum_vouches(world, replies, completion.reply)
    :certificate(certificate, _) => quorum_vouches(world, certificate.replies, completion.reply)
  }
}

// In the completion's view, some honest replica signed both. In a later one, the reply begins with
// that view's opening.
proof fn vouched_agrees(world: World, completion: Completion, reply: Reply, limit: Int) {
  require world.is_unforged(completion), world.keeps_until(completion, limit)
  require world.is_vouched_for(reply), completion.reply.view <= reply.view < limit

  claim agree(reply.history, completion.reply.history)
  claim if reply.view > completion.reply.view {
    completion.reply.history.is_prefix_of(reply.history)
  }

  completion_is_vouched_for(world, completion)
  prove any id in 0..4 {
    world.has_replied(id, reply) and world.has_replied(id, completion.reply)
  }
}

// What the step of the induction knows about the opening that it's considering.
spec fn World.is_next(self, completion: Completion, opening: Opening) -> Bool {
  @is_unforged(completion)
    and @keeps_until(completion, opening.view)
    and @are_real_reports(opening.reports)
    and completion.reply.view < opening.view
}

// The rank of the evidence that a completion is sure to leave in any three reports.
spec fn is_strong_enough(item: Evidence, completion: Completion) -> Bool {
  item.view > completion.reply.view
    or (item.view == completion.reply.view
      and (item.is_certificate or completion.grounds is :four_replies(_)))
}

proof fn honest_report_has_it(world: World, completion: Completion, opening: Opening, at: Int) {
  require world.is_next(completion, opening), 0 <= at < 3, at < opening.reports.size
  require opening.reports[at].signer != world.faulty

  spec report = opening.reports[at].content
  spec completed = completion.reply
  claim if completion.grounds is :four_replies(_) { report.history_view >= completed.view }
  claim if completion.grounds is :four_replies(_) or report.history_view > completed.view {
    completed.history.is_prefix_of(report.history)
  }

  spec id = opening.reports[at].signer
  prove world.witnesses[id].reports().has(report)
}

proof fn certificate_agrees(
  world: World,
  completion: Completion,
  opening: Opening,
  at: Int,
  item: Evidence,
) {
  require world.is_next(completion, opening), 0 <= at < 3, at < opening.reports.size
  require is_certificate_of(opening.reports[at].content, item), item.view >= completion.reply.view

  claim agree(item.history, completion.reply.history)
  claim if item.view > completion.reply.view { completion.reply.history.is_prefix_of(item.history) }

  if opening.reports[at].content.certificate is some(:replies(kept)) {
    quorum_vouches(world, kept.replies, kept.reply)
    vouched_agrees(world, completion, kept.reply, opening.view)
  }
}

// One of the two reports is honest, so what they share can't conflict with the completion.
proof fn agreement_agrees(
  world: World,
  completion: Completion,
  opening: Opening,
  i: Int,
  j: Int,
  item: Evidence,
) {
  require world.is_next(completion, opening), 0 <= i < j < 3, j < opening.reports.size
  require is_agreement_of(opening.reports[i].content, opening.reports[j].content, item)
  require is_strong_enough(item, completion)

  claim agree(item.history, completion.reply.history)

  honest_report_has_it(
    world,
    completion,
    opening,
    if opening.reports[i].signer == world.faulty { j } else { i },
  )
}

proof fn strong_evidence_agrees(world: World, completion: Completion, opening: Opening, at: Int) {
  require world.is_next(completion, opening), 0 <= at < opening.evidence.size
  require is_strong_enough(opening.evidence[at], completion)

  claim agree(opening.evidence[at].history, completion.reply.history)

  spec item = opening.evidence[at]
  if at == 0 {
    agreement_agrees(world, completion, opening, 0, 1, item)
  } else if at == 1 {
    agreement_agrees(world, completion, opening, 0, 2, item)
  } else if at == 2 {
    agreement_agrees(world, completion, opening, 1, 2, item)
  } else if is_certificate_of(opening.reports[0].content, item) {
    certificate_agrees(world, completion, opening, 0, item)
  } else if is_certificate_of(opening.reports[1].content, item) {
    certificate_agrees(world, completion, opening, 1, item)
  } else {
    certificate_agrees(world, completion, opening, 2, item)
  }
}

spec fn has_trace_of(opening: Opening, completion: Completion) -> Bool {
  any item in opening.evidence {
    is_strong_enough(item, completion) and completion.reply.history.is_prefix_of(item.history)
  }
}

// All four replicas replied, and two of the three reports are honest.
proof fn fast_completion_leaves_trace(world: World, completion: Completion, opening: Opening) {
  require world.is_next(completion, opening), completion.grounds is :four_replies(_)

  claim has_trace_of(opening, completion)

  spec i = if opening.reports[0].signer == world.faulty { 1 } else { 0 }
  spec j = if i == 1 or opening.reports[1].signer == world.faulty { 2 } else { 1 }
  honest_report_has_it(world, completion, opening, i)
  honest_report_has_it(world, completion, opening, j)
}

spec fn is_bound(world: World, report: SignedReport, promises: [SignedAcknowledgment]) -> Bool {
  report.signer != world.faulty and any promise in promises { promise.signer == report.signer }
}

// Three replicas acknowledged, so one of them is honest and among the three that reported.
proof fn certified_completion_leaves_trace(world: World, completion: Completion, opening: Opening) {
  require world.is_next(completion, opening), completion.grounds is :certificate(_, _)

  claim has_trace_of(opening, completion)

  if completion.grounds is :certificate(_, promises) {
    prove promises[0].signer != promises[1].signer
      and promises[0].signer != promises[2].signer
      and promises[1].signer != promises[2].signer
    spec at = if is_bound(world, opening.reports[0], promises) {
      0
    } else if is_bound(world, opening.reports[1], promises) {
      1
    } else {
      2
    }

    prove is_bound(world, opening.reports[at], promises)
    spec report = opening.reports[at].content
    prove world.witnesses[opening.reports[at].signer].reports().has(report)
    prove report.certificate is some(kept)
      and covers(kept.view(), kept.history(), completion.reply.view, completion.reply.history)
    if opening.evidence.first_where(item => is_certificate_of(report, item)) is some(item) {
      certificate_agrees(world, completion, opening, at, item)
    }
  }
}

// Evidence that could displace the completion's trace is strong enough to agree with the
// completion. So if it conflicts with the trace, they part after the completed history.
proof fn next_opening_keeps(world: World, completion: Completion, opening: Opening) {
  require world.is_next(completion, opening)

  claim completion.reply.history.is_prefix_of(opening.history)

  if completion.grounds is :four_replies(_) {
    fast_completion_leaves_trace(world, completion, opening)
  } else {
    certified_completion_leaves_trace(world, completion, opening)
  }

  prove every at, item in opening.evidence {
    if is_strong_enough(item, completion) { agree(item.history, completion.reply.history) }
  } by {
    strong_evidence_agrees(world, completion, opening, at)
  }
}

proof fn later_views_keep(world: World, completion: Completion, limit: Int) {
  require world.is_unforged(completion)

  claim world.keeps_until(completion, limit)
  decreases max(limit, 0)

  if limit > 0 {
    later_views_keep(world, completion, limit - 1)
    prove every id in 0..world.witnesses.size {
      if id != world.faulty {
        every opening in world.witnesses[id].openings {
          if completion.reply.view < opening.view and opening.view == limit - 1 {
            completion.reply.history.is_prefix_of(opening.history)
          }
        }
      }
    } by {
      prove every opening in world.witnesses[id].openings {
        if completion.reply.view < opening.view and opening.view == limit - 1 {
          completion.reply.history.is_prefix_of(opening.history)
        }
      } by {
        next_opening_keeps(world, completion, opening)
      }
    }
  }
}

pub spec fn World.is_genuine(self, statement: Statement) -> Bool {
  not @is_honest(statement.signer()) or @witnesses[statement.signer()].has_signed(statement)
}

proof fn genuine_replies_are_real(world: World, replies: [SignedReply]) {
  require every statement: Statement {
    if statement.is_in_replies(replies) { world.is_genuine(statement) }
  }

  claim world.are_real_replies(replies)

  prove every reply in replies { world.is_genuine(:reply(reply)) }
}

proof fn genuine_reports_are_real(world: World, reports: [SignedReport]) {
  require every statement: Statement {
    if statement.is_in_reports(reports) { world.is_genuine(statement) }
  }

  claim world.are_real_reports(reports)

  prove every report in reports { world.is_genuine(:report(report)) }
  prove every report in reports {
    if report.content.certificate is some(kept) { world.is_real_certificate(kept) }
  } by {
    if report.content.certificate is some(:replies(kept)) {
      genuine_replies_are_real(world, kept.replies)
    }
  }
}

// Puts the assumption in the terms of the nodes' claims.
pub proof fn genuine_is_unforged(world: World, completion: Completion) {
  require world.witnesses.size == 4
  require every statement: Statement {
    if statement.is_in_completion(completion)
        or any witness in world.witnesses { witness.holds(statement) } {
      world.is_genuine(statement)
    }
  }

  claim world.is_unforged(completion)

  match completion.grounds {
    :four_replies(replies) | :two_replies(replies) => genuine_replies_are_real(world, replies)
    :certificate(certificate, promises) => {
      prove every promise in promises { world.is_genuine(:acknowledgment(promise)) }
    }
  }

  prove every witness in world.witnesses {
    every opening in witness.openings { world.are_real_reports(opening.reports) }
  } by {
    genuine_reports_are_real(world, opening.reports)
  }
}
