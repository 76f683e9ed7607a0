// The part of a replica that safety rests on. It holds the history, and the keys to all that
// counts as evidence, and it never signs two things that contradict each other.
import ./approvals { Answer }
import ./history { History, Request, agree, extends }
import ./messages {
  Acknowledgment, Confirmation, Endorsement, KeptCertificate, Reply, Report, SignedAcknowledgment,
  SignedEndorsement, SignedReply, SignedReport, View,
}
import ./mode { Mode }
import ./opening { Opening }
import ./quorum { ReplicaId }
import ./results { gives }
import ./shared_history { SharedHistory }
import ./signing { Key }
import ./statement { Statement }

pub type Witness {
  pub readonly id: ReplicaId,
  pub readonly mode: Mode,
  pub readonly view: View = 0,
  // The last view whose orders it followed. It's behind `view` during a leader change.
  pub readonly history_view: View = 0,
  // It keeps its history twice. Messages need the shared form, or each would hold a whole copy.
  // But that's in blocks, and the replica and the audit read the history as one slice at every
  // step. Making a list from the blocks each time would copy all of it.
  pub readonly history: History = [],
  pub readonly shared_history: SharedHistory = SharedHistory.of([]),
  // How much of the history that view opened with.
  opening_size: Size = 0,
  // The longest history that it has endorsed in that view.
  endorsed: SharedHistory = SharedHistory.of([]),
  // How much of the history has been confirmed, in that view or an earlier one.
  pub readonly confirmed_size: Size = 0,
  // The longest certificate of the latest view in which it acknowledged one.
  certificate: KeptCertificate? = none,
  reply_key: Key<ReplicaId, Reply>,
  endorsement_key: Key<ReplicaId, Endorsement>,
  acknowledgment_key: Key<ReplicaId, Acknowledgment>,
  report_key: Key<ReplicaId, Report>,
  // The opening of each view that it has entered.
  pub readonly openings: ProofOnly<List<Opening>> = proof_only([]),
  // Each certificate that it has acknowledged, and each confirmation that it has acted on.
  pub readonly certificates: ProofOnly<List<KeptCertificate>> = proof_only([]),
  pub readonly confirmations: ProofOnly<List<Confirmation>> = proof_only([]),
}
  claim @shared_history.requests() == @history
  // It keeps to one mode.
  claim every reply in @replies() { reply.mode == @mode }
  claim if @mode == :speculate { @endorsements().size == 0 and @endorsed.requests().size == 0 }
  claim every method { @mode == old @mode }
  // What it has said so far fits where it stands now.
  claim @history_view <= @view and @opening_size <= @history.size
  claim every reply in @replies() {
    covers(@history_view, @history, reply.view, reply.history.requests())
  }
  claim @endorsed.requests().is_prefix_of(@history)
  claim every endorsement in @endorsements() {
    covers(@history_view, @history, endorsement.view, endorsement.history.requests())
  }
  claim every report in @reports() { report.view <= @view }
  claim every promise in @acknowledgments() { keeps_promise(@certificate, promise) }
  claim if @certificate is some(kept) {
    covers(@history_view, @history, kept.view(), kept.history())
  }
  // It never replies with two conflicting histories in one view.
  claim every a in @replies() {
    every b in @replies() {
      if a.view == b.view { agree(a.history.requests(), b.history.requests()) }
    }
  }
  // Nor does it endorse two.
  claim every a in @endorsements() {
    every b in @endorsements() {
      if a.view == b.view { agree(a.history.requests(), b.history.requests()) }
    }
  }
  // It acknowledges only what has a certificate.
  claim every promise in @acknowledgments() { is_certified(@certificates, promise) }
  // What it takes as confirmed has three acknowledgments, and is never taken back. In confirm mode,
  // it replies with nothing else.
  claim every confirmation in @confirmations { confirmation.is_valid() }
  claim @confirmed_size <= @history.size
    and (@confirmed_size == 0
      or is_confirmed(@confirmations, @history_view, @history[..@confirmed_size]))
  claim every method { (old self).confirmed().is_prefix_of(@confirmed()) }
  claim every reply in @replies() {
    reply.mode == :speculate or is_confirmed(@confirmations, reply.view, reply.history.requests())
  }
  // Each reply has the result that its own history gives.
  claim every reply in @replies() {
    gives(reply.history.requests(), reply.request, reply.outcome)
  }
  // A report owns up to every reply and acknowledgment of an earlier view.
  claim every report in @reports() {
    every reply in @replies() {
      if reply.view < report.view {
        covers(report.history_view, report.history.requests(), reply.view, reply.history.requests())
      }
    }
  }
  claim every report in @reports() {
    every promise in @acknowledgments() {
      if promise.view < report.view { keeps_promise(report.certificate, promise) }
    }
  }
  // Every history that it holds, speculates on, endorses or reports begins with its view's opening.
  claim @opening_size <= @history.size
    and begins_with_opening(@openings, @history_view, @history[..@opening_size])
  claim every reply in @replies() {
    reply.mode == :confirm or begins_with_opening(@openings, reply.view, reply.history.requests())
  }
  claim every endorsement in @endorsements() {
    begins_with_opening(@openings, endorsement.view, endorsement.history.requests())
  }
  claim every report in @reports() {
    begins_with_opening(@openings, report.history_view, report.history.requests())
  }
  // It never goes back to an earlier view, and only rolls back as it enters a later one.
  claim every method {
    covers(@history_view, @history, old @history_view, old @history)
  }
  // It signs only in its own name, and nothing drops out of the record that these claims are about.
  claim @reply_key.owner == @id and @endorsement_key.owner == @id
  claim @acknowledgment_key.owner == @id and @report_key.owner == @id
  claim every method {
    (old self).replies().is_prefix_of(@replies())
      and (old self).endorsements().is_prefix_of(@endorsements())
      and (old self).acknowledgments().is_prefix_of(@acknowledgments())
      and (old self).reports().is_prefix_of(@reports())
      and (old @openings).is_prefix_of(@openings)
  }

// All that it has ever signed.
pub spec fn Witness.replies(self) -> [Reply] { @reply_key.signed }
pub spec fn Witness.endorsements(self) -> [Endorsement] { @endorsement_key.signed }
pub spec fn Witness.acknowledgments(self) -> [Acknowledgment] { @acknowledgment_key.signed }
pub spec fn Witness.reports(self) -> [Report] { @report_key.signed }

pub spec fn Witness.confirmed(self) -> [Request] { @history[..@confirmed_size] }

pub spec fn Witness.has_acknowledged(self, view: View, history: [Request]) -> Bool {
  any promise in @acknowledgments() {
    promise.view == view and promise.history.requests() == history
  }
}

pub spec fn Witness.has_signed(self, statement: Statement) -> Bool {
  statement.signer() == @id and match statement {
    :reply(signed) => @replies().has(signed.content)
    :endorsement(signed) => @endorsements().has(signed.content)
    :acknowledgment(signed) => @acknowledgments().has(signed.content)
    :report(signed) => @reports().has(signed.content)
  }
}

// True if this is the same replica's witness, with all that the earlier one had signed.
pub spec fn Witness.continues(self, earlier: Witness) -> Bool {
  @id == earlier.id and every statement: Statement {
    if earlier.has_signed(statement) { @has_signed(statement) }
  }
}

// True if it has only signed or confirmed more, with the same view and history.
pub spec fn Witness.stands_as(self, earlier: Witness) -> Bool {
  @continues(earlier)
    and @mode == earlier.mode
    and @view == earlier.view
    and @history_view == earlier.history_view
    and @history == earlier.history
    and @confirmed_size >= earlier.confirmed_size
}

pub spec fn Witness.holds(self, statement: Statement) -> Bool {
  statement.is_in_certificate(@certificate)
    or any opening in @openings { statement.is_in_reports(opening.reports) }
    or any certificate in @certificates { statement.is_in_certificate(certificate) }
    or any confirmation in @confirmations { statement.is_in_acknowledgments(confirmation.promises) }
}

// True if the first history is of a later view than the second, or extends it in the same view.
pub spec fn covers(view: View, history: [Request], old_view: View, old_history: [Request]) -> Bool {
  view > old_view or (view == old_view and old_history.is_prefix_of(history))
}

pub spec fn keeps_promise(certificate: KeptCertificate?, promise: Acknowledgment) -> Bool {
  certificate is some(kept)
    and covers(kept.view(), kept.history(), promise.view, promise.history.requests())
}

pub spec fn is_certified(certificates: [KeptCertificate], promise: Acknowledgment) -> Bool {
  any certificate in certificates {
    certificate.is_valid()
      and certificate.view() == promise.view
      and certificate.history() == promise.history.requests()
  }
}

// True if this history, or one that extends it, was confirmed in this view or an earlier one.
pub spec fn is_confirmed(confirmations: [Confirmation], view: View, history: [Request]) -> Bool {
  any confirmation in confirmations {
    confirmation.promise.view <= view
      and history.is_prefix_of(confirmation.promise.history.requests())
  }
}

pub spec fn begins_with_opening(openings: [Opening], view: View, history: [Request]) -> Bool {
  view == 0 or any opening in openings {
    opening.view == view and opening.history.is_prefix_of(history)
  }
}

pub fn Witness.new(id: ReplicaId, mode: Mode) -> Witness {
  Witness {
    id,
    mode,
    reply_key: Key.new(id),
    endorsement_key: Key.new(id),
    acknowledgment_key: Key.new(id),
    report_key: Key.new(id),
  }
}

pub fn Witness.is_active(self) -> Bool { @history_view == @view }

// Takes on a history that extends its own. Within a view, nothing is taken back.
pub fn Witness.extend(edit self, longer: SharedHistory) {
  require @is_active()
  proved require @history.is_prefix_of(longer.requests())

  while @history.size < longer.size() { @history.push(longer.request_at(@history.size)) }
  @shared_history = longer
}

// A reply's history ends at its request. A speculative one goes on to the end of the view's
// opening, or else its certificate would displace an older one that covers more.
pub fn Witness.reply(edit self, answer: Answer) -> SignedReply {
  require @is_active()
  proved require answer.is_given_by(@history)
  proved require @mode == :speculate or answer.history_size <= @confirmed_size

  size = match @mode {
    :speculate => max(answer.history_size, @opening_size)
    :confirm => answer.history_size
  }

  @reply_key.sign(Reply {
    view: @view,
    history: @shared_history.prefix(size),
    request: answer.request,
    outcome: answer.outcome,
    mode: @mode,
  })
}

// Endorses the view's opening as one, and then one more request at each call, until none is left.
pub fn Witness.endorse_next(edit self) -> SignedEndorsement? {
  if @mode != :confirm or not @is_active() { return none }

  if @endorsed.size() < @opening_size {
    @endorsed = @shared_history.prefix(@opening_size)
  } else {
    @endorsed.push(try @history.get(@endorsed.size()))
  }

  @endorsement_key.sign(Endorsement { view: @view, history: @endorsed })
}

// Acknowledges a certificate of this view, for a history that it has run or endorsed itself.
pub fn Witness.acknowledge(edit self, take certificate: KeptCertificate) -> SignedAcknowledgment? {
  (view, certified) = (certificate.view(), certificate.shared_history())
  has_vouched = match certificate {
    :replies(_) => @has_speculated(view, certified)
    :endorsements(_, _) => @has_endorsed(view, certified)
  }

  if not has_vouched or not certificate.is_valid() { return none }

  promise = Acknowledgment { view, history: certified }
  @certificates = proof_only(@certificates + [certificate])
  if not @has_certificate_for(promise.history.size()) { @certificate = certificate }
  @acknowledgment_key.sign(promise)
}

// Takes three acknowledgments as confirming a history that it has endorsed, or returns false.
pub fn Witness.confirm(edit self, confirmation: Confirmation) -> Bool {
  promise = confirmation.promise
  if not @has_endorsed(promise.view, promise.history) or not confirmation.is_valid() {
    return false
  }

  @confirmed_size = max(@confirmed_size, promise.history.size())
  @confirmations = proof_only(@confirmations + [confirmation])
  true
}

// True if it keeps a certificate of this view that's at least this long.
fn Witness.has_certificate_for(self, size: Size) -> Bool {
  @certificate is some(kept) and kept.view() == @view and kept.shared_history().size() >= size
}

// True if that's its current view, and it has run this history in it speculatively.
fn Witness.has_speculated(self, view: View, history: SharedHistory) -> Bool {
  @mode == :speculate and @is_active() and view == @view and history.is_extended_by(@history)
}

// True if that's its current view, and it has endorsed this very history in it. A part of the
// opening doesn't count, since its certificate would displace an older one that covers more.
fn Witness.has_endorsed(self, view: View, history: SharedHistory) -> Bool {
  @is_active()
    and view == @view
    and max(@opening_size, 1) <= history.size() <= @endorsed.size()
    and history.is_extended_by(@history)
}

// Stops taking part in every view before this one.
pub fn Witness.move_to(edit self, view: View) {
  require view > @view

  @view = view
}

pub fn Witness.report(edit self) -> SignedReport {
  require not @is_active()

  @report_key.sign(Report {
    view: @view,
    history_view: @history_view,
    history: @shared_history,
    certificate: @certificate,
  })
}

pub fn Witness.can_enter(self, view: View) -> Bool { view >= @view and view > @history_view }

// It takes two faulty replicas to make an opening that fails this, as safety.stet proves.
pub fn Witness.keeps_confirmed(self, opening: Opening) -> Bool {
  claim result == @confirmed().is_prefix_of(opening.history)

  extends(opening.history, @history[..@confirmed_size])
}

// This is the only place where anything is rolled back.
pub fn Witness.enter(edit self, opening: Opening) {
  require @can_enter(opening.view), @keeps_confirmed(opening)

  @view = opening.view
  @history_view = opening.view
  @history = opening.history
  @shared_history = SharedHistory.of(opening.history)
  @opening_size = opening.history.size
  @endorsed = SharedHistory.of([])
  @openings = proof_only(@openings + [opening])
}
