// The part of a replica that safety rests on. It holds the history, and the keys to all that
// counts as evidence, and it never signs two things that contradict each other.
import ./approvals { Answer }
import ./history { History, Request, extends }
import ./messages {
  Acknowledgment, Certificate, Reply, Report, SignedAcknowledgment, SignedReply, SignedReport, View,
}
import ./opening { Opening }
import ./quorum { ReplicaId }
import ./signing { Key }

pub type Witness {
  pub readonly id: ReplicaId,
  pub readonly view: View = 0,
  // The last view whose orders it followed. It's behind `view` during a leader change.
  pub readonly history_view: View = 0,
  pub readonly history: History = [],
  // How much of the history that view opened with.
  opening_size: Size = 0,
  // The longest certificate of the latest view in which it acknowledged one.
  certificate: Certificate? = none,
  reply_key: Key<ReplicaId, Reply>,
  acknowledgment_key: Key<ReplicaId, Acknowledgment>,
  report_key: Key<ReplicaId, Report>,
}

pub fn Witness.new(id: ReplicaId) -> Witness {
  Witness { id, reply_key: Key.new(id), acknowledgment_key: Key.new(id), report_key: Key.new(id) }
}

pub fn Witness.is_active(self) -> Bool { @history_view == @view }

// Takes on a history that extends its own, or returns false. Within a view, nothing is taken back.
pub fn Witness.extend(edit self, history: [Request]) -> Bool {
  require @is_active()

  if not extends(history, @history) { return false }
  @history.extend(history[@history.size..])
  true
}

// A reply's history ends at its request, or else where the view's opening does. If it could be
// shorter than the opening, its certificate would displace an older one that covers more.
pub fn Witness.reply(edit self, answer: Answer) -> SignedReply {
  require @is_active()

  @reply_key.sign(Reply {
    view: @view,
    history: @history[..max(answer.history_size, @opening_size)],
    request: answer.request,
    outcome: answer.outcome,
  })
}

// Acknowledges a certificate of this view, for a history that it has run itself.
pub fn Witness.acknowledge(edit self, certificate: Certificate) -> SignedAcknowledgment? {
  certified = certificate.reply
  if not @is_active() or certified.view != @view { return none }
  if not extends(@history, certified.history) or not certificate.is_valid() { return none }

  is_covered = @certificate is some(kept)
    and kept.reply.view == certified.view
    and kept.reply.history.size >= certified.history.size
  if not is_covered { @certificate = certificate }
  @acknowledgment_key.sign(certificate.acknowledgment())
}

// Stops taking part in every view before this one.
pub fn Witness.move_to(edit self, view: View) {
  require view > @view

  @view = view
}

pub fn Witness.report(edit self) -> SignedReport {
  require not @is_active()

  @report_key.sign(Report {
    view: @view,
    history_view: @history_view,
    history: @history,
    certificate: @certificate,
  })
}

pub fn Witness.can_enter(self, view: View) -> Bool { view >= @view and view > @history_view }

// This is the only place where anything is rolled back.
pub fn Witness.enter(edit self, opening: Opening) {
  require @can_enter(opening.view)

  @view = opening.view
  @history_view = opening.view
  @history = opening.history
  @opening_size = opening.history.size
}
