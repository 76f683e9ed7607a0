// The part of a replica that safety rests on. It holds the history, and the keys to all that
// counts as evidence, and it never signs two things that contradict each other.
import ./approvals { Answer }
import ./history { History, Request, extends }
import ./messages { Acknowledgment, Certificate, Reply, SignedAcknowledgment, SignedReply, View }
import ./quorum { ReplicaId }
import ./signing { Key }

pub type Witness {
  pub readonly id: ReplicaId,
  pub readonly view: View = 0,
  pub readonly history: History = [],
  // The longest certificate of the latest view in which it acknowledged one.
  certificate: Certificate? = none,
  reply_key: Key<ReplicaId, Reply>,
  acknowledgment_key: Key<ReplicaId, Acknowledgment>,
}

pub fn Witness.new(id: ReplicaId) -> Witness {
  Witness { id, reply_key: Key.new(id), acknowledgment_key: Key.new(id) }
}

// Takes on a history that extends its own, or returns false. Within a view, nothing is taken back.
pub fn Witness.extend(edit self, history: [Request]) -> Bool {
  if not extends(history, @history) { return false }
  @history.extend(history[@history.size..])
  true
}

pub fn Witness.reply(edit self, answer: Answer) -> SignedReply {
  @reply_key.sign(Reply {
    view: @view,
    history: @history[..answer.history_size],
    request: answer.request,
    outcome: answer.outcome,
  })
}

// Acknowledges a certificate of this view, for a history that it has run itself.
pub fn Witness.acknowledge(edit self, certificate: Certificate) -> SignedAcknowledgment? {
  certified = certificate.reply
  if certified.view != @view or not extends(@history, certified.history) { return none }
  if not certificate.is_valid() { return none }

  is_covered = @certificate is some(kept)
    and kept.reply.view == certified.view
    and kept.reply.history.size >= certified.history.size
  if not is_covered { @certificate = certificate }
  @acknowledgment_key.sign(certificate.acknowledgment())
}
