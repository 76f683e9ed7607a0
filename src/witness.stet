// The part of a replica that safety rests on. It holds the history, and the keys to all that
// counts as evidence, and it never signs two things that contradict each other.
import ./approvals { Answer }
import ./history { History, Request, extends }
import ./messages { ReplicaId, Reply, SignedReply, View }
import ./signing { Key }

pub type Witness {
  pub readonly id: ReplicaId,
  pub readonly view: View = 0,
  pub readonly history: History = [],
  reply_key: Key<ReplicaId, Reply>,
}

pub fn Witness.new(id: ReplicaId) -> Witness { Witness { id, reply_key: Key.new(id) } }

// Takes on a longer history. Within a view, nothing is ever taken back.
pub fn Witness.extend(edit self, history: [Request]) {
  if extends(history, @history) { @history.extend(history[@history.size..]) }
}

pub fn Witness.reply(edit self, answer: Answer) -> SignedReply {
  @reply_key.sign(Reply {
    view: @view,
    history: @history[..answer.history_size],
    request: answer.request,
    outcome: answer.outcome,
  })
}
