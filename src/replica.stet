// The rules that each replica follows. A replica has no clock and no network: it takes a message,
// and puts what it wants sent in an outbox.
import ./approvals { Answer, Approvals }
import ./history { Request }
import ./messages {
  Certificate, Order, Outbox, SignedOrder, ToReplica, is_from_primary, primary_of,
}
import ./quorum { ReplicaId }
import ./signing { Key }
import ./witness { Witness }

pub type Replica {
  pub readonly witness: Witness,
  approvals: Approvals = Approvals.after([]),
  order_key: Key<ReplicaId, Order>,
  latest_order: SignedOrder? = none,
}

pub fn Replica.new(id: ReplicaId) -> Replica {
  Replica { witness: Witness.new(id), order_key: Key.new(id) }
}

pub fn Replica.receive(edit self, message: ToReplica, edit outbox: Outbox) {
  match message {
    :request(request) => @on_request(request, edit outbox)
    :retry(request) => @on_retry(request, edit outbox)
    :order(order) => @on_order(order, edit outbox)
    :certificate(certificate) => @on_certificate(certificate, edit outbox)
  }
}

fn Replica.is_primary(self) -> Bool { primary_of(@witness.view) == @witness.id }

fn Replica.on_request(edit self, request: Request, edit outbox: Outbox) {
  if not @is_primary() or @approvals.has_passed(request) { return }
  order = @order_key.sign(Order { view: @witness.view, history: @witness.history + [request] })
  outbox.broadcast(:order(order), sender: @witness.id)
  @on_order(order, edit outbox)
}

// Repeats whatever may have been lost.
fn Replica.on_retry(edit self, request: Request, edit outbox: Outbox) {
  if @approvals.answers.get(request.signer) is some(answer) and answer.request == request {
    @reply(answer, edit outbox)
  }

  if not @is_primary() {
    outbox.send(primary_of(@witness.view), :request(request))
  } else if not @approvals.has_passed(request) {
    @on_request(request, edit outbox)
  } else if @latest_order is some(order) {
    outbox.broadcast(:order(order), sender: @witness.id)
  }
}

// Executes the order at once, without asking what the other replicas were told.
fn Replica.on_order(edit self, order: SignedOrder, edit outbox: Outbox) {
  if not is_from_primary(order) or order.content.view != @witness.view { return }
  if not @witness.extend(order.content.history) { return }
  @latest_order = order
  while @witness.history.get(@approvals.history_size) is some(request) {
    if @approvals.execute(request) is some(answer) { @reply(answer, edit outbox) }
  }
}

fn Replica.reply(edit self, answer: Answer, edit outbox: Outbox) {
  outbox.send_to_client(answer.request.signer, :reply(@witness.reply(answer)))
}

fn Replica.on_certificate(edit self, certificate: Certificate, edit outbox: Outbox) {
  acknowledgment = @witness.acknowledge(certificate) else return
  outbox.send_to_client(certificate.reply.request.signer, :acknowledgment(acknowledgment))
}
