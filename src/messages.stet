// What nodes say to each other.
import ./approvals { Outcome }
import ./history { ClientId, History, Request }
import ./signing { Signed }

pub const replica_count = 4

pub type ReplicaId = Size where it < replica_count

// A view is one replica's turn as the primary.
pub type View = Size

pub fn primary_of(view: View) -> ReplicaId { view % replica_count }

// The primary's proposal. It has the whole history, so a later order makes up for a lost one.
pub data Order { view: View, history: History }

// A replica's word that it has run this history in this view, and that the request had this
// outcome. Replies match only if they're equal in every field.
pub data Reply { view: View, history: History, request: Request, outcome: Outcome }

pub type SignedOrder = Signed<ReplicaId, Order>
pub type SignedReply = Signed<ReplicaId, Reply>

pub fn is_from_primary(order: SignedOrder) -> Bool {
  order.signer == primary_of(order.content.view)
}

pub type ToReplica = request(Request) | order(SignedOrder)

pub type ToClient = | reply(SignedReply)

// An envelope names no sender, since a node trusts only signatures.
pub type Envelope = to_replica(ReplicaId, ToReplica) | to_client(ClientId, ToClient)

// The messages that a node wants sent.
pub type Outbox { pub envelopes: List<Envelope> = [] }

pub fn Outbox.send(edit self, to: ReplicaId, take message: ToReplica) {
  @envelopes.push(:to_replica(to, message))
}

pub fn Outbox.send_to_client(edit self, to: ClientId, take message: ToClient) {
  @envelopes.push(:to_client(to, message))
}

pub fn Outbox.broadcast(edit self, message: ToReplica, sender: ReplicaId? = none) {
  for to in 0..replica_count {
    if to != sender { @send(to, message) }
  }
}
