// What nodes say to each other.
import ./approvals { Outcome }
import ./history { ClientId, Request }
import ./mode { Mode }
import ./quorum { ReplicaId, all_signed, quorum_size, replica_count }
import ./shared_history { SharedHistory }
import ./signing { Signed }

// A view is one replica's turn as the primary.
pub type View = Size

pub fn primary_of(view: View) -> ReplicaId { view % replica_count }

// A client's word that it's getting nowhere with this request. It numbers all its retries in one
// rising series, so a replica can tell a new one from a copy.
pub data Retry { number: Size, request: Request }

// The primary's proposal. It has the whole history and the view's basis, so any order brings a
// replica that's behind up to date. Its copies share both.
pub data Order { view: View, history: SharedHistory, basis: Basis }

// The reports that a view opened on, of which view 0 has none.
pub type Basis = Frozen<List<SignedReport>>

// A replica's word that it has run this history in this view, and that the request had this
// outcome. Replies match only if they're equal in every field. The mode is signed too, so that one
// mode's replies can't serve as the other's evidence.
pub data Reply {
  view: View,
  history: SharedHistory,
  request: Request,
  outcome: Outcome,
  mode: Mode,
}

// Three matching speculative replies. No conflicting history can have one in the same view.
pub data Certificate { reply: Reply, replies: List<SignedReply> }

// A replica's word that it has accepted this history in this view, without executing it.
pub data Endorsement { view: View, history: SharedHistory }

// What a replica keeps for leader changes. The two kinds rank alike.
pub type KeptCertificate = replies(Certificate) | endorsements(Endorsement, List<SignedEndorsement>)

// A replica's promise to bring a certificate for this history to every later leader change.
pub data Acknowledgment { view: View, history: SharedHistory }

// Three matching acknowledgments. Every later view opens with their history.
pub data Confirmation { promise: Acknowledgment, promises: List<SignedAcknowledgment> }

// A replica's wish to be done with this view, and any before it.
pub data Complaint { view: View }

// What a replica tells the primary of `view`, once it has stopped taking part in earlier ones.
// `history_view` is the last view whose orders it followed.
pub data Report {
  view: View,
  history_view: View,
  history: SharedHistory,
  certificate: KeptCertificate?,
}

pub type SignedRetry = Signed<ClientId, Retry>
pub type SignedOrder = Signed<ReplicaId, Order>
pub type SignedReply = Signed<ReplicaId, Reply>
pub type SignedEndorsement = Signed<ReplicaId, Endorsement>
pub type SignedAcknowledgment = Signed<ReplicaId, Acknowledgment>
pub type SignedComplaint = Signed<ReplicaId, Complaint>
pub type SignedReport = Signed<ReplicaId, Report>

pub fn is_from_primary(order: SignedOrder) -> Bool {
  order.signer == primary_of(order.content.view)
}

pub fn Certificate.is_valid(self) -> Bool {
  @reply.mode == :speculate and all_signed(@replies, quorum_size, @reply)
}

pub fn Certificate.acknowledgment(self) -> Acknowledgment {
  Acknowledgment { view: @reply.view, history: @reply.history }
}

pub fn Endorsement.acknowledgment(self) -> Acknowledgment {
  Acknowledgment { view: @view, history: @history }
}

pub fn KeptCertificate.is_valid(self) -> Bool {
  match self {
    :replies(certificate) => certificate.is_valid()
    :endorsements(endorsed, endorsements) => all_signed(endorsements, quorum_size, endorsed)
  }
}

pub fn KeptCertificate.view(self) -> View {
  match self {
    :replies(certificate) => certificate.reply.view
    :endorsements(endorsed, _) => endorsed.view
  }
}

pub spec fn KeptCertificate.history(self) -> [Request] {
  match self {
    :replies(certificate) => certificate.reply.history.requests()
    :endorsements(endorsed, _) => endorsed.history.requests()
  }
}

pub fn KeptCertificate.shared_history(self) -> read SharedHistory {
  claim result.requests() == @history()

  match self {
    :replies(certificate) => certificate.reply.history
    :endorsements(endorsed, _) => endorsed.history
  }
}

pub fn Confirmation.is_valid(self) -> Bool { all_signed(@promises, quorum_size, @promise) }

pub fn Report.is_valid(self) -> Bool {
  if @certificate is some(kept) and not (kept.is_valid() and kept.view() < @view) { return false }

  @history_view < @view
}

// Anyone can pass a message on, so a replica may act only on the parts that a signature covers.
pub type ToReplica =
  | request(Request)
  | retry(SignedRetry)
  | order(SignedOrder)
  | certificate(Certificate)
  // The order is the latest that the sender has accepted, which shows what the primary told it.
  | endorsement(SignedEndorsement, order: SignedOrder?)
  | acknowledgment(SignedAcknowledgment)
  | complaints(List<SignedComplaint>)
  | report(SignedReport)

pub type ToClient = reply(SignedReply) | acknowledgment(SignedAcknowledgment)

// An envelope names no sender, since a node trusts only signatures.
pub type Envelope = to_replica(ReplicaId, ToReplica) | to_client(ClientId, ToClient)

// The messages that a node wants sent.
pub type Outbox { pub envelopes: List<Envelope> = [] }

pub fn Outbox.send(edit self, to: ReplicaId, take message: ToReplica) {
  @envelopes.push(:to_replica(to, message))
}

pub fn Outbox.send_to_client(edit self, to: ClientId, take message: ToClient) {
  @envelopes.push(:to_client(to, message))
}

pub fn Outbox.broadcast(edit self, message: ToReplica, sender: ReplicaId? = none) {
  for to in 0..replica_count {
    if to != sender { @send(to, message) }
  }
}
