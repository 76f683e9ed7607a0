// Builds signed values for tests, which may sign in any name.
import ./history { History, Request, Vote }
import ./messages {
  Certificate, Endorsement, KeptCertificate, Order, Reply, Retry, SignedOrder, SignedReport,
  ToReplica, View, primary_of,
}
import ./mode { Mode }
import ./quorum { ReplicaId }
import ./shared_history { SharedHistory }
import ./signing { Key, Signed }

pub fn signed<Signer: Copy, Content: Copy>(
  signer: Signer,
  content: Content,
) -> Signed<Signer, Content> {
  var key = Key<Signer, Content>.new(signer)
  key.sign(content)
}

// Request 'a' is client 0's approval of document 0, 'b' is client 1's, and so on.
pub fn request(letter: u8) -> Request {
  signed(Size(letter - 'a'), Vote { number: 0, document: 0, verdict: :approve })
}

pub fn retry(letter: u8, number: Size = 0) -> ToReplica {
  :retry(signed(request(letter).signer, Retry { number, request: request(letter) }))
}

pub fn spelled(letters: Str) -> History { letters.bytes.map(request) }

pub fn shared(letters: Str) -> SharedHistory { SharedHistory.of(spelled(letters)) }

pub fn order(view: View, letters: Str, reports: [SignedReport] = []) -> SignedOrder {
  signed(primary_of(view), Order { view, history: shared(letters), basis: Frozen.of(copy reports) })
}

// The inverse of `spelled`.
pub fn spelling(history: [Request]) -> Text {
  history.map(request => "{Char(u8('a' + request.signer))}").join("")
}

// The inverse of `shared`.
pub fn letters_of(history: SharedHistory) -> Text { spelling(history.list()) }

// A reply to request 'a'.
pub fn reply(view: View, letters: Str, mode: Mode = :speculate) -> Reply {
  Reply { view, history: shared(letters), request: request('a'), outcome: :needs_second, mode }
}

pub fn certificate(view: View, letters: Str, signers: [ReplicaId] = [0, 1, 2]) -> Certificate {
  content = reply(view, letters)
  Certificate { reply: content, replies: signers.map(signer => signed(signer, content)) }
}

pub fn endorsement(view: View, letters: Str) -> Endorsement {
  Endorsement { view, history: shared(letters) }
}

// A certificate of endorsements.
pub fn endorsed(view: View, letters: Str, signers: [ReplicaId] = [0, 1, 2]) -> KeptCertificate {
  content = endorsement(view, letters)
  :endorsements(content, signers.map(signer => signed(signer, content)))
}

// A certificate of replies, as a replica keeps it.
pub fn replied(view: View, letters: Str, signers: [ReplicaId] = [0, 1, 2]) -> KeptCertificate {
  :replies(certificate(view, letters, signers))
}
