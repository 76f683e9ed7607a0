// The evidence on which a client may finish a request.
import ./messages { Certificate, Reply, SignedAcknowledgment, SignedReply }
import ./quorum { all_signed, quorum_size, replica_count }

pub type Grounds =
  | four_replies(List<SignedReply>)
  | certificate(Certificate, List<SignedAcknowledgment>)

pub type Completion { pub readonly reply: Reply, pub readonly grounds: Grounds }
  claim is_confirmed(@reply, @grounds)

fn is_confirmed(reply: Reply, grounds: Grounds) -> Bool {
  match grounds {
    :four_replies(replies) => all_signed(replies, replica_count, reply)
    :certificate(certificate, acknowledgments) => certificate.reply == reply
      and certificate.is_valid()
      and all_signed(acknowledgments, quorum_size, certificate.acknowledgment())
  }
}

pub fn Completion.of(reply: Reply, grounds: Grounds) -> Completion? {
  if is_confirmed(reply, grounds) { Completion { reply, grounds } } else { none }
}
