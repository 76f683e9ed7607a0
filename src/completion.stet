// The evidence on which a client may finish a request.
import ./messages { Certificate, Reply, SignedAcknowledgment, SignedReply }
import ./quorum { all_signed, quorum_size, replica_count }

pub type Grounds =
  | four_replies(List<SignedReply>)
  | certificate(Certificate, List<SignedAcknowledgment>)
  | two_replies(List<SignedReply>)

pub type Completion { pub readonly reply: Reply, pub readonly grounds: Grounds }
  claim are_enough_grounds(@reply, @grounds)
  // The same, without the helpers that the code counts with: all four replicas gave this result and
  // this entire history, or else no two are missing from its certificate or its acknowledgments.
  // In confirm mode, and only there, two different replicas gave them.
  claim (@grounds is :two_replies(_)) == (@reply.mode == :confirm)
  claim match @grounds {
    :four_replies(replies) => every id in 0..4 { has_matching_reply(replies, id, @reply) }
    :certificate(certificate, promises) => every j in 0..4 {
      every i in 0..j {
        (has_matching_reply(certificate.replies, i, @reply)
            or has_matching_reply(certificate.replies, j, @reply))
          and (has_acknowledgment(promises, i, @reply) or has_acknowledgment(promises, j, @reply))
      }
    }
    :two_replies(replies) => any j in 0..4 {
      has_matching_reply(replies, j, @reply)
        and any i in 0..j { has_matching_reply(replies, i, @reply) }
    }
  }

spec fn has_matching_reply(replies: [SignedReply], id: Int, reply: Reply) -> Bool {
  any signed in replies {
    signed.signer == id
      and signed.content.outcome == reply.outcome
      and signed.content.history.requests() == reply.history.requests()
      and signed.content.view == reply.view
      and signed.content.request == reply.request
  }
}

spec fn has_acknowledgment(promises: [SignedAcknowledgment], id: Int, reply: Reply) -> Bool {
  any signed in promises {
    signed.signer == id
      and signed.content.history.requests() == reply.history.requests()
      and signed.content.view == reply.view
  }
}

fn are_enough_grounds(reply: Reply, grounds: Grounds) -> Bool {
  match grounds {
    :four_replies(replies) => reply.mode == :speculate and all_signed(replies, replica_count, reply)
    :certificate(certificate, acknowledgments) => certificate.reply == reply
      and certificate.is_valid()
      and all_signed(acknowledgments, quorum_size, certificate.acknowledgment())
    // One of the two is honest, and executes only what's confirmed.
    :two_replies(replies) => reply.mode == :confirm and all_signed(replies, 2, reply)
  }
}

pub fn Completion.of(reply: Reply, grounds: Grounds) -> Completion? {
  claim (result is not none) == are_enough_grounds(reply, grounds)
  claim if result is some(completion) { completion.reply == reply }

  if are_enough_grounds(reply, grounds) { Completion { reply, grounds } } else { none }
}
