// The evidence on which a client may finish a request.
import ./messages { Reply, SignedReply, replica_count }
import ./quorum { all_signed }

pub type Grounds = four_replies(List<SignedReply>)

pub type Completion { pub readonly reply: Reply, pub readonly grounds: Grounds }
  claim is_confirmed(@reply, @grounds)

fn is_confirmed(reply: Reply, grounds: Grounds) -> Bool {
  match grounds {
    :four_replies(replies) => all_signed(replies, replica_count, reply)
  }
}

pub fn Completion.of(reply: Reply, grounds: Grounds) -> Completion? {
  if is_confirmed(reply, grounds) { Completion { reply, grounds } } else { none }
}
