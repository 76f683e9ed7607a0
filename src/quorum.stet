// Counts replicas, and not messages, so that one replica can't pass for several.
import ./signing { Signed }

pub const replica_count = 4

// Any two quorums share two replicas, so they share an honest one.
pub const quorum_size = 3

pub type ReplicaId = Size where it < replica_count

// True if there are exactly `count` messages, each from a different replica.
pub fn has_signers<T>(messages: [Signed<ReplicaId, T>], count: Size) -> Bool {
  messages.size == count and every j in 0..messages.size {
    every i in 0..j { messages[i].signer != messages[j].signer }
  }
}

// True if `count` different replicas each signed this same content.
pub fn all_signed<T: Equal>(messages: [Signed<ReplicaId, T>], count: Size, content: T) -> Bool {
  has_signers(messages, count) and messages.all(message => message.content == content)
}

// Returns the messages that have this content.
pub fn matching<T: Copy + Equal>(
  messages: [Signed<ReplicaId, T>],
  content: T,
) -> List<Signed<ReplicaId, T>> {
  messages.filter(message => message.content == content)
}

// Holds one message from each replica.
pub type Tally<T: Copy + Equal> { pub readonly messages: List<Signed<ReplicaId, T>> }
  claim every j in 0..@messages.size {
    every i in 0..j { @messages[i].signer != @messages[j].signer }
  }

pub fn Tally.new() -> Tally<T> { Tally { messages: [] } }

// Replaces the signer's message, unless the one that's here is of a later view.
pub fn Tally.put(edit self, take message: Signed<ReplicaId, T>, view_of: fn(T) -> Size) {
  view = view_of(message.content)
  if @messages.any(held => held.signer == message.signer and view_of(held.content) > view) {
    return
  }

  @messages.retain(earlier => earlier.signer != message.signer)
  @messages.push(message)
}
