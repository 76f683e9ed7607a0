// Counts replicas, and not messages, so that one replica can't pass for several.
import ./signing { Signed }

pub const replica_count = 4

// Any two quorums share two replicas, so they share an honest one.
pub const quorum_size = 3

pub type ReplicaId = Size where it < replica_count

// True if there are exactly `count` messages, each from a different replica.
pub fn has_signers<T>(messages: [Signed<ReplicaId, T>], count: Size) -> Bool {
  messages.size == count and every j in 0..messages.size {
    every i in 0..j { messages[i].signer != messages[j].signer }
  }
}

// True if `count` different replicas each signed this same content.
pub fn all_signed<T: Equal>(messages: [Signed<ReplicaId, T>], count: Size, content: T) -> Bool {
  has_signers(messages, count) and messages.all(message => message.content == content)
}

// Holds one message from each replica, the latest that it sent.
pub type Tally<T: Copy + Equal> { pub readonly messages: List<Signed<ReplicaId, T>> }

pub fn Tally.new() -> Tally<T> { Tally { messages: [] } }

pub fn Tally.put(edit self, take message: Signed<ReplicaId, T>) {
  @messages.retain(earlier => earlier.signer != message.signer)
  @messages.push(message)
}

// Returns the messages that say this.
pub fn Tally.matching(self, content: T) -> List<Signed<ReplicaId, T>> {
  @messages.filter(message => message.content == content)
}
