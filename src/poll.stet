// Gathers the replicas' endorsements, or their acknowledgments, until three of them match.
import ./messages { View }
import ./quorum { ReplicaId, matching, quorum_size }
import ./shared_history { SharedHistory }
import ./signing { Signed }

// Where a history ends. A replica endorses only one history for each place.
pub data Place { view: View, size: Size }

pub fn Place.of(view: View, history: SharedHistory) -> Place {
  Place { view, size: history.size() }
}

pub type Poll<T: Copy + Equal> { open: Map<Place, List<Signed<ReplicaId, T>>>, closed: Set<Place> }

pub fn Poll.new() -> Poll<T> { Poll { open: Map(), closed: Set() } }

pub spec fn Poll.has(self, message: Signed<ReplicaId, T>) -> Bool {
  any _, messages in @open { messages.has(message) }
}

// Every distinct message is kept, since a liar's may come before or after its honest one.
pub fn Poll.add(edit self, place: Place, take message: Signed<ReplicaId, T>) {
  if not @closed.has(place) { @open.get_or_insert(place, []).push_unique(message) }
}

// Returns three replicas' messages with this content, if it has them.
pub fn Poll.quorum(self, place: Place, content: T) -> List<Signed<ReplicaId, T>>? {
  messages = try @open.get(place)
  if messages.size < quorum_size { return none }
  found = matching(messages, content)
  if found.size < quorum_size { none } else { found[..quorum_size] }
}

// After this, the place never has a quorum again.
pub fn Poll.close(edit self, place: Place) {
  @open.swap_remove(place)
  @closed.add(place)
}

pub fn Poll.forget_before(edit self, view: View) {
  @open.retain((place, _) => place.view >= view)
  @closed.retain(place => place.view >= view)
}
