// The rules that only a replica in confirm mode follows.
part of replica

// Endorses whatever it has accepted and not yet endorsed.
fn Replica.endorse_accepted(edit self, edit outbox: Outbox) {
  claim @forges_nothing(outbox, old self, old outbox, none)

  while @witness.endorse_next() is some(endorsement) {
    outbox.broadcast(:endorsement(endorsement), sender: @witness.id)
  }
}
