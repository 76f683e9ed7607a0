// The ways in which the first primary, replica 0, goes bad.
//
// A two-faced replica is two copies of an honest one, with the same keys. Each face orders its own
// clients' requests first, and speaks only to its own side. So each side hears a story that's
// perfectly consistent, and the two stories conflict.
import ./history { ClientId }
import ./messages { Envelope, Outbox, ToReplica }
import ./quorum { ReplicaId }
import ./replica { Replica }
import ./statement { Statement }

pub table Behavior | title: LogLine {
  honest           | "honest"
  silent           | "silent"
  two_faced        | "two-faced"
}

pub const faulty_id: ReplicaId = 0

pub type Victim = ReplicaId where it != faulty_id

// The second face has one backup, the victim, and the clients with odd numbers.
type Side = first | second

fn side_of_client(client: ClientId) -> Side {
  if client % 2 == 0 { :first } else { :second }
}

pub type Faulty = silent | two_faced(faces: List<Replica>, victim: Victim)

// Returns what a replica that has been honest so far turns into, or none if it stays honest.
pub fn Faulty.of(replica: Replica, behavior: Behavior, victim: Victim) -> Faulty? {
  match behavior {
    :honest => none
    :silent => :silent
    :two_faced => :two_faced([replica, replica], victim)
  }
}

pub spec fn Faulty.has_only_own_keys(self) -> Bool {
  if self is :two_faced(faces, _) {
    every face in faces { face.witness.id == faulty_id }
  } else {
    true
  }
}

pub spec fn Faulty.holds(self, statement: Statement) -> Bool {
  self is :two_faced(faces, _) and any face in faces { face.holds(statement) }
}

pub fn Faulty.receive(edit self, message: ToReplica, edit outbox: Outbox) {
  // It lies only in its own name.
  claim if (old self).has_only_own_keys() {
    @has_only_own_keys() and every statement: Statement {
      if statement.signer() != faulty_id and (@holds(statement) or statement.is_in_outbox(outbox)) {
        (old self).holds(statement)
          or statement.is_in_outbox(old outbox)
          or statement.is_in_message(message)
      }
    }
  }

  :two_faced(faces, victim) = edit self else return
  for side in Side.all {
    if message is :request(request) and side_of_client(request.signer) != side { continue }

    var said = Outbox {}
    faces[Int(side)].receive(message, edit said)
    for envelope in take said.envelopes {
      if side_of(envelope, victim) == side { outbox.envelopes.push(envelope) }
    }
  }
}

fn side_of(envelope: Envelope, victim: Victim) -> Side {
  match envelope {
    :to_replica(id, _) => if id == victim { :second } else { :first }
    :to_client(client, _) => side_of_client(client)
  }
}
