// The moments of a run that a trace shows.
import ./completion { Completion }
import ./fault { Behavior, Victim, faulty_id }
import ./history { ClientId }
import ./messages { View, primary_of }
import ./network { Milliseconds }
import ./quorum { ReplicaId }

pub type News =
  | went_bad(Behavior, Victim)
  | sent_certificate(ClientId)
  | retried(ClientId)
  | completed(Completion, wait: Milliseconds)
  | caught_lie(ReplicaId, View)
  | left_view(ReplicaId, View)
  | entered_view(ReplicaId, View, undone: Size)

pub fn News.describe(self) -> Text {
  match self {
    :went_bad(behavior, victim) => {
      target = if behavior == :two_faced { ", and lies to replica {victim}" } else { "" }
      "replica {faulty_id} turns {behavior.title}{target}"
    }
    :sent_certificate(client) =>
      "client {client} has three matching replies, and sends a certificate"
    :retried(client) => "client {client} retries"
    :completed(completion, wait) => describe_completion(completion, wait)
    :caught_lie(replica, view) => "replica {replica} catches replica {primary_of(view)} lying"
    :left_view(replica, view) => "replica {replica} gives up on view {view}"
    :entered_view(replica, view, undone) => {
      rollback = if undone == 0 {
        ""
      } else {
        ", and undoes {undone.with_noun("request", "requests")}"
      }

      "replica {replica} enters view {view} under replica {primary_of(view)}{rollback}"
    }
  }
}

fn describe_completion(completion: Completion, wait: Milliseconds) -> Text {
  request = completion.reply.request
  path = match completion.grounds {
    :four_replies(_) => "fast"
    :certificate(_, _) => "on a certificate"
    :two_replies(_) => "confirmed"
  }

  vote = "{request.content.verdict.name} document {request.content.document}"
  outcome = completion.reply.outcome.name.replace("_", " ")
  "client {request.signer} completes {path} in {wait} ms: {vote} -> {outcome}"
}
