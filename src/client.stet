// The rules that each client follows. It's the client that compares the replicas' answers.
import ./completion { Completion }
import ./history { ClientId, Request, Verdict, Vote }
import ./messages { Outbox, Reply, SignedReply, ToClient, View, primary_of }
import ./quorum { Tally }
import ./signing { Key }

type OpenRequest { request: Request, replies: Tally<Reply> = Tally.new() }

pub type Client {
  key: Key<ClientId, Vote>,
  pub readonly submitted: Size = 0,
  // The view of the last completion, which says where to send the next request.
  view: View = 0,
  open: OpenRequest? = none,
}

pub fn Client.new(id: ClientId) -> Client { Client { key: Key.new(id) } }

pub fn Client.is_waiting(self) -> Bool { @open is not none }

pub fn Client.submit(edit self, document: Size, verdict: Verdict, edit outbox: Outbox) {
  require not @is_waiting()

  request = @key.sign(Vote { number: @submitted, document, verdict })
  @submitted += 1
  @open = OpenRequest { request }
  outbox.send(primary_of(@view), :request(request))
}

// Returns the completion, if this message finishes the open request.
pub fn Client.receive(edit self, take message: ToClient) -> Completion? {
  edit open = try @open
  completion = try match take message {
    :reply(reply) => open.on_reply(reply)
  }

  @view = completion.reply.view
  @open = none
  completion
}

fn OpenRequest.on_reply(edit self, take reply: SignedReply) -> Completion? {
  if reply.content.request != @request { return none }
  @replies.put(reply)
  Completion.of(reply.content, :four_replies(@replies.messages))
}
