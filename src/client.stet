// The rules that each client follows. It's the client that compares the replicas' answers.
import ./completion { Completion }
import ./history { ClientId, Request, Verdict, Vote }
import ./messages {
  Certificate, Outbox, Retry, SignedAcknowledgment, SignedReply, ToClient, View, primary_of,
}
import ./mode { Mode }
import ./quorum { matching }
import ./signing { Key }
import ./statement { Statement }

type OpenRequest {
  mode: Mode,
  request: Request,
  has_retried: Bool = false,
  // Every distinct reply is kept, since replies from several views may arrive in any order.
  replies: List<SignedReply> = [],
  certificate: Certificate? = none,
  acknowledgments: List<SignedAcknowledgment> = [],
}
  claim every reply in @replies {
    reply.content.request == @request and reply.content.mode == @mode
  }
  claim if @certificate is some(certificate) {
    certificate.reply.request == @request and @mode == :speculate
  }

pub type Client {
  pub readonly mode: Mode,
  vote_key: Key<ClientId, Vote>,
  retry_key: Key<ClientId, Retry>,
  pub readonly submitted: Size = 0,
  retries_sent: Size = 0,
  // The view of the last completion, which says where to send the next request.
  view: View = 0,
  open: OpenRequest? = none,
}
  // It signs in one name, which never changes.
  claim @retry_key.owner == @vote_key.owner
  claim every method { @vote_key.owner == old @vote_key.owner }
  // It keeps to one mode.
  claim if @open is some(open) { open.mode == @mode }
  claim every method { @mode == old @mode }

pub fn Client.new(id: ClientId, mode: Mode) -> Client {
  claim result.vote_key.owner == id and result.mode == mode

  Client { mode, vote_key: Key.new(id), retry_key: Key.new(id) }
}

pub spec fn Client.holds(self, statement: Statement) -> Bool {
  @open is some(open)
    and (statement.is_in_replies(open.replies)
      or (open.certificate is some(certificate) and statement.is_in_replies(certificate.replies))
      or statement.is_in_acknowledgments(open.acknowledgments))
}

pub fn Client.is_waiting(self) -> Bool { @open is not none }

pub fn Client.submit(edit self, document: Size, verdict: Verdict, edit outbox: Outbox) {
  require not @is_waiting()
  claim every statement: Statement {
    not @holds(statement) and statement.is_in_outbox(outbox) == statement.is_in_outbox(old outbox)
  }

  request = @vote_key.sign(Vote { number: @submitted, document, verdict })
  @submitted += 1
  @open = OpenRequest { mode: @mode, request }
  outbox.send(primary_of(@view), :request(request))
}

// Returns the completion, if this message finishes the open request.
pub fn Client.receive(edit self, take message: ToClient) -> Completion? {
  // A request is only ever closed by a completion of that very request.
  claim match result {
    some(completion) => old @open?.request == completion.reply.request and @open is none
    none => @open?.request == old @open?.request
  }

  // Two replies are enough in confirm mode, and only there.
  claim if result is some(completion) {
    (completion.grounds is :two_replies(_)) == (@mode == :confirm)
  }

  // It keeps, and completes on, only what it has been sent.
  claim every statement: Statement {
    if @holds(statement)
        or (result is some(completion) and statement.is_in_completion(completion)) {
      (old self).holds(statement) or statement.is_in_response(message)
    }
  }

  edit open = try @open
  completion = try match take message {
    :reply(reply) => open.on_reply(reply)
    :acknowledgment(acknowledgment) => open.on_acknowledgment(acknowledgment)
  }

  @view = completion.reply.view
  @open = none
  completion
}

// What a client does at a timeout. A retry also repeats any certificate.
pub type TimeoutAction = new_certificate | first_retry | later_retry

// Called each time that the client has waited long enough for every reply to have come. Returns
// none if it isn't waiting.
pub fn Client.on_timeout(edit self, edit outbox: Outbox) -> TimeoutAction? {
  // It never gives up on a request, or takes one as done.
  claim @open?.request == old @open?.request

  // It sends only what it already held.
  claim every statement: Statement {
    if @holds(statement) or statement.is_in_outbox(outbox) {
      (old self).holds(statement) or statement.is_in_outbox(old outbox)
    }
  }

  edit open = try @open
  if open.three_matching() is some(certificate) and certificate.reply != open.certificate?.reply {
    open.certificate = certificate
    outbox.broadcast(:certificate(certificate))
    return :new_certificate
  }

  retry = @retry_key.sign(Retry { number: @retries_sent, request: open.request })
  @retries_sent += 1
  outbox.broadcast(:retry(retry))
  if open.certificate is some(certificate) { outbox.broadcast(:certificate(certificate)) }
  if replace(edit open.has_retried, true) { :later_retry } else { :first_retry }
}

fn OpenRequest.on_reply(edit self, take reply: SignedReply) -> Completion? {
  if reply.content.request != @request or reply.content.mode != @mode { return none }
  @replies.push_unique(reply)
  replies = matching(@replies, reply.content)
  Completion.of(reply.content, match @mode {
    :speculate => :four_replies(replies)
    :confirm => :two_replies(replies)
  })
}

// Returns the latest view's certificate, since replicas that have left a view won't acknowledge it.
fn OpenRequest.three_matching(self) -> Certificate? {
  @replies
    .map(reply => Certificate { reply: reply.content, replies: matching(@replies, reply.content) })
    .filter(certificate => certificate.is_valid())
    .max_by(certificate => certificate.reply.view)
}

fn OpenRequest.on_acknowledgment(edit self, take signed: SignedAcknowledgment) -> Completion? {
  certificate = try @certificate
  if signed.content != certificate.acknowledgment() { return none }
  @acknowledgments.push_unique(signed)
  acknowledgments = matching(@acknowledgments, signed.content)
  Completion.of(certificate.reply, :certificate(certificate, acknowledgments))
}
