// The service that's replicated. Two different clients approve a document, or one rejects it, and
// whichever happens first is final. So a vote's result depends on its place in the history.
import ./history { ClientId, Request, Verdict }

pub type Outcome = needs_second | approved | rejected | already_approved | already_rejected

type Standing = unread | approved_by(ClientId) | approved | rejected

fn Standing.count_vote(edit self, client: ClientId, verdict: Verdict) -> Outcome {
  // A decision is final, and nobody approves a document alone.
  claim if old self is :approved | :rejected { self == old self }
  claim (result == :approved)
    == (verdict == :approve and old self is :approved_by(first) and first != client)

  if self is :approved { return :already_approved }
  if self is :rejected { return :already_rejected }
  if verdict == :reject {
    self = :rejected
    return :rejected
  }

  if self is :approved_by(first) and first != client {
    self = :approved
    return :approved
  }

  self = :approved_by(client)
  :needs_second
}

// `history_size` counts the requests up to and including this one.
pub data Answer { request: Request, outcome: Outcome, history_size: Size }

// The state that running a history leaves.
pub type Approvals {
  pub readonly history_size: Size = 0,
  // The answer to each client's latest request.
  pub readonly answers: Map<ClientId, Answer> = Map(),
  documents: Map<Size, Standing> = Map(),
}

pub fn Approvals.after(history: [Request]) -> Approvals {
  var approvals = Approvals {}
  for request in history { _ = approvals.execute(request) }
  approvals
}

// True if this request has run, or a later one of the same client.
pub fn Approvals.has_passed(self, request: Request) -> Bool {
  @answers.get(request.signer) is some(latest)
    and latest.request.content.number >= request.content.number
}

// Runs the history's next request. A lying primary can order an old one again, which does nothing
// and has no answer.
pub fn Approvals.execute(edit self, request: Request) -> Answer? {
  @history_size += 1
  if @has_passed(request) { return none }

  edit standing = @documents.get_or_insert(request.content.document, :unread)
  outcome = standing.count_vote(request.signer, request.content.verdict)
  answer = Answer { request, outcome, history_size: @history_size }
  @answers[request.signer] = answer
  answer
}
