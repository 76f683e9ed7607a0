// The service that's replicated. Two different clients approve a document, or one rejects it, and
// whichever happens first is final. So a vote's result depends on its place in the history.
import ./history { ClientId, Request, Verdict }
import ./results { counts_after, gives_at, outcome_of, votes_on }

pub type Outcome = needs_second | approved | rejected | already_approved | already_rejected

type Standing = unread | approved_by(ClientId) | approved | rejected

// True if a document stands like this after these votes.
spec fn Standing.follows(self, votes: [Request]) -> Bool {
  last = votes.last() else return self is :unread
  match outcome_of(votes[..votes.size - 1], last) {
    :needs_second => self is :approved_by(first) and every vote in votes { vote.signer == first }
    :approved | :already_approved => self is :approved
    :rejected | :already_rejected => self is :rejected
  }
}

fn Standing.count_vote(edit self, client: ClientId, verdict: Verdict) -> Outcome {
  // A decision is final, and nobody approves a document alone.
  claim if old self is :approved | :rejected { self == old self }
  claim (result == :approved)
    == (verdict == :approve and old self is :approved_by(first) and first != client)

  if self is :approved { return :already_approved }
  if self is :rejected { return :already_rejected }
  if verdict == :reject {
    self = :rejected
    return :rejected
  }

  if self is :approved_by(first) and first != client {
    self = :approved
    return :approved
  }

  self = :approved_by(client)
  :needs_second
}

// `history_size` counts the requests up to and including this one.
pub data Answer { request: Request, outcome: Outcome, history_size: Size }

pub spec fn Answer.is_given_by(self, history: [Request]) -> Bool {
  gives_at(history, @history_size - 1, @request, @outcome)
}

// The state that running a history leaves.
pub type Approvals {
  pub readonly history_size: Size = 0,
  // The answer to each client's latest request.
  pub readonly answers: Map<ClientId, Answer> = Map(),
  documents: Map<Size, Standing> = Map(),
  // All that it has run.
  pub readonly history: ProofOnly<List<Request>> = proof_only([]),
}
  claim @history_size == @history.size
  claim every client, answer in @answers {
    answer.request.signer == client and answer.is_given_by(@history)
  }
  claim every request in @history {
    @answers.get(request.signer) is some(latest)
      and latest.request.content.number >= request.content.number
  }
  claim every document: Size {
    (@documents.get(document) else :unread).follows(votes_on(@history, document))
  }

pub fn Approvals.after(history: [Request]) -> Approvals {
  claim result.history == history

  var approvals = Approvals {}
  for request in history { _ = approvals.execute(request) }
  approvals
}

// True if this request has run, or a later one of the same client.
pub fn Approvals.has_passed(self, request: Request) -> Bool {
  claim result == not counts_after(@history, request)

  @answers.get(request.signer) is some(latest)
    and latest.request.content.number >= request.content.number
}

// Runs the history's next request. A lying primary can order an old one again, which does nothing
// and has no answer.
pub fn Approvals.execute(edit self, request: Request) -> Answer? {
  claim @history == old @history + [request]

  // A vote that counts is answered, with the result that the history gives.
  claim (result is not none) == counts_after(old @history, request)
  claim if result is some(answer) { answer.request == request and answer.is_given_by(@history) }

  // A vote that has been ordered before changes no document and no answer.
  claim if (old @history).has(request) {
    result is none and identical(@documents, old @documents) and identical(@answers, old @answers)
  }

  is_stale = @has_passed(request)
  @history_size += 1
  @history = proof_only(@history + [request])
  if is_stale { return none }

  edit standing = @documents.get_or_insert(request.content.document, :unread)
  outcome = standing.count_vote(request.signer, request.content.verdict)
  answer = Answer { request, outcome, history_size: @history_size }
  @answers[request.signer] = answer
  answer
}
