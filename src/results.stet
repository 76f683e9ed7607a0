// What a history gives, as the rules say it, for claims to compare the code with. None of this
// runs, and it shares no logic with approvals.stet.
import ./approvals { Outcome }
import ./history { Request }

// A vote counts unless its client already has one in the history with that number or a later one.
pub spec fn counts_after(earlier: [Request], request: Request) -> Bool {
  every other in earlier {
    other.signer != request.signer or other.content.number < request.content.number
  }
}

// The votes on one document that count, in order.
pub spec fn votes_on(history: [Request], document: Int) -> [Request] {
  last = history.last() else return []
  earlier = history[..history.size - 1]
  if last.content.document == document and counts_after(earlier, last) {
    votes_on(earlier, document) + [last]
  } else {
    votes_on(earlier, document)
  }
}

// Two different clients approve a document, or one rejects it. Whichever happens first is final.
pub spec fn outcome_of(votes: [Request], vote: Request) -> Outcome {
  if votes.last() is some(last) {
    previous = outcome_of(votes[..votes.size - 1], last)
    if previous is :approved | :already_approved { return :already_approved }
    if previous is :rejected | :already_rejected { return :already_rejected }
  }

  if vote.content.verdict == :reject { return :rejected }
  if any other in votes { other.signer != vote.signer } { :approved } else { :needs_second }
}

// True if the request counts at this place in the history, and has this outcome there.
pub spec fn gives_at(history: [Request], at: Int, request: Request, outcome: Outcome) -> Bool {
  0 <= at < history.size
    and history[at] == request
    and counts_after(history[..at], request)
    and outcome == outcome_of(votes_on(history[..at], request.content.document), request)
}

// True if running the history gives the request this outcome.
pub spec fn gives(history: [Request], request: Request, outcome: Outcome) -> Bool {
  any at in 0..history.size { gives_at(history, at, request, outcome) }
}

// However often a vote is ordered, it counts in one place at most. So does any other vote that its
// client signs with the same number.
pub proof fn vote_counts_once(history: [Request], i: Int, j: Int) {
  require 0 <= i < j < history.size, history[i].signer == history[j].signer
  require history[i].content.number == history[j].content.number

  claim not counts_after(history[..j], history[j])
  claim every document: Size {
    votes_on(history[..j + 1], document) == votes_on(history[..j], document)
  }
}

// A request has one result, which nothing that's ordered later can change.
pub proof fn result_is_final(
  history: [Request],
  longer: [Request],
  request: Request,
  outcome: Outcome,
) {
  require history.is_prefix_of(longer), gives(history, request, outcome)

  claim gives(longer, request, outcome)
  claim every other: Outcome {
    if gives(longer, request, other) { other == outcome }
  }
}

// Nobody approves a document alone: the history also has another client's approval of it.
pub proof fn approval_takes_two(history: [Request], request: Request) {
  require gives(history, request, :approved)

  claim request.content.verdict == :approve and any other in history {
    other.signer != request.signer
      and other.content.document == request.content.document
      and other.content.verdict == :approve
  }
}

// A document is decided once. So no history has it both approved and rejected.
pub proof fn document_is_decided_once(history: [Request], a: Request, b: Request) {
  require a.content.document == b.content.document
  require gives(history, a, :approved) or gives(history, a, :rejected)
  require gives(history, b, :approved) or gives(history, b, :rejected)

  claim a == b

  prove every i in 0..history.size {
    every j in 0..history.size {
      if decides(history, i, a) and decides(history, j, b) { i == j }
    }
  } by {
    if i < j { stays_decided(history, i, a, j) }
    if j < i { stays_decided(history, j, b, i) }
  }
}

spec fn decides(history: [Request], at: Int, request: Request) -> Bool {
  gives_at(history, at, request, :approved) or gives_at(history, at, request, :rejected)
}

proof fn stays_decided(history: [Request], at: Int, request: Request, size: Int) {
  require decides(history, at, request), at < size <= history.size

  spec votes = votes_on(history[..size], request.content.document)
  claim votes.last() is some(last) and outcome_of(votes[..votes.size - 1], last) != :needs_second

  decreases size

  if size > at + 1 { stays_decided(history, at, request, size - 1) }
}
