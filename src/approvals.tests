import ./fixtures { signed }
import ./history { Vote }

fn vote(client: ClientId, number: Size, document: Size, verdict: Verdict) -> Request {
  signed(client, Vote { number, document, verdict })
}

fn outcomes(history: [Request]) -> List<Outcome?> {
  var approvals = Approvals {}
  history.map(request => approvals.execute(request)?.outcome)
}

test "the order of votes decides a document" {
  (ann, bo, cy) = (vote(0, 0, 7, :approve), vote(1, 0, 7, :approve), vote(2, 0, 7, :reject))
  expect outcomes([ann, bo, cy]) == [:needs_second, :approved, :already_approved]
  expect outcomes([ann, cy, bo]) == [:needs_second, :rejected, :already_rejected]
}

test "a client can't second its own approval" {
  expect outcomes([vote(0, 0, 7, :approve), vote(0, 1, 7, :approve)])
    == [:needs_second, :needs_second]
}

test "documents are decided apart" {
  expect outcomes([vote(0, 0, 7, :reject), vote(1, 0, 8, :approve)]) == [:rejected, :needs_second]
}

test "a request that's ordered again does nothing" {
  (first, second) = (vote(0, 0, 7, :approve), vote(0, 1, 8, :reject))
  expect outcomes([first, first, second, first]) == [:needs_second, none, :rejected, none]

  approvals = Approvals.after([first, first, second, first])
  expect approvals.history_size == 4
  expect approvals.answers.get(0) == Answer { request: second, outcome: :rejected, history_size: 3 }
}
