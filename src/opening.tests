import ./fixtures { endorsed, endorsement, replied, reply, shared, signed, spelling }
import ./messages { Certificate, KeptCertificate }
import ./quorum { ReplicaId }

// A report for view 9, by a replica that last followed `history_view`.
fn ran(history_view: View, letters: Str, kept: KeptCertificate? = none) -> Report {
  Report { view: 9, history_view, history: shared(letters), certificate: kept }
}

// Tries a certificate of replies, and one of endorsements.
fn either_kind(view: View, letters: Str, signers: [ReplicaId] = [0, 1, 2]) -> KeptCertificate {
  each(replied(view, letters, signers), endorsed(view, letters, signers))
}

// Tries the reports in every order.
fn opens_with(a: Report, b: Report, c: Report) -> Text? {
  reports = each([a, b, c], [a, c, b], [b, a, c], [b, c, a], [c, a, b], [c, b, a])
  opening = try Opening.of(9, [signed(0, reports[0]), signed(1, reports[1]), signed(3, reports[2])])
  spelling(opening.history)
}

test "what two replicas ran is kept, and what only one ran is dropped" {
  expect opens_with(ran(0, "abc"), ran(0, "abd"), ran(0, "ae")) == "ab"
}

test "with nothing in common, the view opens empty" {
  expect opens_with(ran(0, "ab"), ran(0, "ba"), ran(0, "")) == ""
}

test "in one view, a certificate outranks two matching histories" {
  expect opens_with(ran(2, "ba", either_kind(2, "ba")), ran(2, "ab"), ran(2, "ab")) == "ba"
}

test "matching histories from a later view outrank an earlier certificate" {
  expect opens_with(ran(0, "ba", either_kind(0, "ba")), ran(1, "a"), ran(1, "a")) == "a"
}

test "a later certificate outranks a longer, earlier one" {
  earlier = ran(0, "bca", either_kind(0, "bca"))
  expect opens_with(earlier, ran(0, "bca"), ran(1, "a", either_kind(1, "a"))) == "a"
}

test "one replica can't promote old evidence by claiming a later view" {
  expect opens_with(ran(8, "b"), ran(0, "b"), ran(1, "a", either_kind(1, "a"))) == "a"
}

test "weaker evidence extends stronger evidence that it agrees with" {
  expect opens_with(ran(1, "abc", either_kind(1, "a")), ran(1, "abc"), ran(0, "")) == "abc"
}

test "a liar can't shorten a certified history by agreeing with part of it" {
  expect opens_with(ran(2, "bca", either_kind(1, "bca")), ran(2, "b"), ran(0, "")) == "bca"
}

fn of_confirmed_replies() -> KeptCertificate {
  content = reply(0, "a", :confirm)
  :replies(Certificate {
    reply: content,
    replies: List.filled_by(3, id => signed(ReplicaId(id), content)),
  })
}

test "a bad report is refused" {
  bad = each(
    Report { ..ran(0, "a"), view: 8 },
    ran(9, "a"),
    ran(0, "a", either_kind(9, "a")),
    ran(0, "a", either_kind(0, "a", [0, 1, 1])),
    ran(0, "a", of_confirmed_replies()),
    ran(
      0,
      "a",
      :endorsements(
        endorsement(0, "a"),
        [0, 1, 2].map(id => signed(ReplicaId(id), endorsement(0, "b"))),
      ),
    ),
  )
  expect opens_with(ran(0, "a"), ran(0, "a"), bad) is none
}

test "it takes three different replicas" {
  report = ran(0, "a")
  expect Opening.of(9, [signed(0, report), signed(1, report)]) is none
  expect Opening.of(9, [signed(0, report), signed(1, report), signed(0, report)]) is none
}
