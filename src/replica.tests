import ./fixtures {
  certificate, endorsed, endorsement, letters_of, order, replied, reply, request, retry, shared,
  signed, spelling,
}
import ./messages { KeptCertificate }

// Delivers a message, and describes what the replica sends in return.
fn Replica.hear(edit self, message: ToReplica) -> List<Text> {
  var outbox = Outbox {}
  @receive(message, edit outbox)
  outbox.envelopes.map(envelope => match envelope {
    :to_replica(to, :request(_)) => "request to {to}"
    :to_replica(to, :retry(_)) => "retry to {to}"
    :to_replica(to, :order(sent)) => "order {letters_of(sent.content.history)} to {to}"
    :to_replica(to, :certificate(_)) => "certificate to {to}"
    :to_replica(to, :endorsement(sent, _)) =>
      "endorse {sent.content.view}:{letters_of(sent.content.history)} to {to}"
    :to_replica(to, :acknowledgment(sent)) =>
      "acknowledge {sent.content.view}:{letters_of(sent.content.history)} to {to}"
    :to_replica(to, :complaints(_)) => "complaints to {to}"
    :to_replica(to, :report(sent)) => "report {letters_of(sent.content.history)} to {to}"
    :to_client(_, :acknowledgment(sent)) => "acknowledge {letters_of(sent.content.history)}"
    :to_client(_, :reply(sent)) => {
      said = sent.content
      "{spelling([said.request])} is {said.outcome.name} in {said.view}:{letters_of(said.history)}"
    }
  })
}

fn first_order(letters: Str) -> ToReplica { :order(order(0, letters)) }

test "the primary orders a request once, and answers it at once" {
  var primary = Replica.new(0, :speculate)
  expect primary.hear(:request(request('a')))
    == ["order a to 1", "order a to 2", "order a to 3", "a is needs_second in 0:a"]
  expect primary.hear(:request(request('a'))).is_empty()
}

test "a backup orders nothing" {
  var backup = Replica.new(1, :speculate)
  expect backup.hear(:request(request('a'))).is_empty()
}

test "a later order makes up for one that's lost or late" {
  var backup = Replica.new(1, :speculate)
  expect backup.hear(first_order("ab")) == ["a is needs_second in 0:a", "b is approved in 0:ab"]
  expect backup.hear(first_order("a")).is_empty()
  expect spelling(backup.witness.history) == "ab"
}

test "a primary can't rewrite what it has ordered" {
  var backup = Replica.new(1, :speculate)
  _ = backup.hear(first_order("ab"))
  _ = backup.hear(first_order("bac"))
  expect spelling(backup.witness.history) == "ab"
}

test "only the primary's orders count" {
  var backup = Replica.new(1, :speculate)
  expect backup.hear(:order(signed(2, order(0, "a").content))).is_empty()
}

// Backup 3, once it has accepted this history in view 0.
fn backup_with(mode: Mode, letters: Str) -> Replica {
  var backup = Replica.new(3, mode)
  _ = backup.hear(first_order(letters))
  backup
}

test "a certificate is acknowledged only for a history that the replica ran in that view" {
  var backup = backup_with(:speculate, "bac")
  expect backup.hear(:certificate(certificate(0, "ba"))) == ["acknowledge ba"]
  expect backup.hear(:certificate(certificate(0, each("a", "bacd")))).is_empty()
  expect backup.hear(:certificate(certificate(1, "ba"))).is_empty()
}

test "a certificate needs three replicas that said the same" {
  var backup = backup_with(:speculate, "ba"), mixed = certificate(0, "ba")
  mixed.replies[2] = signed(2, reply(0, "ca"))
  bad = each(mixed, certificate(0, "ba", [0, 1]), certificate(0, "ba", [0, 1, 0]))
  expect backup.hear(:certificate(bad)).is_empty()
}

test "a retry gets the same reply again, and reaches the primary" {
  var backup = backup_with(:speculate, "ab"), primary = Replica.new(0, :speculate)
  expect backup.hear(retry('a')) == ["a is needs_second in 0:a", "request to 0"]
  expect backup.hear(retry('c')) == ["request to 0"]

  orders: List<Text> = ["order a to 1", "order a to 2", "order a to 3"]
  expect primary.hear(retry('a')) == orders + ["a is needs_second in 0:a"]
  expect primary.hear(retry('a', 1)) == ["a is needs_second in 0:a"] + orders
}

fn complaint(signer: ReplicaId, view: View) -> ToReplica {
  :complaints([signed(signer, Complaint { view })])
}

// A report for view 1.
fn report(signer: ReplicaId, letters: Str, kept: KeptCertificate? = none) -> SignedReport {
  signed(signer, Report { view: 1, history_view: 0, history: shared(letters), certificate: kept })
}

// An order of view 1, whose basis calls for "ab".
fn second_order(letters: Str) -> ToReplica {
  :order(order(1, letters, [report(0, ""), report(1, "ab"), report(2, "ab")]))
}

test "a replica complains at the third retry, and goes on working" {
  var backup = backup_with(:speculate, "")
  for number in 0..2 { expect backup.hear(retry('a', number)) == ["request to 0"] }
  expect backup.hear(retry('a', 2)).has("complaints to 1")
  expect backup.hear(first_order("a")) == ["a is needs_second in 0:a"]
}

test "it takes two replicas' complaints to leave a view, which then gets no more help" {
  var backup = backup_with(:speculate, "a")
  expect backup.hear(complaint(0, 7)).is_empty() and backup.hear(complaint(0, 8)).is_empty()
  expect backup.hear(complaint(2, 0))
    == ["complaints to 0", "complaints to 1", "complaints to 2", "report a to 1"]
  expect backup.hear(first_order("ab")).is_empty()
  expect backup.hear(:certificate(certificate(0, "a"))).is_empty()
}

test "a report has the longest certificate that was acknowledged" {
  var backup = backup_with(:speculate, "abc"), outbox = Outbox {}
  for letters in ["a", "abc", "ab"] { _ = backup.hear(:certificate(certificate(0, letters))) }
  _ = backup.hear(complaint(0, 0))
  backup.receive(complaint(1, 0), edit outbox)
  expect outbox.envelopes.has(:to_replica(1, :report(report(3, "abc", replied(0, "abc")))))
}

test "a bad report doesn't keep the new primary from opening its view" {
  var primary = Replica.new(1, :speculate)
  for sent in [report(0, "c", replied(0, "c", [0])), report(2, "a"), report(3, "ab")] {
    expect primary.hear(:report(sent)).is_empty()
  }

  _ = primary.hear(complaint(2, 0))
  expect primary.hear(complaint(3, 0)).has("order a to 2")
}

test "a new view undoes other work, and its replies cover its whole opening" {
  var backup = backup_with(:speculate, "cb")
  expect backup.hear(second_order("abd"))
    == ["a is needs_second in 1:ab", "b is approved in 1:ab", "d is already_approved in 1:abd"]
}

test "a new primary can't leave out what the evidence calls for" {
  var backup = backup_with(:speculate, "ab")
  expect backup.hear(second_order(each("", "a", "ba"))).is_empty()
  expect backup.hear(:order(order(1, "ab"))).is_empty()
  expect backup.witness.view == 0
}

test "only a view's primary can open it, or order in it" {
  var backup = backup_with(:speculate, "a")
  reports = [report(0, ""), report(1, "ab"), report(2, "ab")]
  expect backup.hear(:order(signed(2, order(1, "ab", reports).content))).is_empty()
  for sent in reports { expect backup.hear(:report(sent)).is_empty() }
  expect backup.witness.view == 0

  // A primary that has been replaced can't add to the new view's history.
  _ = backup.hear(second_order("ab"))
  expect backup.hear(first_order("abc")).is_empty() and spelling(backup.witness.history) == "ab"
}

// Returns how many retries it takes to make the replica complain of its view.
fn Replica.retries_until_complaint(edit self) -> Int? {
  own = signed(@witness.id, Complaint { view: @witness.view })
  for count in 1..20 {
    var outbox = Outbox {}
    @receive(retry('c', (@latest_retries.get(2) else 0) + 1), edit outbox)
    if outbox.envelopes.has(:to_replica(0, :complaints([own]))) { return count }
  }

  none
}

test "each view has one more retry than the last, and earlier views' retries don't count" {
  var changing = backup_with(:speculate, "")
  for number in 0..2 { _ = changing.hear(retry('c', number)) }
  var entered = copy changing
  _ = entered.hear(second_order("ab"))
  expect entered.retries_until_complaint() == 4

  for signer in [0, 1] { _ = changing.hear(complaint(signer, 4)) }
  expect changing.witness.view == 5 and changing.retries_until_complaint() == 8
}

test "a copy of a retry, or an earlier one, is ignored in every view" {
  var backup = backup_with(:speculate, "")
  for number in [1, 3] { _ = backup.hear(retry('c', number)) }
  if each(false, true) { _ = backup.hear(second_order("ab")) }
  for number in 0..=3 { expect backup.hear(retry('c', number)).is_empty() }
  expect not backup.hear(retry('c', 4)).is_empty() and not backup.hear(retry('d', 0)).is_empty()
}

test "replaying an old complaint doesn't take back a later one" {
  var backup = backup_with(:speculate, "")
  for sent in [complaint(0, 4), complaint(0, 0), complaint(1, 4)] { _ = backup.hear(sent) }
  expect backup.witness.view == 5
}

test "a report for a distant view doesn't keep the new primary from opening this one" {
  var primary = Replica.new(1, :speculate)
  distant: SignedReport =
    signed(0, Report { view: 5, history_view: 0, history: shared(""), certificate: none })
  for sent in [distant, report(2, "a"), report(3, "a")] { _ = primary.hear(:report(sent)) }
  _ = primary.hear(complaint(2, 0))
  expect primary.hear(complaint(3, 0)).has("order a to 2")
}

test "a new primary repeats its opening for a backup that missed it" {
  var primary = Replica.new(1, :speculate), outbox = Outbox {}, backup = backup_with(:speculate, "")
  for signer in [0, 2, 3] { _ = primary.hear(:report(report(signer, "a"))) }
  primary.receive(retry('a'), edit outbox)
  for sent in outbox.envelopes {
    if sent is :to_replica(3, message) { _ = backup.hear(message) }
  }

  expect backup.witness.history_view == 1 and spelling(backup.witness.history) == "a"
}

test "a lying primary that orders a vote twice gets one answer to it" {
  var backup = Replica.new(1, :speculate)
  expect backup.hear(first_order("aaba")) == ["a is needs_second in 0:a", "b is approved in 0:aab"]
}

// The rest is about confirm mode.

// What replica 3 sends when it says each of these to the other three.
fn to_all(lines: [Str]) -> List<Text> {
  lines.flat_map(line => [0, 1, 2].map(to => "{line} to {to}"))
}

test "in confirm mode, each request that's added is endorsed once, and not executed" {
  var backup = backup_with(:confirm, "a")
  expect backup.hear(first_order("abc")) == to_all(["endorse 0:ab", "endorse 0:abc"])
  expect backup.hear(first_order(each("ab", "abc", "acbd"))).is_empty()
  expect backup.executed() == 0
}

test "the primary endorses its own order, and doesn't order what it has yet to execute again" {
  var primary = Replica.new(0, :confirm)
  expect primary.hear(:request(request('a'))) == [
    "order a to 1", "order a to 2", "order a to 3",
    "endorse 0:a to 1", "endorse 0:a to 2", "endorse 0:a to 3",
  ]
  expect primary.hear(:request(request('a'))).is_empty()
  _ = primary.hear(retry('a'))
  expect spelling(primary.witness.history) == "a"
}

test "an opening is endorsed as one, unless it's empty, and then each request after it" {
  var backup = backup_with(:confirm, "cb"), other = copy backup
  expect backup.hear(second_order("abde"))
    == to_all(["endorse 1:ab", "endorse 1:abd", "endorse 1:abde"])

  reports = [report(0, ""), report(1, ""), report(2, "")]
  expect other.hear(:order(order(1, "", reports))).is_empty() and other.witness.history_view == 1
  expect other.hear(:order(order(1, "d", reports))) == to_all(["endorse 1:d"])
}

// Delivers the same endorsement from each of these replicas.
fn Replica.hear_endorsements(
  edit self,
  signers: [ReplicaId],
  view: View,
  letters: Str,
) -> List<Text> {
  signers.flat_map(signer => @hear(:endorsement(signed(signer, endorsement(view, letters)), none)))
}

test "three matching endorsements, counting its own, are acknowledged once" {
  var backup = backup_with(:confirm, "cba")
  expect backup.hear_endorsements([0, 0, 3], 0, "cba").is_empty()
  expect backup.hear_endorsements([1], 0, each("bca", "cb", "cbad")).is_empty()
  expect backup.hear_endorsements([1], 1, "cba").is_empty()
  expect backup.hear_endorsements([1], 0, "cba") == to_all(["acknowledge 0:cba"])
  expect backup.hear_endorsements([2, 0, 1, 3], 0, "cba").is_empty()
}

test "a history that it hasn't endorsed in its current view gets no acknowledgment" {
  var backup = backup_with(:confirm, "ab")
  expect backup.hear_endorsements([0, 1, 2], 0, each("", "abc")).is_empty()
  expect backup.hear_endorsements([0, 1, 2], 0, "b") == to_all(["complaints"])

  // The view opens with "ab", so "a" is never endorsed alone.
  _ = backup.hear(second_order("ab"))
  expect backup.hear_endorsements([0, 1, 2], 1, "a").is_empty()
  expect backup.hear_endorsements([0, 1, 2], each(0, 2), "ab").is_empty()

  for signer in [0, 1] { _ = backup.hear(complaint(signer, 1)) }
  expect backup.hear_endorsements([0, 1, 2], each(1, 2), "ab").is_empty()
}

test "endorsements that come before their order, or their view, are kept" {
  var backup = backup_with(:confirm, "")
  expect backup.hear_endorsements([0, 1, 2], 0, "c").is_empty()
  expect backup.hear_endorsements([1, 2], 1, "ab").is_empty()
  expect backup.hear(first_order("c")) == to_all(["endorse 0:c", "acknowledge 0:c"])
  expect backup.hear(second_order("ab")) == to_all(["endorse 1:ab", "acknowledge 1:ab"])
}

test "each history is acknowledged in any order, and a report has the longest one's certificate" {
  var backup = backup_with(:confirm, "abc"), outbox = Outbox {}
  for letters in ["a", "abc", "ab"] {
    expect backup.hear_endorsements([0, 1], 0, letters) == to_all(["acknowledge 0:{letters}"])
  }

  _ = backup.hear(complaint(0, 0))
  backup.receive(complaint(1, 0), edit outbox)
  kept = endorsed(0, "abc", [3, 0, 1])
  expect outbox.envelopes.has(:to_replica(1, :report(report(3, "abc", kept))))
}

test "each mode ignores the other's evidence" {
  var speculating = backup_with(:speculate, "a"), confirming = backup_with(:confirm, "a")
  expect speculating.hear_endorsements([0, 1, 2], 0, "a").is_empty()
  expect speculating.hear_acknowledgments([0, 1, 2], 0, "a").is_empty()
  expect confirming.hear(:certificate(certificate(0, "a"))).is_empty()
}

// Delivers the same acknowledgment from each of these replicas.
fn Replica.hear_acknowledgments(
  edit self,
  signers: [ReplicaId],
  view: View,
  letters: Str,
) -> List<Text> {
  promise = endorsement(view, letters).acknowledgment()
  signers.flat_map(signer => @hear(:acknowledgment(signed(signer, promise))))
}

test "three matching acknowledgments have it execute that history, and no more, once" {
  var backup = backup_with(:confirm, "abc")
  expect backup.hear_acknowledgments([0, 1, 1], 0, "ab").is_empty()
  expect backup.hear_acknowledgments([2], 0, each("a", "cb", "abc")).is_empty()
  expect backup.hear_acknowledgments([2], 1, "ab").is_empty()
  expect backup.hear_acknowledgments([2], 0, "ab")
    == ["a is needs_second in 0:a", "b is approved in 0:ab"]
  expect backup.hear_acknowledgments([0, 1, 2], 0, each("a", "ab")).is_empty()
  expect backup.hear_acknowledgments([0, 1, 2], 0, "abc") == ["c is already_approved in 0:abc"]
}

test "its own acknowledgment counts, and is still sent if the history was confirmed without it" {
  var backup = backup_with(:confirm, "ab")
  expect backup.hear_acknowledgments([0, 1], 0, "a").is_empty()
  expect backup.hear_endorsements([0, 1], 0, "a")
    == to_all(["acknowledge 0:a"]) + ["a is needs_second in 0:a"]
  expect backup.hear_acknowledgments([0, 1, 2], 0, "ab") == ["b is approved in 0:ab"]
  expect backup.hear_endorsements([0, 1], 0, "ab") == to_all(["acknowledge 0:ab"])
}

test "a history that it hasn't endorsed in its current view isn't confirmed" {
  var backup = backup_with(:confirm, "ab")
  expect backup.hear_acknowledgments([0, 1, 2], 0, each("b", "abc")).is_empty()
  _ = backup.hear(second_order("ab"))
  expect backup.hear_acknowledgments([0, 1, 2], 1, "a").is_empty()
  expect backup.hear_acknowledgments([0, 1, 2], each(0, 2), "ab").is_empty()
  for signer in [0, 1] { _ = backup.hear(complaint(signer, 1)) }
  expect backup.hear_acknowledgments([0, 1, 2], each(1, 2), "ab").is_empty()
}

test "acknowledgments that come before their order, or their view, are kept" {
  var backup = backup_with(:confirm, "")
  expect backup.hear_acknowledgments([0, 1, 2], 0, "a").is_empty()
  expect backup.hear_acknowledgments([0, 1, 2], 1, "ab").is_empty()
  expect backup.hear(first_order("a")) == to_all(["endorse 0:a"]) + ["a is needs_second in 0:a"]
  expect backup.hear(second_order("ab")) == to_all(["endorse 1:ab"]) + ["b is approved in 1:ab"]
}

test "a backup that's far behind catches up on one order, and sees no lie in that" {
  letters = "abcdefg".repeat(50)
  var backup = backup_with(:confirm, "a")
  for size in 2..=letters.size {
    expect backup.hear_endorsements([0, 1, 2], 0, letters[..size]).is_empty()
    expect backup.hear_acknowledgments([0, 1, 2], 0, letters[..size]).is_empty()
  }

  _ = backup.hear(first_order(letters))
  expect backup.executed() == letters.size
}

test "a new view drops what wasn't executed, and a reply in it ends at its request" {
  var backup = backup_with(:confirm, "cb")
  _ = backup.hear(second_order("ab"))
  expect backup.hear_acknowledgments([0, 1, 2], 1, "ab")
    == ["a is needs_second in 1:a", "b is approved in 1:ab"]
}

test "a vote that's ordered twice is endorsed twice, and answered once" {
  var backup = backup_with(:confirm, "a")
  expect backup.hear(first_order("aa")) == to_all(["endorse 0:aa"])
  expect backup.hear_acknowledgments([0, 1, 2], 0, "aa") == ["a is needs_second in 0:a"]
}

test "even forged reports can't make it undo what it has executed" {
  var backup = backup_with(:confirm, "c")
  expect backup.hear_acknowledgments([0, 1, 2], 0, "c") == ["c is needs_second in 0:c"]
  expect backup.hear(second_order("ab")).is_empty() and spelling(backup.witness.history) == "c"
}

test "a retry gets the longest endorsement and acknowledgment, and a reply only once it's executed" {
  var backup = backup_with(:confirm, "")
  expect backup.hear(retry('a', 0)) == ["request to 0"]
  _ = backup.hear(first_order("abc"))
  expect backup.hear(retry('b', 0)) == to_all(["endorse 0:abc"]) + ["request to 0"]

  for letters in ["ab", "a"] { _ = backup.hear_endorsements([0, 1], 0, letters) }
  _ = backup.hear_acknowledgments([0, 1], 0, "a")
  longest = to_all(["endorse 0:abc", "acknowledge 0:ab"])
  expect backup.hear(retry('b', 1)) == longest + ["request to 0"]
  expect backup.hear(retry('a', 1)) == longest + ["a is needs_second in 0:a", "request to 0"]
  expect backup.hear(retry('a', 1)).is_empty()
}

test "nothing of an earlier view is repeated, and a reply bears the current one" {
  var backup = backup_with(:confirm, "a")
  _ = backup.hear_endorsements([0, 1], 0, "a")
  _ = backup.hear_acknowledgments([0, 1], 0, "a")
  for signer in [0, 1] { _ = backup.hear(complaint(signer, 0)) }
  expect backup.hear(retry('a', 0)) == to_all(["complaints"]) + ["report a to 1"]

  expect backup.hear(second_order("ab")) == to_all(["endorse 1:ab"])
  expect backup.hear(retry('a', 1))
    == to_all(["endorse 1:ab"]) + ["a is needs_second in 1:a", "request to 1"]
}

test "after an empty opening, there's no endorsement to repeat" {
  var backup = backup_with(:confirm, "a")
  _ = backup.hear(:order(order(1, "", [report(0, ""), report(1, ""), report(2, "")])))
  expect backup.hear(retry('a')) == ["request to 1"]
}

test "an endorsement comes with the latest order that was accepted, and so does its repeat" {
  var backup = backup_with(:confirm, "a"), first = Outbox {}, repeat = Outbox {}
  latest = order(0, "abc")
  backup.receive(:order(latest), edit first)
  expect first.envelopes.has(:to_replica(1, :endorsement(signed(3, endorsement(0, "ab")), latest)))

  _ = backup.hear(first_order(each("ab", "c")))
  backup.receive(retry('a'), edit repeat)
  expect repeat.envelopes.has(
    :to_replica(1, :endorsement(signed(3, endorsement(0, "abc")), latest))
  )
}

test "an order that comes with an endorsement isn't followed" {
  var backup = backup_with(:confirm, "a")
  expect backup.hear(:endorsement(signed(1, endorsement(0, "ab")), order(0, "ab"))).is_empty()
  expect spelling(backup.witness.history) == "a"
}

// Replica 2's endorsement of this history, with the primary's order for it.
fn vouched(view: View, letters: Str) -> ToReplica {
  :endorsement(signed(2, endorsement(view, letters)), order(view, letters))
}

test "a backup that hears a conflicting endorsement complains at once, and goes on working" {
  var backup = backup_with(:confirm, "ab"), outbox = Outbox {}, usual = Outbox {}
  backup.receive(vouched(0, each("b", "ac", "bac", "acb")), edit outbox)
  usual.broadcast(complaint(3, 0), sender: 3)
  expect outbox.envelopes == usual.envelopes
  expect backup.hear(first_order("abc")) == to_all(["endorse 0:abc"])
}

test "being ahead or behind is no conflict, whatever order comes with it" {
  var backup = backup_with(:confirm, "ab")
  letters = each("", "a", "ab", "abc")
  shown = order(0, each(letters, "ac"))
  expect backup.hear(:endorsement(signed(2, endorsement(0, letters)), shown)).is_empty()
}

test "a conflict counts only if the primary signed it, in an order or an endorsement" {
  var backup = backup_with(:confirm, "ab")
  unsigned: List<SignedOrder?> = [
    none,
    order(0, "a"),
    order(0, "abc"),
    order(4, "b"),
    signed(2, order(0, "b").content),
  ]
  for shown in unsigned {
    expect backup.hear(:endorsement(signed(2, endorsement(0, "b")), shown)).is_empty()
  }

  own: ToReplica = :endorsement(signed(0, endorsement(0, "b")), none)
  other_lie: ToReplica = :endorsement(signed(2, endorsement(0, "b")), order(0, "c"))
  expect backup.hear(each(own, other_lie)) == to_all(["complaints"])
}

test "an endorsement is checked only as it arrives" {
  var backup = backup_with(:confirm, "")
  for view in [0, 1] { expect backup.hear(vouched(view, "c")).is_empty() }
  expect backup.hear(first_order("a")) == to_all(["endorse 0:a"])
  expect backup.hear(second_order("ab")) == to_all(["endorse 1:ab"])

  // A repeat is a new arrival.
  expect backup.hear(vouched(1, "c")) == to_all(["complaints"])
}

test "an endorsement of another view isn't checked, nor any during a leader change" {
  var backup = backup_with(:confirm, "a")
  _ = backup.hear(second_order("ab"))
  expect backup.hear(vouched(each(0, 2, 5), "c")).is_empty()
  for signer in [0, 1] { _ = backup.hear(complaint(signer, 1)) }
  expect backup.hear(vouched(each(1, 2), "c")).is_empty()
}

test "the primary doesn't check, and nor does a replica that speculates" {
  var replica = each(Replica.new(0, :confirm), Replica.new(3, :speculate))
  _ = replica.hear(first_order("a"))
  expect replica.hear(vouched(0, "b")).is_empty()
}

test "a backup catches each view's primary once, whatever retries do before or after" {
  var backup = backup_with(:confirm, "a")
  is_retried_first = each(false, true)
  if is_retried_first { expect backup.retries_until_complaint() == 3 }
  expect backup.hear(vouched(0, "b")) == to_all(["complaints"])
  expect backup.hear(vouched(0, each("b", "c"))).is_empty()
  expect backup.retries_until_complaint() == if is_retried_first { 1 } else { 3 }
  expect backup.witness.view == 0

  _ = backup.hear(second_order("ab"))
  expect backup.hear(vouched(1, "b")) == to_all(["complaints"])
}

test "a catch and one other replica's complaint end the view, in either order" {
  var first = backup_with(:confirm, "a"), second = copy first
  leaving = to_all(["complaints"]) + ["report a to 1"]
  _ = first.hear(vouched(0, "b"))
  expect first.hear(complaint(1, 0)) == leaving
  _ = second.hear(complaint(1, 0))
  expect second.hear(vouched(0, "b")) == to_all(["complaints"]) + leaving
}
