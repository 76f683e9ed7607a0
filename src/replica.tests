import ./fixtures { certificate, order, reply, request, signed, spelled, spelling }

// Delivers a message, and describes what the replica sends in return.
fn Replica.hear(edit self, message: ToReplica) -> List<Text> {
  var outbox = Outbox {}
  @receive(message, edit outbox)
  outbox.envelopes.map(envelope => match envelope {
    :to_replica(to, :request(_)) => "request to {to}"
    :to_replica(to, :retry(_)) => "retry to {to}"
    :to_replica(to, :order(sent)) => "order {spelling(sent.content.history)} to {to}"
    :to_replica(to, :certificate(_)) => "certificate to {to}"
    :to_client(_, :acknowledgment(sent)) => "acknowledge {spelling(sent.content.history)}"
    :to_client(_, :reply(sent)) => {
      said = sent.content
      "{spelling([said.request])} is {said.outcome.name} in {said.view}:{spelling(said.history)}"
    }
  })
}

test "the primary orders a request once, and answers it at once" {
  var primary = Replica.new(0)
  expect primary.hear(:request(request('a')))
    == ["order a to 1", "order a to 2", "order a to 3", "a is needs_second in 0:a"]
  expect primary.hear(:request(request('a'))).is_empty()
}

test "a backup orders nothing" {
  var backup = Replica.new(1)
  expect backup.hear(:request(request('a'))).is_empty()
}

test "a later order makes up for one that's lost or late" {
  var backup = Replica.new(1)
  expect backup.hear(:order(order(0, "ab")))
    == ["a is needs_second in 0:a", "b is approved in 0:ab"]
  expect backup.hear(:order(order(0, "a"))).is_empty()
  expect spelling(backup.witness.history) == "ab"
}

test "a primary can't rewrite what it has ordered" {
  var backup = Replica.new(1)
  _ = backup.hear(:order(order(0, "ab")))
  _ = backup.hear(:order(order(0, "bac")))
  expect spelling(backup.witness.history) == "ab"
}

test "only the primary's orders count" {
  var backup = Replica.new(1)
  expect backup.hear(:order(signed(2, Order { view: 0, history: spelled("a") }))).is_empty()
}

// Backup 3, once it has run this history in view 0.
fn backup_with(letters: Str) -> Replica {
  var backup = Replica.new(3)
  _ = backup.hear(:order(order(0, letters)))
  backup
}

test "a certificate is acknowledged only for a history that the replica ran in that view" {
  var backup = backup_with("bac")
  expect backup.hear(:certificate(certificate(0, "ba"))) == ["acknowledge ba"]
  expect backup.hear(:certificate(certificate(0, each("a", "bacd")))).is_empty()
  expect backup.hear(:certificate(certificate(1, "ba"))).is_empty()
}

test "a certificate needs three replicas that said the same" {
  var backup = backup_with("ba"), mixed = certificate(0, "ba")
  mixed.replies[2] = signed(2, reply(0, "ca"))
  bad = each(mixed, certificate(0, "ba", [0, 1]), certificate(0, "ba", [0, 1, 0]))
  expect backup.hear(:certificate(bad)).is_empty()
}

test "a retry gets the same reply again, and reaches the primary" {
  var backup = backup_with("ab"), primary = Replica.new(0)
  expect backup.hear(:retry(request('a'))) == ["a is needs_second in 0:a", "request to 0"]
  expect backup.hear(:retry(request('c'))) == ["request to 0"]

  orders: List<Text> = ["order a to 1", "order a to 2", "order a to 3"]
  expect primary.hear(:retry(request('a'))) == orders + ["a is needs_second in 0:a"]
  expect primary.hear(:retry(request('a'))) == ["a is needs_second in 0:a"] + orders
}
