import ./fixtures { certificate, reply, request, retry, signed }
import ./messages { Reply, ToReplica }
import ./quorum { ReplicaId }

// A client that has sent request 'a'.
fn waiting_client(mode: Mode = :speculate) -> Client {
  var client = Client.new(0, mode), outbox = Outbox {}
  client.submit(0, :approve, edit outbox)
  client
}

// Delivers the same reply from each of these replicas, and returns whether the client finished.
fn Client.hear_replies(edit self, signers: [ReplicaId], content: Reply) -> Bool {
  for signer in signers { _ = @receive(:reply(signed(signer, content))) }
  not @is_waiting()
}

fn Client.hear_acknowledgments(edit self, signers: [ReplicaId], of: Certificate) -> Bool {
  for signer in signers {
    _ = @receive(:acknowledgment(signed(signer, of.acknowledgment())))
  }

  not @is_waiting()
}

// Returns what the client then sends to replica 3.
fn Client.time_out(edit self) -> List<ToReplica> {
  var outbox = Outbox {}
  _ = @on_timeout(edit outbox)
  outbox.envelopes.filter_map(sent => if sent is :to_replica(3, message) { message } else { none })
}

// Each differs from `reply(0, "bca")` in one way. The first has the same result, size and ending.
fn near_misses() -> List<Reply> {
  [
    reply(0, "cba"),
    reply(0, "bcad"),
    reply(1, "bca"),
    Reply { ..reply(0, "bca"), outcome: :rejected },
  ]
}

test "four matching replies finish a request" {
  var client = waiting_client()
  expect not client.hear_replies([0, 1, 2], reply(0, "ba"))
  expect client.receive(:reply(signed(3, reply(0, "ba"))))?.reply == reply(0, "ba")
  expect not client.is_waiting()
}

test "replies match only if their results and entire histories do" {
  var client = waiting_client()
  expect not client.hear_replies([0, 1, 2], reply(0, "bca"))
  expect not client.hear_replies([3], each(near_misses()))
  expect client.hear_replies([3], reply(0, "bca"))
}

test "a replica that repeats itself counts once" {
  var client = waiting_client()
  expect not client.hear_replies([0, 1, 2, 2, 1], reply(0, "a"))
}

test "replies to another request are ignored" {
  var client = waiting_client()
  expect not client.hear_replies([0, 1, 2, 3], Reply { ..reply(0, "ab"), request: request('b') })
}

test "the next request goes to the primary of the view that answered" {
  var client = waiting_client(), outbox = Outbox {}
  expect client.hear_replies([0, 1, 2, 3], reply(6, "a"))
  client.submit(1, :reject, edit outbox)
  expect outbox.envelopes
    == [:to_replica(2, :request(signed(0, Vote { number: 1, document: 1, verdict: :reject })))]
}

test "three matching replies need three acknowledgments of their certificate" {
  var client = waiting_client()
  expect not client.hear_replies([0, 1, 2], reply(0, "ba"))
  expect client.time_out() == [:certificate(certificate(0, "ba"))]
  expect not client.hear_acknowledgments([0, 1, 1], certificate(0, "ba"))
  expect not client.hear_acknowledgments([2], each(certificate(0, "ca"), certificate(1, "ba")))
  expect client.hear_acknowledgments([3], certificate(0, "ba"))
}

test "two matching replies and a near miss make no certificate" {
  var client = waiting_client()
  _ = client.hear_replies([0, 1], reply(0, "bca"))
  _ = client.hear_replies([2], each(near_misses()))
  expect not client.time_out().any(message => message is :certificate(_))
  expect not client.hear_acknowledgments([0, 1, 2, 3], certificate(0, "bca"))
}

test "a client that's getting nowhere retries, and repeats any certificate" {
  var client = waiting_client()
  expect client.time_out() == [retry('a', 0)]
  _ = client.hear_replies([0, 1, 2], reply(0, "a"))
  expect client.time_out() == [:certificate(certificate(0, "a"))]
  expect client.time_out() == [retry('a', 1), :certificate(certificate(0, "a"))]
}

test "a client says what it did at each timeout" {
  var client = waiting_client(), outbox = Outbox {}
  expect client.on_timeout(edit outbox) == :first_retry
  _ = client.hear_replies([0, 1, 2], reply(0, "a"))
  expect client.on_timeout(edit outbox) == :new_certificate
  expect client.on_timeout(edit outbox) == :later_retry
  expect client.hear_replies([3], reply(0, "a")) and client.on_timeout(edit outbox) is none
}

test "a client's retries are numbered on from one request to the next" {
  var client = waiting_client(), outbox = Outbox {}
  for _ in 0..2 { _ = client.time_out() }
  expect client.hear_replies([0, 1, 2, 3], reply(0, "a"))
  client.submit(1, :approve, edit outbox)
  expect client.time_out() is [:retry(sent)] and sent.content.number == 2
}

test "a later view's certificate replaces an earlier one, whose acknowledgments don't carry over" {
  var client = waiting_client()
  _ = client.hear_replies([0, 1, 2], reply(0, "a"))
  _ = client.time_out()
  expect not client.hear_acknowledgments([0, 1], certificate(0, "a"))
  _ = client.hear_replies([0, 1, 2], reply(1, "a"))
  expect client.time_out() == [:certificate(certificate(1, "a"))]
  expect not client.hear_acknowledgments([2, 3], certificate(1, "a"))
  expect client.hear_acknowledgments([0], certificate(1, "a"))
}

test "in confirm mode, two replicas' matching replies finish a request" {
  var client = waiting_client(:confirm)
  content = reply(0, "bca", :confirm)
  expect not client.hear_replies([0, 0], content)
  expect not client.hear_replies([1], Reply { ..each(near_misses()), mode: :confirm })
  expect client.hear_replies([1], content)
}

test "replies of the other mode finish nothing" {
  var speculating = waiting_client(), confirming = waiting_client(:confirm)
  expect not speculating.hear_replies([0, 1, 2, 3], reply(0, "a", :confirm))
  expect not confirming.hear_replies([0, 1, 2, 3], reply(0, "a"))
}

test "in confirm mode, a client only ever retries" {
  var client = waiting_client(:confirm)
  _ = client.hear_replies([0, 1, 2], reply(0, "a"))
  _ = client.hear_replies([3], reply(0, "a", :confirm))
  for number in 0..3 { expect client.time_out() == [retry('a', number)] }
}
