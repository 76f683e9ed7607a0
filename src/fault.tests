import ./fixtures { letters_of, request, retry }

// Returns the histories that the replica orders, each with the backup that's told.
fn Faulty.orders_after(edit self, message: ToReplica) -> List<Text> {
  var outbox = Outbox {}
  @receive(message, edit outbox)
  outbox.envelopes.filter_map(envelope => {
    :to_replica(to, :order(sent)) = envelope else return none
    "{letters_of(sent.content.history)} to {to}"
  })
}

test "a two-faced primary tells its victim another order" {
  var liar = Faulty.of(Replica.new(0, :speculate), :two_faced, 2) else panic("it has a fault")
  expect liar.orders_after(:request(request('a'))) == ["a to 1", "a to 3"]
  expect liar.orders_after(:request(request('b'))) == ["b to 2"]
  expect liar.orders_after(retry('a')) == ["a to 1", "a to 3", "ba to 2"]
}

test "the second face has the clients with odd numbers" {
  var liar = Faulty.of(Replica.new(0, :speculate), :two_faced, 2) else panic("it has a fault")
  expect liar.orders_after(:request(request('c'))) == ["c to 1", "c to 3"]
  expect liar.orders_after(:request(request('d'))) == ["d to 2"]
}
