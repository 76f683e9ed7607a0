import ./fixtures { request }

// Sends 1,000 messages, and returns when each one arrived.
fn arrivals(max_delay: MaxDelay, loss: Percent) -> List<Milliseconds> {
  var network = Network.new(max_delay, loss, random.new(1)), times = List<Milliseconds>()
  for _ in 0..1000 { network.send(:to_replica(0, :request(request('a')))) }
  while network.next() is not none { times.push(network.now) }
  times
}

test "a message takes from 1 ms to the longest delay, and time never goes back" {
  times = arrivals(10, 0)
  expect times.size == 1000 and times.is_sorted()
  expect times.first() == 1 and times.last() == 10
}

test "the network loses its share of messages" {
  expect 700 < arrivals(10, 25).size < 800
  expect arrivals(10, 100).is_empty()
}
