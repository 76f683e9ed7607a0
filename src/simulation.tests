import ./fixtures { order, reply, signed }
import ./messages { Reply }

const calm = Scenario {
  clients: 3,
  documents: 5,
  max_delay: 10,
  loss: 0,
  primary: :honest,
  fault_after: 0,
}

fn run_quietly(scenario: Scenario, seed: i128) -> Stats {
  run(scenario, seed, (_, _) => {})
}

test "with nothing wrong, every request is fast and takes three hops" (seed: u32) {
  stats = run_quietly(calm, seed)
  expect stats.fast.count == 15 and stats.fast.longest <= 30

  // That's one request, three orders and four replies.
  expect stats.messages == 15 * 8
  expect (stats.leader_replacements, stats.executed, stats.undone) == (0, 15 * 4, 0)
}

test "a seed repeats its run" (seed: u32) {
  expect run_quietly(Scenario { ..calm, loss: 10 }, seed)
    == run_quietly(Scenario { ..calm, loss: 10 }, seed)
}

test "every request completes though messages are lost" (seed: u32) {
  expect run_quietly(Scenario { ..calm, loss: 30 }, seed).completed() == 15
}

test "a run in which nothing gets through is given up" {
  expect run_quietly(Scenario { ..calm, loss: 100 }, 1).completed() == 0
}

test "a silent primary is replaced once, and then every request needs a certificate" (seed: u32) {
  stats = run_quietly(Scenario { ..calm, primary: :silent }, seed)
  expect (stats.fast.count, stats.certified.count) == (0, 15)
  expect (stats.leader_replacements, stats.undone) == (1, 0)
}

test "a two-faced primary costs certificates, a replacement and undone work" (seed: u32) {
  stats = run_quietly(Scenario { ..calm, primary: :two_faced }, seed)
  expect stats.completed() == 15 and stats.fast.count > 0 and stats.certified.count > 0
  expect stats.leader_replacements == 1 and stats.undone > 0
}

type Few = u32 where 1 <= it <= 5
type SomeLoss = Int where 0 <= it <= 40

test "whatever the primary does, every request completes and the audit passes" (
  clients: Few,
  documents: Few,
  max_delay: MaxDelay,
  loss: SomeLoss,
  fault_after: Few,
  seed: u32,
) {
  for primary in Behavior.all {
    stats =
      run_quietly(Scenario { clients, documents, max_delay, loss, primary, fault_after }, seed)
    expect stats.completed() == clients * documents
  }
}

test "on a very bad network, primaries are given longer until requests complete" {
  expect run_quietly(Scenario { ..calm, loss: 80 }, each(1..=5)).completed() == 15
}

// A run whose client 0 is waiting for request 'a'. No real run breaks a rule, so the tests below
// forge messages to do it.
fn waiting_simulation() -> Simulation {
  var simulation = Simulation.new(calm, 1), outbox = Outbox {}
  simulation.reviewers[0].client.submit(0, :approve, edit outbox)
  simulation
}

fn Simulation.forge_completion(edit self, content: Reply) {
  for id in 0..replica_count { @deliver_to_client(0, :reply(signed(id, content))) }
}

test "the audit hears of a completion" {
  var right = waiting_simulation(), wrong = waiting_simulation()
  expect right.forge_completion(reply(0, "a")) succeeds
  expect wrong.forge_completion(Reply { ..reply(0, "a"), outcome: :approved }) fails :wrong_outcome
}

test "the audit hears of each honest replica's steps" {
  var simulation = waiting_simulation()
  id = each(0..replica_count)
  simulation.deliver_to_replica(id, :order(order(0, "a"), Frozen.of([])))

  // The replica forgets what it ran.
  simulation.replicas[id] = Replica.new(id)
  expect simulation.deliver_to_replica(id, :order(order(0, "b"), Frozen.of([]))) fails :rewritten
}
