import ./fixtures { endorsement, order, reply, signed }
import ./history { Request }
import ./messages { Complaint, Reply, View, primary_of }

const calm = Scenario {
  mode: :speculate,
  clients: 3,
  documents: 5,
  max_delay: 10,
  loss: 0,
  primary: :honest,
  fault_after: 0,
}

fn run_quietly(scenario: Scenario, seed: Seed) -> Stats {
  run(scenario, seed, (_, _) => {}).stats
}

test "with nothing wrong, every request is fast and takes three hops" (seed: u32) {
  stats = run_quietly(calm, seed)
  expect stats.fast.count == 15 and stats.fast.longest <= 30

  // That's one request, three orders and four replies.
  expect stats.messages == 15 * 8
  expect (stats.leader_replacements, stats.executed, stats.undone) == (0, 15 * 4, 0)
}

test "with nothing wrong, confirming first takes five hops and 32 messages" (seed: u32) {
  stats = run_quietly(Scenario { ..calm, mode: :confirm }, seed)
  expect stats.confirmed.count == 15 and stats.confirmed.longest <= 50 and stats.retried == 0

  // That's one request, three orders, 12 endorsements, 12 acknowledgments and four replies.
  expect stats.messages == 15 * 32
  expect (stats.leader_replacements, stats.executed, stats.undone) == (0, 15 * 4, 0)
}

test "in confirm mode, a silent primary is replaced once, and the rest execute each request once" (
  seed: u32,
) {
  stats = run_quietly(Scenario { ..calm, mode: :confirm, primary: :silent }, seed)
  expect (stats.confirmed.count, stats.leader_replacements) == (15, 1)
  expect (stats.executed, stats.undone) == (15 * 3, 0)
}

test "a seed repeats its run" (seed: u32) {
  lossy = Scenario { ..calm, mode: each(Mode.all), loss: 10 }
  expect run(lossy, seed, (_, _) => {}) == run(lossy, seed, (_, _) => {})
}

test "every request completes though messages are lost" (seed: u32) {
  expect run_quietly(Scenario { ..calm, mode: each(Mode.all), loss: 30 }, seed).completed() == 15
}

test "a run in which nothing gets through is given up" {
  expect run_quietly(Scenario { ..calm, mode: each(Mode.all), loss: 100 }, 1).completed() == 0
}

test "a silent primary is replaced once, and then every request needs a certificate" (seed: u32) {
  stats = run_quietly(Scenario { ..calm, primary: :silent }, seed)
  expect (stats.fast.count, stats.certified.count) == (0, 15)
  expect (stats.leader_replacements, stats.undone) == (1, 0)
}

test "a two-faced primary costs certificates, a replacement and undone work" (seed: u32) {
  stats = run_quietly(Scenario { ..calm, primary: :two_faced }, seed)
  expect stats.completed() == 15 and stats.fast.count > 0 and stats.certified.count > 0
  expect stats.leader_replacements == 1 and stats.undone > 0
}

type Few = u32 where 1 <= it <= 5
type SomeLoss = Int where 0 <= it <= 40

test "whatever the primary does, every request completes and the audit passes" (
  clients: Few,
  documents: Few,
  max_delay: MaxDelay,
  loss: SomeLoss,
  fault_after: Few,
  seed: u32,
) {
  for mode in Mode.all {
    for primary in Behavior.all {
      scenario = Scenario { mode, clients, documents, max_delay, loss, primary, fault_after }
      expect run_quietly(scenario, seed).completed() == clients * documents
    }
  }
}

test "any run's figures can be added up as many times as --runs allows" (
  max_delay: MaxDelay,
  documents: Count,
) {
  finished = Scenario { ..calm, max_delay, primary: :silent }
  given_up = Scenario { ..calm, max_delay, documents, loss: 100 }
  one = run_quietly(each(finished, given_up), 1)
  var total = copy one
  for _ in 0..32 { total.add(copy total) }

  expect total.requests == one.requests * 0x1_0000_0000
  expect total.certified.total == one.certified.total * 0x1_0000_0000
}

test "the clock has room for each document to take as long as it may" (max_delay: MaxDelay) {
  scenario = Scenario { ..calm, max_delay }
  var simulation = Simulation.new(scenario, 1)
  simulation.skip(timeouts_before_giving_up * scenario.timeout())
  one = simulation.network.now
  for _ in 0..32 { simulation.skip(simulation.network.now) }

  expect simulation.network.now == one * 0x1_0000_0000
}

test "on a very bad network, primaries are given longer until requests complete" {
  expect run_quietly(Scenario { ..calm, mode: each(Mode.all), loss: 80 }, Seed(each(1..=5)))
      .completed()
    == 15
}

test "a client times out after three or five delays and 1 ms, and is given 1,000 timeouts" {
  (mode, timeout) = each((Mode.speculate, 31), (Mode.confirm, 51))
  var retried_at = List<Milliseconds>()
  cut_off = Scenario { ..calm, mode, clients: 1, loss: 100 }
  finished = run(cut_off, 1, (now, _) => retried_at.push(now))
  expect retried_at == List.filled_by(1000, index => Milliseconds(timeout * (index + 1)))

  // Lost messages are counted too: the request, and then each retry to all four replicas.
  expect finished.stats.messages == 1 + 1000 * 4
}

test "a completion starts the 1,000 timeouts again" {
  var simulation = waiting_simulation()
  simulation.skip(999 * 31)
  simulation.forge_completion(reply(0, "a"))
  simulation.skip(999 * 31)
  expect not simulation.is_stalled()
  simulation.skip(2 * 31)
  expect simulation.is_stalled()
}

// Moves the clock on, and drops whatever was due.
fn Simulation.skip(edit self, time: Milliseconds) {
  until = @network.now + time
  @network.schedule(time, :timeout(0, 0))
  while @network.now < until { _ = @network.next() }
}

// Returns the requests that completed, by client and then in the order that it sent them.
fn votes_cast(scenario: Scenario, seed: Seed) -> List<Request> {
  var votes = List<Request>()
  _ = run(scenario, seed, (_, news) => {
    if news is :completed(completion, _) { votes.push(completion.reply.request) }
  })

  votes.sorted_by(vote => vote.signer)
}

test "each client votes once on each document, the same way whatever else happens" (seed: u32) {
  votes = votes_cast(calm, seed)
  expect votes.map(vote => (Int(vote.signer), Int(vote.content.document)))
    == List.filled_by(15, index => (index / 5, index % 5))
  for primary in Behavior.all {
    for mode in Mode.all {
      expect votes_cast(Scenario { ..calm, mode, primary, loss: 20, max_delay: 7 }, seed) == votes
    }
  }
}

test "one vote in five is a rejection, and each seed and client has its own" {
  var ballots = Set<List<Verdict>>()
  for seed in 1..=5 {
    votes = votes_cast(Scenario { ..calm, clients: 4, documents: 50 }, Seed(seed))
    for own in votes.chunks(50) { ballots.add(own.map(vote => vote.content.verdict)) }
  }

  expect ballots.size == 20
  expect 160 < ballots.keys().sum(ballot => ballot.count(verdict => verdict == :reject)) < 240
}

test "the seed picks the victim from all three backups" {
  expect Set.of(List.filled_by(30, seed => Int(Simulation.new(calm, Seed(seed)).victim)))
      .keys()
      .sorted()
    == [1, 2, 3]
}

// A run whose client 0 is waiting for request 'a'. No real run breaks a rule, so the tests below
// forge messages to do it.
fn waiting_simulation() -> Simulation {
  var simulation = Simulation.new(calm, 1), outbox = Outbox {}
  simulation.reviewers[0].client.submit(0, :approve, edit outbox)
  simulation
}

fn Simulation.forge_completion(edit self, content: Reply) {
  for id in 0..replica_count { @deliver_to_client(0, :reply(signed(id, content))) }
}

test "the audit hears of a completion" {
  var right = waiting_simulation(), wrong = waiting_simulation()
  expect right.forge_completion(reply(0, "a")) succeeds
  expect wrong.forge_completion(Reply { ..reply(0, "a"), outcome: :approved }) fails :wrong_outcome
}

test "the audit hears of each honest replica's steps" {
  var simulation = waiting_simulation()
  id = each(0..replica_count)
  simulation.deliver_to_replica(id, :order(order(0, "a")))

  // The replica forgets what it ran.
  simulation.replicas[id] = Replica.new(id, :speculate)
  expect simulation.deliver_to_replica(id, :order(order(0, "b"))) fails :rewritten
}

test "the audit hears of an execution that's undone in confirm mode" {
  var simulation = Simulation.new(Scenario { ..calm, mode: :confirm }, 1)
  simulation.deliver_to_replica(3, :order(order(0, "a")))
  unconfirmed = copy simulation.replicas[3]
  for id in 0..3 {
    simulation.deliver_to_replica(
      3,
      :acknowledgment(signed(id, endorsement(0, "a").acknowledgment())),
    )
  }

  simulation.replicas[3] = unconfirmed
  expect simulation.deliver_to_replica(3, :order(order(0, "a"))) fails :undone
}

test "a catch is told before the view's end, when one step has both" {
  var simulation = Simulation.new(Scenario { ..calm, mode: :confirm }, 1)
  simulation.deliver_to_replica(2, :order(order(0, "a")))
  simulation.deliver_to_replica(2, :complaints([signed(1, Complaint { view: 0 })]))
  for _ in 0..2 {
    simulation.deliver_to_replica(2, :endorsement(signed(3, endorsement(0, "b")), order(0, "b")))
  }

  expect simulation.news.map(news => news.describe())
    == ["replica 2 catches replica 0 lying", "replica 2 gives up on view 0"]
}

// Who caught each view's primary in a run, and the last view that each replica entered.
data Catches { catchers: Map<View, List<ReplicaId>> = Map(), entered: Map<ReplicaId, View> = Map() }

fn catches_in(scenario: Scenario, seed: Seed) -> Catches {
  var found = Catches {}
  _ = run(scenario, seed, (_, news) => {
    if news is :caught_lie(id, view) { found.catchers.get_or_insert(view, []).push(id) }
    if news is :entered_view(id, view, _) { found.entered[id] = view }
  })

  found
}

test "with no loss, a primary that two backups have caught is replaced" (
  clients: Few,
  documents: Few,
  max_delay: MaxDelay,
  seed: u32,
) {
  lying = Scenario { ..calm, mode: :confirm, primary: :two_faced, clients, documents, max_delay }
  found = catches_in(Scenario { ..lying, fault_after: each(0, 1, 4) }, seed)
  for view, catchers in found.catchers {
    if catchers.size >= 2 { expect [1, 2, 3].all(id => found.entered[id] > view) }
  }
}

test "a two-faced primary with clients on both sides is caught" (seed: u32) {
  found = catches_in(Scenario { ..calm, mode: :confirm, primary: :two_faced }, seed)
  expect found.catchers.keys() == [0] and found.entered.values() == [1, 1, 1]
}

test "only a two-faced primary in confirm mode is ever caught, once a view by each backup" (
  clients: Few,
  loss: SomeLoss,
  fault_after: Few,
  seed: u32,
) {
  (mode, primary) = (each(Mode.all), each(Behavior.all))
  found = catches_in(Scenario { ..calm, mode, primary, clients, loss, fault_after }, seed)
  for view, catchers in found.catchers {
    expect (mode, primary, primary_of(view)) == (:confirm, :two_faced, faulty_id)
    expect Set.of(catchers).size == catchers.size and not catchers.has(faulty_id)
  }
}
