// Runs four replicas and their clients on the simulated network, and counts what happens.
part proofs/simulation

import random
import ./audit { Audit }
import ./client { Client }
import ./completion { Completion }
import ./fault { Behavior, Faulty, Victim, faulty_id }
import ./history { ClientId, Verdict }
import ./messages { Outbox, SignedOrder, ToClient, ToReplica }
import ./mode { Mode }
import ./network { MaxDelay, Milliseconds, Network, Percent }
import ./news { News }
import ./quorum { ReplicaId, replica_count }
import ./replica { Replica }
import ./safety { World, genuine_evidence_is_real, genuine_is_unforged, genuine_reports_are_real }
import ./statement { Statement }
import ./stats { Stats }

pub type Count = u32 where it >= 1, "must be at least 1"
pub type Seed = u32

// Each client votes once on each document, and waits for one vote to complete before the next.
pub data Scenario {
  mode: Mode,
  clients: Count,
  documents: Count,
  max_delay: MaxDelay,
  loss: Percent,
  primary: Behavior,
  // How many requests the primary accepts before it goes bad.
  fault_after: u32,
}

const share_of_rejections = 0.2

// A run is given up when this many timeouts go by with no completion.
pub const timeouts_before_giving_up = 1000

pub fn Scenario.timeout(self) -> Milliseconds { @mode.hops * Int(@max_delay) + 1 }

// A client, and the person who uses it. Each has a generator of its own, so a seed gives the same
// votes whatever the replicas and the network do.
type Reviewer { client: Client, rng: random.Rng, submitted_at: Milliseconds = 0 }

type Simulation {
  scenario: Scenario,
  network: Network,
  replicas: List<Replica>,
  // Once this is set, it takes the place of replica 0.
  faulty: Faulty? = none,
  victim: Victim,
  reviewers: List<Reviewer>,
  stats: Stats,
  audit: Audit,
  last_completion: Milliseconds = 0,
  // What has happened in the current step.
  news: List<News> = [],
  // All that the clients have completed.
  completions: ProofOnly<List<Completion>> = proof_only([]),
}
  claim @replicas.size == 4 and every id, replica in @replicas { replica.witness.id == id }
  // Every node follows the run's mode.
  claim every replica in @replicas { replica.witness.mode == @scenario.mode }
  claim every reviewer in @reviewers { reviewer.client.mode == @scenario.mode }
  claim if @faulty is some(faulty) { faulty.has_only_own_keys() }
  // Nothing is forged, whether it's on its way, kept by a node or behind a completion.
  claim every statement: Statement {
    if @holds(statement) { @is_genuine(statement) }
  }
  claim every method { (old @completions).is_prefix_of(@completions) }

spec fn Simulation.world(self, suspect: ReplicaId) -> World {
  World { witnesses: @replicas.map(replica => replica.witness), faulty: suspect }
}

// At every moment of every run, each completion so far meets the one assumption of safety.stet. So
// all that's proved there holds of the command's runs. Those proofs leave out one replica, and
// until replica 0 goes bad that can be any of the four, so they cover it too.
pub proof fn every_run_is_unforged(
  simulation: Simulation,
  completion: Completion,
  suspect: ReplicaId,
) {
  require simulation.completions.has(completion)
  require suspect == faulty_id or simulation.faulty is none

  claim simulation.world(suspect).is_unforged(completion)

  genuine_evidence_is_real(simulation.world(suspect))
  genuine_is_unforged(simulation.world(suspect), completion)
}

// The same goes for what safety.stet proves of executions, whether or not any request completes:
// the replicas' evidence is real, and so are the reports in any order that's on its way.
pub proof fn every_run_has_real_evidence(
  simulation: Simulation,
  order: SignedOrder,
  suspect: ReplicaId,
) {
  require suspect == faulty_id or simulation.faulty is none

  spec world = simulation.world(suspect)
  claim world.has_real_evidence()
  claim if simulation.network.has_order(order) { world.are_real_reports(order.content.basis.value) }

  genuine_evidence_is_real(world)
  if simulation.network.has_order(order) {
    genuine_reports_are_real(world, order.content.basis.value)
  }
}

// What one run cost, and whether replica 0 turned bad in it.
pub data Run { stats: Stats, went_bad: Bool }

// Fails as soon as the audit sees a rule broken.
pub fn run(scenario: Scenario, seed: Seed, tell: fn(Milliseconds, News)) -> Run {
  claim if succeeds {
    Audit.see_completion never failed and Audit.see_replica never failed
  }

  var simulation = Simulation.new(scenario, seed)
  for id in 0..simulation.reviewers.size { simulation.submit_next(id) }
  while simulation.network.next() is some(event) and not simulation.is_stalled() {
    invariant Audit.see_completion never failed and Audit.see_replica never failed

    match take event {
      :delivery(:to_replica(id, message)) => simulation.deliver_to_replica(id, message)
      :delivery(:to_client(id, message)) => simulation.deliver_to_client(id, message)
      :timeout(id, request_count) => simulation.time_out(id, request_count)
    }

    for news in replace(edit simulation.news, []) { tell(simulation.network.now, news) }
  }

  stats = Stats {
    ..simulation.stats,
    messages: simulation.network.sent,
    leader_replacements: simulation.audit.leader_replacements(),
    executed: simulation.audit.executed,
    undone: simulation.audit.undone,
  }

  Run { stats, went_bad: simulation.faulty is not none }
}

fn Simulation.new(scenario: Scenario, seed: Seed) -> Simulation {
  var rng = random.stream(seed, 0)
  victim = rng.between(1, replica_count - 1)
  Simulation {
    scenario,
    network: Network.new(scenario.max_delay, scenario.loss, rng),
    victim,
    replicas: List.filled_by(replica_count, id => Replica.new(id, scenario.mode)),
    reviewers: List.filled_by(scenario.clients, id => Reviewer {
      client: Client.new(id, scenario.mode),
      rng: random.stream(seed, 1 + id),
    }),
    stats: Stats { requests: i128(scenario.clients) * scenario.documents },
    audit: Audit.new(scenario.mode),
  }
}

fn Simulation.is_stalled(self) -> Bool {
  @network.now - @last_completion > timeouts_before_giving_up * @scenario.timeout()
}

fn Simulation.post(edit self, take outbox: Outbox) {
  proved require every statement: Statement {
    if statement.is_in_outbox(outbox) { @is_genuine(statement) }
  }

  for envelope in take outbox.envelopes { @network.send(envelope) }
}

fn Simulation.submit_next(edit self, id: ClientId) {
  edit reviewer = @reviewers[id]
  document = reviewer.client.submitted
  if document == @scenario.documents { return }

  var outbox = Outbox {}
  verdict: Verdict = if reviewer.rng.chance(share_of_rejections) { :reject } else { :approve }
  reviewer.client.submit(document, verdict, edit outbox)
  reviewer.submitted_at = @network.now
  @post(outbox)
  @start_timer(id)
}

fn Simulation.start_timer(edit self, id: ClientId) {
  @network.schedule(@scenario.timeout(), :timeout(id, @reviewers[id].client.submitted))
}

fn Simulation.time_out(edit self, id: ClientId, request_count: Size) {
  edit client = @reviewers[id].client
  if client.submitted != request_count { return }

  var outbox = Outbox {}
  action = client.on_timeout(edit outbox) else return
  if action == :first_retry { @stats.retried += 1 }
  @news.push(match action {
    :new_certificate => :sent_certificate(id)
    :first_retry | :later_retry => :retried(id)
  })

  @post(outbox)
  @start_timer(id)
}

fn Simulation.deliver_to_replica(edit self, id: ReplicaId, message: ToReplica) {
  proved require every statement: Statement {
    if statement.is_in_message(message) { @is_genuine(statement) }
  }

  var outbox = Outbox {}
  if id == faulty_id { @start_fault_if_due() }
  if id == faulty_id and edit @faulty is some(faulty) {
    faulty.receive(message, edit outbox)
  } else {
    @deliver_to_honest(id, message, edit outbox)
  }

  @post(outbox)
}

fn Simulation.deliver_to_honest(edit self, id: ReplicaId, message: ToReplica, edit outbox: Outbox) {
  proved require every statement: Statement {
    if statement.is_in_message(message) or statement.is_in_outbox(outbox) { @is_genuine(statement) }
  }

  claim every statement: Statement {
    if statement.is_in_outbox(outbox) { @is_genuine(statement) }
  }

  edit replica = @replicas[id]
  (old_view, old_history_view) = (replica.witness.view, replica.witness.history_view)
  old_caught_view = replica.caught_view()
  replica.receive(message, edit outbox)
  if replica.caught_view() is some(view) and view != old_caught_view {
    @news.push(:caught_lie(id, view))
  }

  witness = replica.witness
  undone = @audit.see_replica(id, witness.history_view, witness.history, replica.executed())
  if witness.history_view > old_history_view {
    @news.push(:entered_view(id, witness.history_view, undone))
  } else if witness.view > old_view {
    @news.push(:left_view(id, old_view))
  }
}

fn Simulation.start_fault_if_due(edit self) {
  replica = @replicas[faulty_id]
  if @faulty is not none or replica.witness.history.size < @scenario.fault_after { return }
  @faulty = Faulty.of(replica, @scenario.primary, @victim)
  if @faulty is not none { @news.push(:went_bad(@scenario.primary, @victim)) }
}

fn Simulation.deliver_to_client(edit self, id: ClientId, take message: ToClient) {
  proved require every statement: Statement {
    if statement.is_in_response(message) { @is_genuine(statement) }
  }

  // Every completion is recorded for the proof, and shown to the audit.
  claim every Client.receive(_, _) returned answer {
    if answer is some(completion) { @completions.has(completion) }
  }

  claim after Client.receive(_, _) returned some(completion) {
    Audit.see_completion(reply: completion.reply) called
  }

  edit reviewer = @reviewers[id]
  completion = reviewer.client.receive(message) else return
  @completions = proof_only(@completions + [completion])
  @audit.see_completion(completion.reply)

  wait = @network.now - reviewer.submitted_at
  match completion.grounds {
    :four_replies(_) => @stats.fast.record(wait)
    :certificate(_, _) => @stats.certified.record(wait)
    :two_replies(_) => @stats.confirmed.record(wait)
  }

  @last_completion = @network.now
  @news.push(:completed(completion, wait))
  @submit_next(id)
}
