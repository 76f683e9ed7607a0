// Sets real replicas and clients against a far worse enemy than the command's. It signs whatever it
// likes in one replica's name, and decides which messages arrive, when and how often.
import random
import ./audit { Audit }
import ./client { Client }
import ./fixtures { certificate, endorsement, order, shared, signed, spelling }
import ./history { Request, common_size, conflicts_with, extends }
import ./messages {
  Certificate, Complaint, Envelope, KeptCertificate, Order, Outbox, Report, SignedEndorsement,
  SignedOrder, SignedReply, SignedReport, ToReplica, View, primary_of,
}
import ./mode { Mode }
import ./opening { Opening }
import ./quorum { ReplicaId, matching, replica_count }
import ./replica { Replica }
import ./shared_history { SharedHistory }

const client_count = 3

// What the liar has read, by kind, in the order that it was sent.
data Overheard {
  requests: List<Request> = [],
  orders: List<SignedOrder> = [],
  certificates: List<Certificate> = [],
  // These count toward a quorum, so a repeat is left out.
  replies: Set<SignedReply> = Set(),
  endorsements: Set<SignedEndorsement> = Set(),
  reports: Set<SignedReport> = Set(),
}

fn Overheard.add(edit self, envelope: Envelope) {
  match envelope {
    :to_replica(_, :request(request)) => @requests.push(request)
    :to_replica(_, :order(sent)) => @orders.push(sent)
    :to_replica(_, :certificate(sent)) => @certificates.push(sent)
    :to_client(_, :reply(reply)) => @replies.add(reply)
    :to_replica(_, :endorsement(sent, _)) => @endorsements.add(sent)
    :to_replica(_, :report(report)) => @reports.add(report)
    else => {}
  }
}

type Arena {
  rng: random.Rng,
  liar: ReplicaId,
  mode: Mode,
  replicas: List<Replica>,
  clients: List<Client>,
  audit: Audit,
  completions: Size = 0,
  // How many requests the honest replicas have accepted and then dropped.
  dropped: Size = 0,
  is_liar_silent: Bool,
  in_flight: List<Envelope> = [],
  // All that has ever been sent. The liar has read it, and may deliver any of it again.
  sent: List<Envelope> = [],
  overheard: Overheard = Overheard {},
}

fn Arena.new(
  rng: random.Rng,
  liar: ReplicaId,
  mode: Mode = :speculate,
  is_liar_silent: Bool = false,
) -> Arena {
  Arena {
    rng,
    liar,
    mode,
    is_liar_silent,
    replicas: List.filled_by(replica_count, id => Replica.new(id, mode)),
    clients: List.filled_by(client_count, id => Client.new(id, mode)),
    audit: Audit.new(mode),
  }
}

fn Arena.post(edit self, outbox: Outbox) {
  for envelope in outbox.envelopes {
    @in_flight.push(envelope)
    @sent.push(envelope)
    @overheard.add(envelope)

    if @is_liar_silent { continue }

    // The liar backs every story, so that each gets as far as it can.
    match envelope {
      :to_client(to, :reply(reply)) => {
        @in_flight.push(:to_client(to, :reply(signed(@liar, reply.content))))
      }
      :to_client(to, :acknowledgment(promise)) => {
        @in_flight.push(:to_client(to, :acknowledgment(signed(@liar, promise.content))))
      }
      :to_replica(to, :endorsement(endorsement, shown)) => {
        @in_flight.push(:to_replica(to, :endorsement(signed(@liar, endorsement.content), shown)))
        @in_flight.push(
          :to_replica(to, :acknowledgment(signed(@liar, endorsement.content.acknowledgment())))
        )
      }
      :to_replica(_, _) => {}
    }
  }
}

fn Arena.deliver(edit self, envelope: Envelope) {
  var outbox = Outbox {}
  match envelope {
    :to_replica(id, message) => if id != @liar {
      edit replica = @replicas[id]
      accepted = copy replica.witness.history
      replica.receive(message, edit outbox)
      witness = replica.witness
      @dropped += accepted.size - common_size(accepted, witness.history)
      _ = @audit.see_replica(id, witness.history_view, witness.history, replica.executed())
    }
    :to_client(id, message) => if @clients[id].receive(message) is some(completion) {
      @audit.see_completion(completion.reply)
      @completions += 1
    }
  }

  @post(outbox)
}

// Delivers about this share of what's in flight, in any order. The rest is lost, for now.
fn Arena.flush(edit self, share: F64) {
  while not @in_flight.is_empty() {
    envelope = @in_flight.swap_remove(@rng.below(@in_flight.size))
    if @rng.chance(share) { @deliver(envelope) }
  }
}

// Returns a certificate that a client has sent.
fn Arena.stolen_certificate(edit self) -> KeptCertificate? {
  :replies(try @rng.choice(@overheard.certificates))
}

// Adds the liar's reply to one or two honest ones.
fn Arena.certificate_from_replies(edit self) -> KeptCertificate? {
  replies = @overheard.replies.keys()
  reply = (try @rng.choice(replies)).content
  :replies(Certificate {
    reply,
    replies: matching(replies, reply).first_items(2) + [signed(@liar, reply)],
  })
}

// Adds the liar's endorsement to two honest ones.
fn Arena.certificate_from_endorsements(edit self) -> KeptCertificate? {
  endorsements = @overheard.endorsements.keys()
  endorsed = try @rng.choice(
    endorsements
      .map(seen => seen.content)
      .filter(content => matching(endorsements, content).size >= 2)
  )
  :endorsements(endorsed, matching(endorsements, endorsed)[..2] + [signed(@liar, endorsed)])
}

// In confirm mode, no client sends a certificate, so the liar has to make its own.
fn Arena.any_certificate(edit self) -> KeptCertificate? {
  if @mode == :speculate { return @stolen_certificate() }
  if @rng.chance(0.2) { @certificate_from_replies() } else { @certificate_from_endorsements() }
}

// Makes up a report from any replica's history, any view and any certificate that it has seen.
fn Arena.false_report(edit self, view: View) -> SignedReport {
  history = @replicas[@rng.below(replica_count)].witness.history
  size = if @rng.chance(0.7) { history.size } else { @rng.between(0, history.size) }
  signed(@liar, Report {
    view,
    history_view: if @rng.chance(0.5) { view - 1 } else { @rng.below(view) },
    history: SharedHistory.of(history[..size]),
    certificate: if @rng.chance(0.5) { @any_certificate() } else { none },
  })
}

// Gives each backup an order of its own, which may rest on reports of its own.
fn Arena.lead_falsely(edit self, view: View) {
  honest_reports = @overheard.reports.keys().filter(report => report.content.view == view)
  var orders = List<ToReplica>()
  for _ in 0..2 {
    var reports = @rng.sample(honest_reports, 2)
    if view > 0 { reports.push(@false_report(view)) }
    opening = if @rng.chance(0.9) { Opening.of(view, reports)?.history } else { none }
    added = @rng.sample(@overheard.requests, @rng.between(0, 3))
    history = SharedHistory.of((opening else []) + added)
    orders.push(:order(signed(@liar, Order { view, history, basis: Frozen.of(reports) })))
  }

  for to in 0..replica_count { @in_flight.push(:to_replica(to, orders[@rng.below(2)])) }
}

// Complaints only hurry the replicas along, so the enemy may even forge those.
fn complaints_before(view: View) -> ToReplica {
  complaint = Complaint { view: view - 1 }
  :complaints([signed(0, complaint), signed(1, complaint)])
}

fn Arena.force_view(edit self, view: View) {
  for to in 0..replica_count { @in_flight.push(:to_replica(to, complaints_before(view))) }
  @in_flight.push(:to_replica(primary_of(view), :report(@false_report(view))))
  @flush(0.97)
}

fn Arena.play_view(edit self, view: View) {
  if view > 0 { @force_view(view) }
  for _ in 0..@rng.between(1, 3) {
    var outbox = Outbox {}
    for edit client in @clients {
      if @rng.chance(0.3) { continue }
      if client.is_waiting() {
        _ = client.on_timeout(edit outbox)
      } else {
        client.submit(
          client.submitted,
          if @rng.chance(0.3) { :reject } else { :approve },
          edit outbox,
        )
      }
    }

    @post(outbox)
    if primary_of(view) == @liar { @lead_falsely(view) }
    @in_flight.append(@rng.sample(@sent, 3))
    @flush(0.3 + 0.7 * @rng.float())
  }
}

// The audit fails this test if a rule is broken.
test "no lie and no schedule undoes a completed request" (seed: u32) {
  set_time_limit(120s)
  var completions = 0, undone = 0
  for game in 0..100 {
    var arena = Arena.new(random.stream(seed, game), game % replica_count)
    for view in 0..9 { arena.play_view(view) }
    completions += arena.completions
    undone += arena.audit.undone
  }

  // The games would show nothing if no request completed, or none was at risk.
  expect completions > 100 and undone > 20
}

// The audit fails this test if an execution is undone.
test "in confirm mode, no lie and no schedule makes a replica undo or regret an execution" (
  seed: u32,
) {
  set_time_limit(120s)
  var completions = 0, dropped = 0
  for game in 0..40 {
    var arena = Arena.new(random.stream(seed, game), game % replica_count, :confirm)
    for view in 0..9 {
      arena.play_view(view)

      // Whatever one replica has executed is in every later view, and never conflicts with
      // another's.
      for replica in arena.replicas {
        executed = replica.witness.history[..replica.executed()]
        for other in arena.replicas {
          expect not conflicts_with(executed, other.witness.history[..other.executed()])
          if other.witness.history_view > replica.witness.history_view {
            expect extends(other.witness.history, executed)
          }
        }
      }
    }

    completions += arena.completions
    dropped += arena.dropped
  }

  // The games would show nothing if no request completed, or none was at risk.
  expect completions > 40 and dropped > 8
}

fn Arena.time_out(edit self) {
  var outbox = Outbox {}
  for edit client in @clients { _ = client.on_timeout(edit outbox) }
  @post(outbox)
}

// Lets one timeout pass on a network that loses nothing. The liar may still lead falsely, complain
// of a distant view and replay old messages.
fn Arena.play_calm_round(edit self) {
  @time_out()
  if not @is_liar_silent {
    view = @replicas.map(replica => replica.witness.view).max() else 0
    if primary_of(view) == @liar { @lead_falsely(view) }
    complaint = signed(@liar, Complaint { view: view + 1000 })
    @in_flight.push(:to_replica(@rng.below(replica_count), :complaints([complaint])))
    @in_flight.append(@rng.sample(@sent, 3))
  }

  @flush(1.0)
}

test "whatever state the enemy leaves, every request completes once messages get through" (
  seed: u32,
) {
  set_time_limit(120s)
  mode = each(Mode.all)
  var stranded = 0
  for game in 0..40 {
    var arena = Arena.new(random.stream(seed, game), game % replica_count, mode)
    last_view = game % 5
    for view in 0..=last_view { arena.play_view(view) }
    stranded += arena.clients.count(client => client.is_waiting())

    // That's time to sit out three views: one that's half opened, the liar's, and a good one.
    arena.is_liar_silent = game >= 20
    for _ in 0..3 * (last_view + 6) { arena.play_calm_round() }
    expect not arena.clients.any(client => client.is_waiting())
  }

  expect stranded > 20
}

// Returns the liar's endorsement of a history that nobody ordered. It comes bare, with an order of
// the liar's own, and with any real one.
fn Arena.frame_ups(edit self, view: View) -> List<ToReplica> {
  made_up = signed(@liar, endorsement(view, "z"))
  real = @rng.choice(@overheard.orders)
  shown: List<SignedOrder?> = [none, signed(@liar, order(view, "z").content), real]
  shown.map(order => :endorsement(made_up, order))
}

// Returns the message, and what the liar can make of it without anyone else's key.
fn Arena.lookalikes(edit self, message: ToReplica) -> List<ToReplica> {
  var found: List<ToReplica> = [message, :complaints([signed(@liar, Complaint { view: 1000 })])]
  match message {
    :retry(retry) => found.push(:request(retry.content.request))
    :order(sent) => if sent.content.view > 0 {
      reports = @rng.sample(sent.content.basis.value, 2) + [@false_report(sent.content.view)]
      found.push(:order(signed(@liar, Order { ..sent.content, basis: Frozen.of(reports) })))
    }
    :endorsement(sent, _) => found.append(@frame_ups(sent.content.view))
    :request(_) | :certificate(_) | :acknowledgment(_) | :complaints(_) | :report(_) => {}
  }

  found
}

// Delivers all that's in flight. The liar is quicker: it first gives the replicas lookalikes of
// some of those messages and of old ones, many times over.
fn Arena.play_heckled_hop(edit self) {
  due = replace(edit @in_flight, [])
  for envelope in @rng.sample(due, 3) + @rng.sample(@sent, 2) {
    :to_replica(_, message) = envelope else continue
    for lookalike in @lookalikes(message) {
      to = @rng.below(replica_count)
      for _ in 0..@rng.between(1, 6) { @deliver(:to_replica(to, lookalike)) }
    }
  }

  for envelope in @rng.sample(due, due.size) { @deliver(envelope) }
}

test "on a timely network, a lying backup can't stall an honest primary or unseat it" (seed: u32) {
  set_time_limit(120s)
  mode = each(Mode.all)
  for game in 0..30 {
    var arena = Arena.new(random.stream(seed, game), 2 + game % 2, mode, is_liar_silent: true)

    // View 0 loses messages, so the replicas come to view 1 with different histories.
    var outbox = Outbox {}
    for edit client in arena.clients { client.submit(0, :approve, edit outbox) }
    arena.post(outbox)
    arena.flush(0.7)
    arena.time_out()
    arena.flush(0.3)
    for to in 0..replica_count { arena.in_flight.push(:to_replica(to, complaints_before(1))) }

    // A client needs one timeout to retry, and may need one to send its certificate.
    for _ in 0..4 {
      for _ in 0..mode.hops { arena.play_heckled_hop() }
      arena.time_out()
    }

    expect not arena.clients.any(client => client.is_waiting())
    expect arena.replicas.all(replica => replica.witness.view <= 1)
  }
}

test "a backup that echoes one retry can't keep a request from completing" {
  var arena = Arena.new(random.new(1), 3, each(Mode.all), is_liar_silent: true)
  var lost = Outbox {}, first_retry = Outbox {}
  arena.clients[0].submit(0, :approve, edit lost)
  _ = arena.clients[0].on_timeout(edit first_retry)
  arena.post(first_retry)
  arena.flush(1.0)

  // Nothing more is lost, but the liar's copies arrive before each thing that the client sends.
  for _ in 0..10 {
    var outbox = Outbox {}
    _ = arena.clients[0].on_timeout(edit outbox)
    for _ in 0..20 { arena.in_flight.extend(first_retry.envelopes) }
    arena.flush(1.0)
    arena.post(outbox)
    arena.flush(1.0)
  }

  expect not arena.clients[0].is_waiting()
  expect arena.replicas.all(replica => replica.witness.view == 0)
}

test "a backup that frames every primary can't keep a request from completing" (seed: u32) {
  var arena = Arena.new(random.new(seed), each(1, 2, 3), :confirm, is_liar_silent: true)
  var outbox = Outbox {}
  arena.clients[0].submit(0, :approve, edit outbox)
  arena.post(outbox)

  // The liar complains of every view, so to fool one replica would be enough.
  complaint = signed(arena.liar, Complaint { view: 1000 })
  for _ in 0..20 {
    for _ in 0..Mode.confirm.hops {
      for envelope in replace(edit arena.in_flight, []) {
        arena.deliver(envelope)
        :to_replica(to, _) = envelope else continue
        arena.deliver(:to_replica(to, :complaints([complaint])))
        for lie in arena.frame_ups(arena.replicas[to].witness.view) {
          arena.deliver(:to_replica(to, lie))
        }
      }
    }

    arena.time_out()
  }

  expect not arena.clients[0].is_waiting()
  expect arena.replicas.all(replica => replica.witness.view == 0)
}

test "any replica that leads with two stories is replaced, though no client ever retries" (
  seed: u32,
) {
  view = each(0..6)
  var arena = Arena.new(random.new(seed), primary_of(view), :confirm, each(false, true))
  if view > 0 {
    for to in 0..replica_count { arena.deliver(:to_replica(to, complaints_before(view))) }
  }

  reports = arena.overheard.reports.keys()

  // Each backup has its order before it hears from the others.
  victim = primary_of(view + each(1, 2, 3))
  for to in 0..replica_count {
    arena.deliver(
      :to_replica(to, :order(order(view, if to == victim { "b" } else { "a" }, reports)))
    )
  }

  arena.flush(1.0)
  for id, replica in arena.replicas {
    expect id == arena.liar or replica.witness.history_view == view + 1
  }
}

test "a backup can't make an honest primary's order say that its view opened differently" {
  var arena = Arena.new(random.new(1), 3, each(Mode.all), is_liar_silent: true), lost = Outbox {}
  for id in 0..2 { arena.clients[id].submit(0, :approve, edit lost) }

  // Replica 2 misses the order for "b", and the replies are lost.
  for id in 0..3 {
    arena.deliver(:to_replica(id, :order(order(0, if id == 2 { "a" } else { "ab" }))))
  }

  arena.in_flight.clear()

  // Replica 1 opens view 1 with "ab", on the three honest reports.
  for id in 0..3 { arena.deliver(:to_replica(id, complaints_before(1))) }
  for envelope in copy arena.in_flight {
    if envelope is :to_replica(_, :report(_)) { arena.deliver(envelope) }
  }

  // The liar puts its own report in place of replica 0's, which calls for "a". It has only its own
  // key to sign that with.
  lie = signed(arena.liar, Report {
    view: 1,
    history_view: 0,
    history: shared(""),
    certificate: none,
  })

  for envelope in copy arena.in_flight {
    :to_replica(3, :order(sent)) = envelope else continue
    reports = sent.content.basis.value.filter(report => report.signer != 0) + [lie]
    arena.deliver(:to_replica(2, :order(signed(arena.liar, Order {
      ..sent.content,
      basis: Frozen.of(reports),
    }))))
  }

  arena.flush(1.0)
  for _ in 0..10 { arena.play_calm_round() }
  expect not arena.clients.any(client => client.is_waiting())
  expect arena.replicas[..3].all(replica => replica.witness.view == 1)
}

// Changes view on the liar's report and these two replicas', and lets everything through.
fn Arena.change_view(edit self, take lie: Report, reporters: [ReplicaId]) {
  @deliver(:to_replica(primary_of(lie.view), :report(signed(@liar, lie))))
  for id in reporters { @deliver(:to_replica(id, complaints_before(lie.view))) }

  // These would bring in the remaining replica's report.
  @in_flight.retain(envelope => envelope is not :to_replica(_, :complaints(_)))
  @flush(1.0)
}

// The attack on Zyzzyva in Abraham and others' "Revisiting Fast Practical Byzantine Fault
// Tolerance". It works if a certificate outranks matching histories from a later view.
test "a hoarded certificate doesn't undo a later fast completion" {
  var arena = Arena.new(random.new(1), 0), outbox = Outbox {}
  for id in 0..2 { arena.clients[id].submit(0, :approve, edit outbox) }

  // In view 0, the liar tells replicas 1 and 2 "a", and replica 3 "b". It keeps a's certificate.
  for id in 1..=3 {
    arena.deliver(:to_replica(id, :order(order(0, if id == 3 { "b" } else { "a" }))))
  }

  arena.flush(1.0)
  hoarded = certificate(0, "a")
  expect hoarded.replies[1..].all(reply => arena.sent.has(:to_client(0, :reply(reply))))

  // In view 1, it sides with replica 3, and "b" completes.
  arena.change_view(Report { view: 1, history_view: 0, history: shared("b"), certificate: none }, [
    1, 3,
  ])
  expect arena.clients[0].is_waiting() and not arena.clients[1].is_waiting()

  // In view 2, it brings out the certificate.
  arena.change_view(
    Report { view: 2, history_view: 1, history: shared("a"), certificate: :replies(hoarded) },
    [2, 3],
  )
  for replica in arena.replicas[1..] {
    expect replica.witness.history_view == 2 and spelling(replica.witness.history) == "b"
  }
}
