// The rules that each replica follows. A replica has no clock and no network: it takes a message,
// and puts what it wants sent in an outbox.
part protocol

import ./approvals { Answer, Approvals }
import ./confirming { Confirmer }
import ./history { ClientId, Request, agree }
import ./messages {
  Basis, Certificate, Complaint, Order, Outbox, Report, Retry, SignedComplaint, SignedOrder,
  SignedReport, SignedRetry, ToReplica, View, is_from_primary, primary_of,
}
import ./mode { Mode }
import ./opening { Opening }
import ./quorum { ReplicaId, Tally }
import ./shared_history { SharedHistory }
import ./signing { Key }
import ./statement { Statement }
import ./witness { Witness }

// A replica complains once it has heard the same request retried this often in one view. That
// grows, since on a bad enough network a fixed number would replace every primary before it got
// anywhere.
fn patience(view: View) -> Int { 3 + view }

pub type Replica {
  pub readonly witness: Witness,
  protocol: Protocol,
  approvals: Approvals = Approvals.after([]),
  order_key: Key<ReplicaId, Order>,
  complaint_key: Key<ReplicaId, Complaint>,
  latest_order: SignedOrder? = none,
  // How often each request has been retried in this view.
  retries: Map<Request, Int> = Map(),
  // The number of each client's latest retry, in any view.
  latest_retries: Map<ClientId, Size> = Map(),
  complaints: Tally<Complaint> = Tally.new(),
  reports: Tally<Report> = Tally.new(),
}
  claim (@protocol is :confirm(_)) == (@witness.mode == :confirm)
  // Its answers come from the history that it holds, and never from one that it has rolled back.
  claim @approvals.history.is_prefix_of(@witness.history)
  // In confirm mode, it executes only what's confirmed, and never undoes any of it.
  claim if @witness.mode == :confirm { @approvals.history_size <= @witness.confirmed_size }
  claim every method { @witness.mode == old @witness.mode }
  claim every method {
    if @witness.mode == :confirm { (old @approvals.history).is_prefix_of(@approvals.history) }
  }
  // It signs orders and complaints in its own name, as its witness does all else.
  claim @order_key.owner == @witness.id and @complaint_key.owner == @witness.id
  claim every method { @witness.continues(old @witness) }
  // The history that it has accepted is one that the view's primary signed.
  claim match @latest_order {
    some(order) => is_from_primary(order)
      and order.content.view == @witness.history_view
      and order.content.history.requests() == @witness.history
    none => @witness.history.size == 0
  }
  // It never goes back to a view, so it can't catch the same one's primary again.
  claim every method { @witness.view >= old @witness.view }
  claim if @caught_view() is some(view) { view <= @witness.view }

pub fn Replica.new(id: ReplicaId, mode: Mode) -> Replica {
  Replica {
    witness: Witness.new(id, mode),
    protocol: Protocol.new(mode),
    order_key: Key.new(id),
    complaint_key: Key.new(id),
  }
}

pub spec fn Replica.holds(self, statement: Statement) -> Bool {
  @witness.holds(statement)
    or statement.is_in_reports(@basis().value)
    or statement.is_in_reports(@reports.messages)
    or (@protocol is :confirm(confirmer) and confirmer.holds(statement))
}

// True if all that it now keeps or has put in the outbox was there before, or is in the message
// that it heard, or else is its own and in its witness's record.
pub spec fn Replica.forges_nothing(
  self,
  outbox: Outbox,
  earlier: Replica,
  earlier_outbox: Outbox,
  heard: ToReplica?,
) -> Bool {
  every statement: Statement {
    if @holds(statement) or statement.is_in_outbox(outbox) {
      earlier.holds(statement)
        or statement.is_in_outbox(earlier_outbox)
        or (heard is some(message) and statement.is_in_message(message))
        or @witness.has_signed(statement)
    }
  }
}

// True if it has forged nothing, and caught nobody.
spec fn Replica.is_routine_step(
  self,
  outbox: Outbox,
  earlier: Replica,
  earlier_outbox: Outbox,
  heard: ToReplica?,
) -> Bool {
  @forges_nothing(outbox, earlier, earlier_outbox, heard)
    and @caught_view() == earlier.caught_view()
}

// True if the witness keeps nothing new, and whatever is new in the outbox is in its own record.
spec fn only_replies(
  witness: Witness,
  outbox: Outbox,
  earlier: Witness,
  earlier_outbox: Outbox,
) -> Bool {
  witness.stands_as(earlier) and every statement: Statement {
    (if witness.holds(statement) { earlier.holds(statement) })
      and (if statement.is_in_outbox(outbox) {
        statement.is_in_outbox(earlier_outbox) or witness.has_signed(statement)
      })
  }
}

pub fn Replica.receive(edit self, message: ToReplica, edit outbox: Outbox) {
  // It speaks in nobody else's name.
  claim @forges_nothing(outbox, old self, old outbox, message)

  // It catches the primary just when the rule says so, and then complains to the other three.
  claim @caught_view()
    == if (old self).is_due_to_catch(message) {
      old @witness.view
    } else {
      (old self).caught_view()
    }

  claim if @caught_view() != (old self).caught_view() {
    has_complaint_to_all(outbox, @witness.id, old @witness.view)
  }

  // Nobody can frame a primary. One that's caught has signed two conflicting histories in its view.
  claim if @caught_view() != (old self).caught_view() {
    old @latest_order is some(accepted)
      and accepted.content.view == @caught_view()
      and has_signed_against(
        message,
        accepted.signer,
        accepted.content.view,
        accepted.content.history.requests(),
      )
      and accepted.signer == primary_of(accepted.content.view)
  }

  match message {
    :request(request) => @on_request(request, edit outbox)
    :retry(retry) => @on_retry(retry, edit outbox)
    :order(order) => @on_order(order, edit outbox)
    :certificate(_) | :endorsement(_, _) | :acknowledgment(_) => @on_evidence(message, edit outbox)
    :complaints(complaints) => @on_complaints(complaints, edit outbox)
    :report(report) => @on_report(report, edit outbox)
  }
}

// How many of the history's requests it has executed.
pub fn Replica.executed(self) -> Size { @approvals.history_size }

fn Replica.is_primary(self) -> Bool { primary_of(@witness.view) == @witness.id }

fn Replica.basis(self) -> Basis { @latest_order?.content.basis else Frozen.of([]) }

// True if its history has this request, or a later one of the same client, executed or not.
fn Replica.has_accepted(self, request: Request) -> Bool {
  @approvals.has_passed(request) or @witness.history[@approvals.history_size..].any(other => {
    other.signer == request.signer and other.content.number >= request.content.number
  })
}

fn Replica.on_request(edit self, request: Request, edit outbox: Outbox) {
  claim @is_routine_step(outbox, old self, old outbox, none)

  if not @is_primary() or not @witness.is_active() or @has_accepted(request) { return }
  var history = copy @witness.shared_history
  history.push(request)
  @propose(Order { view: @witness.view, history, basis: @basis() }, edit outbox)
}

fn Replica.propose(edit self, take order: Order, edit outbox: Outbox) {
  proved require every statement: Statement {
    if statement.is_in_reports(order.basis.value) { @holds(statement) }
  }

  claim @is_routine_step(outbox, old self, old outbox, none)

  signed = @order_key.sign(order)
  outbox.broadcast(:order(signed), sender: @witness.id)
  @on_order(signed, edit outbox)
}

fn Replica.on_order(edit self, order: SignedOrder, edit outbox: Outbox) {
  claim @is_routine_step(outbox, old self, old outbox, :order(order))

  if not is_from_primary(order) { return }
  if @witness.can_enter(order.content.view) { return @enter_view(order, edit outbox) }
  if order.content.view != @witness.view { return }
  if not order.content.history.extends(@witness.history) { return }

  @witness.extend(order.content.history)
  @latest_order = order
  @follow_order(edit outbox)
}

// Executes whatever it hasn't yet of the history's first `size` requests, and replies to each. This
// takes just the fields that it changes, so that a caller can be editing the Confirmer.
fn execute_until(
  size: Size,
  edit witness: Witness,
  edit approvals: Approvals,
  edit outbox: Outbox,
) {
  proved require approvals.history.is_prefix_of(witness.history)
  proved require witness.mode == :speculate or size <= witness.confirmed_size
  claim only_replies(witness, outbox, old witness, old outbox)
  claim (old approvals.history).is_prefix_of(approvals.history)
    and approvals.history.is_prefix_of(witness.history)
    and approvals.history_size == max(old approvals.history_size, size)

  while approvals.history_size < size {
    request = witness.history[approvals.history_size]
    if approvals.execute(request) is some(answer) { send_reply(edit witness, answer, edit outbox) }
  }
}

fn send_reply(edit witness: Witness, answer: Answer, edit outbox: Outbox) {
  proved require answer.is_given_by(witness.history)
  proved require witness.mode == :speculate or answer.history_size <= witness.confirmed_size
  claim only_replies(witness, outbox, old witness, old outbox)

  outbox.send_to_client(answer.request.signer, :reply(witness.reply(answer)))
}

// Repeats whatever may have been lost, and in the end blames the primary.
fn Replica.on_retry(edit self, retry: SignedRetry, edit outbox: Outbox) {
  claim @is_routine_step(outbox, old self, old outbox, none)

  // Anyone can send a copy of an old retry, which says nothing about the primary.
  Retry { number, request } = retry.content
  if @latest_retries.get(retry.signer) is some(latest) and number <= latest { return }
  @latest_retries[retry.signer] = number

  if @witness.is_active() {
    @repeat_evidence(edit outbox)
    @repeat_for(request, edit outbox)
  } else {
    @announce_change(edit outbox)
  }

  @retries.increment(request)
  if @retries[request] >= patience(@witness.view) { @complain(edit outbox) }
}

fn Replica.repeat_for(edit self, request: Request, edit outbox: Outbox) {
  claim @is_routine_step(outbox, old self, old outbox, none)

  if @approvals.answers.get(request.signer) is some(answer) and answer.request == request {
    send_reply(edit @witness, answer, edit outbox)
  }

  if not @is_primary() {
    outbox.send(primary_of(@witness.view), :request(request))
  } else if not @has_accepted(request) {
    @on_request(request, edit outbox)
  } else if @latest_order is some(order) {
    outbox.broadcast(:order(order), sender: @witness.id)
  }
}

// A replica that complains goes on working, since it may be the only one.
fn Replica.complain(edit self, edit outbox: Outbox) {
  claim @is_routine_step(outbox, old self, old outbox, none)
  claim has_complaint_to_all(outbox, @witness.id, old @witness.view)

  complaint = @complaint_key.sign(Complaint { view: @witness.view })
  outbox.broadcast(:complaints([complaint]), sender: @witness.id)
  @on_complaints([complaint], edit outbox)
}

// Leaves a view once two replicas have complained of it, since one of them is honest.
fn Replica.on_complaints(edit self, complaints: [SignedComplaint], edit outbox: Outbox) {
  claim @is_routine_step(outbox, old self, old outbox, none)

  for complaint in complaints { @complaints.put(complaint, content => content.view) }
  views = @complaints.messages.map(complaint => complaint.content.view).sorted()
  [.., second_latest, _] = views else return
  if second_latest < @witness.view { return }

  @witness.move_to(second_latest + 1)
  @retries.clear()
  @announce_change(edit outbox)
}

// Passing the complaints on makes the other replicas follow.
fn Replica.announce_change(edit self, edit outbox: Outbox) {
  claim @is_routine_step(outbox, old self, old outbox, none)

  outbox.broadcast(:complaints(@complaints.messages), sender: @witness.id)
  report = @witness.report()
  if @is_primary() {
    @on_report(report, edit outbox)
  } else {
    outbox.send(primary_of(@witness.view), :report(report))
  }
}

// The new primary opens its view on the first three valid reports.
fn Replica.on_report(edit self, report: SignedReport, edit outbox: Outbox) {
  claim @is_routine_step(outbox, old self, old outbox, :report(report))

  view = report.content.view
  if primary_of(view) != @witness.id or not @witness.can_enter(view) { return }
  if not report.content.is_valid() { return }

  @reports.put(report, content => content.view)
  reports = @reports.messages.filter(each => each.content.view == view)
  opening = Opening.of(view, reports) else return
  history = SharedHistory.of(opening.history)
  @propose(Order { view, history, basis: Frozen.of(reports) }, edit outbox)
}

// Follows a new primary, if its order begins with the history that the evidence calls for.
fn Replica.enter_view(edit self, order: SignedOrder, edit outbox: Outbox) {
  proved require is_from_primary(order)
  claim @is_routine_step(outbox, old self, old outbox, :order(order))

  opening = Opening.of(order.content.view, order.content.basis.value) else return
  if not order.content.history.extends(opening.history) { return }
  if not @witness.keeps_confirmed(opening) { return }

  @witness.enter(opening)
  @witness.extend(order.content.history)
  @latest_order = order
  @retries.clear()
  @protocol.begin_view(edit @witness, edit @approvals, edit outbox)
  @follow_order(edit outbox)
}
