// Watches the honest replicas and the clients from outside. It counts undone work, and stops a run
// that breaks a rule. No node can see it.
import ./approvals { Approvals, Outcome }
import ./history { History, Request, common_size, conflicts_with, extends }
import ./messages { Reply, View }
import ./mode { Mode }
import ./quorum { ReplicaId }

pub table Violation | message: LogLine {
  rolled_back       | "a completed request was rolled back"
  rewritten         | "a replica changed its history without a leader change"
  conflict          | "two requests completed on conflicting histories"
  wrong_outcome     | "a request completed with a result that its history doesn't give"
  undone            | "a replica undid an execution"
}

data Sighting { view: View, history: History, executed: Size }

pub type Audit {
  mode: Mode,
  replicas: Map<ReplicaId, Sighting> = Map(),
  // The longest history that a request has completed on, and how much of it each view completed.
  completed: History = [],
  completed_sizes: Map<View, Size> = Map(),
  // The results of running that history once, with no speculation.
  approvals: Approvals = Approvals.after([]),
  outcomes: Map<Request, Outcome> = Map(),
  opened_views: Set<View> = Set(),
  pub readonly executed: Size = 0,
  pub readonly undone: Size = 0,
}

pub fn Audit.new(mode: Mode) -> Audit { Audit { mode } }

pub fn Audit.leader_replacements(self) -> Size { @opened_views.size }

// Looks at an honest replica after a step, and returns how many executions it rolled back. It has
// accepted the whole history, and executed the first `executed` requests.
pub fn Audit.see_replica(
  edit self,
  id: ReplicaId,
  view: View,
  history: [Request],
  executed: Size,
) -> Size {
  if not @has_completed_work(view, history) { fail Violation.rolled_back }
  if view > 0 { @opened_views.add(view) }

  edit seen = @replicas.get_or_insert(id, Sighting { view: 0, history: [], executed: 0 })
  kept = common_size(seen.history, history)
  if view < seen.view or (kept < seen.history.size and view == seen.view) {
    fail Violation.rewritten
  }

  still_executed = min(kept, min(seen.executed, executed))
  undone = seen.executed - still_executed
  if undone > 0 and @mode == :confirm { fail Violation.undone }

  @undone += undone
  @executed += executed - still_executed
  seen.executed = executed
  seen.view = view
  seen.history.truncate(kept)
  seen.history.extend(history[kept..])
  undone
}

pub fn Audit.see_completion(edit self, reply: Reply) {
  history = reply.history.list()
  if conflicts_with(history, @completed) { fail Violation.conflict }
  while history.get(@completed.size) is some(request) {
    @completed.push(request)
    if @approvals.execute(request) is some(answer) { @outcomes[request] = answer.outcome }
  }

  if not history.has(reply.request) or @outcomes.get(reply.request) != reply.outcome {
    fail Violation.wrong_outcome
  }

  edit size = @completed_sizes.get_or_insert(reply.view, 0)
  size = max(size, history.size)

  // Slow replies can complete a request after the replicas have moved on.
  if not @replicas.all((_, seen) => @has_completed_work(seen.view, seen.history)) {
    fail Violation.rolled_back
  }
}

// True if a history of this view has all that was completed in earlier ones.
fn Audit.has_completed_work(self, view: View, history: [Request]) -> Bool {
  var owed: Size = 0
  for completed_in, size in @completed_sizes {
    if completed_in < view { owed = max(owed, size) }
  }

  extends(history, @completed[..owed])
}
