// Why every run meets the assumption of safety.stet.
part of simulation

spec fn Simulation.holds(self, statement: Statement) -> Bool {
  @network.holds(statement)
    or (any replica in @replicas { replica.holds(statement) })
    or (@faulty is some(faulty) and faulty.holds(statement))
    or (any reviewer in @reviewers { reviewer.client.holds(statement) })
    or (any completion in @completions { statement.is_in_completion(completion) })
}

// True if it's in the name of the replica that has gone bad, or was signed by the one that it
// names.
spec fn Simulation.is_genuine(self, statement: Statement) -> Bool {
  (statement.signer() == faulty_id and @faulty is not none)
    or (statement.signer() < @replicas.size
      and @replicas[statement.signer()].witness.has_signed(statement))
}
