// What a run cost.
import ./network { Milliseconds }

// A group of completed requests, and how long their clients waited.
pub data Waits { count: Size = 0, total: Milliseconds = 0, longest: Milliseconds = 0 }

pub fn Waits.record(edit self, wait: Milliseconds) {
  claim @count == old @count + 1 and @total == old @total + wait
  claim @longest == max(old @longest, wait)

  @add(Waits { count: 1, total: wait, longest: wait })
}

fn Waits.add(edit self, other: Waits) {
  @count += other.count
  @total += other.total
  @longest = max(@longest, other.longest)
}

pub data Stats {
  requests: i128 = 0,  // Clients times documents times runs may not fit in an Int.
  fast: Waits = Waits {},
  certified: Waits = Waits {},
  retried: Size = 0,
  messages: Size = 0,
  leader_replacements: Size = 0,
  // These two are summed over the honest replicas.
  executed: Size = 0,
  undone: Size = 0,
}

pub fn Stats.completed(self) -> Size { @fast.count + @certified.count }

spec fn Waits.is_sum_of(self, a: Waits, b: Waits) -> Bool {
  @count == a.count + b.count
    and @total == a.total + b.total
    and @longest == max(a.longest, b.longest)
}

pub fn Stats.add(edit self, other: Stats) {
  // Adding a run loses none of its figures, and none of the earlier runs'.
  claim @fast.is_sum_of(old @fast, other.fast)
    and @certified.is_sum_of(old @certified, other.certified)
  claim @requests == old @requests + other.requests
    and @retried == old @retried + other.retried
    and @messages == old @messages + other.messages
    and @leader_replacements == old @leader_replacements + other.leader_replacements
    and @executed == old @executed + other.executed
    and @undone == old @undone + other.undone

  @requests += other.requests
  @fast.add(other.fast)
  @certified.add(other.certified)
  @retried += other.retried
  @messages += other.messages
  @leader_replacements += other.leader_replacements
  @executed += other.executed
  @undone += other.undone
}
