// What a run cost.
import ./network { Milliseconds }

// A group of completed requests, and how long their clients waited.
pub data Waits { count: Size = 0, total: Milliseconds = 0, longest: Milliseconds = 0 }

pub fn Waits.record(edit self, wait: Milliseconds) {
  @add(Waits { count: 1, total: wait, longest: wait })
}

fn Waits.add(edit self, other: Waits) {
  @count += other.count
  @total += other.total
  @longest = max(@longest, other.longest)
}

pub data Stats {
  requests: Size = 0,
  fast: Waits = Waits {},
  certified: Waits = Waits {},
  retried: Size = 0,
  messages: Size = 0,
  leader_replacements: Size = 0,
  // These two are summed over the honest replicas.
  executed: Size = 0,
  undone: Size = 0,
}

pub fn Stats.completed(self) -> Size { @fast.count + @certified.count }

pub fn Stats.add(edit self, other: Stats) {
  @requests += other.requests
  @fast.add(other.fast)
  @certified.add(other.certified)
  @retried += other.retried
  @messages += other.messages
  @leader_replacements += other.leader_replacements
  @executed += other.executed
  @undone += other.undone
}
