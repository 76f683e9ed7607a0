// What a run cost.
import ./network { Milliseconds, Percent }

// The two percentiles that the table shows.
pub const median: Percent = 50
pub const tail: Percent = 99

// A group of completed requests, and how long their clients waited.
pub data Waits {
  count: Size = 0,
  total: Milliseconds = 0,
  longest: Milliseconds = 0,
  // How many requests waited for each length of time.
  counts: Map<Milliseconds, Size> = Map(),
}

spec fn Waits.count_of(self, wait: Milliseconds) -> Int { @counts.get(wait) else 0 }

pub fn Waits.record(edit self, wait: Milliseconds) {
  claim @count == old @count + 1 and @total == old @total + wait
  claim @longest == max(old @longest, wait)
  claim every other: Milliseconds {
    @count_of(other) == (old self).count_of(other) + if other == wait { 1 } else { 0 }
  }

  @count += 1
  @total += wait
  @longest = max(@longest, wait)
  @counts.get_or_insert(wait, 0) += 1
}

fn Waits.add(edit self, other: Waits) {
  claim @is_sum_of(old self, other)

  @count += other.count
  @total += other.total
  @longest = max(@longest, other.longest)
  for wait, count in other.counts {
    invariant every each: Milliseconds {
      @count_of(each)
        == (old self).count_of(each) + if _rest.has(each) { 0 } else { other.count_of(each) }
    }

    @counts.get_or_insert(wait, 0) += count
  }
}

// Returns the smallest wait that at least this percentage of the waits don't exceed.
pub fn Waits.percentile(self, percent: Percent) -> Milliseconds? {
  var covered: i128 = 0
  for wait in @counts.keys().sorted() {
    covered += @counts[wait]
    if covered * 100 >= i128(@count) * percent { return wait }
  }

  none
}

pub data Stats {
  // The command's limits keep this within an Int, but a Scenario has no limits of its own.
  requests: i128 = 0,
  fast: Waits = Waits {},
  certified: Waits = Waits {},
  confirmed: Waits = Waits {},
  retried: Size = 0,
  messages: Size = 0,
  leader_replacements: Size = 0,
  // These two are summed over the honest replicas.
  executed: Size = 0,
  undone: Size = 0,
}

pub fn Stats.completed(self) -> Size { @fast.count + @certified.count + @confirmed.count }

pub fn Stats.is_given_up(self) -> Bool { @completed() < @requests }

pub fn Stats.all_waits(self) -> Waits {
  var all = copy @fast
  all.add(@certified)
  all.add(@confirmed)
  all
}

spec fn Waits.is_sum_of(self, a: Waits, b: Waits) -> Bool {
  @count == a.count + b.count
    and @total == a.total + b.total
    and @longest == max(a.longest, b.longest)
    and every wait: Milliseconds { @count_of(wait) == a.count_of(wait) + b.count_of(wait) }
}

pub fn Stats.add(edit self, other: Stats) {
  // Adding a run loses none of its figures, and none of the earlier runs'.
  claim @fast.is_sum_of(old @fast, other.fast)
    and @certified.is_sum_of(old @certified, other.certified)
    and @confirmed.is_sum_of(old @confirmed, other.confirmed)
  claim @requests == old @requests + other.requests
    and @retried == old @retried + other.retried
    and @messages == old @messages + other.messages
    and @leader_replacements == old @leader_replacements + other.leader_replacements
    and @executed == old @executed + other.executed
    and @undone == old @undone + other.undone

  @requests += other.requests
  @fast.add(other.fast)
  @certified.add(other.certified)
  @confirmed.add(other.confirmed)
  @retried += other.retried
  @messages += other.messages
  @leader_replacements += other.leader_replacements
  @executed += other.executed
  @undone += other.undone
}
