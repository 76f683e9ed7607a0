// Adds up the runs that make one column of the table.
import ./fault { Behavior }
import ./mode { Mode }
import ./simulation { Run, Seed }
import ./stats { Stats }

// The runs of one kind of primary in one mode, added up.
pub data Column {
  primary: Behavior,
  mode: Mode,
  stats: Stats = Stats {},
  runs: Size = 0,
  // How many of the runs had replica 0 turn bad, and how many were given up.
  went_bad: Size = 0,
  given_up: Size = 0,
  first_given_up: Seed? = none,
}

pub fn Column.name(self) -> LogLine { "{@primary.title}, {@mode.name}" }

pub fn Column.add_run(edit self, seed: Seed, finished: Run) {
  // No run drops out of a count.
  claim @runs == old @runs + 1
    and @went_bad == old @went_bad + (if finished.went_bad { 1 } else { 0 })
    and @given_up == old @given_up + (if finished.stats.is_given_up() { 1 } else { 0 })

  @stats.add(finished.stats)
  @runs += 1
  if finished.went_bad { @went_bad += 1 }
  if finished.stats.is_given_up() {
    @given_up += 1
    if @first_given_up is none { @first_given_up = seed }
  }
}
