// Makes the runs for one column of the table, and adds them up.
import ./audit { Violation }
import ./fault { Behavior }
import ./mode { Mode }
import ./simulation { Count, Run, Scenario, Seed, run }
import ./stats { Stats }
import ./trace { run_and_trace }

// The runs to make for one column, which have consecutive seeds.
pub data Series { scenario: Scenario, first_seed: Seed, runs: Count, is_traced: Bool }

pub data BrokenRule { violation: Violation, primary: Behavior, mode: Mode, seed: Seed }

// The runs of one kind of primary in one mode, added up.
pub data Column {
  primary: Behavior,
  mode: Mode,
  stats: Stats = Stats {},
  runs: Size = 0,
  // How many of the runs had replica 0 turn bad, and how many were given up.
  went_bad: Size = 0,
  given_up: Size = 0,
  first_given_up: Seed? = none,
}

pub fn Column.name(self) -> LogLine { "{@primary.title}, {@mode.name}" }

// `prepare` gets each run's figures before they're added.
pub fn Column.of(series: Series, prepare: fn(edit Stats)) -> Column {
  // A broken rule is reported with the seed that repeats it.
  claim if fails broken { run(seed: broken.seed) failed _ }
  claim if succeeds { run never failed }

  Scenario { primary, mode, .. } = series.scenario
  var column = Column { primary, mode }
  for index in 0..series.runs {
    seed = series.first_seed +% u32(index)
    var finished = run_and_trace(series.scenario, seed, series.is_traced) catch violation {
      fail BrokenRule { violation, primary, mode, seed }
    }

    prepare(edit finished.stats)
    column.add_run(seed, finished)
  }

  column
}

fn Column.add_run(edit self, seed: Seed, finished: Run) {
  // No run drops out of a count.
  claim @runs == old @runs + 1
    and @went_bad == old @went_bad + (if finished.went_bad { 1 } else { 0 })
    and @given_up == old @given_up + (if finished.stats.is_given_up() { 1 } else { 0 })

  @stats.add(finished.stats)
  @runs += 1
  if finished.went_bad { @went_bad += 1 }
  if finished.stats.is_given_up() {
    @given_up += 1
    if @first_given_up is none { @first_given_up = seed }
  }
}
