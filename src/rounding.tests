import server/scenarios { run_command }
import ./command { traces }
import ./mode { Mode }
import ./network { MaxDelay }
import ./report { comparison }
import ./simulation { Count, Scenario }

const calm = Scenario {
  mode: :speculate,
  clients: 3,
  documents: 1,
  max_delay: 10,
  loss: 0,
  primary: :honest,
  fault_after: 0,
}

type SomeStep = Int where 2 <= it <= 5000

// The step for this many runs of 20,000 requests.
fn step_for(runs: Count, max_delay: MaxDelay) -> Step? {
  scenario = Scenario { ..calm, clients: 1000, documents: 20, max_delay }
  needed_step(Series { scenario, first_seed: 1, runs, is_traced: false })
}

test "a column whose waits are counted in steps has the same figures, from fewer counts" (
  seed: u32,
  step: SomeStep,
) {
  mode = each(Mode.all)
  scenario = Scenario {
    ..calm,
    mode,
    primary: :two_faced,
    documents: 12,
    max_delay: 1000,
    loss: 10,
  }

  series = Series { scenario, first_seed: seed, runs: 3, is_traced: false }
  stepped = column_in_two_passes(series, step)
  expect comparison([stepped]) == comparison([Column.of(series, _ => {})])

  // Only the two percentiles' steps are counted by the millisecond.
  exact = stepped.stats.all_waits().counts.keys().filter(wait => wait % step != 0)
  expect Set.of(exact.map(wait => wait / step)).size <= 2
}

test "repeating the runs doesn't repeat their trace" with scenarios {
  series = Series { scenario: calm, first_seed: 1, runs: 1, is_traced: true }
  scenarios.run(() => u8(column_in_two_passes(series, 7).runs), autostart: false, () => {
    expect traces(run_command("")).size == 1
  })
}

test "runs are repeated only past 5,000,000 requests and a delay of 100,000 ms" {
  expect step_for(runs: 250, max_delay: 4294967295) is none
  expect step_for(runs: 251, max_delay: 4294967295) == 42_950
  expect step_for(runs: 4294967295, max_delay: 100_000) is none
  expect step_for(runs: 4294967295, max_delay: 100_001) == 2
}
