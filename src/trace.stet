// Prints what happens in a run, as it happens.
import ./simulation { Run, Scenario, Seed, run }

// Makes the run, and prints nothing unless `is_traced`.
pub fn run_and_trace(scenario: Scenario, seed: Seed, is_traced: Bool) -> Run {
  if is_traced {
    Console.print("{scenario.primary.title} primary, seed {seed}{scenario.mode.suffix}")
  }

  finished = run(scenario, seed, (now, news) => {
    if is_traced {
      Console.print("{"{now}".pad_start(6)} ms  {news.describe()}")
    }
  })

  if is_traced { Console.print("") }
  finished
}
