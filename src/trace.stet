// Prints what happens in a run, as it happens.
import ./simulation { Run, Scenario, Seed, run }

pub fn run_traced(scenario: Scenario, seed: Seed) -> Run {
  Console.print("{scenario.primary.title} primary, seed {seed}{scenario.mode.suffix}")
  finished = run(scenario, seed, (now, news) => {
    Console.print("{"{now}".pad_start(6)} ms  {news.describe()}")
  })

  Console.print("")
  finished
}
