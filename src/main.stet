// The command. It reads the options, runs the simulation and prints what it cost.
import cli
import io
import ./audit { Violation }
import ./network { MaxDelay, Percent }
import ./report { Column, comparison }
import ./simulation { Count, Scenario, run, timeouts_before_giving_up }
import ./stats { Stats }

// Simulates four replicas that answer first and confirm later, and reports what that costs.
data Options {
  clients: Count = 3,     // how many clients vote at the same time
  documents: Count = 20,  // how many documents each client votes on
  delay: MaxDelay = 10,   // the longest that a message takes, in milliseconds
  loss: Percent = 0,      // the percentage of messages that are lost
  seed: u32 = 1,          // the same seed repeats a run exactly
  runs: Count = 1,        // add up this many runs, with consecutive seeds
}

Options is cli.Cli

type BrokenRule { violation: Violation, seed: Int }

fn total_of_runs(options: Options) -> Stats {
  scenario = Scenario {
    clients: options.clients,
    documents: options.documents,
    max_delay: options.delay,
    loss: options.loss,
  }

  var total = Stats {}
  for index in 0..Int(options.runs) {
    seed = options.seed + index
    total.add(run(scenario, seed) catch violation { fail BrokenRule { violation, seed } })
  }

  total
}

fn main() -> u8 {
  options = cli.read<Options>("speculate") catch e { return cli.report(e) }
  columns = ([Column { title: "honest", stats: total_of_runs(options) }]) catch broken {
    return io.report(3, "speculate: with seed {broken.seed}, {broken.violation.message}")
  }

  Console.print(comparison(columns).trim_end())

  if columns.any(column => column.stats.completed() < column.stats.requests) {
    return io.report(
      1,
      "speculate: gave up after {timeouts_before_giving_up} timeouts with no completion",
    )
  }

  0
}
