// The command. It reads the options, runs the simulation and prints what it cost.
import cli
import io
import ./column { BrokenRule, Series }
import ./fault { Behavior }
import ./mode { Mode }
import ./network { MaxDelay, Percent }
import ./report { comparison, warnings }
import ./rounding { column_within_memory }
import ./simulation { Count, Scenario, Seed, run }

type ModeChoice = speculate | confirm | both

fn ModeChoice.modes(self) -> List<Mode> {
  match self {
    :speculate => [:speculate]
    :confirm => [:confirm]
    :both => [:speculate, :confirm]
  }
}

const max_clients = 1000
const max_requests = 20_000

// This is wider than a Count, so that a number past 32 bits is refused by the limit that it breaks.
type Wanted = Int where it >= 1, "must be at least 1"

// Simulates four replicas that answer first and confirm later, and reports what that costs.
data Options {
  mode: ModeChoice = :speculate,  // whether replicas execute at once or confirm first
  primary: Behavior?,  // simulate only this kind of first primary, and not all three
  fault_after: u32 = 0,  // how many requests the primary accepts before it goes bad
  clients: Wanted = 3,  // how many clients vote at the same time, up to 1000
  documents: Wanted = 20,  // how many documents each client votes on, up to 20000 requests in a run
  delay: MaxDelay = 10,  // the longest that a message takes, in milliseconds
  loss: Percent = 0,  // the percentage of messages that are lost
  seed: Seed = 1,  // the same seed repeats a run exactly
  runs: Count = 1,  // add up this many runs, with consecutive seeds
  trace: Bool,  // print what happens as it happens
}
  where clients <= max_clients, "a run can have at most 1000 clients",
    documents <= max_requests / clients,
    "a run can have at most 20000 requests (clients times documents)"

Options is cli.Cli { mode as "--mode", primary as "--primary" }

// Returns the runs to make for each column, in the table's order.
fn Options.all_series(self) -> List<Series> {
  primaries = Behavior.all.filter(primary => @primary is none or @primary == primary)
  primaries.flat_map(primary => @mode.modes().map(mode => @series(primary, mode)))
}

fn Options.series(self, primary: Behavior, mode: Mode) -> Series {
  scenario = Scenario {
    mode,
    clients: u32(@clients),
    documents: u32(@documents),
    max_delay: @delay,
    loss: @loss,
    primary,
    fault_after: @fault_after,
  }

  Series { scenario, first_seed: @seed, runs: @runs, is_traced: @trace }
}

fn report_broken(broken: BrokenRule) -> u8 {
  BrokenRule { violation, primary, mode, seed } = broken
  io.report(3, "speculate: {primary.title}, seed {seed}{mode.suffix}: {violation.message}")
}

// No run starts unless it's within the limits, which are what its memory was measured for.
claim before run(scenario, _, _) {
  scenario.clients <= 1000 and scenario.clients * scenario.documents <= 20_000
}

fn main() -> u8 {
  // If a run breaks a rule, the exit code is 3 with no table or warning. Nothing else exits with 3.
  claim (result == 3) == run failed _
  claim if run failed _ { comparison never called and warnings never called }

  options = cli.read<Options>("speculate") catch e { return cli.report(e) }
  columns = options.all_series().map(series => column_within_memory(series)) catch broken {
    return report_broken(broken)
  }

  Console.print(comparison(columns).trim_end())
  for warning in warnings(columns) { Log.line("speculate: {warning}") }

  if columns.any(column => column.stats.is_given_up()) { 1 } else { 0 }
}
