// The command's options, their limits, and the runs that they ask for.
import cli
import ./column { Series }
import ./fault { Behavior }
import ./mode { Mode }
import ./network { MaxDelay, Percent }
import ./simulation { Count, Scenario, Seed }

type ModeChoice = speculate | confirm | both

fn ModeChoice.modes(self) -> List<Mode> {
  match self {
    :speculate => [:speculate]
    :confirm => [:confirm]
    :both => [:speculate, :confirm]
  }
}

const max_clients = 1000
const max_requests = 20_000

// This is wider than a Count, so that a number past 32 bits is refused by the limit that it breaks.
type Wanted = Int where it >= 1, "must be at least 1"

// Simulates four replicas that answer first and confirm later, and reports what that costs.
pub data Options {
  mode: ModeChoice = :speculate,  // whether replicas execute at once or confirm first
  primary: Behavior?,  // simulate only this kind of first primary, and not all three
  fault_after: u32 = 0,  // how many requests the primary accepts before it goes bad
  clients: Wanted = 3,  // how many clients vote at the same time, up to 1000
  documents: Wanted = 20,  // how many documents each client votes on, up to 20000 requests in a run
  delay: MaxDelay = 10,  // the longest that a message takes, in milliseconds
  loss: Percent = 0,  // the percentage of messages that are lost
  seed: Seed = 1,  // the same seed repeats a run exactly
  runs: Count = 1,  // add up this many runs, with consecutive seeds
  trace: Bool,  // print what happens as it happens
}
  where clients <= max_clients, "a run can have at most 1000 clients",
    documents <= max_requests / clients,
    "a run can have at most 20000 requests (clients times documents)"

pub Options is cli.Cli { mode as "--mode", primary as "--primary" }

spec fn is_within_limits(scenario: Scenario) -> Bool {
  scenario.clients <= max_clients and scenario.clients * scenario.documents <= max_requests
}

// Returns the runs to make for each column, in the table's order.
pub fn Options.all_series(self) -> List<Series> {
  claim every series in result { is_within_limits(series.scenario) }

  primaries = Behavior.all.filter(primary => @primary is none or @primary == primary)
  primaries.flat_map(primary => @mode.modes().map(mode => @series(primary, mode)))
}

fn Options.series(self, primary: Behavior, mode: Mode) -> Series {
  claim is_within_limits(result.scenario)

  scenario = Scenario {
    mode,
    clients: u32(@clients),
    documents: u32(@documents),
    max_delay: @delay,
    loss: @loss,
    primary,
    fault_after: @fault_after,
  }

  Series { scenario, first_seed: @seed, runs: @runs, is_traced: @trace }
}
