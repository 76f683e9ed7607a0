// The command. It reads the options, runs the simulation and prints what it cost.
import cli
import io
import ./audit { Violation }
import ./column { Column }
import ./fault { Behavior }
import ./mode { Mode }
import ./network { MaxDelay, Percent }
import ./report { comparison, warnings }
import ./simulation { Count, Scenario, Seed, run }
import ./stats { Rounding, Step }

type ModeChoice = speculate | confirm | both

fn ModeChoice.modes(self) -> List<Mode> {
  match self {
    :speculate => [:speculate]
    :confirm => [:confirm]
    :both => [:speculate, :confirm]
  }
}

const max_clients = 1000
const max_requests = 20_000

// This is wider than a Count, so that a number past 32 bits is refused by the limit that it breaks.
type Wanted = Int where it >= 1, "must be at least 1"

// Simulates four replicas that answer first and confirm later, and reports what that costs.
data Options {
  mode: ModeChoice = :speculate,  // whether replicas execute at once or confirm first
  primary: Behavior?,  // simulate only this kind of first primary, and not all three
  fault_after: u32 = 0,  // how many requests the primary accepts before it goes bad
  clients: Wanted = 3,  // how many clients vote at the same time, up to 1000
  documents: Wanted = 20,  // how many documents each client votes on, up to 20000 requests in a run
  delay: MaxDelay = 10,  // the longest that a message takes, in milliseconds
  loss: Percent = 0,  // the percentage of messages that are lost
  seed: Seed = 1,  // the same seed repeats a run exactly
  runs: Count = 1,  // add up this many runs, with consecutive seeds
  trace: Bool,  // print what happens as it happens
}
  where clients <= max_clients, "a run can have at most 1000 clients",
    documents <= max_requests / clients,
    "a run can have at most 20000 requests (clients times documents)"

Options is cli.Cli { mode as "--mode", primary as "--primary" }

type BrokenRule { violation: Violation, primary: Behavior, mode: Mode, seed: Seed }

fn BrokenRule.report(self) -> u8 {
  io.report(3, "speculate: {@primary.title}, seed {@seed}{@mode.suffix}: {@violation.message}")
}

// No run starts unless it's within the limits, which are what its memory was measured for.
claim before run(scenario, _, _) {
  scenario.clients <= 1000 and scenario.clients * scenario.documents <= 20_000
}

// A count of each different wait fits in memory unless both the requests and the delay pass these.
const max_counted_requests = 5_000_000
const max_steps_in_delay = 100_000

fn Options.wait_step(self) -> Step {
  if @clients * @documents * @runs <= max_counted_requests { return 1 }
  Int(@delay).ceil_div(max_steps_in_delay)
}

// Counts the waits in steps, which shows which step each percentile lies in. If a step is over 1
// ms, it then repeats the runs, to count those steps' waits exactly.
fn exact_column(options: Options, primary: Behavior, mode: Mode, step: Step) -> Column {
  rough = total_of_runs(options, primary, mode, Rounding { step })
  if step == 1 or rough.stats.is_given_up() { return rough }

  rounding = Rounding { step, exact: rough.stats.percentiles() }
  total_of_runs(Options { ..options, trace: false }, primary, mode, rounding)
}

fn total_of_runs(options: Options, primary: Behavior, mode: Mode, rounding: Rounding) -> Column {
  // A broken rule is reported with the seed that repeats it.
  claim if fails broken { run(seed: broken.seed) failed _ }
  claim if succeeds { run never failed }

  scenario = Scenario {
    mode,
    clients: u32(options.clients),
    documents: u32(options.documents),
    max_delay: options.delay,
    loss: options.loss,
    primary,
    fault_after: options.fault_after,
  }

  var total = Column { primary, mode }
  for index in 0..options.runs {
    seed = options.seed +% u32(index)
    if options.trace {
      Console.print("{primary.title} primary, seed {seed}{mode.suffix}")
    }

    var finished = run(scenario, seed, (now, news) => {
      if options.trace {
        Console.print("{"{now}".pad_start(6)} ms  {news.describe()}")
      }
    }) catch violation {
      fail BrokenRule { violation, primary, mode, seed }
    }

    if options.trace { Console.print("") }
    finished.stats.round_waits(rounding)
    total.add_run(seed, finished)
  }

  total
}

fn main() -> u8 {
  // If a run breaks a rule, the exit code is 3 with no table or warning. Nothing else exits with 3.
  claim (result == 3) == run failed _
  claim if run failed _ { comparison never called and warnings never called }

  options = cli.read<Options>("speculate") catch e { return cli.report(e) }
  primaries = Behavior.all.filter(primary => options.primary is none or options.primary == primary)
  kinds = primaries.flat_map(primary => options.mode.modes().map(mode => (primary, mode)))
  step = options.wait_step()
  columns = kinds.map(
    ((primary, mode)) => exact_column(options, primary, mode, step)
  ) catch broken {
    return broken.report()
  }

  Console.print(comparison(columns).trim_end())
  for warning in warnings(columns) { Log.line("speculate: {warning}") }

  if columns.any(column => column.stats.is_given_up()) { 1 } else { 0 }
}
