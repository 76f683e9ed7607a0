// The command. It prints the table and its warnings, and chooses the exit code.
import cli
import io
import ./column { BrokenRule }
import ./options { Options }
import ./report { comparison, warnings }
import ./rounding { column_within_memory }
import ./simulation { run }

fn report_broken(broken: BrokenRule) -> u8 {
  BrokenRule { violation, primary, mode, seed } = broken
  io.report(3, "speculate: {primary.title}, seed {seed}{mode.suffix}: {violation.message}")
}

// No run starts unless it's within the limits, which are what its memory was measured for.
claim before run(scenario, _, _) {
  scenario.clients <= 1000 and scenario.clients * scenario.documents <= 20_000
}

fn main() -> u8 {
  // If a run breaks a rule, the exit code is 3 with no table or warning. Nothing else exits with 3.
  claim (result == 3) == run failed _
  claim if run failed _ { comparison never called and warnings never called }

  options = cli.read<Options>("speculate") catch e { return cli.report(e) }
  columns = options.all_series().map(series => column_within_memory(series)) catch broken {
    return report_broken(broken)
  }

  Console.print(comparison(columns).trim_end())
  for warning in warnings(columns) { Log.line("speculate: {warning}") }

  if columns.any(column => column.stats.is_given_up()) { 1 } else { 0 }
}
