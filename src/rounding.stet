// Keeps a column of very many runs within its memory, by going through its runs twice.
//
// A percentile needs a count of each different wait. With millions of requests and a long delay,
// nearly every wait is different, and the counts outgrow the limit. So the first pass rounds the
// waits down to steps, which shows the step that each percentile lies in. The second repeats the
// same seeds, and leaves the waits in just those steps as they are. The table is then exact.
import ./column { Column, Series }
import ./network { Milliseconds }
import ./stats { Waits, median, tail }

// A count of each different wait fits in memory unless both the requests and the delay pass these.
const max_counted_requests = 5_000_000
const max_steps_in_delay = 100_000

pub fn column_within_memory(series: Series) -> Column {
  step = needed_step(series) else return Column.of(series, _ => {})
  column_in_two_passes(series, step)
}

// Returns none if the waits need no rounding.
fn needed_step(series: Series) -> Step? {
  scenario = series.scenario
  requests = i128(scenario.clients) * scenario.documents * series.runs
  if requests <= max_counted_requests or scenario.max_delay <= max_steps_in_delay { return none }
  Int(scenario.max_delay).ceil_div(max_steps_in_delay)
}

fn column_in_two_passes(series: Series, step: Step) -> Column {
  rough = rounded_column(series, Rounding { step })
  if rough.stats.is_given_up() { return rough }  // It shows no waits.

  exact = [median, tail].filter_map(percent => rough.stats.all_waits().percentile(percent))
  rounded_column(Series { ..series, is_traced: false }, Rounding { step, exact })
}

fn rounded_column(series: Series, rounding: Rounding) -> Column {
  Column.of(series, (edit stats) => {
    rounding.round_counts(edit stats.fast)
    rounding.round_counts(edit stats.certified)
    rounding.round_counts(edit stats.confirmed)
  })
}

type Step = Int where it >= 1

// Waits are rounded down to a multiple of `step`, except where that multiple is in `exact`.
data Rounding { step: Step, exact: List<Milliseconds> = [] }

fn Rounding.apply(self, wait: Milliseconds) -> Milliseconds {
  rounded = wait - wait % @step
  if @exact.has(rounded) { wait } else { rounded }
}

// Rounding keeps waits in order, so a percentile of rounded waits is the true one, rounded.
pub proof fn rounding_keeps_order(rounding: Rounding, a: Milliseconds, b: Milliseconds) {
  require a <= b

  claim rounding.apply(a) <= rounding.apply(b)
}

// The total and the longest wait stay exact, so only the percentiles change.
fn Rounding.round_counts(self, edit waits: Waits) {
  for wait, count in replace(edit waits.counts, Map()) {
    waits.counts.get_or_insert(@apply(wait), 0) += count
  }
}
