// Lays out what runs cost as a table, and warns of what it leaves out.
import unicode
import ./fault { Behavior }
import ./mode { Mode }
import ./network { Milliseconds, Percent }
import ./simulation { Seed, timeouts_before_giving_up }
import ./stats { Stats }

const median: Percent = 50
const tail: Percent = 99

// The runs of one kind of primary in one mode, added up.
pub data Column {
  primary: Behavior,
  mode: Mode,
  stats: Stats = Stats {},
  runs: Size = 0,
  given_up: Size = 0,
  first_given_up: Seed? = none,
}

pub fn Column.add_run(edit self, seed: Seed, stats: Stats) {
  @stats.add(stats)
  @runs += 1
  if stats.is_given_up() {
    @given_up += 1
    if @first_given_up is none { @first_given_up = seed }
  }
}

// Returns the percentiles that the table shows.
pub fn Column.percentiles(self) -> List<Milliseconds> {
  [median, tail].filter_map(percent => @stats.all_waits().percentile(percent))
}

fn Column.name(self) -> LogLine { "{@primary.title}, {@mode.name}" }

// Returns what the table alone would hide.
pub fn warnings(columns: [Column]) -> List<LogLine> {
  var lines = List<LogLine>()
  if columns.any(column => column.stats.is_given_up()) {
    lines.push("gave up after {timeouts_before_giving_up} timeouts with no completion")
  }

  for column in columns {
    seed = column.first_given_up else continue
    share: LogLine = "{column.given_up} of {column.runs} runs"
    lines.push("{column.name()}: {share} given up, the first with seed {seed}")
  }

  for column in columns {
    faultless = column.runs - column.stats.went_bad
    if column.primary == :honest or faultless == 0 { continue }
    lines.push("{column.name()}: the primary never went bad in {faultless} of {column.runs} runs")
  }

  lines
}

table Row        | label: Str                    | is_wait: Bool {
  mode           | "mode"                        | false
  completed      | "requests completed"          | false
  fast           | "  fast, on four replies"     | false
  certified      | "  on a certificate"          | false
  retried        | "requests retried"            | false
  replacements   | "leader replacements"         | false
  undone         | "executions undone"           | false
  fast_wait      | "mean wait, fast (ms)"        | true
  certified_wait | "mean wait, certificate (ms)" | true
  mean_wait      | "mean wait (ms)"              | true
  median_wait    | "median wait (ms)"            | true
  tail_wait      | "99th percentile wait (ms)"   | true
  longest_wait   | "longest wait (ms)"           | true
  messages       | "messages per completion"     | false
}

fn Row.cell(self, mode: Mode, stats: Stats) -> Text {
  // Waits that leave out a request would flatter the column, so no row shows those.
  claim if @label.contains("wait") and stats.completed() < stats.requests { result == "-" }

  if @is_wait and stats.is_given_up() { return "-" }
  if mode == :confirm and self is :fast | :certified | :fast_wait | :certified_wait { return "-" }

  match self {
    :mode => mode.name
    :completed => "{stats.completed()}/{stats.requests}"
    :fast => "{stats.fast.count}"
    :certified => "{stats.certified.count}"
    :retried => "{stats.retried}"
    :replacements => "{stats.leader_replacements}"
    :undone => "{stats.undone}/{stats.executed}"
    :fast_wait => mean(stats.fast.total, stats.fast.count)
    :certified_wait => mean(stats.certified.total, stats.certified.count)
    :mean_wait => mean(stats.all_waits().total, stats.completed())
    :median_wait => percentile(stats, median)
    :tail_wait => percentile(stats, tail)
    :longest_wait => if stats.completed() == 0 { "-" } else { "{stats.all_waits().longest}" }
    :messages => mean(stats.messages, stats.completed())
  }
}

fn mean(total: i128, count: Size) -> Text {
  if count == 0 { "-" } else { (F64(total) / F64(count)).to_fixed(1) }
}

fn percentile(stats: Stats, percent: Percent) -> Text {
  if stats.all_waits().percentile(percent) is some(wait) { "{wait}" } else { "-" }
}

pub fn comparison(columns: [Column]) -> Text {
  var rows = List<List<Text>>(), alignments: List<unicode.Align> = [:left]
  rows.push(["first primary"] + columns.map(column => "{column.primary.title}"))
  for row in Row.all {
    rows.push(["{row.label}"] + columns.map(column => row.cell(column.mode, column.stats)))
  }

  alignments.grow_by(columns.size, :right)
  unicode.format_table(rows, alignments)
}
