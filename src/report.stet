// Lays out what runs cost as a table, and warns of what it leaves out.
import unicode
import ./column { Column }
import ./mode { Mode }
import ./network { Percent }
import ./simulation { timeouts_before_giving_up }
import ./stats { Stats, median, tail }

// Returns what the table alone would hide.
pub fn warnings(columns: [Column]) -> List<LogLine> {
  var lines = List<LogLine>()
  if columns.any(column => column.stats.is_given_up()) {
    lines.push("gave up after {timeouts_before_giving_up} timeouts with no completion")
  }

  for column in columns {
    seed = column.first_given_up else continue
    share: LogLine = "{column.given_up} of {column.runs} runs"
    lines.push("{column.name()}: {share} given up, the first with seed {seed}")
  }

  for column in columns {
    faultless = column.runs - column.went_bad
    if column.primary == :honest or faultless == 0 { continue }
    lines.push("{column.name()}: the primary never went bad in {faultless} of {column.runs} runs")
  }

  lines
}

table Row        | label: Str                    | is_wait: Bool | is_speculate_only: Bool {
  mode           | "mode"                        | false         | false
  completed      | "requests completed"          | false         | false
  fast           | "  fast, on four replies"     | false         | true
  certified      | "  on a certificate"          | false         | true
  retried        | "requests retried"            | false         | false
  replacements   | "leader replacements"         | false         | false
  undone         | "executions undone"           | false         | false
  fast_wait      | "mean wait, fast (ms)"        | true          | true
  certified_wait | "mean wait, certificate (ms)" | true          | true
  mean_wait      | "mean wait (ms)"              | true          | false
  median_wait    | "median wait (ms)"            | true          | false
  tail_wait      | "99th percentile wait (ms)"   | true          | false
  longest_wait   | "longest wait (ms)"           | true          | false
  messages       | "messages per completion"     | false         | false
}

fn Row.cell(self, mode: Mode, stats: Stats) -> Text {
  // Waits that leave out a request would flatter the column, so no row shows those.
  claim if @label.contains("wait") and stats.completed() < stats.requests { result == "-" }

  if @is_wait and stats.is_given_up() { return "-" }
  if @is_speculate_only and mode != :speculate { return "-" }

  match self {
    :mode => mode.name
    :completed => "{stats.completed()}/{stats.requests}"
    :fast => "{stats.fast.count}"
    :certified => "{stats.certified.count}"
    :retried => "{stats.retried}"
    :replacements => "{stats.leader_replacements}"
    :undone => "{stats.undone}/{stats.executed}"
    :fast_wait => mean(stats.fast.total, stats.fast.count)
    :certified_wait => mean(stats.certified.total, stats.certified.count)
    :mean_wait => mean(stats.all_waits().total, stats.completed())
    :median_wait => percentile(stats, median)
    :tail_wait => percentile(stats, tail)
    :longest_wait => if stats.completed() == 0 { "-" } else { "{stats.all_waits().longest}" }
    :messages => mean(stats.messages, stats.completed())
  }
}

fn mean(total: i128, count: Size) -> Text {
  if count == 0 { "-" } else { (F64(total) / F64(count)).to_fixed(1) }
}

fn percentile(stats: Stats, percent: Percent) -> Text {
  if stats.all_waits().percentile(percent) is some(wait) { "{wait}" } else { "-" }
}

pub fn comparison(columns: [Column]) -> Text {
  var rows = List<List<Text>>(), alignments: List<unicode.Align> = [:left]
  rows.push(["first primary"] + columns.map(column => "{column.primary.title}"))
  for row in Row.all {
    rows.push(["{row.label}"] + columns.map(column => row.cell(column.mode, column.stats)))
  }

  alignments.grow_by(columns.size, :right)
  unicode.format_table(rows, alignments)
}
