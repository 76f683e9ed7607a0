// Lays out what runs cost as a table.
import unicode
import ./mode { Mode }
import ./network { Percent }
import ./stats { Stats }

pub data Column { title: Text, mode: Mode, stats: Stats }

table Row        | label: Str {
  mode           | "mode"
  completed      | "requests completed"
  fast           | "  fast, on four replies"
  certified      | "  on a certificate"
  retried        | "requests retried"
  replacements   | "leader replacements"
  undone         | "executions undone"
  fast_wait      | "mean wait, fast (ms)"
  certified_wait | "mean wait, certificate (ms)"
  mean_wait      | "mean wait (ms)"
  median_wait    | "median wait (ms)"
  tail_wait      | "99th percentile wait (ms)"
  longest_wait   | "longest wait (ms)"
  messages       | "messages per completion"
}

fn Row.cell(self, mode: Mode, stats: Stats) -> Text {
  // Waits that leave out a request would flatter the column, so no row shows those.
  claim if @label.contains("wait") and stats.completed() < stats.requests { result == "-" }

  if mode == :confirm and self is :fast | :certified | :fast_wait | :certified_wait { return "-" }

  match self {
    :mode => mode.name
    :completed => "{stats.completed()}/{stats.requests}"
    :fast => "{stats.fast.count}"
    :certified => "{stats.certified.count}"
    :retried => "{stats.retried}"
    :replacements => "{stats.leader_replacements}"
    :undone => "{stats.undone}/{stats.executed}"
    :fast_wait => mean(stats.fast.total, stats.fast.count)
    :certified_wait => mean(stats.certified.total, stats.certified.count)
    :mean_wait => mean(stats.all_waits().total, stats.completed())
    :median_wait => percentile(stats, 50)
    :tail_wait => percentile(stats, 99)
    :longest_wait => if stats.completed() == 0 { "-" } else { "{stats.all_waits().longest}" }
    :messages => mean(stats.messages, stats.completed())
  }
}

fn mean(total: i128, count: Size) -> Text {
  if count == 0 { "-" } else { (F64(total) / F64(count)).to_fixed(1) }
}

fn percentile(stats: Stats, percent: Percent) -> Text {
  if stats.all_waits().percentile(percent) is some(wait) { "{wait}" } else { "-" }
}

pub fn comparison(columns: [Column]) -> Text {
  var rows = List<List<Text>>(), alignments: List<unicode.Align> = [:left]
  rows.push(["first primary"] + columns.map(column => column.title))
  for row in Row.all {
    rows.push(["{row.label}"] + columns.map(column => row.cell(column.mode, column.stats)))
  }

  alignments.grow_by(columns.size, :right)
  unicode.format_table(rows, alignments)
}
