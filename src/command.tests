// Runs the real main on a simulated machine, and reads what it printed.
import server/scenarios { CommandResult, run_command }
import ./main

pub fn run_tool(options: Str) -> CommandResult {
  var result = CommandResult {}
  scenarios.run(main.main, autostart: false, () => { result = run_command(options) })
  expect traces(result).is_empty() or options.contains("--trace")
  result
}

// Runs a command that has to exit with 0, and warn of nothing.
pub fn run_cleanly(options: Str) -> CommandResult {
  result = run_tool(options)
  expect result.exit_code == 0 and result.stderr == ""
  result
}

// Returns each run's trace, without the table that follows them.
pub fn traces(result: CommandResult) -> List<Text> {
  result.stdout.split_text("\n\n").filter(part => part.contains(", seed ")).map(part => "{part}")
}

data Row { indent: Size, label: Text, cells: List<Text> }

// Reads the table, which has to be lined up, and to be all that follows the traces.
fn rows(result: CommandResult) -> List<Row> {
  traced = traces(result).map(trace => "{trace}\n\n").join("")
  printed = result.stdout.trim_prefix(traced)
  found = printed.lines().map(line => {
    (label, rest) = line.trim().cut_text("  ")
    cells = (rest else "").words().map(word => "{word}")
    Row { indent: line.size - line.trim_start().size, label, cells }
  })

  expect printed == lined_up(found)
  found
}

// Labels go to the left and cells to the right, with two spaces between columns.
fn lined_up(rows: [Row]) -> Text {
  var text = ""
  label_width = rows.map(row => row.indent + row.label.size).max() else 0
  for row in rows {
    text.add((" ".repeat(row.indent) + row.label).pad_end(label_width))
    for at, cell in row.cells {
      width = rows.map(other => other.cells.get(at)?.size else 0).max() else 0
      text.add(cell.pad_start(2 + width))
    }

    text.add("\n")
  }

  text
}

// Returns the cells of the table's row that has this label.
pub fn cells(result: CommandResult, label: Str) -> List<Text> {
  rows(result).filter(row => row.label == label).flat_map(row => row.cells)
}

// Each column's name, as standard error gives it.
pub fn column_names(result: CommandResult) -> List<Text> {
  primaries = cells(result, "first primary")
  modes = cells(result, "mode")
  List.filled_by(modes.size, at => "{primaries[at]}, {modes[at]}")
}

// The rows that a summary has, with its name for each and the line that it's on.
table Figure     | line: Size | short: Str     | label: Str {
  completed      | 0          | "completed"    | "requests completed"
  fast           | 0          | "fast"         | "fast, on four replies"
  certified      | 0          | "certified"    | "on a certificate"
  retried        | 1          | "retried"      | "requests retried"
  replacements   | 1          | "replacements" | "leader replacements"
  undone         | 1          | "undone"       | "executions undone"
  messages       | 1          | "messages"     | "messages per completion"
  fast_wait      | 2          | "fast"         | "mean wait, fast (ms)"
  certified_wait | 2          | "certified"    | "mean wait, certificate (ms)"
  mean_wait      | 2          | "mean"         | "mean wait (ms)"
  median_wait    | 2          | "median"       | "median wait (ms)"
  tail_wait      | 2          | "99th"         | "99th percentile wait (ms)"
  longest_wait   | 2          | "longest"      | "longest wait (ms)"
}

// Gives each column's figures in three lines, and leaves out just those that show "-". It finds
// them by label, so a new row in the table changes no summary.
pub fn summary(result: CommandResult) -> Text {
  var lines = List<Text>()
  for at, name in column_names(result) {
    for line, heading in ["{name}: ", "  ", "  waits: "] {
      shown = Figure.all.filter(figure => figure.line == line).filter_map(figure => {
        cell = cells(result, figure.label)[at]
        if cell == "-" { none } else { "{figure.short} {cell}" }
      })

      lines.push(heading + if shown.is_empty() { "none" } else { shown.join(", ") })
    }
  }

  lines.join("\n")
}

pub fn number(word: Str) -> Int { word.to_int() else panic("the output has a number here") }
