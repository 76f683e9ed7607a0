// Checks the table against its trace. This shares no code with the program's own counting.
import server/scenarios
import ./command { cells, number, run_tool, traces }

// The table's figures, counted again from the lines of a trace and nothing else.
data Recount {
  fast_waits: List<Int> = [],
  certified_waits: List<Int> = [],
  confirmed_waits: List<Int> = [],
  retried: Int = 0,
  replacements: Int = 0,
  undone: Int = 0,
}

fn Recount.add_run(edit self, trace: Str) {
  // A client sends its first request at 0 ms, and each other one as the one before completes.
  var sent_at = Map<Int, Int>(), retrying = Set<Int>(), views = Set<Int>()
  for line in trace.lines() {
    match line.words().list() {
      [_, "ms", "client", client, "retries"] => retrying.add(number(client))
      [now, "ms", "client", client, "completes", path, ..] => {
        wait = number(now) - (sent_at.put(number(client), number(now)) else 0)
        match path {
          "fast" => @fast_waits.push(wait)
          "confirmed" => @confirmed_waits.push(wait)
          else => @certified_waits.push(wait)
        }

        if retrying.swap_remove(number(client)) { @retried += 1 }
      }
      [_, "ms", "replica", _, "enters", "view", view, ..] => views.add(number(view))
      else => {}
    }

    if line.words().list() is [.., "undoes", count, _] { @undone += number(count) }
  }

  @replacements += views.size
}

fn mean_of(waits: [Int]) -> Text {
  if waits.is_empty() { "-" } else { (F64(waits.sum()) / F64(waits.size)).to_fixed(1) }
}

test "the table agrees with a recount of the trace" (seed: u32) with scenarios {
  set_time_limit(120s)
  (mode, primary) = (each("speculate", "confirm"), each("honest", "silent", "two-faced"))
  options = "--mode {mode} --primary {primary} --loss 15 --fault-after 2 --documents 4"
  result = run_tool("{options} --seed {seed} --runs 3 --trace")
  var recount = Recount {}
  for trace in traces(result) { recount.add_run(trace) }

  (fast, certified) = (recount.fast_waits, recount.certified_waits)
  waits = (if mode == "confirm" { recount.confirmed_waits } else { fast + certified }).sorted()
  expect cells(result, "requests completed") == ["36/36"] and waits.size == 36
  expect cells(result, "requests retried") == ["{recount.retried}"]
  expect cells(result, "leader replacements") == ["{recount.replacements}"]
  expect cells(result, "executions undone")[0].cut('/').0 == "{recount.undone}"
  expect cells(result, "mean wait, fast (ms)") == [mean_of(fast)]
  expect cells(result, "mean wait, certificate (ms)") == [mean_of(certified)]
  expect cells(result, "mean wait (ms)") == [mean_of(waits)]

  // With 36 waits, the median is the 18th, and the 99th percentile is the last.
  expect cells(result, "median wait (ms)") == ["{waits[17]}"]
  expect cells(result, "99th percentile wait (ms)") == ["{waits[35]}"]
  expect cells(result, "longest wait (ms)") == ["{waits[35]}"]

  if mode == "confirm" {
    expect recount.undone == 0
  } else {
    expect cells(result, "fast, on four replies") == ["{fast.size}"]
    expect cells(result, "on a certificate") == ["{certified.size}"]
  }
}
