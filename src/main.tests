import server/scenarios { CommandResult, run_command }
import ./command { cells, run_tool, traces }
import ./mode { Mode }

test "one request that doesn't complete, in any column, is enough to exit with 1" with scenarios {
  one_column = run_tool("--clients 1 --documents 3 --delay 1 --loss 88")
  expect cells(one_column, "requests completed") == ["3/3", "0/3", "3/3"]
  partway = run_tool("--clients 1 --documents 3 --delay 1 --loss 90 --seed 2 --primary two-faced")
  expect cells(partway, "requests completed") == ["1/3"]
  expect one_column.exit_code == 1 and partway.exit_code == 1
}

test "a broken rule is reported with the run that repeats it, and exits with 3" with scenarios {
  (mode, name) = each((Mode.speculate, "seed 7"), (Mode.confirm, "seed 7, confirm first"))
  broken = BrokenRule { violation: :rolled_back, primary: :two_faced, mode, seed: 7 }
  scenarios.run(() => report_broken(broken), autostart: false, () => {
    expect run_command("") == CommandResult {
      exit_code: 3,
      stderr: "speculate: two-faced, {name}: a completed request was rolled back\n",
    }
  })
}

test "by default, the three kinds of primary are compared" with scenarios {
  result = run_tool("")
  expect result.exit_code == 0
  expect cells(result, "first primary") == ["honest", "silent", "two-faced"]
  expect cells(result, "requests completed") == ["60/60", "60/60", "60/60"]
  expect cells(result, "leader replacements") == ["0", "1", "1"]
  expect cells(run_tool("--primary two-faced"), "first primary") == ["two-faced"]
}

// This is the only test with a whole table. The command's other tests find their rows by label.
test "with both modes, each kind of primary has two columns" with scenarios {
  result = run_tool("--mode both --delay 1 --clients 1 --documents 2")
  expect result == CommandResult {
    exit_code: 0,
    stdout: """
      first primary                   honest   honest     silent   silent  two-faced  two-faced
      mode                         speculate  confirm  speculate  confirm  speculate    confirm
      requests completed                 2/2      2/2        2/2      2/2        2/2        2/2
        fast, on four replies              2        -          0        -          0          -
        on a certificate                   0        -          2        -          2          -
      requests retried                     0        0          1        1          0          0
      leader replacements                  0        0          1        1          0          0
      executions undone                  0/8      0/8        0/6      0/6        0/4        0/4
      mean wait, fast (ms)               3.0        -          -        -          -          -
      mean wait, certificate (ms)          -        -       14.0        -        6.0          -
      mean wait (ms)                     3.0      5.0       14.0     17.0        6.0        5.0
      median wait (ms)                     3        5          6        5          6          5
      99th percentile wait (ms)            3        5         22       29          6          5
      longest wait (ms)                    3        5         22       29          6          5
      messages per completion            8.0     32.0       39.0     50.0       13.0       22.0

      """,
  }
}

test "each column of both modes is what that mode gives alone" with scenarios {
  options = "--primary two-faced --documents 3 --loss 10 --runs 2 --trace"
  alone = [run_tool(options), run_tool("{options} --mode confirm")]
  both = run_tool("{options} --mode both")
  expect traces(both) == alone.flat_map(traces)
  expect cells(both, "messages per completion")
    == alone.flat_map(result => cells(result, "messages per completion"))
}
