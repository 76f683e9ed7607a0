// These tests run the real main on a simulated machine.
import server/scenarios { CommandResult, run_command }
import ./command { cells, column_names, number, run_cleanly, run_tool, summary, traces }

test "one request that doesn't complete, in any column, is enough to exit with 1" with scenarios {
  one_column = run_tool("--clients 1 --documents 3 --delay 1 --loss 88")
  expect cells(one_column, "requests completed") == ["3/3", "0/3", "3/3"]
  partway = run_tool("--clients 1 --documents 3 --delay 1 --loss 90 --seed 2 --primary two-faced")
  expect cells(partway, "requests completed") == ["1/3"]
  expect one_column.exit_code == 1 and partway.exit_code == 1
}

test "a broken rule is reported with the run that repeats it, and exits with 3" with scenarios {
  (mode, name) = each((Mode.speculate, "seed 7"), (Mode.confirm, "seed 7, confirm first"))
  broken = BrokenRule { violation: :rolled_back, primary: :two_faced, mode, seed: 7 }
  scenarios.run(() => report_broken(broken), autostart: false, () => {
    expect run_command("") == CommandResult {
      exit_code: 3,
      stderr: "speculate: two-faced, {name}: a completed request was rolled back\n",
    }
  })
}

test "a number out of range is refused, and its option is named" with scenarios {
  for option in ["--clients 0", "--documents 0", "--delay 0", "--loss 101", "--runs 0"] {
    result = run_tool(option)
    expect result.exit_code == 2 and result.stdout == ""
    expect result.stderr.contains(option.cut(' ').0)
  }
}

test "by default, the three kinds of primary are compared" with scenarios {
  result = run_tool("")
  expect result.exit_code == 0
  expect cells(result, "first primary") == ["honest", "silent", "two-faced"]
  expect cells(result, "requests completed") == ["60/60", "60/60", "60/60"]
  expect cells(result, "leader replacements") == ["0", "1", "1"]
  expect cells(run_tool("--primary two-faced"), "first primary") == ["two-faced"]
}

test "with both modes, each kind of primary has two columns" with scenarios {
  result = run_tool("--mode both --delay 1 --clients 1 --documents 2")
  expect result == CommandResult {
    exit_code: 0,
    stdout: """
      first primary                   honest   honest     silent   silent  two-faced  two-faced
      mode                         speculate  confirm  speculate  confirm  speculate    confirm
      requests completed                 2/2      2/2        2/2      2/2        2/2        2/2
        fast, on four replies              2        -          0        -          0          -
        on a certificate                   0        -          2        -          2          -
      requests retried                     0        0          1        1          0          0
      leader replacements                  0        0          1        1          0          0
      executions undone                  0/8      0/8        0/6      0/6        0/4        0/4
      mean wait, fast (ms)               3.0        -          -        -          -          -
      mean wait, certificate (ms)          -        -       14.0        -        6.0          -
      mean wait (ms)                     3.0      5.0       14.0     17.0        6.0        5.0
      median wait (ms)                     3        5          6        5          6          5
      99th percentile wait (ms)            3        5         22       29          6          5
      longest wait (ms)                    3        5         22       29          6          5
      messages per completion            8.0     32.0       39.0     50.0       13.0       22.0

      """,
  }
}

test "an unknown mode is refused" with scenarios {
  expect run_tool("--mode later") == CommandResult {
    exit_code: 2,
    stderr: "speculate: --mode has to be one of speculate, confirm, both (see --help)\n",
  }
}

test "each column of both modes is what that mode gives alone" with scenarios {
  options = "--primary two-faced --documents 3 --loss 10 --runs 2 --trace"
  alone = [run_tool(options), run_tool("{options} --mode confirm")]
  both = run_tool("{options} --mode both")
  expect traces(both) == alone.flat_map(traces)
  expect cells(both, "messages per completion")
    == alone.flat_map(result => cells(result, "messages per completion"))
}

test "a run that's too large is refused before it starts, and the limit is named" with scenarios {
  (options, limit, other_limit) = each(
    ("--clients 1001 --documents 1", "1000", "20000"),
    ("--clients 3 --documents 6667 --trace", "20000", "1000"),
    ("--clients 4294967295 --documents 4294967295", "1000", "20000"),
    ("--documents 20001 --clients 1001", "1000", "20000"),
    ("--clients 1 --documents 20001", "20000", "1000"),
    ("--clients 1000 --documents 21", "20000", "1000"),
    ("--clients 2 --documents 2147483648", "20000", "1000"),
    ("--clients 9223372036854775807", "1000", "20000"),
    ("--documents 9223372036854775807", "20000", "1000"),
  )
  result = run_tool(options)
  expect result.exit_code == 2 and result.stdout == ""
  expect result.stderr.contains(limit) and not result.stderr.contains(other_limit)
}

test "each number of clients may have as many documents as make 20,000 requests, and no more" {
  for clients in 1..=1000 {
    most = 20_000 / clients
    expect cli.parse<Options>("", [
      "--clients={clients}",
      "--documents={most}",
      "--runs=9",
    ]) succeeds
    expect cli.parse<Options>("", ["--clients={clients}", "--documents={most + 1}"]) fails _
  }
}

test "the help gives both limits" with scenarios {
  help = run_tool("--help").stdout
  expect help.contains("up to 1000") and help.contains("up to 20000 requests")
}

test "the limits are for one run, so --runs doesn't count toward them" with scenarios {
  result = run_cleanly("--primary honest --delay 1 --clients 1000 --documents 1 --runs 21")
  expect cells(result, "requests completed") == ["21000/21000"]
  expect summary(result) == """
    honest, speculate: completed 21000/21000, fast 21000, certified 0
      retried 0, replacements 0, undone 0/84000, messages 8.0
      waits: fast 3.0, mean 3.0, median 3, 99th 3, longest 3
    """
}
