import server/scenarios { CommandResult }
import ./command { cells, run_cleanly, run_tool, summary }

test "a number out of range is refused, and its option is named" with scenarios {
  for option in ["--clients 0", "--documents 0", "--delay 0", "--loss 101", "--runs 0"] {
    result = run_tool(option)
    expect result.exit_code == 2 and result.stdout == ""
    expect result.stderr.contains(option.cut(' ').0)
  }
}

test "an unknown mode is refused" with scenarios {
  expect run_tool("--mode later") == CommandResult {
    exit_code: 2,
    stderr: "speculate: --mode has to be one of speculate, confirm, both (see --help)\n",
  }
}

test "a run that's too large is refused before it starts, and the limit is named" with scenarios {
  (options, limit, other_limit) = each(
    ("--clients 1001 --documents 1", "1000", "20000"),
    ("--clients 3 --documents 6667 --trace", "20000", "1000"),
    ("--clients 4294967295 --documents 4294967295", "1000", "20000"),
    ("--documents 20001 --clients 1001", "1000", "20000"),
    ("--clients 1 --documents 20001", "20000", "1000"),
    ("--clients 1000 --documents 21", "20000", "1000"),
    ("--clients 2 --documents 2147483648", "20000", "1000"),
    ("--clients 9223372036854775807", "1000", "20000"),
    ("--documents 9223372036854775807", "20000", "1000"),
  )
  result = run_tool(options)
  expect result.exit_code == 2 and result.stdout == ""
  expect result.stderr.contains(limit) and not result.stderr.contains(other_limit)
}

test "each number of clients may have as many documents as make 20,000 requests, and no more" {
  for clients in 1..=1000 {
    most = 20_000 / clients
    expect cli.parse<Options>("", [
      "--clients={clients}",
      "--documents={most}",
      "--runs=9",
    ]) succeeds
    expect cli.parse<Options>("", ["--clients={clients}", "--documents={most + 1}"]) fails _
  }
}

test "the help gives both limits" with scenarios {
  help = run_tool("--help").stdout
  expect help.contains("up to 1000") and help.contains("up to 20000 requests")
}

test "the limits are for one run, so --runs doesn't count toward them" with scenarios {
  result = run_cleanly("--primary honest --delay 1 --clients 1000 --documents 1 --runs 21")
  expect cells(result, "requests completed") == ["21000/21000"]
  expect summary(result) == """
    honest, speculate: completed 21000/21000, fast 21000, certified 0
      retried 0, replacements 0, undone 0/84000, messages 8.0
      waits: fast 3.0, mean 3.0, median 3, 99th 3, longest 3
    """
}
