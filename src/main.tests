// These tests run the real main on a simulated machine.
import server/scenarios { CommandResult, run_command }
import ./command { cells, column_names, number, run_cleanly, run_tool, summary, traces }

test "with 1 ms hops, a fast request takes 3 ms and eight messages" with scenarios {
  result = run_tool("--primary honest --delay 1 --clients 2 --documents 5 --runs 3")
  expect result.exit_code == 0
  expect cells(result, "requests completed") == ["30/30"]
  expect cells(result, "fast, on four replies") == ["30"]
  expect cells(result, "mean wait, fast (ms)") == ["3.0"]
  expect cells(result, "mean wait, certificate (ms)") == ["-"]
  expect cells(result, "messages per completion") == ["8.0"]
}

test "a run that's given up says so, and exits with 1" with scenarios {
  result = run_tool("--primary honest --loss 100 --clients 1")
  expect result.exit_code == 1 and cells(result, "requests completed") == ["0/20"]
  expect cells(result, "requests retried") == ["1"]
  expect result.stderr == """
    speculate: gave up after 1000 timeouts with no completion
    speculate: honest, speculate: 1 of 1 runs given up, the first with seed 1

    """
}

test "one request that doesn't complete, in any column, is enough to exit with 1" with scenarios {
  one_column = run_tool("--clients 1 --documents 3 --delay 1 --loss 88")
  expect cells(one_column, "requests completed") == ["3/3", "0/3", "3/3"]
  partway = run_tool("--clients 1 --documents 3 --delay 1 --loss 90 --seed 2 --primary two-faced")
  expect cells(partway, "requests completed") == ["1/3"]
  expect one_column.exit_code == 1 and partway.exit_code == 1
}

test "a broken rule is reported with the run that repeats it, and exits with 3" with scenarios {
  (mode, name) = each((Mode.speculate, "seed 7"), (Mode.confirm, "seed 7, confirm first"))
  broken = BrokenRule { violation: :rolled_back, primary: :two_faced, mode, seed: 7 }
  scenarios.run(() => broken.report(), autostart: false, () => {
    expect run_command("") == CommandResult {
      exit_code: 3,
      stderr: "speculate: two-faced, {name}: a completed request was rolled back\n",
    }
  })
}

test "a number out of range is refused" with scenarios {
  for option in ["--clients 0", "--documents 0", "--delay 0", "--loss 101", "--runs 0"] {
    result = run_tool(option)
    expect result.exit_code == 2 and result.stdout == ""
  }
}

test "by default, the three kinds of primary are compared" with scenarios {
  result = run_tool("")
  expect result.exit_code == 0
  expect cells(result, "first primary") == ["honest", "silent", "two-faced"]
  expect cells(result, "requests completed") == ["60/60", "60/60", "60/60"]
  expect cells(result, "leader replacements") == ["0", "1", "1"]
  expect cells(run_tool("--primary two-faced"), "first primary") == ["two-faced"]
}

test "a trace tells of the lie, the certificate, the leader change and the rollback"
    with scenarios {
  result = run_tool("--primary two-faced --trace --clients 2 --documents 1 --delay 1")
  expect result.stdout.starts_with("""
    two-faced primary, seed 1
         1 ms  replica 0 turns two-faced, and lies to replica 3
         4 ms  client 0 has three matching replies, and sends a certificate
         4 ms  client 1 retries
         6 ms  client 0 completes on a certificate in 6 ms: approve document 0 -> needs second
         8 ms  client 1 retries
        12 ms  client 1 retries
        14 ms  replica 1 gives up on view 0
        14 ms  replica 2 gives up on view 0
        14 ms  replica 3 gives up on view 0
        15 ms  replica 1 enters view 1 under replica 1
        16 ms  client 1 retries
        16 ms  replica 2 enters view 1 under replica 1
        16 ms  replica 3 enters view 1 under replica 1, and undoes 1 request
        17 ms  client 1 completes fast in 17 ms: approve document 0 -> approved
    """)
  expect cells(result, "executions undone") == ["1/7"]
}

test "a trace tells when a primary goes silent" with scenarios {
  result = run_tool("--primary silent --fault-after 1 --delay 1 --clients 1 --trace")
  expect result.stdout.lines()[2].trim() == "4 ms  replica 0 turns silent"
}

test "the table for a run that's worked out by hand" with scenarios {
  // The first request is fast. The second waits for three retries, a leader change and then a
  // certificate, and the third only for a certificate. The messages are:
  // - First: the request, 3 orders and 4 replies make 8.
  // - Second, until the change: the request, 12 retries, 9 of them passed on and 9 complaints make
  //   31. Then 9 more complaints, 2 reports, 3 orders and 3 replies to the first request make 17.
  // - Second, after it: 4 retries, 2 passed on, 3 orders, 3 replies, 4 certificates and 3
  //   acknowledgments make 19.
  // - Third: the request, 3 orders, 3 replies, 4 certificates and 3 acknowledgments make 14.
  result = run_cleanly("--primary silent --fault-after 1 --delay 1 --clients 1 --documents 3")
  expect cells(result, "messages per completion") == ["29.7"]
  expect summary(result) == """
    silent, speculate: completed 3/3, fast 1, certified 2
      retried 1, replacements 1, undone 0/10, messages 29.7
      waits: fast 3.0, certified 14.0, mean 10.3, median 6, 99th 22, longest 22
    """
}

test "--runs adds up the runs of consecutive seeds, which differ" with scenarios {
  options = "--primary two-faced --documents 3 --trace"
  singles = [5, 6, 7].map(seed => run_tool("{options} --seed {seed}"))
  together = run_tool("{options} --seed 5 --runs 3")
  expect traces(together) == singles.flat_map(traces)

  // The first line only names the seed.
  expect Set.of(traces(together).map(trace => trace.lines()[1..].join("\n"))).size == 3

  shares = singles.map(single => cells(single, "executions undone")[0].split('/').map(number))
  expect shares.all(share => share[0] > 0)
  expect cells(together, "executions undone")
    == ["{shares.sum(share => share[0])}/{shares.sum(share => share[1])}"]
}

test "a run past the largest seed can be repeated by the seed that it shows" with scenarios {
  options = "--primary two-faced --documents 3 --trace"
  second = traces(run_tool("{options} --seed 4294967295 --runs 2"))[1]
  [.., seed] = second.lines()[0].words().list() else panic("a trace begins with its seed")
  expect traces(run_tool("{options} --seed {seed}")) == [second]
}

test "both modes' traces come in column order, and confirming first takes two more hops"
    with scenarios {
  result = run_cleanly("--primary honest --mode both --delay 1 --clients 1 --documents 2 --trace")
  expect traces(result).join("\n\n") == """
    honest primary, seed 1
         3 ms  client 0 completes fast in 3 ms: approve document 0 -> needs second
         6 ms  client 0 completes fast in 3 ms: approve document 1 -> needs second

    honest primary, seed 1, confirm first
         5 ms  client 0 completes confirmed in 5 ms: approve document 0 -> needs second
        10 ms  client 0 completes confirmed in 5 ms: approve document 1 -> needs second
    """
  expect cells(result, "mean wait (ms)") == ["3.0", "5.0"]
  expect summary(result) == """
    honest, speculate: completed 2/2, fast 2, certified 0
      retried 0, replacements 0, undone 0/8, messages 8.0
      waits: fast 3.0, mean 3.0, median 3, 99th 3, longest 3
    honest, confirm: completed 2/2
      retried 0, replacements 0, undone 0/8, messages 32.0
      waits: mean 5.0, median 5, 99th 5, longest 5
    """
}

test "with both modes, each kind of primary has two columns" with scenarios {
  result = run_tool("--mode both --delay 1 --clients 1 --documents 2")
  expect result == CommandResult {
    exit_code: 0,
    stdout: """
      first primary                   honest   honest     silent   silent  two-faced  two-faced
      mode                         speculate  confirm  speculate  confirm  speculate    confirm
      requests completed                 2/2      2/2        2/2      2/2        2/2        2/2
        fast, on four replies              2        -          0        -          0          -
        on a certificate                   0        -          2        -          2          -
      requests retried                     0        0          1        1          0          0
      leader replacements                  0        0          1        1          0          0
      executions undone                  0/8      0/8        0/6      0/6        0/4        0/4
      mean wait, fast (ms)               3.0        -          -        -          -          -
      mean wait, certificate (ms)          -        -       14.0        -        6.0          -
      mean wait (ms)                     3.0      5.0       14.0     17.0        6.0        5.0
      median wait (ms)                     3        5          6        5          6          5
      99th percentile wait (ms)            3        5         22       29          6          5
      longest wait (ms)                    3        5         22       29          6          5
      messages per completion            8.0     32.0       39.0     50.0       13.0       22.0

      """,
  }
}

test "confirming first undoes nothing where speculating does" with scenarios {
  result = run_cleanly("--primary two-faced --mode both --delay 1 --clients 2 --documents 1")
  expect cells(result, "executions undone") == ["1/7", "0/6"]
  expect summary(result) == """
    two-faced, speculate: completed 2/2, fast 1, certified 1
      retried 1, replacements 1, undone 1/7, messages 55.5
      waits: fast 17.0, certified 6.0, mean 11.5, median 6, 99th 17, longest 17
    two-faced, confirm: completed 2/2
      retried 2, replacements 1, undone 0/6, messages 76.5
      waits: mean 10.0, median 9, 99th 11, longest 11
    """
}

test "in confirm mode, --fault-after counts accepted requests" with scenarios {
  result = run_cleanly(
    "--primary silent --mode confirm --delay 1 --clients 1 --documents 3 --fault-after 1"
  )
  expect cells(result, "executions undone") == ["0/9"]
  expect summary(result) == """
    silent, confirm: completed 3/3
      retried 1, replacements 1, undone 0/9, messages 72.7
      waits: mean 13.0, median 5, 99th 29, longest 29
    """
}

test "the 99th percentile leaves out each run's one slow request" with scenarios {
  result = run_cleanly("--primary silent --delay 1 --clients 1 --documents 100 --runs 2")
  expect cells(result, "99th percentile wait (ms)") == ["6"]
  expect cells(result, "longest wait (ms)") == ["22"]
  expect summary(result) == """
    silent, speculate: completed 200/200, fast 0, certified 200
      retried 2, replacements 2, undone 0/600, messages 14.5
      waits: certified 6.2, mean 6.2, median 6, 99th 6, longest 22
    """
}

test "confirm mode's runs add up" with scenarios {
  result = run_cleanly("--primary honest --mode confirm --delay 1 --runs 3")
  expect cells(result, "requests completed") == ["180/180"]
  expect summary(result) == """
    honest, confirm: completed 180/180
      retried 0, replacements 0, undone 0/720, messages 32.0
      waits: mean 5.0, median 5, 99th 5, longest 5
    """
}

test "with no completions, both modes show dashes and exit with 1" with scenarios {
  result = run_tool("--primary honest --mode both --loss 100")
  expect cells(result, "messages per completion") == ["-", "-"]
  expect result.exit_code == 1
  expect result.stderr == """
    speculate: gave up after 1000 timeouts with no completion
    speculate: honest, speculate: 1 of 1 runs given up, the first with seed 1
    speculate: honest, confirm: 1 of 1 runs given up, the first with seed 1

    """
  expect summary(result) == """
    honest, speculate: completed 0/60, fast 0, certified 0
      retried 3, replacements 0, undone 0/0
      waits: none
    honest, confirm: completed 0/60
      retried 3, replacements 0, undone 0/0
      waits: none
    """
}

test "an unknown mode is refused" with scenarios {
  expect run_tool("--mode later") == CommandResult {
    exit_code: 2,
    stderr: "speculate: --mode has to be one of speculate, confirm, both (see --help)\n",
  }
}

test "each column of both modes is what that mode gives alone" with scenarios {
  options = "--primary two-faced --documents 3 --loss 10 --runs 2 --trace"
  alone = [run_tool(options), run_tool("{options} --mode confirm")]
  both = run_tool("{options} --mode both")
  expect traces(both) == alone.flat_map(traces)
  expect cells(both, "messages per completion")
    == alone.flat_map(result => cells(result, "messages per completion"))
}

test "a trace tells who catches the lie, and then of the leader change" with scenarios {
  result =
    run_cleanly("--primary two-faced --mode confirm --delay 1 --clients 2 --documents 1 --trace")
  expect traces(result) == [
    """
      two-faced primary, seed 1, confirm first
           1 ms  replica 0 turns two-faced, and lies to replica 3
           3 ms  replica 3 catches replica 0 lying
           3 ms  replica 1 catches replica 0 lying
           3 ms  replica 2 catches replica 0 lying
           4 ms  replica 1 gives up on view 0
           4 ms  replica 2 gives up on view 0
           4 ms  replica 3 gives up on view 0
           5 ms  replica 1 enters view 1 under replica 1
           6 ms  client 0 retries
           6 ms  client 1 retries
           6 ms  replica 2 enters view 1 under replica 1
           6 ms  replica 3 enters view 1 under replica 1
           9 ms  client 0 completes confirmed in 9 ms: approve document 0 -> needs second
          11 ms  client 1 completes confirmed in 11 ms: approve document 0 -> approved
      """,
  ]
  expect summary(result) == """
    two-faced, confirm: completed 2/2
      retried 2, replacements 1, undone 0/6, messages 76.5
      waits: mean 10.0, median 9, 99th 11, longest 11
    """
}

test "a caught primary costs confirm mode one leader change, and no retry after it" with scenarios {
  result = run_cleanly("--primary two-faced --mode both --delay 1 --clients 2 --documents 10")
  expect cells(result, "leader replacements") == ["1", "1"]
  expect cells(result, "requests retried") == ["2", "2"]
  expect summary(result) == """
    two-faced, speculate: completed 20/20, fast 18, certified 2
      retried 2, replacements 1, undone 1/61, messages 13.5
      waits: fast 4.0, certified 6.0, mean 4.2, median 3, 99th 17, longest 17
    two-faced, confirm: completed 20/20
      retried 2, replacements 1, undone 0/60, messages 36.5
      waits: mean 5.5, median 5, 99th 11, longest 11
    """
}

test "a primary that begins to lie later is caught too" with scenarios {
  result = run_cleanly(
    "--primary two-faced --mode confirm --delay 1 --clients 2 --documents 3 --fault-after 2"
  )
  expect cells(result, "leader replacements") == ["1"]
  expect summary(result) == """
    two-faced, confirm: completed 6/6
      retried 2, replacements 1, undone 0/18, messages 46.8
      waits: mean 6.7, median 5, 99th 11, longest 11
    """
}

test "a two-faced primary is caught in each run" with scenarios {
  result =
    run_cleanly("--primary two-faced --mode confirm --delay 1 --clients 3 --documents 2 --runs 3")
  expect cells(result, "leader replacements") == ["3"]
  expect summary(result) == """
    two-faced, confirm: completed 18/18
      retried 9, replacements 3, undone 0/54, messages 49.0
      waits: mean 7.3, median 5, 99th 11, longest 11
    """
}

test "a liar that only keeps one backup in the dark isn't caught" with scenarios {
  result = run_cleanly("--primary two-faced --mode confirm --delay 1 --clients 1 --documents 3")
  expect cells(result, "leader replacements") == ["0"]
  expect summary(result) == """
    two-faced, confirm: completed 3/3
      retried 0, replacements 0, undone 0/6, messages 22.0
      waits: mean 5.0, median 5, 99th 5, longest 5
    """
}

test "on a lossy network, an honest primary is replaced only for stalling" with scenarios {
  result = run_cleanly("--primary honest --mode confirm --loss 30 --runs 5")
  expect cells(result, "leader replacements") == ["3"]
  expect summary(result) == """
    honest, confirm: completed 300/300
      retried 208, replacements 3, undone 0/1198, messages 54.9
      waits: mean 72.7, median 66, 99th 209, longest 314
    """
}

test "a column that was given up shows no waits, and the one beside it keeps its own"
    with scenarios {
  result =
    run_tool("--primary silent --mode both --loss 84 --clients 1 --documents 2 --seed 4 --runs 2")
  expect cells(result, "mean wait (ms)") == ["-", "38543.3"]
  expect result.exit_code == 1
  expect result.stderr == """
    speculate: gave up after 1000 timeouts with no completion
    speculate: silent, speculate: 2 of 2 runs given up, the first with seed 4

    """
  expect summary(result) == """
    silent, speculate: completed 1/4, fast 0, certified 1
      retried 3, replacements 15, undone 0/9, messages 20263.0
      waits: none
    silent, confirm: completed 4/4
      retried 4, replacements 16, undone 0/10, messages 5159.5
      waits: mean 38543.3, median 44230, 99th 50552, longest 50552
    """
}

test "a column shows no waits though some of its runs finished, and names the first that didn't"
    with scenarios {
  result = run_tool(
    "--primary silent --mode confirm --loss 84 --clients 1 --documents 2 --seed 4 --runs 4"
  )
  expect cells(result, "mean wait (ms)") == ["-"]
  expect result.exit_code == 1
  expect result.stderr == """
    speculate: gave up after 1000 timeouts with no completion
    speculate: silent, confirm: 2 of 4 runs given up, the first with seed 6

    """
  expect summary(result) == """
    silent, confirm: completed 4/8
      retried 6, replacements 30, undone 0/11, messages 8383.3
      waits: none
    """
}

test "the column that completed least doesn't look the quicker one" with scenarios {
  result = run_tool("--primary silent --mode both --loss 90 --runs 50")
  expect cells(result, "longest wait (ms)") == ["-", "-"]
  expect result.exit_code == 1
  expect result.stderr == """
    speculate: gave up after 1000 timeouts with no completion
    speculate: silent, speculate: 50 of 50 runs given up, the first with seed 1
    speculate: silent, confirm: 32 of 50 runs given up, the first with seed 1

    """
  expect summary(result) == """
    silent, speculate: completed 5/3000, fast 0, certified 5
      retried 155, replacements 313, undone 40/505, messages 194898.8
      waits: none
    silent, confirm: completed 1665/3000
      retried 1741, replacements 734, undone 0/5049, messages 2744.6
      waits: none
    """
}

fn error_lines(result: CommandResult, phrase: Str) -> List<Text> {
  result.stderr.lines().filter(line => line.contains(phrase)).map(line => "{line}")
}

type HeavyLoss = Int where 78 <= it <= 88

test "a column shows waits only if no run was given up, and otherwise says which were" (
  seed: u32,
  loss: HeavyLoss,
) with scenarios {
  set_time_limit(120s)
  options = "--primary silent --mode both --clients 1 --documents 2 --loss {loss}"
  result = run_tool("{options} --seed {seed} --runs 2")
  seeds: List<u32> = [seed, seed +% 1]
  singles = seeds.map(one => (one, run_tool("{options} --seed {one}")))
  wait_rows = result.stdout.lines().filter(line => line.contains("wait"))
  expect wait_rows.size == 6

  var lines = List<Text>()
  for at, name in column_names(result) {
    given_up = singles.filter(((_, single)) => cells(single, "requests completed")[at] != "2/2")
    waits = wait_rows.map(row => row.cut(')').1?.words().get(at) else "")
    if given_up.first() is some((first, _)) {
      expect waits.all(wait => wait == "-")
      lines.push(
        "speculate: {name}: {given_up.size} of 2 runs given up, the first with seed {first}"
      )
    } else {
      expect waits[2..].all(wait => wait.to_float() is not none)
    }
  }

  expect result.exit_code == if lines.is_empty() { 0 } else { 1 }
  expect error_lines(result, "given up") == lines
}

test "the first seed that was given up is the first that ran, and not the smallest" with scenarios {
  result = run_tool("--primary honest --loss 100 --clients 1 --seed 4294967295 --runs 2")
  expect error_lines(result, "given up")
    == ["speculate: honest, speculate: 2 of 2 runs given up, the first with seed 4294967295"]
}

test "a primary that never went bad isn't passed off as a bad one" with scenarios {
  result = run_tool("--delay 1 --fault-after 100 --runs 2")
  expect cells(result, "leader replacements") == ["0", "0", "0"]
  expect result.exit_code == 0
  expect result.stderr == """
    speculate: silent, speculate: the primary never went bad in 2 of 2 runs
    speculate: two-faced, speculate: the primary never went bad in 2 of 2 runs

    """
  expect summary(result) == """
    honest, speculate: completed 120/120, fast 120, certified 0
      retried 0, replacements 0, undone 0/480, messages 8.0
      waits: fast 3.0, mean 3.0, median 3, 99th 3, longest 3
    silent, speculate: completed 120/120, fast 120, certified 0
      retried 0, replacements 0, undone 0/480, messages 8.0
      waits: fast 3.0, mean 3.0, median 3, 99th 3, longest 3
    two-faced, speculate: completed 120/120, fast 120, certified 0
      retried 0, replacements 0, undone 0/480, messages 8.0
      waits: fast 3.0, mean 3.0, median 3, 99th 3, longest 3
    """
}

type AroundTheEnd = Int where 0 <= it <= 6

test "standard error counts each bad column's runs whose trace has no fault" (
  seed: u32,
  fault_after: AroundTheEnd,
) with scenarios {
  set_time_limit(120s)
  options = "--mode both --clients 2 --documents 2 --runs 3 --loss {each(0, 30)} --trace"
  result = run_tool("{options} --seed {seed} --fault-after {fault_after}")
  runs = traces(result)
  var lines = List<Text>()
  for at, name in column_names(result) {
    faultless = runs[3 * at..3 * at + 3].count(trace => not trace.contains("replica 0 turns"))
    if faultless > 0 and not name.starts_with("honest") {
      lines.push("speculate: {name}: the primary never went bad in {faultless} of 3 runs\n")
    }
  }

  expect result.exit_code == 0 and result.stderr == lines.join("")
}

test "a primary that hears nothing never goes bad, which is told after what was given up"
    with scenarios {
  result = run_tool("--loss 100 --clients 1")
  expect result.exit_code == 1
  expect result.stderr == """
    speculate: gave up after 1000 timeouts with no completion
    speculate: honest, speculate: 1 of 1 runs given up, the first with seed 1
    speculate: silent, speculate: 1 of 1 runs given up, the first with seed 1
    speculate: two-faced, speculate: 1 of 1 runs given up, the first with seed 1
    speculate: silent, speculate: the primary never went bad in 1 of 1 runs
    speculate: two-faced, speculate: the primary never went bad in 1 of 1 runs

    """
}

test "a run that's too large is refused before it starts, and the limit is named" with scenarios {
  (options, limit, other_limit) = each(
    ("--clients 1001 --documents 1", "1000", "20000"),
    ("--clients 3 --documents 6667 --trace", "20000", "1000"),
    ("--clients 4294967295 --documents 4294967295", "1000", "20000"),
    ("--documents 20001 --clients 1001", "1000", "20000"),
    ("--clients 1 --documents 20001", "20000", "1000"),
    ("--clients 1000 --documents 21", "20000", "1000"),
    ("--clients 2 --documents 2147483648", "20000", "1000"),
    ("--clients 9223372036854775807", "1000", "20000"),
    ("--documents 9223372036854775807", "20000", "1000"),
  )
  result = run_tool(options)
  expect result.exit_code == 2 and result.stdout == ""
  expect result.stderr.contains(limit) and not result.stderr.contains(other_limit)
}

test "each number of clients may have as many documents as make 20,000 requests, and no more" {
  for clients in 1..=1000 {
    most = 20_000 / clients
    expect cli.parse<Options>("", [
      "--clients={clients}",
      "--documents={most}",
      "--runs=9",
    ]) succeeds
    expect cli.parse<Options>("", ["--clients={clients}", "--documents={most + 1}"]) fails _
  }
}

test "the help gives both limits" with scenarios {
  help = run_tool("--help").stdout
  expect help.contains("up to 1000") and help.contains("up to 20000 requests")
}

test "the limits are for one run, so --runs doesn't count toward them" with scenarios {
  result = run_cleanly("--primary honest --delay 1 --clients 1000 --documents 1 --runs 21")
  expect cells(result, "requests completed") == ["21000/21000"]
  expect summary(result) == """
    honest, speculate: completed 21000/21000, fast 21000, certified 0
      retried 0, replacements 0, undone 0/84000, messages 8.0
      waits: fast 3.0, mean 3.0, median 3, 99th 3, longest 3
    """
}

type SomeStep = Int where 2 <= it <= 5000

test "a column whose waits are counted in steps has the same figures, from fewer counts" (
  seed: u32,
  step: SomeStep,
) {
  options = Options {
    documents: 12,
    delay: 1000,
    loss: 10,
    seed,
    runs: 3,
    primary: none,
    trace: false,
  }

  mode = each(Mode.all)
  stepped = exact_column(options, :two_faced, mode, step)
  plain = exact_column(options, :two_faced, mode, 1)
  expect comparison([stepped]) == comparison([plain])

  // Only the two percentiles' steps are counted by the millisecond.
  exact = stepped.stats.all_waits().counts.keys().filter(wait => wait % step != 0)
  expect Set.of(exact.map(wait => wait / step)).size <= 2
}

test "repeating the runs doesn't repeat their trace" with scenarios {
  options = Options { documents: 1, primary: none, trace: true }
  scenarios.run(
    () => u8(exact_column(options, :honest, :speculate, 7).runs),
    autostart: false,
    () => { expect traces(run_command("")).size == 1 },
  )
}

test "runs are repeated only past 5,000,000 requests and a delay of 100,000 ms" {
  most = Options {
    clients: 1000,
    documents: 20,
    delay: 4294967295,
    runs: 250,
    primary: none,
    trace: false,
  }

  expect most.wait_step() == 1
  expect Options { ..most, runs: 251 }.wait_step() == 42_950
  expect Options { ..most, runs: 4294967295, delay: 100_000 }.wait_step() == 1
  expect Options { ..most, runs: 4294967295, delay: 100_001 }.wait_step() == 2
}
