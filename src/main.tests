// These tests run the real main on a simulated machine.
import server/scenarios { CommandResult, run_command }

fn with_tool(scene: fn()) { scenarios.run(main, autostart: false, scene) }

// Returns the cells of the table's row that has this label.
fn cells(result: CommandResult, label: Str) -> List<Text> {
  result.stdout.lines()
    .filter_map(line => line.trim().strip_prefix(label))
    .flat_map(rest => rest.words().map(word => "{word}"))
}

test "with 1 ms hops, a fast request takes 3 ms and eight messages" with scenarios {
  with_tool(() => {
    result = run_command("--primary honest --delay 1 --clients 2 --documents 5 --runs 3")
    expect result.exit_code == 0
    expect cells(result, "requests completed") == ["30/30"]
    expect cells(result, "fast, on four replies") == ["30"]
    expect cells(result, "mean wait, fast (ms)") == ["3.0"]
    expect cells(result, "mean wait, certificate (ms)") == ["-"]
    expect cells(result, "messages per completion") == ["8.0"]
  })
}

test "a run that's given up says so, and exits with 1" with scenarios {
  with_tool(() => {
    result = run_command("--primary honest --loss 100 --clients 1")
    expect result.exit_code == 1 and cells(result, "requests completed") == ["0/20"]
    expect result.stderr == "speculate: gave up after 1000 timeouts with no completion\n"
  })
}

test "a broken rule is reported with the run that repeats it, and exits with 3" with scenarios {
  broken = BrokenRule { violation: :rolled_back, primary: :two_faced, seed: 7 }
  scenarios.run(() => broken.report(), autostart: false, () => {
    expect run_command("") == CommandResult {
      exit_code: 3,
      stderr: "speculate: two-faced, seed 7: a completed request was rolled back\n",
    }
  })
}

test "a number out of range is refused" with scenarios {
  with_tool(() => {
    for option in ["--clients 0", "--documents 0", "--delay 0", "--loss 101", "--runs 0"] {
      result = run_command(option)
      expect result.exit_code == 2 and result.stdout == ""
    }
  })
}

test "by default, the three kinds of primary are compared" with scenarios {
  with_tool(() => {
    result = run_command("")
    expect result.exit_code == 0
    expect cells(result, "first primary") == ["honest", "silent", "two-faced"]
    expect cells(result, "requests completed") == ["60/60", "60/60", "60/60"]
    expect cells(result, "leader replacements") == ["0", "1", "1"]
    expect cells(run_command("--primary two-faced"), "first primary") == ["two-faced"]
  })
}

test "a trace tells of the lie, the certificate, the leader change and the rollback"
    with scenarios {
  with_tool(() => {
    result = run_command("--primary two-faced --trace --clients 2 --documents 1 --delay 1")
    expect result.stdout.starts_with("""
      two-faced primary, seed 1
           1 ms  replica 0 turns two-faced, and lies to replica 3
           4 ms  client 0 has three matching replies, and sends a certificate
           4 ms  client 1 retries
           6 ms  client 0 completes on a certificate in 6 ms: approve document 0 -> needs second
           8 ms  client 1 retries
          12 ms  client 1 retries
          14 ms  replica 1 gives up on view 0
          14 ms  replica 2 gives up on view 0
          14 ms  replica 3 gives up on view 0
          15 ms  replica 1 enters view 1 under replica 1
          16 ms  client 1 retries
          16 ms  replica 2 enters view 1 under replica 1
          16 ms  replica 3 enters view 1 under replica 1, and undoes 1 request
          17 ms  client 1 completes fast in 17 ms: approve document 0 -> approved
      """)
    expect cells(result, "executions undone") == ["1/7"]
  })
}
