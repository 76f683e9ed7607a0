import server/scenarios
import ./command { cells, run_cleanly, run_tool, summary, traces }

test "both modes' traces come in column order, and confirming first takes two more hops"
    with scenarios {
  result = run_cleanly("--primary honest --mode both --delay 1 --clients 1 --documents 2 --trace")
  expect traces(result).join("\n\n") == """
    honest primary, seed 1
         3 ms  client 0 completes fast in 3 ms: approve document 0 -> needs second
         6 ms  client 0 completes fast in 3 ms: approve document 1 -> needs second

    honest primary, seed 1, confirm first
         5 ms  client 0 completes confirmed in 5 ms: approve document 0 -> needs second
        10 ms  client 0 completes confirmed in 5 ms: approve document 1 -> needs second
    """
  expect cells(result, "mean wait (ms)") == ["3.0", "5.0"]
  expect summary(result) == """
    honest, speculate: completed 2/2, fast 2, certified 0
      retried 0, replacements 0, undone 0/8, messages 8.0
      waits: fast 3.0, mean 3.0, median 3, 99th 3, longest 3
    honest, confirm: completed 2/2
      retried 0, replacements 0, undone 0/8, messages 32.0
      waits: mean 5.0, median 5, 99th 5, longest 5
    """
}

test "a trace tells when a primary goes silent" with scenarios {
  result = run_tool("--primary silent --fault-after 1 --delay 1 --clients 1 --trace")
  expect result.stdout.lines()[2].trim() == "4 ms  replica 0 turns silent"
}

test "a trace tells of the lie, the certificate, the leader change and the rollback"
    with scenarios {
  result = run_cleanly("--primary two-faced --delay 1 --clients 2 --documents 1 --trace")
  expect traces(result) == [
    """
      two-faced primary, seed 1
           1 ms  replica 0 turns two-faced, and lies to replica 3
           4 ms  client 0 has three matching replies, and sends a certificate
           4 ms  client 1 retries
           6 ms  client 0 completes on a certificate in 6 ms: approve document 0 -> needs second
           8 ms  client 1 retries
          12 ms  client 1 retries
          14 ms  replica 1 gives up on view 0
          14 ms  replica 2 gives up on view 0
          14 ms  replica 3 gives up on view 0
          15 ms  replica 1 enters view 1 under replica 1
          16 ms  client 1 retries
          16 ms  replica 2 enters view 1 under replica 1
          16 ms  replica 3 enters view 1 under replica 1, and undoes 1 request
          17 ms  client 1 completes fast in 17 ms: approve document 0 -> approved
      """,
  ]
  expect cells(result, "executions undone") == ["1/7"]
  expect summary(result) == """
    two-faced, speculate: completed 2/2, fast 1, certified 1
      retried 1, replacements 1, undone 1/7, messages 55.5
      waits: fast 17.0, certified 6.0, mean 11.5, median 6, 99th 17, longest 17
    """
}

test "a trace tells who catches the lie, and then of the leader change" with scenarios {
  result =
    run_cleanly("--primary two-faced --mode confirm --delay 1 --clients 2 --documents 1 --trace")
  expect traces(result) == [
    """
      two-faced primary, seed 1, confirm first
           1 ms  replica 0 turns two-faced, and lies to replica 3
           3 ms  replica 3 catches replica 0 lying
           3 ms  replica 1 catches replica 0 lying
           3 ms  replica 2 catches replica 0 lying
           4 ms  replica 1 gives up on view 0
           4 ms  replica 2 gives up on view 0
           4 ms  replica 3 gives up on view 0
           5 ms  replica 1 enters view 1 under replica 1
           6 ms  client 0 retries
           6 ms  client 1 retries
           6 ms  replica 2 enters view 1 under replica 1
           6 ms  replica 3 enters view 1 under replica 1
           9 ms  client 0 completes confirmed in 9 ms: approve document 0 -> needs second
          11 ms  client 1 completes confirmed in 11 ms: approve document 0 -> approved
      """,
  ]
  expect summary(result) == """
    two-faced, confirm: completed 2/2
      retried 2, replacements 1, undone 0/6, messages 76.5
      waits: mean 10.0, median 9, 99th 11, longest 11
    """
}
