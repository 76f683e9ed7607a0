// Runs with known answers. Each test names the figure that it's about, and then sums up the rest.
import server/scenarios
import ./command { cells, run_cleanly, run_tool, summary }

test "with 1 ms hops, a fast request takes 3 ms and eight messages" with scenarios {
  result = run_tool("--primary honest --delay 1 --clients 2 --documents 5 --runs 3")
  expect result.exit_code == 0
  expect cells(result, "requests completed") == ["30/30"]
  expect cells(result, "fast, on four replies") == ["30"]
  expect cells(result, "mean wait, fast (ms)") == ["3.0"]
  expect cells(result, "mean wait, certificate (ms)") == ["-"]
  expect cells(result, "messages per completion") == ["8.0"]
}

test "the table for a run that's worked out by hand" with scenarios {
  // The first request is fast. The second waits for three retries, a leader change and then a
  // certificate, and the third only for a certificate. The messages are:
  // - First: the request, 3 orders and 4 replies make 8.
  // - Second, until the change: the request, 12 retries, 9 of them passed on and 9 complaints make
  //   31. Then 9 more complaints, 2 reports, 3 orders and 3 replies to the first request make 17.
  // - Second, after it: 4 retries, 2 passed on, 3 orders, 3 replies, 4 certificates and 3
  //   acknowledgments make 19.
  // - Third: the request, 3 orders, 3 replies, 4 certificates and 3 acknowledgments make 14.
  result = run_cleanly("--primary silent --fault-after 1 --delay 1 --clients 1 --documents 3")
  expect cells(result, "messages per completion") == ["29.7"]
  expect summary(result) == """
    silent, speculate: completed 3/3, fast 1, certified 2
      retried 1, replacements 1, undone 0/10, messages 29.7
      waits: fast 3.0, certified 14.0, mean 10.3, median 6, 99th 22, longest 22
    """
}

test "the 99th percentile leaves out each run's one slow request" with scenarios {
  result = run_cleanly("--primary silent --delay 1 --clients 1 --documents 100 --runs 2")
  expect cells(result, "99th percentile wait (ms)") == ["6"]
  expect cells(result, "longest wait (ms)") == ["22"]
  expect summary(result) == """
    silent, speculate: completed 200/200, fast 0, certified 200
      retried 2, replacements 2, undone 0/600, messages 14.5
      waits: certified 6.2, mean 6.2, median 6, 99th 6, longest 22
    """
}

test "confirming first undoes nothing where speculating does" with scenarios {
  result = run_cleanly("--primary two-faced --mode both --delay 1 --clients 2 --documents 1")
  expect cells(result, "executions undone") == ["1/7", "0/6"]
  expect summary(result) == """
    two-faced, speculate: completed 2/2, fast 1, certified 1
      retried 1, replacements 1, undone 1/7, messages 55.5
      waits: fast 17.0, certified 6.0, mean 11.5, median 6, 99th 17, longest 17
    two-faced, confirm: completed 2/2
      retried 2, replacements 1, undone 0/6, messages 76.5
      waits: mean 10.0, median 9, 99th 11, longest 11
    """
}

test "in confirm mode, --fault-after counts accepted requests" with scenarios {
  result = run_cleanly(
    "--primary silent --mode confirm --delay 1 --clients 1 --documents 3 --fault-after 1"
  )
  expect cells(result, "executions undone") == ["0/9"]
  expect summary(result) == """
    silent, confirm: completed 3/3
      retried 1, replacements 1, undone 0/9, messages 72.7
      waits: mean 13.0, median 5, 99th 29, longest 29
    """
}

test "on a lossy network, an honest primary is replaced only for stalling" with scenarios {
  result = run_cleanly("--primary honest --mode confirm --loss 30 --runs 5")
  expect cells(result, "leader replacements") == ["3"]
  expect summary(result) == """
    honest, confirm: completed 300/300
      retried 208, replacements 3, undone 0/1198, messages 54.9
      waits: mean 72.7, median 66, 99th 209, longest 314
    """
}

test "a caught primary costs confirm mode one leader change, and no retry after it" with scenarios {
  result = run_cleanly("--primary two-faced --mode both --delay 1 --clients 2 --documents 10")
  expect cells(result, "leader replacements") == ["1", "1"]
  expect cells(result, "requests retried") == ["2", "2"]
  expect summary(result) == """
    two-faced, speculate: completed 20/20, fast 18, certified 2
      retried 2, replacements 1, undone 1/61, messages 13.5
      waits: fast 4.0, certified 6.0, mean 4.2, median 3, 99th 17, longest 17
    two-faced, confirm: completed 20/20
      retried 2, replacements 1, undone 0/60, messages 36.5
      waits: mean 5.5, median 5, 99th 11, longest 11
    """
}

test "a primary that begins to lie later is caught too" with scenarios {
  result = run_cleanly(
    "--primary two-faced --mode confirm --delay 1 --clients 2 --documents 3 --fault-after 2"
  )
  expect cells(result, "leader replacements") == ["1"]
  expect summary(result) == """
    two-faced, confirm: completed 6/6
      retried 2, replacements 1, undone 0/18, messages 46.8
      waits: mean 6.7, median 5, 99th 11, longest 11
    """
}

test "a two-faced primary is caught in each run" with scenarios {
  result =
    run_cleanly("--primary two-faced --mode confirm --delay 1 --clients 3 --documents 2 --runs 3")
  expect cells(result, "leader replacements") == ["3"]
  expect summary(result) == """
    two-faced, confirm: completed 18/18
      retried 9, replacements 3, undone 0/54, messages 49.0
      waits: mean 7.3, median 5, 99th 11, longest 11
    """
}

test "a liar that only keeps one backup in the dark isn't caught" with scenarios {
  result = run_cleanly("--primary two-faced --mode confirm --delay 1 --clients 1 --documents 3")
  expect cells(result, "leader replacements") == ["0"]
  expect summary(result) == """
    two-faced, confirm: completed 3/3
      retried 0, replacements 0, undone 0/6, messages 22.0
      waits: mean 5.0, median 5, 99th 5, longest 5
    """
}

// A history's first block is full at 128 requests.
test "a primary that goes silent on a long history is replaced once" with scenarios {
  result = run_cleanly(
    "--primary silent --mode both --delay 1 --clients 1 --documents 130 --fault-after 128"
  )
  expect cells(result, "leader replacements") == ["1", "1"]
  expect summary(result) == """
    silent, speculate: completed 130/130, fast 128, certified 2
      retried 1, replacements 1, undone 0/518, messages 8.5
      waits: fast 3.0, certified 14.0, mean 3.2, median 3, 99th 6, longest 22
    silent, confirm: completed 130/130
      retried 1, replacements 1, undone 0/517, messages 32.9
      waits: mean 5.2, median 5, 99th 5, longest 29
    """
}

test "a lie that ends a history's first block is undone, or never executed" with scenarios {
  result = run_cleanly(
    "--primary two-faced --mode both --delay 1 --clients 2 --documents 70 --fault-after 126"
  )
  expect cells(result, "executions undone") == ["1/547", "0/544"]
  expect summary(result) == """
    two-faced, speculate: completed 140/140, fast 138, certified 2
      retried 2, replacements 1, undone 1/547, messages 8.8
      waits: fast 3.1, certified 6.0, mean 3.2, median 3, 99th 7, longest 17
    two-faced, confirm: completed 140/140
      retried 2, replacements 1, undone 0/544, messages 32.6
      waits: mean 5.1, median 5, 99th 9, longest 11
    """
}
