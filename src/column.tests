import server/scenarios
import ./command { cells, number, run_cleanly, run_tool, summary, traces }

test "--runs adds up the runs of consecutive seeds, which differ" with scenarios {
  options = "--primary two-faced --documents 3 --trace"
  singles = [5, 6, 7].map(seed => run_tool("{options} --seed {seed}"))
  together = run_tool("{options} --seed 5 --runs 3")
  expect traces(together) == singles.flat_map(traces)

  // The first line only names the seed.
  expect Set.of(traces(together).map(trace => trace.lines()[1..].join("\n"))).size == 3

  shares = singles.map(single => cells(single, "executions undone")[0].split('/').map(number))
  expect shares.all(share => share[0] > 0)
  expect cells(together, "executions undone")
    == ["{shares.sum(share => share[0])}/{shares.sum(share => share[1])}"]
}

test "confirm mode's runs add up" with scenarios {
  result = run_cleanly("--primary honest --mode confirm --delay 1 --runs 3")
  expect cells(result, "requests completed") == ["180/180"]
  expect summary(result) == """
    honest, confirm: completed 180/180
      retried 0, replacements 0, undone 0/720, messages 32.0
      waits: mean 5.0, median 5, 99th 5, longest 5
    """
}

test "a run past the largest seed can be repeated by the seed that it shows" with scenarios {
  options = "--primary two-faced --documents 3 --trace"
  second = traces(run_tool("{options} --seed 4294967295 --runs 2"))[1]
  [.., seed] = second.lines()[0].words().list() else panic("a trace begins with its seed")
  expect traces(run_tool("{options} --seed {seed}")) == [second]
}
