// What the command says of runs that were given up, or whose primary never went bad.
import server/scenarios { CommandResult }
import ./command { cells, column_names, run_tool, summary, traces }

type HeavyLoss = Int where 78 <= it <= 88

type AroundTheEnd = Int where 0 <= it <= 6

fn error_lines(result: CommandResult, phrase: Str) -> List<Text> {
  result.stderr.lines().filter(line => line.contains(phrase)).map(line => "{line}")
}

test "a run that's given up says so, and exits with 1" with scenarios {
  result = run_tool("--primary honest --loss 100 --clients 1")
  expect result.exit_code == 1 and cells(result, "requests completed") == ["0/20"]
  expect cells(result, "requests retried") == ["1"]
  expect result.stderr == """
    speculate: gave up after 1000 timeouts with no completion
    speculate: honest, speculate: 1 of 1 runs given up, the first with seed 1

    """
}

test "with no completions, both modes show dashes and exit with 1" with scenarios {
  result = run_tool("--primary honest --mode both --loss 100")
  expect cells(result, "messages per completion") == ["-", "-"]
  expect result.exit_code == 1
  expect result.stderr == """
    speculate: gave up after 1000 timeouts with no completion
    speculate: honest, speculate: 1 of 1 runs given up, the first with seed 1
    speculate: honest, confirm: 1 of 1 runs given up, the first with seed 1

    """
  expect summary(result) == """
    honest, speculate: completed 0/60, fast 0, certified 0
      retried 3, replacements 0, undone 0/0
      waits: none
    honest, confirm: completed 0/60
      retried 3, replacements 0, undone 0/0
      waits: none
    """
}

test "a column that was given up shows no waits, and the one beside it keeps its own"
    with scenarios {
  result =
    run_tool("--primary silent --mode both --loss 84 --clients 1 --documents 2 --seed 4 --runs 2")
  expect cells(result, "mean wait (ms)") == ["-", "38543.3"]
  expect result.exit_code == 1
  expect result.stderr == """
    speculate: gave up after 1000 timeouts with no completion
    speculate: silent, speculate: 2 of 2 runs given up, the first with seed 4

    """
  expect summary(result) == """
    silent, speculate: completed 1/4, fast 0, certified 1
      retried 3, replacements 15, undone 0/9, messages 20263.0
      waits: none
    silent, confirm: completed 4/4
      retried 4, replacements 16, undone 0/10, messages 5159.5
      waits: mean 38543.3, median 44230, 99th 50552, longest 50552
    """
}

test "a column shows no waits though some of its runs finished, and names the first that didn't"
    with scenarios {
  result = run_tool(
    "--primary silent --mode confirm --loss 84 --clients 1 --documents 2 --seed 4 --runs 4"
  )
  expect cells(result, "mean wait (ms)") == ["-"]
  expect result.exit_code == 1
  expect result.stderr == """
    speculate: gave up after 1000 timeouts with no completion
    speculate: silent, confirm: 2 of 4 runs given up, the first with seed 6

    """
  expect summary(result) == """
    silent, confirm: completed 4/8
      retried 6, replacements 30, undone 0/11, messages 8383.3
      waits: none
    """
}

test "the column that completed least doesn't look the quicker one" with scenarios {
  result = run_tool("--primary silent --mode both --loss 90 --runs 50")
  expect cells(result, "longest wait (ms)") == ["-", "-"]
  expect result.exit_code == 1
  expect result.stderr == """
    speculate: gave up after 1000 timeouts with no completion
    speculate: silent, speculate: 50 of 50 runs given up, the first with seed 1
    speculate: silent, confirm: 32 of 50 runs given up, the first with seed 1

    """
  expect summary(result) == """
    silent, speculate: completed 5/3000, fast 0, certified 5
      retried 155, replacements 313, undone 40/505, messages 194898.8
      waits: none
    silent, confirm: completed 1665/3000
      retried 1741, replacements 734, undone 0/5049, messages 2744.6
      waits: none
    """
}

test "a column shows waits only if no run was given up, and otherwise says which were" (
  seed: u32,
  loss: HeavyLoss,
) with scenarios {
  set_time_limit(120s)
  options = "--primary silent --mode both --clients 1 --documents 2 --loss {loss}"
  result = run_tool("{options} --seed {seed} --runs 2")
  seeds: List<u32> = [seed, seed +% 1]
  singles = seeds.map(one => (one, run_tool("{options} --seed {one}")))
  wait_rows = result.stdout.lines().filter(line => line.contains("wait"))
  expect wait_rows.size == 6

  var lines = List<Text>()
  for at, name in column_names(result) {
    given_up = singles.filter(((_, single)) => cells(single, "requests completed")[at] != "2/2")
    waits = wait_rows.map(row => row.cut(')').1?.words().get(at) else "")
    if given_up.first() is some((first, _)) {
      expect waits.all(wait => wait == "-")
      lines.push(
        "speculate: {name}: {given_up.size} of 2 runs given up, the first with seed {first}"
      )
    } else {
      expect waits[2..].all(wait => wait.to_float() is not none)
    }
  }

  expect result.exit_code == if lines.is_empty() { 0 } else { 1 }
  expect error_lines(result, "given up") == lines
}

test "the first seed that was given up is the first that ran, and not the smallest" with scenarios {
  result = run_tool("--primary honest --loss 100 --clients 1 --seed 4294967295 --runs 2")
  expect error_lines(result, "given up")
    == ["speculate: honest, speculate: 2 of 2 runs given up, the first with seed 4294967295"]
}

test "runs that were given up add up past the largest seed" with scenarios {
  result = run_tool("--primary silent --delay 1 --loss 100 --clients 1 --seed 4294967295 --runs 2")
  expect cells(result, "requests completed") == ["0/40"]
  expect result.exit_code == 1
  expect result.stderr.contains("2 of 2 runs given up, the first with seed 4294967295")
  expect summary(result) == """
    silent, speculate: completed 0/40, fast 0, certified 0
      retried 2, replacements 0, undone 0/0
      waits: none
    """
}

test "a primary that never went bad isn't passed off as a bad one" with scenarios {
  result = run_tool("--delay 1 --fault-after 100 --runs 2")
  expect cells(result, "leader replacements") == ["0", "0", "0"]
  expect result.exit_code == 0
  expect result.stderr == """
    speculate: silent, speculate: the primary never went bad in 2 of 2 runs
    speculate: two-faced, speculate: the primary never went bad in 2 of 2 runs

    """
  expect summary(result) == """
    honest, speculate: completed 120/120, fast 120, certified 0
      retried 0, replacements 0, undone 0/480, messages 8.0
      waits: fast 3.0, mean 3.0, median 3, 99th 3, longest 3
    silent, speculate: completed 120/120, fast 120, certified 0
      retried 0, replacements 0, undone 0/480, messages 8.0
      waits: fast 3.0, mean 3.0, median 3, 99th 3, longest 3
    two-faced, speculate: completed 120/120, fast 120, certified 0
      retried 0, replacements 0, undone 0/480, messages 8.0
      waits: fast 3.0, mean 3.0, median 3, 99th 3, longest 3
    """
}

test "standard error counts each bad column's runs whose trace has no fault" (
  seed: u32,
  fault_after: AroundTheEnd,
) with scenarios {
  set_time_limit(120s)
  options = "--mode both --clients 2 --documents 2 --runs 3 --loss {each(0, 30)} --trace"
  result = run_tool("{options} --seed {seed} --fault-after {fault_after}")
  runs = traces(result)
  var lines = List<Text>()
  for at, name in column_names(result) {
    faultless = runs[3 * at..3 * at + 3].count(trace => not trace.contains("replica 0 turns"))
    if faultless > 0 and not name.starts_with("honest") {
      lines.push("speculate: {name}: the primary never went bad in {faultless} of 3 runs\n")
    }
  }

  expect result.exit_code == 0 and result.stderr == lines.join("")
}

test "a primary that hears nothing never goes bad, which is told after what was given up"
    with scenarios {
  result = run_tool("--loss 100 --clients 1")
  expect result.exit_code == 1
  expect result.stderr == """
    speculate: gave up after 1000 timeouts with no completion
    speculate: honest, speculate: 1 of 1 runs given up, the first with seed 1
    speculate: silent, speculate: 1 of 1 runs given up, the first with seed 1
    speculate: two-faced, speculate: 1 of 1 runs given up, the first with seed 1
    speculate: silent, speculate: the primary never went bad in 1 of 1 runs
    speculate: two-faced, speculate: the primary never went bad in 1 of 1 runs

    """
}

test "a primary can go bad in one mode, and not in the other" with scenarios {
  result =
    run_tool("--primary silent --mode both --delay 1 --clients 1 --documents 2 --fault-after 2")
  expect result.exit_code == 0
  expect result.stderr
    == "speculate: silent, speculate: the primary never went bad in 1 of 1 runs\n"
  expect summary(result) == """
    silent, speculate: completed 2/2, fast 2, certified 0
      retried 0, replacements 0, undone 0/8, messages 8.0
      waits: fast 3.0, mean 3.0, median 3, 99th 3, longest 3
    silent, confirm: completed 2/2
      retried 0, replacements 0, undone 0/7, messages 30.0
      waits: mean 5.0, median 5, 99th 5, longest 5
    """
}
