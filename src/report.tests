import ./network { Milliseconds }
import ./stats { Waits }

fn waits(times: [Milliseconds]) -> Waits {
  var all = Waits {}
  for time in times { all.record(time) }
  all
}

test "each row shows its own figure, and a mean of nothing is a dash" {
  stats = Stats {
    requests: 4,
    fast: waits([30, 8, 12]),
    certified: waits([20]),
    retried: 5,
    messages: 42,
    leader_replacements: 2,
    executed: 17,
    undone: 6,
  }

  expect Row.all.map(row => row.cell(:speculate, stats)) == [
    "speculate", "4/4", "3", "1", "5", "2", "6/17", "16.7", "20.0", "17.5", "12", "30", "30",
    "10.5",
  ]
  expect Row.all.map(row => row.cell(:speculate, Stats { ..stats, requests: 9 }))
    == ["speculate", "4/9", "3", "1", "5", "2", "6/17", "-", "-", "-", "-", "-", "-", "10.5"]
  expect Row.all.map(row => row.cell(:speculate, Stats { requests: 9, messages: 42 }))
    == ["speculate", "0/9", "0", "0", "0", "0", "0/0", "-", "-", "-", "-", "-", "-", "-"]
}

test "a confirm column has dashes in the rows about fast and certificate completions" {
  stats = Stats {
    requests: 3,
    confirmed: waits([30, 8, 12]),
    retried: 5,
    messages: 42,
    executed: 17,
  }

  expect Row.all.map(row => row.cell(:confirm, stats))
    == ["confirm", "3/3", "-", "-", "5", "0", "0/17", "-", "-", "16.7", "12", "30", "30", "14.0"]
}
