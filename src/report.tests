import ./stats { Waits }

test "each row shows its own figure, and a mean of nothing is a dash" {
  stats = Stats {
    requests: 9,
    fast: Waits { count: 3, total: 50, longest: 30 },
    certified: Waits { count: 1, total: 20, longest: 20 },
    retried: 5,
    messages: 42,
    leader_replacements: 2,
    executed: 17,
    undone: 6,
  }

  expect Row.all.map(row => row.cell(stats))
    == ["4/9", "3", "1", "5", "2", "6/17", "16.7", "20.0", "30", "10.5"]
  expect Row.all.map(row => row.cell(Stats { requests: 9, messages: 42 }))
    == ["0/9", "0", "0", "0", "0", "0/0", "-", "-", "-", "-"]
}
