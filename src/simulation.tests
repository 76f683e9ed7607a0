const calm = Scenario { clients: 3, documents: 5, max_delay: 10, loss: 0 }

test "with nothing wrong, every request is fast and takes three hops" (seed: u32) {
  stats = run(calm, seed)
  expect stats.fast.count == 15 and stats.fast.longest <= 30

  // That's one request, three orders and four replies.
  expect stats.messages == 15 * 8
  expect (stats.leader_replacements, stats.executed, stats.undone) == (0, 15 * 4, 0)
}

test "a seed repeats its run" (seed: u32) {
  expect run(Scenario { ..calm, loss: 10 }, seed) == run(Scenario { ..calm, loss: 10 }, seed)
}

test "every request completes though messages are lost" (seed: u32) {
  expect run(Scenario { ..calm, loss: 30 }, seed).completed() == 15
}

test "a run in which nothing gets through is given up" {
  expect run(Scenario { ..calm, loss: 100 }, 1).completed() == 0
}
