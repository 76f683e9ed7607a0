import ./fixtures { reply, spelled }

test "work that's undone in a later view is counted" {
  var audit = Audit.new(:speculate)
  expect audit.see_replica(1, 0, spelled("abc"), 3) == 0
  audit.see_completion(reply(0, "a"))
  expect audit.see_replica(1, 2, spelled("acb"), 3) == 2
  expect audit.see_replica(2, 2, spelled("a"), 1) == 0
  expect (audit.executed, audit.undone, audit.leader_replacements()) == (6, 2, 1)
}

test "a rollback of completed work is caught, whichever comes first" {
  var early = Audit.new(:speculate), late = Audit.new(:speculate)
  early.see_completion(reply(0, "a"))
  expect early.see_replica(1, 1, spelled("ba"), 2) fails :rolled_back

  _ = late.see_replica(1, 1, spelled("ba"), 2)
  expect late.see_completion(reply(0, "a")) fails :rolled_back
}

test "a rollback inside a view is caught" {
  var audit = Audit.new(:speculate)
  _ = audit.see_replica(1, 0, spelled("ab"), 2)
  expect audit.see_replica(1, 0, spelled("a"), 1) fails :rewritten
}

test "conflicting completions and wrong results are caught" {
  var audit = Audit.new(:speculate)
  audit.see_completion(reply(0, "a"))
  expect audit.see_completion(reply(1, "ba")) fails :conflict
  expect audit.see_completion(Reply { ..reply(0, "a"), outcome: :approved }) fails :wrong_outcome
  expect audit.see_completion(reply(0, "")) fails :wrong_outcome
}

test "a return to an earlier view is caught" {
  var audit = Audit.new(:speculate)
  _ = audit.see_replica(1, 2, spelled("a"), 1)
  expect audit.see_replica(1, 1, spelled("ab"), 2) fails :rewritten
}

test "a shorter completion that comes later doesn't excuse a rollback of a longer one" {
  var audit = Audit.new(:speculate)
  audit.see_completion(reply(0, "abc"))
  audit.see_completion(reply(each(0, 1), "a"))
  expect audit.see_replica(1, 2, spelled("ab"), 2) fails :rolled_back
}

test "in confirm mode, dropping what wasn't executed isn't undone work" {
  var audit = Audit.new(:confirm)
  expect audit.see_replica(1, 0, spelled("abc"), 1) == 0
  expect audit.see_replica(1, 1, spelled("acb"), 2) == 0
  expect (audit.executed, audit.undone, audit.leader_replacements()) == (2, 0, 1)
}

test "in confirm mode, undoing any execution is caught, though no client completed it" {
  var audit = Audit.new(:confirm)
  _ = audit.see_replica(1, 0, spelled("abc"), 2)
  (letters, executed) = each(("acb", 2), ("a", 1), ("abc", 1))
  expect audit.see_replica(1, 1, spelled(letters), executed) fails :undone
}

test "in confirm mode, what's only accepted can't be rewritten in a view, or omit completed work" {
  var audit = Audit.new(:confirm)
  _ = audit.see_replica(1, 0, spelled("ab"), 0)
  expect audit.see_replica(1, 0, spelled("a"), 0) fails :rewritten
  audit.see_completion(reply(0, "a", :confirm))
  expect audit.see_replica(2, 1, spelled("b"), 0) fails :rolled_back
}
