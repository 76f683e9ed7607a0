import ./fixtures { request }

fn long_history(size: Size) -> History { List.filled_by(size, at => request(u8('a' + at % 7))) }

test "a history is the same whether it grew or was made at once" {
  history = long_history(3 * block_size)
  var grown = SharedHistory.of([])
  for at, request in history {
    earlier = copy grown
    grown.push(request)
    expect grown == SharedHistory.of(history[..at + 1]) and grown.size() == at + 1
    expect grown.list() == history[..at + 1] and earlier.list() == history[..at]
  }
}

test "each beginning of a history is the same as one that's made from its requests" {
  history = long_history(each(2 * block_size, 2 * block_size + 3))
  whole = SharedHistory.of(history)
  for size in 0..=history.size {
    expect whole.prefix(size) == SharedHistory.of(history[..size])
    expect whole.extends(history[..size])
    expect whole.prefix(size).extends(history) == (size == history.size)
  }

  expect List.filled_by(history.size, at => whole.request_at(at)) == history
}

test "one request that differs, anywhere, keeps two histories from matching" {
  history = long_history(block_size + 2)
  kept = SharedHistory.of(history)
  expect kept.is_extended_by(history) and kept.is_extended_by(history + history)
  for at in 0..history.size {
    var other = copy history
    other[at] = request('z')
    expect kept != SharedHistory.of(other) and not kept.extends(other)
    expect not kept.is_extended_by(other) and not kept.is_extended_by(history[..at])
  }
}

test "histories conflict if they differ anywhere that both reach, and not for being ahead or behind" {
  history = long_history(block_size + 3)
  kept = SharedHistory.of(history[..each(0, 2, block_size, block_size + 2)])
  for at in 0..history.size {
    var other = copy history
    other[at] = request('z')
    expect not kept.conflicts_with(other[..at])
    expect kept.conflicts_with(other[..at + 1]) == (at < kept.size())
    expect kept.conflicts_with(other) == (at < kept.size())
  }
}
