// A whole history that shares most of its memory with its copies, its beginnings and the histories
// that grow from it.
//
// Every message carries its history in this form. Each of 1,000 clients can have dozens on their
// way at once, and as a plain list, a history of 20,000 requests takes 640 KB.
import ./history { History, Request, agree, conflicts_with, extends }

const block_size = 128

pub type SharedHistory { blocks: List<Frozen<History>>, rest: Frozen<History> }
  // A history is split in only one way, so `==` compares the requests and nothing else.
  claim are_full(@blocks) and @rest.size < block_size

spec fn are_full(blocks: [Frozen<History>]) -> Bool {
  every block in blocks { block.value.size == block_size }
}

spec fn joined(blocks: [Frozen<History>]) -> [Request] {
  claim if are_full(blocks) { result.size == blocks.size * block_size }

  last = blocks.last() else return []
  joined(blocks[..blocks.size - 1]) + last.value
}

pub spec fn SharedHistory.requests(self) -> [Request] { joined(@blocks) + @rest.value }

// This shares nothing, so a message's history should come from another, by `prefix` or `push`.
pub fn SharedHistory.of(history: [Request]) -> SharedHistory {
  claim result.requests() == history

  var shared = SharedHistory { blocks: [], rest: Frozen.of([]) }
  for request in history { shared.push(request) }

  shared
}

pub fn SharedHistory.size(self) -> Size {
  claim result == @requests().size

  @blocks.size * block_size + @rest.size
}

pub fn SharedHistory.request_at(self, at: Size) -> Request {
  require at < @size()
  claim result == @requests()[at]

  @block_of(at)[at % block_size]
}

// Returns the block that has this position, or else the rest.
fn SharedHistory.block_of(self, at: Size) -> [Request] {
  require at <= @size()
  claim (joined(@blocks[..at / block_size]) + result).is_prefix_of(@requests())
  claim result.size == if at / block_size < @blocks.size { block_size } else { @rest.size }

  index = at / block_size
  if index == @blocks.size { return @rest.value }
  @blocks[index].value
}

pub fn SharedHistory.list(self) -> History {
  claim result == @requests()

  var history = History()
  for block in @blocks { history.extend(block.value) }

  history.extend(@rest.value)
  history
}

pub fn SharedHistory.prefix(self, size: Size) -> SharedHistory {
  require size <= @size()
  claim result.requests() == @requests()[..size]

  if size == @size() { return self }
  rest = Frozen.of(copy @block_of(size)[..size % block_size])
  SharedHistory { blocks: @blocks[..size / block_size], rest }
}

pub fn SharedHistory.push(edit self, request: Request) {
  claim @requests() == (old self).requests() + [request]

  @rest = Frozen.of(copy @rest.value + [request])
  if @rest.size == block_size { @blocks.push(replace(edit @rest, Frozen.of([]))) }
}

pub fn SharedHistory.is_extended_by(self, history: [Request]) -> Bool {
  claim result == @requests().is_prefix_of(history)

  @size() <= history.size and not @conflicts_with(history)
}

pub fn SharedHistory.extends(self, history: [Request]) -> Bool {
  claim result == history.is_prefix_of(@requests())

  history.size <= @size() and not @conflicts_with(history)
}

pub fn SharedHistory.conflicts_with(self, history: [Request]) -> Bool {
  claim result == not agree(@requests(), history)

  for at, block in @blocks {
    invariant joined(@blocks[..at]).is_prefix_of(history)

    left = history[at * block_size..]
    if not extends(left, block.value) { return not extends(block.value, left) }
  }

  conflicts_with(@rest.value, history[@blocks.size * block_size..])
}
