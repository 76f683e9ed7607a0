// A whole history that shares most of its memory with the one that it grew from.
//
// A replica that gets no orders keeps all that the others endorse and acknowledge. As plain lists,
// those would take 25 GB in a run of 20,000 requests.
import ./history { History, Request, agree, conflict, extends }

const block_size = 128

pub type SharedHistory { blocks: Frozen<History>, rest: History }
  // A history is split in only one way, so `==` compares the requests and nothing else.
  claim @blocks.value.size % block_size == 0 and @rest.size < block_size

pub spec fn SharedHistory.requests(self) -> [Request] { @blocks.value + @rest }

pub fn SharedHistory.of(history: [Request]) -> SharedHistory {
  claim result.requests() == history

  split = history.size - history.size % block_size
  SharedHistory { blocks: Frozen.of(copy history[..split]), rest: history[split..] }
}

pub fn SharedHistory.size(self) -> Size {
  claim result == @requests().size

  @blocks.value.size + @rest.size
}

pub fn SharedHistory.list(self) -> History {
  claim result == @requests()

  @blocks.value + @rest
}

pub fn SharedHistory.push(edit self, request: Request) {
  claim @requests() == (old self).requests() + [request]

  @rest.push(request)
  if @rest.size == block_size {
    @blocks = Frozen.of(copy @blocks.value + @rest)
    @rest.clear()
  }
}

pub fn SharedHistory.is_prefix_of(self, history: [Request]) -> Bool {
  claim result == @requests().is_prefix_of(history)

  extends(history, @blocks.value) and extends(history[@blocks.value.size..], @rest)
}

pub fn SharedHistory.conflicts_with(self, history: [Request]) -> Bool {
  claim result == not agree(@requests(), history)

  split = @blocks.value.size
  conflict(@blocks.value, history) or (split < history.size and conflict(@rest, history[split..]))
}
