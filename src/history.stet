// Requests, and the histories that put them in order.
import ./signing { Signed }

pub type ClientId = Size
pub type Verdict = approve | reject

// A client numbers its requests in rising order, and has only one open at a time.
pub data Vote { number: Size, document: Size, verdict: Verdict }

// A request keeps its client's signature wherever it goes, so a primary can't make one up.
pub type Request = Signed<ClientId, Vote>

// Histories are carried and compared whole, so nothing depends on a hash. Messages carry them as a
// SharedHistory, which takes less memory and answers the same questions by the same names.
pub type History = List<Request>

// True if the history begins with the prefix, or equals it.
pub fn extends(history: [Request], prefix: [Request]) -> Bool {
  claim result == prefix.is_prefix_of(history)

  prefix.size <= history.size and history[..prefix.size] == prefix
}

// Two histories conflict if neither can grow into the other.
pub fn conflicts_with(a: [Request], b: [Request]) -> Bool {
  not extends(a, b) and not extends(b, a)
}

// True if one history begins with the other.
pub spec fn agree(a: [Request], b: [Request]) -> Bool { a.is_prefix_of(b) or b.is_prefix_of(a) }

// True if `common` is the longest history that both begin with.
pub spec fn is_common_beginning(a: [Request], b: [Request], common: [Request]) -> Bool {
  common.is_prefix_of(a)
    and common.is_prefix_of(b)
    and (common.size == a.size or common.size == b.size or a[common.size] != b[common.size])
}

// Returns how many requests the two histories have in common before they part.
pub fn common_size(a: [Request], b: [Request]) -> Size {
  claim result <= a.size and is_common_beginning(a, b, a[..result])

  var size: Size = 0
  while size < a.size and size < b.size and a[size] == b[size] { size += 1 }

  size
}
