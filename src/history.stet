// Requests, and the histories that put them in order.
import ./signing { Signed }

pub type ClientId = Size
pub type Verdict = approve | reject

// A client numbers its requests in rising order, and has only one open at a time.
pub data Vote { number: Size, document: Size, verdict: Verdict }

// A request keeps its client's signature wherever it goes, so a primary can't make one up.
pub type Request = Signed<ClientId, Vote>

// Histories are carried and compared whole, so nothing depends on a hash.
pub type History = List<Request>

pub fn extends(history: [Request], prefix: [Request]) -> Bool {
  prefix.size <= history.size and history[..prefix.size] == prefix
}

// Two histories conflict if neither can grow into the other.
pub fn conflict(a: [Request], b: [Request]) -> Bool { not extends(a, b) and not extends(b, a) }

// Returns how many requests the two histories have in common before they part.
pub fn shared_size(a: [Request], b: [Request]) -> Size {
  var size: Size = 0
  while size < a.size and size < b.size and a[size] == b[size] { size += 1 }
  size
}
