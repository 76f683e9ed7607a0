// Builds signed values for tests, which may sign in any name.
import ./history { History, Request, Vote }
import ./signing { Key, Signed }

pub fn signed<Signer: Copy, Content: Copy>(
  signer: Signer,
  content: Content,
) -> Signed<Signer, Content> {
  var key = Key<Signer, Content>.new(signer)
  key.sign(content)
}

// Request 'a' is client 0's approval of document 0, 'b' is client 1's, and so on.
pub fn request(letter: u8) -> Request {
  signed(Size(letter - 'a'), Vote { number: 0, document: 0, verdict: :approve })
}

pub fn spelled(letters: Str) -> History { letters.bytes.map(request) }
