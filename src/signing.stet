// Unforgeable messages. The fields here are read-only, so the only way to get a `Signed` in
// someone's name is to hold their key, or to copy one that they made.

pub type Signed<Signer, Content> { pub readonly signer: Signer, pub readonly content: Content }

// The right to sign one kind of content in one name.
pub type Key<Signer: Copy, Content> {
  pub readonly owner: Signer,
  // All that this key has signed.
  pub readonly signed: ProofOnly<List<Content>> = proof_only([]),
}

pub fn Key.new(take owner: Signer) -> Key<Signer, Content> { Key { owner } }

pub fn Key.sign(edit self, take content: Content) -> Signed<Signer, Content> {
  claim identical(@signed, old @signed + [result.content]) and identical(result.signer, @owner)

  @signed = proof_only(@signed + [content])
  Signed { signer: @owner, content }
}

test "a signature names the key's owner" {
  var key = Key<Int, Text>.new(2)
  signed = key.sign("approved")
  expect signed.signer == 2 and signed.content == "approved"
}
