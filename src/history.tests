import ./fixtures { spelled }

test "a history extends itself and its beginnings" {
  expect extends(spelled("abc"), spelled(each("", "a", "ab", "abc")))
  expect not extends(spelled("abc"), spelled(each("b", "ac", "bac", "abcd")))
}

test "histories conflict when they differ at some position" {
  expect conflict(spelled("abc"), spelled(each("b", "bac", "abd", "acbd")))
  expect not conflict(spelled("abc"), spelled(each("", "ab", "abcd")))
}

test "what's shared ends at the first difference" {
  expect shared_size(spelled("abcd"), spelled("abed")) == 2
  expect shared_size(spelled("ab"), spelled("abc")) == 2
  expect shared_size(spelled(""), spelled("a")) == 0
}
