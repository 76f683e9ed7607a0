import ./fixtures { spelled }

test "a history extends itself and its beginnings" {
  expect extends(spelled("abc"), spelled(each("", "a", "ab", "abc")))
  expect not extends(spelled("abc"), spelled(each("b", "ac", "bac", "abcd")))
}

test "histories conflict when they differ at some position" {
  expect conflicts_with(spelled("abc"), spelled(each("b", "bac", "abd", "acbd")))
  expect not conflicts_with(spelled("abc"), spelled(each("", "ab", "abcd")))
}

test "what two histories have in common ends at the first difference" {
  expect common_size(spelled("abcd"), spelled("abed")) == 2
  expect common_size(spelled("ab"), spelled("abc")) == 2
  expect common_size(spelled(""), spelled("a")) == 0
}
