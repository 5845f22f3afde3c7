expect rows("bob", "trust me") == ["bob says: trust me"]
expect rows("bob", "x".repeat(69)) == ["bob says: {"x".repeat(69)}"]
expect rows("bob", "x".repeat(70)) == ["bob says: {"x".repeat(69)}", "bob says: x"]

test "a row takes as many whole words as fit" {
  expect rows("bob", "salt ".repeat(20).trim())
    == ["bob says:{" salt".repeat(14)}", "bob says:{" salt".repeat(6)}"]
}

test "a word that's too long for any row starts a new one" {
  expect rows("abcdefghijklmnop", "so {"x".repeat(60)}") == [
    "abcdefghijklmnop says: so",
    "abcdefghijklmnop says: {"x".repeat(56)}",
    "abcdefghijklmnop says: xxxx",
  ]
}
