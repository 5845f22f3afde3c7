expect parse("  ") is none
expect parse("JOIN Ann") == :join("ann", "well")
expect parse("join ann Oasis2") == :join("ann", "oasis2")
expect parse("say  Only   wool,\thonest") == :say("Only wool, honest")

test "a malformed line is a mistake" {
  line = each("dance", "join", "join a b c", "join ann:", "join {"a".repeat(17)}", "say")
  expect parse(line) fails Mistake { .. }
}

test "speech can't move the cursor or turn the text around" {
  expect parse(each("say \u{1b}[2J", "say a\u{8}b", "say \u{202e}tlas")) fails Mistake { .. }
}

test "any bytes are a command, a blank line or a mistake" (line: List<u8>) {
  _ = parse(line) catch mistake { expect not mistake.advice.is_empty() }
}
