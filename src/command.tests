import ./help

expect parse("  ") is none
expect parse("JOIN Ann") == :join("ann", "well")
expect parse("join ann Oasis2") == :join("ann", "oasis2")
expect parse("say  Only   wool,\thonest") == :say("Only wool, honest")
expect parse("hire") == :hire(1)
expect parse("Hire 6") == :hire(6)
expect parse("dismiss Bot2") == :dismiss("bot2")
expect parse("vote Ford") == :play(:vote(:ford))
expect parse("open Bob") == :play(:open("bob"))
expect parse("declare truth") == :play(:declare_truth)
expect parse("declare empty") == :play(:declare(Goods {}))
expect parse("pack 1 pot, 2 Sponges 3 pots") == :play(:pack(Goods { sponges: 2, pots: 4 }))

test "any goods can be declared" (goods: Goods) {
  line = "declare {goods.salt} salt {goods.sponges} sponge {goods.wool} wool {goods.pots} pots"
  expect parse(line) == :play(:declare(goods))
}

test "a malformed move is a mistake" {
  line = each("vote", "vote ford climb", "open", "open a b", "pack", "pack 6", "pack salt 6")
  expect parse(line) fails Mistake { .. }
}

test "a count that no bag could hold is a mistake" {
  count = each("7", "-1", "4 salt 3", "1 salt 9223372036854775807", "1 salt 18446744073709551615")
  expect parse("declare {count} salt") fails Mistake { .. }
}

test "a hire is of one to six" {
  count = each("0", "7", "-1", "two", "1 1", "18446744073709551615", "18446744073709551617")
  expect parse("hire {count}") fails Mistake { .. }
}

test "a dismissal names one trader" {
  expect parse(each("dismiss", "dismiss bot1 bot2")) fails Mistake { .. }
}

test "a malformed line is a mistake" {
  line = each("dance", "join", "join a b c", "join ann:", "join {"a".repeat(17)}", "say")
  expect parse(line) fails Mistake { .. }
}

test "speech can't move the cursor or turn the text around" {
  expect parse(each("say \u{1b}[2J", "say a\u{8}b", "say \u{202e}tlas")) fails Mistake { .. }
}

test "any bytes are a command, a blank line or a mistake" (line: List<u8>) {
  _ = parse(line) catch mistake { expect not mistake.advice.is_empty() }
}

// One line for each command that `help` lists, and whether it only asks to be shown something.
const examples: [(Str, Bool)] = [
  ("join ann", false),
  ("hire", false),
  ("dismiss bot1", false),
  ("start", false),
  ("pack 6 wool", false),
  ("declare truth", false),
  ("vote ford", false),
  ("open bob", false),
  ("say hello", false),
  ("quit", false),
  ("look", true),
  ("rules", true),
  ("help", true),
]

test "the examples cover every command" {
  for row in help.commands.lines() {
    for verb in row.cut_text("  ").0.split_text(", ").map(usage => usage.cut(' ').0) {
      expect examples.any(((line, _)) => line.cut(' ').0 == verb)
    }
  }
}

type Word = lying | bob | now | when | salt | truth | ford | quit | start

test "a command that does something never drops words, and one that only shows ignores them" (
  first: Word,
  rest: List<Word>,
) {
  chatter = ([first] + rest).map(word => word.name).join(" ")
  for (line, only_shows) in examples {
    plain = parse(line)
    is_ignored = (parse("{line} {chatter}") == plain) catch _ { false }
    expect is_ignored == only_shows
  }
}
