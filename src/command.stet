// Reads what a player types.
import ./bag { Count, Good, Goods, bag_size }
import ./game { max_traders }
import ./road { Road }

const max_name_size = 16
const max_hire = max_traders - 1
const default_caravan = "well"

pub type Command =
  | join(name: Text, caravan: Text)
  | say(Text)
  | quit
  | help
  | rules
  | look
  | hire(count: Size)
  | dismiss(name: Text)
  | start
  | play(Order)

// A move in the player's own terms, which only the game in progress can turn into a Move.
pub type Order = pack(Goods) | declare(Goods) | declare_truth | vote(Road) | open(name: Text)

// A line that isn't a command, and what to tell whoever typed it.
pub data Mistake { advice: Text }

// Returns none for a blank line.
pub fn parse(line: [u8]) -> Command? {
  text = line.utf8() else fail Mistake { advice: "Please type plain UTF-8 text." }
  words = text.words().list()
  verb = try words.first()
  rest = words[1..]
  match verb.lower_ascii() {
    "join" => parse_join(rest)
    "say" => :say(parse_speech(rest))
    "quit" => {
      if not rest.is_empty() { fail stray_words("quit") }
      :quit
    }
    "help" | "?" => :help
    "rules" => :rules
    "look" => :look
    "hire" => :hire(parse_hire(rest))
    "dismiss" => {
      [name] = rest else fail Mistake { advice: "Type: dismiss NAME" }
      :dismiss(parse_name(name))
    }
    "start" => {
      if not rest.is_empty() { fail stray_words("start") }
      :start
    }
    "pack" => :play(:pack(parse_goods(rest)))
    "declare" => :play(parse_declaration(rest))
    "vote" => :play(:vote(parse_road(rest)))
    "open" => {
      [name] = rest else fail Mistake { advice: "Type: open NAME" }
      :play(:open(parse_name(name)))
    }
    else => fail Mistake { advice: "That isn't a command. For a list, type: help" }
  }
}

// For a command that can't be undone, and that a sentence may well begin with.
fn stray_words(verb: Str) -> Mistake {
  Mistake { advice: "Type {verb} by itself. To talk, type: say SOMETHING" }
}

fn parse_join(words: [Str]) -> Command {
  match words {
    [name] => :join(parse_name(name), default_caravan)
    [name, caravan] => :join(parse_name(name), parse_name(caravan))
    else => fail Mistake { advice: "Type: join NAME, or join NAME CARAVAN" }
  }
}

fn parse_hire(words: [Str]) -> Size {
  match words {
    [] => 1
    [digits] if digits.parse_digits(10) is some(count) and 1 <= count <= max_hire => Size(count)
    else => fail Mistake { advice: "Type: hire, or hire N for 1 to {max_hire} computer traders" }
  }
}

// Names are shown to everyone, so they mustn't be able to pass for anything else.
fn parse_name(word: Str) -> Text {
  if word.size > max_name_size or not word.bytes.all(byte => byte.is_letter() or byte.is_digit()) {
    fail Mistake { advice: "A name is up to {max_name_size} letters (a to z) or digits." }
  }

  word.lower_ascii()
}

// With a control character, speech could pass for one of the server's announcements.
fn parse_speech(words: [Str]) -> Text {
  speech = words.join(" ")
  if speech.is_empty() { fail Mistake { advice: "Type: say SOMETHING" } }
  if speech.char_list().any(char => char.is_unsafe_to_print()) {
    fail Mistake { advice: "You can't say control characters." }
  }

  speech
}

fn parse_road(words: [Str]) -> Road {
  Road.from_name(words.join(" ").lower_ascii())
    else fail Mistake { advice: "Type: vote ford, vote bridge or vote climb" }
}

fn parse_declaration(words: [Str]) -> Order {
  match words.join(" ").lower_ascii() {
    "truth" => :declare_truth
    "empty" => :declare(Goods {})
    else => :declare(parse_goods(words))
  }
}

// Reads a list such as "2 salt, 1 sponge 3 pots".
fn parse_goods(words: [Str]) -> Goods {
  usage = Mistake { advice: "List counts of salt, sponges, wool and pots, as in: 2 salt 4 wool" }
  if words.is_empty() { fail usage }

  var goods = Goods {}
  for pair in words.chunks(2) {
    [digits, word] = pair else fail usage
    noun = word.trim_suffix(",").lower_ascii()
    good = Good.all.first_where(good => noun == good.name or noun == good.one) else fail usage
    added = digits.parse_digits(10) else fail usage
    count = Count.of(i128(added) + goods.count(good))
      else fail Mistake { advice: "A bag holds only {bag_size} items." }
    goods.set(good, count)
  }

  goods
}
