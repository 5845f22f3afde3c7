// Reads what a player types.

const max_name_size = 16
const default_caravan = "well"

pub type Command = join(name: Text, caravan: Text) | say(Text) | quit

// A line that isn't a command, and what to tell whoever typed it.
pub data Mistake { advice: Text }

// Returns none for a blank line.
pub fn parse(line: [u8]) -> Command? {
  text = line.utf8() else fail Mistake { advice: "Please type plain UTF-8 text." }
  words = text.words().list()
  verb = try words.first()
  rest = words[1..]
  match verb.lower_ascii() {
    "join" => parse_join(rest)
    "say" => :say(parse_speech(rest))
    "quit" => :quit
    else => fail Mistake { advice: "That isn't a command." }
  }
}

fn parse_join(words: [Str]) -> Command {
  match words {
    [name] => :join(parse_name(name), default_caravan)
    [name, caravan] => :join(parse_name(name), parse_name(caravan))
    else => fail Mistake { advice: "Type: join NAME, or join NAME CARAVAN" }
  }
}

// Names are shown to everyone, so they mustn't be able to pass for anything else.
fn parse_name(word: Str) -> Text {
  if word.size > max_name_size or not word.bytes.all(byte => byte.is_letter() or byte.is_digit()) {
    fail Mistake { advice: "A name is up to {max_name_size} letters (a to z) or digits." }
  }

  word.lower_ascii()
}

// With a control character, speech could pass for one of the server's announcements.
fn parse_speech(words: [Str]) -> Text {
  speech = words.join(" ")
  if speech.is_empty() { fail Mistake { advice: "Type: say SOMETHING" } }
  if speech.char_list().any(char => char.is_unsafe_to_print()) {
    fail Mistake { advice: "You can't say control characters." }
  }

  speech
}
