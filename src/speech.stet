// Breaks speech into rows that each name the speaker. If a terminal had to break it, a player could
// choose what starts the next row, and so pass for the server.

const max_columns = 79

// No terminal gives a code point more columns than this.
fn width(char: Char) -> Int {
  if Int(char) < 128 { 1 } else { 2 }
}

fn columns(text: Str) -> Int { text.char_list().sum(char => width(char)) }

pub fn rows(name: Str, speech: Str) -> List<Text> {
  label = "{name} says: "
  room = max_columns - columns(label)
  var full_rows = List<Text>(), row = copy label, used = 0
  for word in speech.words() {
    if used > 0 and used + 1 + columns(word) <= room {
      row.push(' ')
      used += 1
    } else if used > 0 {
      full_rows.push(replace(edit row, label))
      used = 0
    }

    for char in word.chars {
      if used + width(char) > room {
        full_rows.push(replace(edit row, label))
        used = 0
      }

      row.push_char(char)
      used += width(char)
    }
  }

  full_rows + [row]
}
