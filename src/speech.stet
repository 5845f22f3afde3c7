// Breaks speech into rows that each name the speaker. If a terminal had to break it, a player could
// choose what starts the next row, and so pass for the server.

const max_columns = 79

// No terminal gives a code point more columns than this.
fn width(char: Char) -> Int {
  if Int(char) < 128 { 1 } else { 2 }
}

fn columns(text: Str) -> Int { text.char_list().sum(char => width(char)) }

// The rule's own measure, which the claim keeps apart from the code's.
spec fn columns_taken(text: [u8]) -> Int {
  utf8_chars(text).sum(code_point => if code_point < 128 { 1 } else { 2 })
}

pub fn rows(name: Str, speech: Str) -> List<Text> {
  require columns("{name} says: ") + 2 <= max_columns  // There's room for any character.
  claim every row in result { row.starts_with("{name} says: ") }
  claim every row in result { columns_taken(row) <= 79 }

  label = "{name} says: "
  room = max_columns - columns(label)
  prove columns(label) == columns_taken(label)
  var full_rows = List<Text>(), row = copy label, used = 0
  for word in speech.words() {
    invariant every full in full_rows { columns_taken(full) <= 79 }
    invariant 0 <= used <= room and columns_taken(row) == columns_taken(label) + used

    if used > 0 and used + 1 + columns(word) <= room {
      proof utf8_push(row, 32)
      row.push(' ')
      used += 1
    } else if used > 0 {
      full_rows.push(replace(edit row, label))
      used = 0
    }

    for char in word.chars {
      invariant 0 <= used <= room and columns_taken(row) == columns_taken(label) + used

      if used + width(char) > room {
        full_rows.push(replace(edit row, label))
        used = 0
      }

      proof utf8_push(row, Int(char))
      row.push_char(char)
      used += width(char)
    }
  }

  full_rows + [row]
}
