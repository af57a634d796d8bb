// How much room printed words need. The browser chooses the font, so this allows for a wide one.
import unicode
import unicode/wrapping

// As a multiple of the font's size.
pub fn width(text: Str) -> F64 {
  var total = 0.0
  for char in unicode.nfd(text).chars {
    if unicode.char_width(char) > 0 { total += char_width(char) }
  }

  total
}

fn char_width(char: Char) -> F64 {
  match char {
    'f' | 'i' | 'j' | 'l' | 'r' | 't' | 'I' | ' ' | '!' | ',' | '-' | '.' | '\'' | '’' => 0.42
    'm' | 'w' | 'M' | 'W' | '%' | '@' | '…' => 1.0
    'a'..='z' | '0'..='9' => 0.64
    ' '..='~' => 0.84
    else => if unicode.is_lower(char) { 1.05 } else { 1.3 }
  }
}

// Splits the text into rows that are no wider than `room`, unless a single letter is.
pub fn rows(text: Str, room: F64) -> List<Text> {
  wrapping.at_spaces(text, room, word => width(word)).flat_map(row => broken(row, room))
}

// A word that's too wide for a line goes on in the next.
fn broken(row: Str, room: F64) -> List<Text> {
  if row.contains(" ") { return [row] }
  var pieces = List<Text>(), piece = ""
  for letter in unicode.graphemes(row) {
    if not piece.is_empty() and width(piece + letter) > room {
      pieces.push(replace(edit piece, ""))
    }

    piece.add(letter)
  }

  pieces.push(piece)
  pieces
}
