// Fits the words of a printed space inside it. Lengths are in millimeters.
import unicode
import unicode/wrapping
import ./game { Game }
import ./lettering
import ./words

// What fits on a space. The rule card has the rest of a long note.
const max_lines = 5
const usual_font_size = 3.2
const min_font_size = 2.14  // two thirds of that, rounded up
const line_length = 28.0
const last_line_length = 22.5  // It's between the rounded corners.
const first_baseline = -0.5
const usual_spacing = 3.5

// About how many ordinary letters fill a line at the usual size.
const usual_letters = 14

// `baseline` is measured down from the space's middle.
pub data Line { text: Text, is_bold: Bool, font_size: F64, baseline: F64 }

pub fn fitted(played: Game, number: Int) -> List<Line> {
  paragraphs = paragraphs_on(played, number)
  ruling = Ruling.for_rows(paragraphs.flat_map(paragraph => paragraph.rows))
  var lines = List<Line>()
  for Paragraph { rows, is_bold } in paragraphs {
    font_size = ruling.size_to_fit(rows, first: lines.size)
    for text in rows {
      lines.push(Line { text, is_bold, font_size, baseline: ruling.baseline(lines.size) })
    }
  }

  lines
}

// Rows that are printed at one size.
data Paragraph { rows: List<Text>, is_bold: Bool }

// The stamp and the note share `max_lines`. The head start's mark is extra, so it cuts neither
// short.
fn paragraphs_on(played: Game, number: Int) -> List<Paragraph> {
  stamp = if played.is_inner(number) {
    words.instruction(played, number) else ""
  } else {
    words.space_name(played, number).upper_ascii()
  }

  stamp_rows = wrapped(stamp, max_lines)
  [
    Paragraph {
      rows: if played.head_start == number { ["HEAD START"] } else { [] },
      is_bold: true,
    },
    Paragraph { rows: stamp_rows, is_bold: true },
    Paragraph {
      rows: wrapped(played.spaces[number].note, max_lines - stamp_rows.size),
      is_bold: false,
    },
  ]
}

// The lines that a space is ruled into. The first and the last are always in the same places, so
// more than `max_lines` are closer together, and have smaller letters.
type Ruling { line_count: Int }

// There's a line for each row, and a blank one below if the last is too long to go between the
// corners.
fn Ruling.for_rows(rows: [Text]) -> Ruling {
  if rows.size < max_lines { return Ruling { line_count: max_lines } }
  Ruling { line_count: if fits_last_line(rows[rows.size - 1]) { rows.size } else { rows.size + 1 } }
}

fn Ruling.scale(self) -> F64 { F64(max_lines - 1) / F64(@line_count - 1) }

fn Ruling.baseline(self, line: Int) -> F64 { first_baseline + usual_spacing * @scale() * F64(line) }

// The font size that keeps these rows inside the space, if they begin on the line `first`.
fn Ruling.size_to_fit(self, rows: [Text], first: Int) -> F64 {
  var size = usual_font_size
  for index, row in rows {
    room = if first + index == @line_count - 1 { last_line_length } else { line_length }
    if size * lettering.width(row) > room { size = room / lettering.width(row) }
  }

  min(size, usual_font_size * @scale())
}

// Splits the text among a space's last `count` lines, in two steps. Counting letters makes rows
// that mostly fit at the usual size. Measuring then breaks only those that don't fit even at the
// smallest. So a row of wide letters is shrunk, and takes no extra line from the rest of the note.
fn wrapped(text: Str, count: Int) -> List<Text> {
  var lines = List<Text>(), rest = rows_of_words(text)
  while not rest.is_empty() {
    row = rest.remove(0)
    if lines.size == count - 1 {
      return lines + [last_line(row, has_more: not rest.is_empty())]
    }

    line = part_that_fits(row, line_length)
    if line != row { rest = rows_of_words("{row[line.size..]} {rest.join(" ")}") }
    lines.push(line)
  }

  lines
}

// A long word has a row to itself. Letters are counted in a terminal's columns, since an accent
// then counts for nothing, and an emoji or a Japanese letter for two.
fn rows_of_words(text: Str) -> List<Text> {
  if text.is_empty() { return [] }
  wrapping.at_spaces(text, F64(usual_letters), word => F64(unicode.display_width(word)))
}

fn last_line(row: Str, has_more: Bool) -> Text {
  if not has_more and fits_last_line(row) { return row }
  part_that_fits(row, last_line_length - min_font_size * lettering.width("…")) + "…"
}

fn fits_last_line(row: Str) -> Bool { part_that_fits(row, last_line_length) == row }

// As much of the row's beginning as a line of this length holds, at the smallest size.
fn part_that_fits(row: Str, length: F64) -> Text {
  lettering.rows(row, length / min_font_size).first() else row
}
