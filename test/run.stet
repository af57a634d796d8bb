// Types into the built program, PROGRAM, on a terminal of its own, and checks what it draws.
import exec
import io
import net
import settings
import tasks
import extra/tui

// Plays the program's output on `screen`, which is a terminal emulator, until that shows `text`.
fn wait_for(terminal: net.Conn, edit screen: tui.Pane, text: Str) {
  while not screen.frame(0).text().contains(text) {
    output = tasks.limit_waits(10s, () => terminal.next()) catch _ { none }
    _ = screen.push(output else panic("it didn't show {text}, but {screen.frame(0).text()}"))
  }
}

// Opens the folder named race, and types each group of keys, waiting after it for the text beside
// it. After the first group, it puts any `replacement` in board.json.
fn visit(steps: [(Str, Str)], replacement: Str? = none) {
  program = settings.program("PROGRAM") else panic("PROGRAM isn't set")
  options = exec.Start {
    input: :terminal,
    output: :terminal,
    rows: 24,
    columns: 80,
    input_permit: exec.any_input(),
  }

  :started(child) = exec.start("{program} race", options) else panic("it didn't start")
  terminal = Exec.stream(child, :input) else panic("it has no terminal")
  var screen = tui.Pane.new(80, 24, 0)
  for index, (keys, expected) in steps {
    terminal.add(keys.bytes)
    wait_for(terminal, edit screen, expected)
    if index == 0 and replacement is some(other) { io.save("race/board.json", other) }
  }

  terminal.add("q".bytes)

  // Read to the end, since it can't end while the terminal's buffer is full.
  while tasks.limit_waits(10s, () => terminal.next()) is not none {}
  if not exec.wait_for_end(child) is :exited(0) { panic("it didn't end cleanly") }
}

// A board of 2,000 spaces, in rows of 50. Every third space has a jump, and many are very long.
fn large_board() -> Text {
  steps = List.filled_by(1999, at => {
    if (at + 1) % 50 == 0 { `"down"` } else if at / 50 % 2 == 0 { `"right"` } else { `"left"` }
  })

  spaces: List<Text> = List.filled_by(2000, at => {
    if at % 3 == 1 and at < 1999 { `{"event":{"jump":` + "{at * 389 % 666 * 3}}}" } else { "\{}" }
  })

  `{"title":"Large","dice":"six_sided","ending":"any_roll","is_ready":false,"steps":[`
    + steps.join(",")
    + `],"spaces":[`
    + spaces.join(",")
    + "]}"
}

// The same board, with a full deck of full cards, and a card space at the end of each jump.
fn large_board_with_cards() -> Text {
  cards: List<Text> = List.filled_by(
    48,
    at => `{"note":"` + "Q".repeat(120) + `","event":{"jump":` + "{at * 42 + 2}}}",
  )
  spaces = large_board().replace(`}},{},{}`, `}},{},{"event":"take_card"}`)
  spaces.trim_suffix("}") + `,"deck":[` + cards.join(",") + "]}"
}

fn main() {
  visit([("", "START ›FINISH"), ("\x1b[C", "START › 1    ›FINISH"), ("y", "READY")])
  visit([("", "READY")])

  io.save("race/board.json", large_board())
  visit([("", "Average"), ("i", "Inserted space 1."), ("y", "READY"), ("p", "the rule card")])
  numbers = io.read_text("race/print.html").count("class='number'")
  if numbers != 2001 { panic("{numbers} spaces were printed") }

  visit([("", "Average"), ("i", "is in kept-1."), ("\x1a", "READY")], replacement: large_board())
  if io.read_text("race/kept-1/board.json") != large_board() { panic("the board wasn't kept") }

  io.save("race/board.json", large_board_with_cards())
  visit([
    ("", "Average"),
    ("k\x1b[Fxa", "48  Stay where you are"),
    ("a", "is full"),
    ("k..g", "Head start: "),
    ("y", "READY"),
    ("p", "64 sheets and 6\npages of cards."),
  ])
  letters = io.read_text("race/print.html").count("Q")
  if letters != 47 * 120 { panic("{letters} letters were printed on the cards") }
  if not io.read_text("race/print.html").contains("The youngest begins on space 2,") {
    panic("the head start wasn't printed")
  }
}
