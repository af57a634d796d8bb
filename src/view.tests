// The editor's screen.
import extra/tui { Button, MouseAction }
import ./board { Board }
import ./forecast { Forecast }
import ./game { Card, Dice, Ending }
import ./keys {
  Place, arrow_key, ctrl_u, ctrl_z, down, end_key, escape, go_to, home, left, mouse_code, right, up,
}
import ./samples { Stamp, board_with, card_board, cards, drawn, event_for, straight_track }
import ./sitting { Action, Sitting, loose_keys, screen_after, screen_around }
import ./track { Cell, Direction }

test "a new board opens with the pen down" {
  var sitting = Sitting(Board.new())
  expect sitting.press("{right}{right}").contains("START › 1    › 2    ›FINISH")
  expect sitting.press("{down}{up}{left}u{up}").contains("START › 1    › 2    › 3")
  expect sitting.press("\r{left}{left}").contains("? keys  q quit")
  expect sitting.board().game.finish() == 4
}

test "each stamp has a key" {
  var sitting = Sitting(board_with(9, []))
  expect sitting.press(".m.r.f3.b1.mc.t").contains("› miss › again› +3   › -1   ›      › card ›")
}

test "a shortcut is dragged with the keys, and stays attached" {
  var sitting = Sitting(board_with(15, []))
  expect sitting.press(".s{down}{right}\r").contains("▲13")
  expect sitting.press("i").contains("▲14")
  expect not sitting.press("s{down}{escape}").contains("▲13")
}

test "a refusal is shown until the next key" {
  var sitting = Sitting(board_with(9, [(1, :forward(1))]))
  expect sitting.press("..b1").contains("pushed around forever: 1 → 2 → 1.")
  expect not sitting.press(".").contains("forever")
}

test "a board is ready only once its trap is gone" {
  var sitting = Sitting(board_with(9, []))
  screen = sitting.press("oey")
  expect screen.contains("DRAFT") and screen.contains("can reach space 8, and could never finish")
  expect sitting.press("{end_key},b2y").contains("READY")
}

test "letters that are typed into a dialog aren't commands" {
  var sitting = Sitting(board_with(9, []))
  expect sitting.press(".wquack\rn{ctrl_u}Duck Dash\r").contains("Duck Dash")
  expect sitting.press("w twice{escape}").contains("quack")
  expect sitting.board().game.spaces[1].note == "quack" and not sitting.has_quit()
}

test "the help lists every key" {
  var sitting = Sitting(Board.new())
  screen = sitting.press("?")
  expect Command.all.all(command => screen.contains("{command.key}  {command.help}"))
  expect screen.contains("Ctrl-Z")
}

test "the picture scrolls to keep the selection in view" {
  var sitting = Sitting(board_with(200, [], columns: 20))
  screen = sitting.press(end_key)
  expect screen.contains("FINISH") and not screen.contains("START")
}

test "the forecast follows each change, and each undo" {
  var sitting = Sitting(board_with(2, []))
  expect sitting.press("").contains("Average: 1.2 turns")
  expect sitting.press(".m").contains("Average: 1.3 turns")
  expect sitting.press("u").contains("Average: 1.2 turns")
}

test "the heat map shows landings in 100 games" {
  expect screen_after(board_with(9, []), "h").contains(" ×0   › ×17  › ×19  › ×23  ›")
}

test "Start says that everyone begins there, unless a piece can return" {
  screen = screen_after(board_with(9, []), "")
  expect screen.contains("Everyone begins here") and not screen.contains("Landed on")
  expect not screen_after(board_with(9, []), ".").contains("Everyone")

  slide = board_with(9, [(1, :jump(0))])
  expect screen_after(slide, "").contains("Landed on 20.0 times")
  expect not screen_after(slide, "").contains("Everyone")
  expect screen_after(slide, "o").contains("Everyone begins here")  // Two dice can't roll a 1.
}

test "traps and rare spaces are marked, and listed in the report" {
  var sitting = Sitting(board_with(7, []))
  expect sitting.press("oe").contains("START › 1   x› 2   ?› 3    › 4    › 5    › 6   !›FINISH")
  screen = sitting.press("l")
  expect screen.contains("may never end") and screen.contains("can never finish): 6")
}

test "the report gives the usual length and the playing time" {
  screen = screen_after(board_with(1, []), "el")
  expect screen.contains("needs 6.0 turns on average") and screen.contains("3 players: 2 min")
}

test "the mouse draws a track, selects, and drags a slide" {
  var sitting = Sitting(Board.new())
  _ = sitting.drag([
    sitting.over(1),
    sitting.over(3),
    sitting.over(3, 2),
    sitting.over(1, 2),
    sitting.over(2, 2),
  ])
  expect sitting.board().track.steps() == [:right, :right, :right, :down, :down, :left]
  expect sitting.drag([sitting.over(2)]).contains("Space 2")
  expect sitting.drag([sitting.over(3, 1), sitting.over(2, 1), sitting.over(1)])
    .contains("Slide to 1")
}

test "a jump that's dropped on empty paper is canceled" {
  var sitting = Sitting(board_with(9, []))
  _ = sitting.drag([sitting.over(1), sitting.over(3), sitting.over(3, 4)])
  expect sitting.board() == board_with(9, [])
}

test "a click on a space that's cut off by the screen's edge only selects it" {
  opened = board_with(59, [(13, :miss_turn)], columns: 20)
  var sitting = Sitting(opened, (120, 30))
  expect sitting.press("").lines()[4].contains("› 13   4 players")
  _ = sitting.drag([sitting.over(13)])
  expect sitting.editor.app.selected == 13 and sitting.board() == opened
}

test "a double click on a space that's cut off selects that space" {
  var sitting = Sitting(board_with(59, [], columns: 20), (120, 30))
  place = (93, 4)  // just inside space 13
  for _ in 0..2 { _ = sitting.drag([place]) }
  expect sitting.editor.app.selected == 13
}

test "a key or the wheel brings the selection into view again after a click" {
  var sitting = Sitting(board_with(59, [], columns: 20), (120, 30))
  place = (93, 4)  // just inside space 13
  _ = sitting.drag([place])
  expect sitting.press(each("m", mouse_code(:scroll_down, place))).contains("› 13   ›")
}

test "a click doesn't finish a drag whose end the terminal never reported" {
  var sitting = Sitting(board_with(9, []))
  sitting.hold([sitting.over(2), (0, 4)])
  _ = sitting.drag([sitting.over(5)])
  expect sitting.board() == board_with(9, []) and sitting.editor.app.selected == 5
}

test "a jump that's dropped on the sidebar is canceled" {
  opened = board_with(59, [], columns: 20)
  var sitting = Sitting(opened)
  beside = sitting.over(8)  // The picture ends with space 7.
  sitting.hold([sitting.over(1), beside])
  expect sitting.press("").contains("Space 8")
  sitting.mouse(:release(:left), beside)
  expect sitting.board() == opened
}

test "dragging over the edge scrolls the paper, so that a jump can end far away" {
  var sitting = Sitting(board_with(59, [], columns: 20))
  expect not sitting.press("").contains("› 10")
  (last, beside) = (sitting.over(7), sitting.over(8))
  sitting.hold([sitting.over(1), beside, beside, beside])
  expect sitting.press("").contains("› 10")
  sitting.mouse(:drag(:left), last)
  sitting.mouse(:release(:left), last)
  expect sitting.press("").contains("Shortcut to 10")
}

test "a slide can be dragged far to the left" {
  var expected = board_with(29, [], columns: 30), sitting = Sitting(expected)
  _ = sitting.press(end_key)
  from = sitting.find(" 27 ") else panic("27 isn't shown")
  sitting.mouse(:press(:left), from)
  for move in 0..30 {
    if sitting.find(" 3 ") is none { sitting.mouse(:drag(:left), (0, from.1 + move % 2)) }
  }

  to = sitting.find(" 3 ") else panic("3 isn't shown")
  sitting.mouse(:drag(:left), to)
  sitting.mouse(:release(:left), to)
  expected.stamp(27, :jump(3))
  expect sitting.board() == expected
}

// A track that ends with 30 steps in this direction.
fn long_board(direction: Direction) -> Board {
  drawn([(if direction is :left { :down } else { direction }, 1), (direction, 15), (direction, 15)])
}

// The place on the edge of a screen of this size that's in this direction from `place`.
fn edge_from(place: Place, direction: Direction, size: (Int, Int)) -> Place {
  match direction {
    :right => (size.0 - 1, place.1)
    :down => (place.0, size.1 - 1)
    :left => (0, place.1)
    :up => (place.0, 0)
  }
}

test "a jump can be dragged far in any direction, from anywhere along the screen's edge" (
  extra: (u8, u8),
  aim: (u8, u8),
  lets_go_at_edge: Bool,
) {
  direction = each(Direction.all)
  size = (50 + Int(extra.0) % 70, 12 + Int(extra.1) % 30)
  var expected = long_board(direction), sitting = Sitting(expected, size)
  _ = sitting.press("......")
  sitting.mouse(:press(:left), sitting.find(" 6 ") else panic("it isn't shown"))
  place = (1 + Int(aim.0) % (size.0 - 24), 1 + Int(aim.1) % (size.1 - 3))
  edge = edge_from(place, direction, size)
  for _ in 0..30 { sitting.mouse(:drag(:left), edge) }

  goal = sitting.find(" 30 ") else panic("it didn't scroll that far")
  if lets_go_at_edge {
    sitting.mouse(:release(:left), edge)
  } else {
    sitting.mouse(:drag(:left), goal)
    sitting.mouse(:release(:left), goal)
    expected.stamp(6, :jump(30))
  }

  expect sitting.board() == expected
}

test "a track can be drawn far in any direction" (extra: (u8, u8)) {
  direction = each(Direction.all)
  size = (50 + Int(extra.0) % 70, 12 + Int(extra.1) % 30)
  var sitting = Sitting(long_board(direction), size)
  _ = sitting.press(end_key)
  finish = sitting.find("FINISH") else panic("it isn't shown")
  sitting.mouse(:press(:left), finish)
  for _ in 0..20 {
    sitting.mouse(:drag(:left), edge_from(finish, direction, size))
  }

  steps = sitting.board().track.steps()
  added = steps[32..]
  expect added.size >= 20 and added.all(step => step == direction)
  expect sitting.find("FINISH") is not none
}

type Places = List<(u8, u8)> where it.size <= 3

// With no moves it's a click. Only the last one may leave the paper.
test "on any screen, the mouse joins just the spaces that it was pressed and let go on" (
  extra: (u8, u8),
  first: (u8, u8),
  moves: Places,
) {
  (columns, rows) = (10 + Int(extra.0) % 50, 4 + Int(extra.1) % 20)
  var expected = board_with(99, [], columns: 10)
  var sitting = Sitting(expected, screen_around(columns, rows))
  _ = sitting.press("")

  // Places are counted back from the picture's far corner, since that's where spaces are cut off.
  var places: List<Place> = [(columns - Int(first.0) % columns, rows - Int(first.1) % rows)]
  for index, (across, below) in moves {
    beyond = if index == moves.size - 1 { 2 } else { 0 }
    (width, height) = (columns + beyond, rows + beyond)
    places.push((width - Int(across) % width, height - Int(below) % height))
  }

  last = places[places.size - 1]
  from = expected.track.cells.find(sitting.cell_at(places[0]))
  to = expected.track.cells.find(sitting.cell_at(last))
  _ = sitting.drag(places)
  is_on_paper = last.0 <= columns and last.1 <= rows
  if from is some(origin) and origin != 0 and to is some(end) and end != origin and is_on_paper {
    expected.stamp(origin, :jump(end))
  }

  expect sitting.board() == expected
  expect sitting.editor.app.selected == (from else 0)
}

test "a mouse that strays onto the row above doesn't rub out the row that it left" {
  opened = board_with(15, [(13, :roll_again), (14, :miss_turn)], columns: 6)
  var sitting = Sitting(opened)
  expect sitting.drag([
    sitting.over(3, 2),
    sitting.over(3, 1),
    sitting.over(2, 1),
    sitting.over(1, 1),
  ]).contains("can't cross itself")
  expect sitting.board() == opened
}

// Whether a cell is on the straight line from one cell to another, along a row or a column.
fn is_on_the_way(cell: Cell, from: Cell, to: Cell) -> Bool {
  (from.column == to.column or from.row == to.row)
    and min(from.column, to.column) <= cell.column <= max(from.column, to.column)
    and min(from.row, to.row) <= cell.row <= max(from.row, to.row)
}

test "drawing with the mouse rubs out just the spaces that it goes straight back over" (
  finish: u8,
  moves: Places,
) {
  var sitting = Sitting(board_with(2 + Int(finish) % 18, [], columns: 5))
  _ = sitting.press("")
  places = moves.map(((across, below)) => (1 + Int(across) % 8 * 7, 1 + Int(below) % 7 * 3))
  goals = places.map(place => sitting.cell_at(place))
  pen = sitting.board().track.end()
  sitting.hold([sitting.over(pen.column, pen.row)])
  for index, goal in goals {
    before = sitting.board().track
    sitting.mouse(:drag(:left), places[index])

    // Finish goes back as far as it can, but never onto Start.
    var remaining = copy before.cells
    while remaining.size > 2 and is_on_the_way(remaining[remaining.size - 2], before.end(), goal) {
      _ = remaining.pop()
    }

    after = sitting.board().track
    expect after.cells.first_items(remaining.size) == remaining
    expect after.cells[remaining.size..].all(cell => not before.cells.has(cell))
  }
}

test "no keys, clicks or screen sizes break the editor" (actions: List<Action>) {
  var sitting = Sitting(board_with(11, [(2, :jump(9)), (7, :back(3))], columns: 4))
  for action in actions {
    sitting.act(action)
    shown = sitting.editor.app
    expect shown.board.game.has(shown.selected)
    expect shown.forecast.value == Forecast.of(shown.board.game)
  }
}

test "whatever came before, a click only selects, and the paper stays still" (
  actions: List<Action>,
  extra: (u8, u8),
  aim: (u8, u8),
) {
  var sitting = Sitting(board_with(159, [], columns: 16))
  for action in actions.first_items(12) { sitting.act(action) }
  (columns, rows) = (70 + Int(extra.0) % 20, 4 + Int(extra.1) % 20)
  sitting.resize(screen_around(columns, rows))
  _ = sitting.press("")

  // A dialog or the deck hides the paper, and a drag that a key began is meant to be ended by a
  // click.
  before = copy sitting.editor
  if sitting.has_quit() or before.mode is :writing_note | :naming | :help | :report { return }

  if before.is_in_deck or (before.mode is :dragging(_) and not before.is_mouse_down()) { return }

  camera = sitting.camera()
  place = (columns - Int(aim.0) % columns, rows - Int(aim.1) % rows)
  number = before.app.board.track.cells.find(sitting.cell_at(place)) else return
  for act in [MouseAction.press(:left), :drag(:left), :release(:left)] {
    sitting.mouse(act, place)
    expect sitting.camera() == camera
    expect sitting.board() == before.app.board.value
    expect sitting.editor.app.selected == number
  }
}

test "the title line names the dice and the ending that are in use" {
  var sitting = Sitting(board_with(9, []))
  for (dice, name) in [
    (Dice.two_dice, "two dice"),
    (:three_sided, "a 1-2-3 die"),
    (:four_sided, "a 4-sided die"),
    (:eight_sided, "an 8-sided die"),
    (:six_sided, "one die"),
  ] {
    expect sitting.press("o").contains(" {name} (o), any roll finishes (e)")
    expect sitting.board().game.dice == dice
  }

  for (ending, name) in [
    (Ending.exact_roll, "exact roll finishes"),
    (:bounce_back, "bounce off Finish"),
    (:any_roll, "any roll finishes"),
  ] {
    expect sitting.press("e").contains(" one die (o), {name} (e)")
    expect sitting.board().game.ending == ending
  }
}

type Edit =
  | insert
  | remove
  | stamp(Stamp)
  | draw(Direction)
  | note
  | head_start
  | rename
  | dice
  | ending
  | ready
  | undo
  | redo
  | add_card
  | remove_card(u8)
  | stamp_card(u8, Stamp)
  | write_card(u8)

// The keys that README.md gives for an edit to the selected space.
fn keys_for(step: Edit, shown: Board) -> Text {
  match step {
    :insert => "i"
    :remove => "x"
    :stamp(stamp) => match event_for(stamp, shown.game) {
      :nothing => "c"
      :jump(to) => "s{go_to(to)}\r"
      :forward(steps) => "f{steps}"
      :back(steps) => "b{steps}"
      :miss_turn => "m"
      :roll_again => "r"
      :take_card => "t"
    }
    :draw(direction) => "d{arrow_key(direction)}\r"
    :note => "wla\r"
    :head_start => "g"
    :rename => "n!\r"
    :dice => "o"
    :ending => "e"
    :ready => "y"
    :undo => "u"
    :redo => "U"
    :add_card => "ka{escape}"
    :remove_card(choice) => keys_on_card(choice, :remove, shown)
    :stamp_card(choice, stamp) => keys_on_card(choice, :stamp(stamp), shown)
    :write_card(choice) => keys_on_card(choice, :note, shown)
  }
}

// They're the same as on a space.
fn keys_on_card(choice: u8, step: Edit, shown: Board) -> Text {
  if shown.game.deck.is_empty() { return "" }
  "k{home}{down.repeat(Int(choice) % shown.game.deck.size)}{keys_for(step, shown)}{escape}"
}

// The change that those keys should ask for. What each change does is proved in board.stet.
fn apply(edit shown: Board, step: Edit, selected: Int) {
  (finish, dice, ending) = (shown.game.finish(), shown.game.dice, shown.game.ending)
  var deck = shown.game.deck
  match step {
    :insert => shown.insert(if selected == finish { finish } else { selected + 1 })
    :remove => shown.remove(selected)
    :stamp(stamp) => {
      event = event_for(stamp, shown.game)
      shown.stamp(selected, event)
    }
    :draw(direction) => if shown.track.end().toward(direction) == shown.track.cells[finish - 1] {
      shown.remove(finish - 1)
    } else {
      shown.extend(direction)
    }
    :note => {
      note = shown.game.spaces[selected].note + "la"
      shown.write_note(selected, note)
    }
    :head_start => shown.toggle_head_start(selected)
    :rename => shown.title.add("!")
    :dice => shown.set_rules(Dice.all[(Int(dice) + 1) % 5], ending)
    :ending => shown.set_rules(dice, Ending.all[(Int(ending) + 1) % 3])
    :ready => shown.mark_ready()
    :undo | :redo => {}
    :add_card => deck.push(Card {})
    :remove_card(_) | :stamp_card(_, _) | :write_card(_) if deck.is_empty() => {}
    :remove_card(choice) => _ = deck.remove(Int(choice) % deck.size)
    :stamp_card(_, :take_card) => {}
    :stamp_card(choice, stamp) => deck[Int(choice) % deck.size].event = event_for(stamp, shown.game)
    :write_card(choice) => deck[Int(choice) % deck.size].note.add("la")
  }

  if step is :add_card | :remove_card(_) | :stamp_card(_, _) | :write_card(_) {
    shown.set_deck(deck)
  }
}

// Each edit comes with the space that it's made on.
type Edits = List<(u8, Edit)> where it.size <= 24

test "each key makes its own change, and undo walks along a plain list of boards" (edits: Edits) {
  var boards: List<Board> = [board_with(7, [(2, :jump(5)), (4, :back(1))], columns: 3)], at = 0
  boards[0].set_deck(cards([:jump(6), :back(2)]))
  var sitting = Sitting(boards[0])
  for (choice, step) in edits {
    selected = Int(choice) % boards[at].game.spaces.size
    _ = sitting.press(go_to(selected) + keys_for(step, boards[at]))

    var changed = boards[at]
    apply(edit changed, step, selected) catch _ {}
    if changed != boards[at] {
      boards.truncate(at + 1)
      boards.push(changed)
      at += 1
    }

    if step is :undo { at = max(at - 1, 0) }
    if step is :redo { at = min(at + 1, boards.size - 1) }
    expect sitting.board() == boards[at]
    expect sitting.press("").contains("Head start:") == (boards[at].game.head_start is not none)
  }

  _ = sitting.press("U".repeat(boards.size))
  for earlier in reverse boards {
    expect sitting.board() == earlier
    _ = sitting.press("u")
  }
}

// A screen that shows the whole of a straight track.
const wide = (130, 24)

test "on the wide screen, a space is shown where the tests point at it" {
  var sitting = Sitting(straight_track(), wide)
  expect sitting.find("START") == sitting.over(0) and sitting.find("FINISH") == sitting.over(12)
  expect sitting.over(16).0 >= wide.0 - 22  // That's in the sidebar.
}

test "a key that's pressed during a click does its usual job, and the next click only selects" {
  var sitting = Sitting(straight_track([(2, :roll_again)]), wide)
  sitting.hold([sitting.over(2)])
  _ = sitting.press("m")
  sitting.mouse(:release(:left), sitting.over(2))
  _ = sitting.drag([sitting.over(6)])
  expect sitting.board() == straight_track([(2, :miss_turn)])
  expect sitting.editor.app.selected == 6
}

test "a key that's pressed during a drag cancels it" {
  opened = straight_track([(2, :miss_turn)])
  var sitting = Sitting(opened, wide)
  key = each("h", "\r")
  sitting.hold([sitting.over(2), sitting.over(4)])
  _ = sitting.press(key)
  sitting.mouse(:drag(:left), sitting.over(6))
  sitting.mouse(:release(:left), sitting.over(6))
  expect sitting.editor.app.selected == 2
  _ = sitting.drag([sitting.over(10)])
  expect sitting.board() == opened and sitting.editor.app.selected == 10
  expect sitting.press("").contains("×17") == (key == "h")
}

test "a click ends a shortcut that s began" {
  var sitting = Sitting(straight_track(), wide)
  _ = sitting.drag([sitting.over(2)])
  _ = sitting.press("s")
  _ = sitting.drag([sitting.over(6)])
  expect sitting.board() == straight_track([(2, :jump(6))])
}

test "a key ends drawing with the mouse, and keeps what's drawn" {
  var sitting = Sitting(board_with(5, []), wide)
  sitting.hold([sitting.over(5), sitting.over(7)])
  _ = sitting.press("h")
  sitting.mouse(:drag(:left), sitting.over(9))
  sitting.mouse(:release(:left), sitting.over(9))
  expect sitting.board() == board_with(7, []) and sitting.editor.shows_heat
}

// Every command, and some keys that aren't, with Ctrl-Z, Ctrl-X, Ctrl-L, Tab and Shift-Right.
fn every_key() -> List<Text> {
  var pressed: List<Text> = Command.all.map(command => "{command.key}")
  for key in loose_keys { pressed.push(key) }
  pressed + [" ", "z", ctrl_z, "\x18", "\x0c", "\t", "\x1b[1;2C"]
}

// The twin never holds the button down. Cell 13 is blank paper, and 16 is in the sidebar.
test "any key during a drag does just what it would with the pressed space chosen" {
  var sitting = Sitting(card_board([], [:nothing]), wide)
  var twin = Sitting(card_board([], [:nothing]), wide)
  (from, to) = each((2, 2), (2, 6), (1, 12), (0, 4), (9, 13), (11, 16))
  _ = sitting.press(".m")
  _ = twin.press(".m{go_to(from)}")

  // The button may go down to end a shortcut, or to pick a card's space, that `s` began.
  before = each("", "s", "ks")
  _ = sitting.press(before)
  _ = twin.press(before.trim_suffix("s"))

  sitting.hold([sitting.over(from), sitting.over(to)])
  key = each(every_key())
  expect sitting.press(key) == twin.press(key)

  sitting.mouse(:drag(:left), sitting.over(7))
  sitting.mouse(:release(:left), sitting.over(7))
  expect sitting.press("") == twin.press("")

  _ = sitting.drag([sitting.over(10)])
  _ = twin.drag([twin.over(10)])
  expect sitting.press("") == twin.press("")
  expect sitting.board() == twin.board()
}

test "a click of another button doesn't end a shortcut" {
  var sitting = Sitting(straight_track(), wide)
  sitting.hold([sitting.over(2), sitting.over(4)])
  button = each(Button.right, :middle)
  sitting.mouse(:press(button), sitting.over(4))
  sitting.mouse(:release(button), sitting.over(4))
  sitting.mouse(:drag(:left), sitting.over(6))
  if each(true, false) {
    sitting.mouse(:release(:left), sitting.over(6))
    expect sitting.board() == straight_track([(2, :jump(6))])
  } else {
    sitting.mouse(:drag(:left), sitting.over(13))
    sitting.mouse(:release(:left), sitting.over(13))
    expect sitting.board() == straight_track()
  }
}

test "a click of another button doesn't end drawing" {
  var sitting = Sitting(board_with(5, []), wide)
  sitting.hold([sitting.over(5), sitting.over(7)])
  sitting.mouse(:press(:right), sitting.over(7))
  sitting.mouse(:release(:right), sitting.over(7))
  sitting.mouse(:drag(:left), sitting.over(9))
  sitting.mouse(:release(:left), sitting.over(9))
  expect sitting.board() == board_with(9, [], columns: 10)
}

// The left button is down throughout. Each step moves the mouse, or else presses or lets go of
// another button.
type DragStep = move(u8, u8) | right | middle
type DragSteps = List<DragStep> where it.size <= 12

// The mouse goes all over the screen, so it scrolls the picture too. The oldest terminals don't say
// which button was let go.
test "other buttons have no effect on a drag, wherever they're pressed and let go" (
  steps: DragSteps,
  is_drawing: Bool,
  is_held_first: Bool,
  names_buttons: Bool,
) {
  opened = board_with(99, [], columns: 10)
  var sitting = Sitting(opened), twin = Sitting(opened)
  expect sitting.press(end_key) == twin.press(end_key)
  var place = twin.find(if is_drawing { "FINISH" } else { " 76 " }) else panic("it isn't shown")
  var held: List<Button> = if is_held_first { [:right] } else { [] }
  for button in held { sitting.mouse(:press(button), place) }
  sitting.mouse(:press(:left), place)
  twin.mouse(:press(:left), place)
  for step in steps {
    if step is :move(column, row) {
      place = (79 - Int(column) % 80, 23 - Int(row) % 24)
      sitting.mouse(:drag(:left), place)
      twin.mouse(:drag(:left), place)
    } else {
      button: Button = if step is :right { :right } else { :middle }
      if held.find(button) is some(at) {
        _ = held.remove(at)
        sitting.mouse(:release(if names_buttons { button } else { none }), place)
      } else {
        held.push(button)
        sitting.mouse(:press(button), place)
      }
    }

    expect sitting.press("") == twin.press("")
  }

  held.insert(0, :left)
  for button in held {
    sitting.mouse(:release(if names_buttons { button } else { none }), place)
  }

  twin.mouse(:release(:left), place)
  expect sitting.press("") == twin.press("")
  expect sitting.board() == twin.board()
}

test "a terminal that doesn't name buttons makes no jump if the left is let go before another" {
  var sitting = Sitting(straight_track(), wide)
  sitting.hold([sitting.over(2), sitting.over(4)])
  sitting.mouse(:press(:right), sitting.over(4))
  sitting.mouse(:release(none), sitting.over(4))
  sitting.mouse(:drag(:right), sitting.over(6))
  sitting.mouse(:release(none), sitting.over(6))
  _ = sitting.drag([sitting.over(8)])
  expect sitting.board() == straight_track() and sitting.editor.app.selected == 8
}

test "the button and the wheel do nothing beside the paper, though a space is hidden there" {
  var sitting = Sitting(board_with(59, [], columns: 20))
  before = sitting.press("")
  sitting.mouse(each(MouseAction.press(:left), :scroll_down), (60, 4))
  expect sitting.press("") == before
}

test "a terminal that doesn't name buttons keeps the drag, whichever order the others come up in" {
  var sitting = Sitting(straight_track(), wide)
  sitting.hold([sitting.over(2), sitting.over(4)])
  sitting.mouse(:press(:right), sitting.over(4))
  sitting.mouse(:press(:middle), sitting.over(4))
  sitting.mouse(:release(none), sitting.over(4))
  sitting.mouse(:press(:right), sitting.over(4))
  sitting.mouse(:release(none), sitting.over(4))
  sitting.mouse(:release(none), sitting.over(4))
  sitting.mouse(:drag(:left), sitting.over(6))
  sitting.mouse(:release(none), sitting.over(6))
  expect sitting.board() == straight_track([(2, :jump(6))])
}

test "for the mouse, the gap just under a space or just to its right is part of it" {
  var sitting = Sitting(straight_track(), wide)
  (across, below, to) = each((0, 2, 4), (6, 0, 4), (6, 2, 4), (-1, 0, 3), (0, -1, 2))
  (two, four) = (sitting.over(2), sitting.over(4))
  sitting.mouse(:press(:left), (two.0 + 6, two.1 + 2))
  sitting.mouse(:release(:left), (four.0 + across, four.1 + below))
  expect sitting.editor.app.selected == 2
  expect sitting.board().game.spaces[2].event == if to == 2 { :nothing } else { :jump(to) }
}
