// What the mouse points at, and what it draws and scrolls. drag.tests has what ends a drag.
import extra/tui { MouseAction }
import ./board { Board }
import ./keys { Place, end_key, mouse_code }
import ./samples { board_with, drawn, straight_track }
import ./sitting { Action, Sitting, screen_around, wide }
import ./track { Cell, Direction }

test "the mouse draws a track, selects, and drags a slide" {
  var sitting = Sitting(Board.new())
  _ = sitting.drag([
    sitting.over(1),
    sitting.over(3),
    sitting.over(3, 2),
    sitting.over(1, 2),
    sitting.over(2, 2),
  ])
  expect sitting.board().track.steps() == [:right, :right, :right, :down, :down, :left]
  expect sitting.drag([sitting.over(2)]).contains("Space 2")
  expect sitting.drag([sitting.over(3, 1), sitting.over(2, 1), sitting.over(1)])
    .contains("Slide to 1")
}

// Clicking, and the wheel.

test "a click or a double click on a space that's cut off by the screen's edge only selects it" {
  opened = board_with(59, [(13, :miss_turn)], columns: 20)
  var sitting = Sitting(opened, (120, 30))
  expect sitting.press("").lines()[4].contains("› 13   4 players")
  place = (sitting.over(13).0 + each(0, 1), 4)
  for _ in 0..each(1, 2) { _ = sitting.drag([place]) }
  expect sitting.editor.app.selected == 13 and sitting.board() == opened
}

test "a key or the wheel brings the selection into view again after a click" {
  var sitting = Sitting(board_with(59, [], columns: 20), (120, 30))
  place = (93, 4)  // just inside space 13
  _ = sitting.drag([place])
  expect sitting.press(each("m", mouse_code(:scroll_down, place))).contains("› 13   ›")
}

test "the wheel chooses a space above or below, but not during a shortcut" {
  var sitting = Sitting(board_with(20, [], columns: 7))
  _ = sitting.press("..")
  place = sitting.over(2)
  for (act, chosen) in [
    (MouseAction.scroll_down, 11),
    (:scroll_down, 16),
    (:scroll_down, 16),
    (:scroll_up, 11),
  ] {
    sitting.mouse(act, place)
    expect sitting.editor.app.selected == chosen
  }

  before = sitting.press("s")
  sitting.mouse(each(MouseAction.scroll_up, :scroll_down), place)
  expect sitting.press("") == before and sitting.editor.app.selected == 11
}

test "the button and the wheel do nothing beside the paper, though a space is hidden there" {
  var sitting = Sitting(board_with(59, [], columns: 20))
  before = sitting.press("")
  sitting.mouse(each(MouseAction.press(:left), :scroll_down), (60, 4))
  expect sitting.press("") == before
}

test "whatever came before, a click only selects, and the paper stays still" (
  actions: List<Action>,
  extra: (u8, u8),
  aim: (u8, u8),
) {
  var sitting = Sitting(board_with(159, [], columns: 16))
  for action in actions.first_items(12) { sitting.act(action) }
  (columns, rows) = (70 + Int(extra.0) % 20, 4 + Int(extra.1) % 20)
  sitting.resize(screen_around(columns, rows))
  _ = sitting.press("")

  // A dialog or the deck hides the paper, and a drag that a key began is meant to be ended by a
  // click.
  before = copy sitting.editor
  if sitting.has_quit() or before.mode is :writing_note | :naming | :help | :report { return }

  if before.is_in_deck or (before.mode is :dragging(_) and not before.is_mouse_down()) { return }

  camera = sitting.camera()
  place = (columns - Int(aim.0) % columns, rows - Int(aim.1) % rows)
  number = before.app.board.track.cells.find(sitting.cell_at(place)) else return
  for act in [MouseAction.press(:left), :drag(:left), :release(:left)] {
    sitting.mouse(act, place)
    expect sitting.camera() == camera
    expect sitting.board() == before.app.board.value
    expect sitting.editor.app.selected == number
  }
}

// Dragging a shortcut or slide.

test "for the mouse, the gap just under a space or just to its right is part of it" {
  var sitting = Sitting(straight_track(), wide)
  (across, below, to) = each((0, 2, 4), (6, 0, 4), (6, 2, 4), (-1, 0, 3), (0, -1, 2))
  (two, four) = (sitting.over(2), sitting.over(4))
  sitting.mouse(:press(:left), (two.0 + 6, two.1 + 2))
  sitting.mouse(:release(:left), (four.0 + across, four.1 + below))
  expect sitting.editor.app.selected == 2
  expect sitting.board().game.spaces[2].event == if to == 2 { :nothing } else { :jump(to) }
}

type Places = List<(u8, u8)> where it.size <= 3

// With no moves it's a click. Only the last one may leave the paper.
test "on any screen, the mouse joins just the spaces that it was pressed and let go on" (
  extra: (u8, u8),
  first: (u8, u8),
  moves: Places,
) {
  (columns, rows) = (10 + Int(extra.0) % 50, 4 + Int(extra.1) % 20)
  var expected = board_with(99, [], columns: 10)
  var sitting = Sitting(expected, screen_around(columns, rows))
  _ = sitting.press("")

  // Places are counted back from the picture's far corner, since that's where spaces are cut off.
  var places: List<Place> = [(columns - Int(first.0) % columns, rows - Int(first.1) % rows)]
  for index, (across, below) in moves {
    beyond = if index == moves.size - 1 { 2 } else { 0 }
    (width, height) = (columns + beyond, rows + beyond)
    places.push((width - Int(across) % width, height - Int(below) % height))
  }

  last = places[places.size - 1]
  from = expected.track.cells.find(sitting.cell_at(places[0]))
  to = expected.track.cells.find(sitting.cell_at(last))
  _ = sitting.drag(places)
  is_on_paper = last.0 <= columns and last.1 <= rows
  if from is some(origin) and origin != 0 and to is some(end) and end != origin and is_on_paper {
    expected.stamp(origin, :jump(end))
  }

  expect sitting.board() == expected
  expect sitting.editor.app.selected == (from else 0)
}

// Scrolling during a drag.

test "dragging over the edge scrolls the paper, so that a jump can end far away" {
  var sitting = Sitting(board_with(59, [], columns: 20))
  expect not sitting.press("").contains("› 10")
  (last, beside) = (sitting.over(7), sitting.over(8))
  sitting.hold([sitting.over(1), beside, beside, beside])
  expect sitting.press("").contains("› 10")
  sitting.mouse(:drag(:left), last)
  sitting.mouse(:release(:left), last)
  expect sitting.press("").contains("Shortcut to 10")
}

test "a slide can be dragged far to the left" {
  var expected = board_with(29, [], columns: 30), sitting = Sitting(expected)
  _ = sitting.press(end_key)
  from = sitting.find(" 27 ") else panic("27 isn't shown")
  sitting.mouse(:press(:left), from)
  for move in 0..30 {
    if sitting.find(" 3 ") is none { sitting.mouse(:drag(:left), (0, from.1 + move % 2)) }
  }

  to = sitting.find(" 3 ") else panic("3 isn't shown")
  sitting.mouse(:drag(:left), to)
  sitting.mouse(:release(:left), to)
  expected.stamp(27, :jump(3))
  expect sitting.board() == expected
}

// A track that ends with 30 steps in this direction.
fn long_board(direction: Direction) -> Board {
  drawn([(if direction is :left { :down } else { direction }, 1), (direction, 15), (direction, 15)])
}

// The place on the edge of a screen of this size that's in this direction from `place`.
fn edge_from(place: Place, direction: Direction, size: (Int, Int)) -> Place {
  match direction {
    :right => (size.0 - 1, place.1)
    :down => (place.0, size.1 - 1)
    :left => (0, place.1)
    :up => (place.0, 0)
  }
}

test "a jump can be dragged far in any direction, from anywhere along the screen's edge" (
  extra: (u8, u8),
  aim: (u8, u8),
  lets_go_at_edge: Bool,
) {
  direction = each(Direction.all)
  size = (50 + Int(extra.0) % 70, 12 + Int(extra.1) % 30)
  var expected = long_board(direction), sitting = Sitting(expected, size)
  _ = sitting.press("......")
  sitting.mouse(:press(:left), sitting.find(" 6 ") else panic("it isn't shown"))
  place = (1 + Int(aim.0) % (size.0 - 24), 1 + Int(aim.1) % (size.1 - 3))
  edge = edge_from(place, direction, size)
  for _ in 0..30 { sitting.mouse(:drag(:left), edge) }

  goal = sitting.find(" 30 ") else panic("it didn't scroll that far")
  if lets_go_at_edge {
    sitting.mouse(:release(:left), edge)
  } else {
    sitting.mouse(:drag(:left), goal)
    sitting.mouse(:release(:left), goal)
    expected.stamp(6, :jump(30))
  }

  expect sitting.board() == expected
}

test "a track can be drawn far in any direction" (extra: (u8, u8)) {
  direction = each(Direction.all)
  size = (50 + Int(extra.0) % 70, 12 + Int(extra.1) % 30)
  var sitting = Sitting(long_board(direction), size)
  _ = sitting.press(end_key)
  finish = sitting.find("FINISH") else panic("it isn't shown")
  sitting.mouse(:press(:left), finish)
  for _ in 0..20 {
    sitting.mouse(:drag(:left), edge_from(finish, direction, size))
  }

  steps = sitting.board().track.steps()
  added = steps[32..]
  expect added.size >= 20 and added.all(step => step == direction)
  expect sitting.find("FINISH") is not none
}

// Rubbing out.

test "a mouse that strays onto the row above doesn't rub out the row that it left" {
  opened = board_with(15, [(13, :roll_again), (14, :miss_turn)], columns: 6)
  var sitting = Sitting(opened)
  expect sitting.drag([
    sitting.over(3, 2),
    sitting.over(3, 1),
    sitting.over(2, 1),
    sitting.over(1, 1),
  ]).contains("can't cross itself")
  expect sitting.board() == opened
}

// Whether a cell is on the straight line from one cell to another, along a row or a column.
fn is_on_the_way(cell: Cell, from: Cell, to: Cell) -> Bool {
  (from.column == to.column or from.row == to.row)
    and min(from.column, to.column) <= cell.column <= max(from.column, to.column)
    and min(from.row, to.row) <= cell.row <= max(from.row, to.row)
}

test "drawing with the mouse rubs out just the spaces that it goes straight back over" (
  finish: u8,
  moves: Places,
) {
  var sitting = Sitting(board_with(2 + Int(finish) % 18, [], columns: 5))
  _ = sitting.press("")
  places = moves.map(((across, below)) => (1 + Int(across) % 8 * 7, 1 + Int(below) % 7 * 3))
  goals = places.map(place => sitting.cell_at(place))
  pen = sitting.board().track.end()
  sitting.hold([sitting.over(pen.column, pen.row)])
  for index, goal in goals {
    before = sitting.board().track
    sitting.mouse(:drag(:left), places[index])

    // Finish goes back as far as it can, but never onto Start.
    var remaining = copy before.cells
    while remaining.size > 2 and is_on_the_way(remaining[remaining.size - 2], before.end(), goal) {
      _ = remaining.pop()
    }

    after = sitting.board().track
    expect after.cells.first_items(remaining.size) == remaining
    expect after.cells[remaining.size..].all(cell => not before.cells.has(cell))
  }
}
