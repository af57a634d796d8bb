// What ends a drag, and what doesn't. deck.tests has the picking of a card's space.
import extra/tui { Button }
import server/scenarios
import ./controls { Command }
import ./keys { ctrl_z, down, end_key, escape, go_to, right }
import ./machine { open_board, press, quit, saved_board }
import ./main { on_a_machine }
import ./samples { board_with, card_board, straight_track }
import ./sitting { Sitting, loose_keys, wide }

// A drag with the keys.

test "a shortcut is dragged with the keys, and stays attached" {
  var sitting = Sitting(board_with(15, []))
  expect sitting.press(".s{down}{right}\r").contains("▲13")
  expect sitting.press("i").contains("▲14")
  expect not sitting.press("s{down}{escape}").contains("▲13")
}

test "the space bar or s also ends a shortcut, a stamp's key doesn't, and q makes none"
    with scenarios {
  on_a_machine(() => {
    program = open_board(straight_track())
    both = straight_track([(2, :jump(6)), (3, :jump(5))])
    press(program, "{go_to(2)}s{go_to(6)} {go_to(3)}s{go_to(5)}s", ["Space 3"])
    expect saved_board() == both
    press(program, "{go_to(4)}sm\r", ["Space 4"])
    expect saved_board() == both
    press(program, "s{go_to(6)}", ["Move to where it should end"])
    quit(program)
    expect saved_board() == both
  })
}

test "a click ends a shortcut that s began" {
  var sitting = Sitting(straight_track(), wide)
  _ = sitting.drag([sitting.over(2)])
  _ = sitting.press("s")
  _ = sitting.drag([sitting.over(6)])
  expect sitting.board() == straight_track([(2, :jump(6))])
}

// Letting go of the left button.

test "a jump that's dropped on empty paper is canceled" {
  var sitting = Sitting(board_with(9, []))
  _ = sitting.drag([sitting.over(1), sitting.over(3), sitting.over(3, 4)])
  expect sitting.board() == board_with(9, [])
}

test "a jump that's dropped on the sidebar is canceled" {
  opened = board_with(59, [], columns: 20)
  var sitting = Sitting(opened)
  beside = sitting.over(8)  // The picture ends with space 7.
  sitting.hold([sitting.over(1), beside])
  expect sitting.press("").contains("Space 8")
  sitting.mouse(:release(:left), beside)
  expect sitting.board() == opened
}

test "a click doesn't finish a drag whose end the terminal never reported" {
  var sitting = Sitting(board_with(9, []))
  sitting.hold([sitting.over(2), (0, 4)])
  _ = sitting.drag([sitting.over(5)])
  expect sitting.board() == board_with(9, []) and sitting.editor.app.selected == 5
}

// A key that's pressed with the button down.

test "a key that's pressed during a click does its usual job, and the next click only selects" {
  var sitting = Sitting(straight_track([(2, :roll_again)]), wide)
  sitting.hold([sitting.over(2)])
  _ = sitting.press("m")
  sitting.mouse(:release(:left), sitting.over(2))
  _ = sitting.drag([sitting.over(6)])
  expect sitting.board() == straight_track([(2, :miss_turn)])
  expect sitting.editor.app.selected == 6
}

test "a key ends drawing with the mouse, and keeps what's drawn" {
  var sitting = Sitting(board_with(5, []), wide)
  sitting.hold([sitting.over(5), sitting.over(7)])
  _ = sitting.press("h")
  sitting.mouse(:drag(:left), sitting.over(9))
  sitting.mouse(:release(:left), sitting.over(9))
  expect sitting.board() == board_with(7, []) and sitting.editor.shows_heat
}

// Every command, and some keys that aren't, with Ctrl-Z, Ctrl-X, Ctrl-L, Tab and Shift-Right.
fn every_key() -> List<Text> {
  var pressed: List<Text> = Command.all.map(command => "{command.key}")
  for key in loose_keys { pressed.push(key) }
  pressed + [" ", "z", ctrl_z, "\x18", "\x0c", "\t", "\x1b[1;2C"]
}

// The twin never holds the button down. Cell 13 is blank paper, and 16 is in the sidebar.
test "any key during a drag does just what it would with the pressed space chosen" {
  var sitting = Sitting(card_board([], [:nothing]), wide)
  var twin = Sitting(card_board([], [:nothing]), wide)
  (from, to) = each((2, 2), (2, 6), (1, 12), (0, 4), (9, 13), (11, 16))
  _ = sitting.press(".m")
  _ = twin.press(".m{go_to(from)}")

  // The button may go down to end a shortcut, or to pick a card's space, that `s` began.
  before = each("", "s", "ks")
  _ = sitting.press(before)
  _ = twin.press(before.trim_suffix("s"))

  sitting.hold([sitting.over(from), sitting.over(to)])
  key = each(every_key())
  expect sitting.press(key) == twin.press(key)

  sitting.mouse(:drag(:left), sitting.over(7))
  sitting.mouse(:release(:left), sitting.over(7))
  expect sitting.press("") == twin.press("")

  _ = sitting.drag([sitting.over(10)])
  _ = twin.drag([twin.over(10)])
  expect sitting.press("") == twin.press("")
  expect sitting.board() == twin.board()
}

// The other buttons.

test "a click of another button doesn't end a shortcut" {
  var sitting = Sitting(straight_track(), wide)
  sitting.hold([sitting.over(2), sitting.over(4)])
  button = each(Button.right, :middle)
  sitting.mouse(:press(button), sitting.over(4))
  sitting.mouse(:release(button), sitting.over(4))
  sitting.mouse(:drag(:left), sitting.over(6))
  if each(true, false) {
    sitting.mouse(:release(:left), sitting.over(6))
    expect sitting.board() == straight_track([(2, :jump(6))])
  } else {
    sitting.mouse(:drag(:left), sitting.over(13))
    sitting.mouse(:release(:left), sitting.over(13))
    expect sitting.board() == straight_track()
  }
}

test "a click of another button doesn't end drawing" {
  var sitting = Sitting(board_with(5, []), wide)
  sitting.hold([sitting.over(5), sitting.over(7)])
  sitting.mouse(:press(:right), sitting.over(7))
  sitting.mouse(:release(:right), sitting.over(7))
  sitting.mouse(:drag(:left), sitting.over(9))
  sitting.mouse(:release(:left), sitting.over(9))
  expect sitting.board() == board_with(9, [], columns: 10)
}

test "a terminal that doesn't name buttons makes no jump if the left is let go before another" {
  var sitting = Sitting(straight_track(), wide)
  sitting.hold([sitting.over(2), sitting.over(4)])
  sitting.mouse(:press(:right), sitting.over(4))
  sitting.mouse(:release(none), sitting.over(4))
  sitting.mouse(:drag(:right), sitting.over(6))
  sitting.mouse(:release(none), sitting.over(6))
  _ = sitting.drag([sitting.over(8)])
  expect sitting.board() == straight_track() and sitting.editor.app.selected == 8
}

test "a terminal that doesn't name buttons keeps the drag, whichever order the others come up in" {
  var sitting = Sitting(straight_track(), wide)
  sitting.hold([sitting.over(2), sitting.over(4)])
  sitting.mouse(:press(:right), sitting.over(4))
  sitting.mouse(:press(:middle), sitting.over(4))
  sitting.mouse(:release(none), sitting.over(4))
  sitting.mouse(:press(:right), sitting.over(4))
  sitting.mouse(:release(none), sitting.over(4))
  sitting.mouse(:release(none), sitting.over(4))
  sitting.mouse(:drag(:left), sitting.over(6))
  sitting.mouse(:release(none), sitting.over(6))
  expect sitting.board() == straight_track([(2, :jump(6))])
}

// The left button is down throughout. Each step moves the mouse, or else presses or lets go of
// another button.
type DragStep = move(u8, u8) | right | middle
type DragSteps = List<DragStep> where it.size <= 12

// The mouse goes all over the screen, so it scrolls the picture too. The oldest terminals don't say
// which button was let go.
test "other buttons have no effect on a drag, wherever they're pressed and let go" (
  steps: DragSteps,
  is_drawing: Bool,
  is_held_first: Bool,
  names_buttons: Bool,
) {
  opened = board_with(99, [], columns: 10)
  var sitting = Sitting(opened), twin = Sitting(opened)
  expect sitting.press(end_key) == twin.press(end_key)
  var place = twin.find(if is_drawing { "FINISH" } else { " 76 " }) else panic("it isn't shown")
  var held: List<Button> = if is_held_first { [:right] } else { [] }
  for button in held { sitting.mouse(:press(button), place) }
  sitting.mouse(:press(:left), place)
  twin.mouse(:press(:left), place)
  for step in steps {
    if step is :move(column, row) {
      place = (79 - Int(column) % 80, 23 - Int(row) % 24)
      sitting.mouse(:drag(:left), place)
      twin.mouse(:drag(:left), place)
    } else {
      button: Button = if step is :right { :right } else { :middle }
      if held.find(button) is some(at) {
        _ = held.remove(at)
        sitting.mouse(:release(if names_buttons { button } else { none }), place)
      } else {
        held.push(button)
        sitting.mouse(:press(button), place)
      }
    }

    expect sitting.press("") == twin.press("")
  }

  held.insert(0, :left)
  for button in held {
    sitting.mouse(:release(if names_buttons { button } else { none }), place)
  }

  twin.mouse(:release(:left), place)
  expect sitting.press("") == twin.press("")
  expect sitting.board() == twin.board()
}
