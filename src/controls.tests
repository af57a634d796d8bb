// What the keys do to the board.
import ./forecast { Forecast }
import ./game { Card, Dice, Ending }
import ./keys { arrow_key, ctrl_u, down, end_key, escape, go_to, home, left, right, up }
import ./samples { Stamp, board_with, cards, event_for, straight_track }
import ./sitting { Action, Sitting, screen_after }

test "a new board opens with the pen down" {
  var sitting = Sitting(Board.new())
  expect sitting.press("{right}{right}").contains("START › 1    › 2    ›FINISH")
  expect sitting.press("{down}{up}{left}u{up}").contains("START › 1    › 2    › 3")
  expect sitting.press("\r{left}{left}").contains("? keys  q quit")
  expect sitting.board().game.finish() == 4
}

test "each stamp has a key" {
  var sitting = Sitting(board_with(9, []))
  expect sitting.press(".m.r.f3.b1.mc.t").contains("› miss › again› +3   › -1   ›      › card ›")
}

test "a key that can't do its job says why, at once" {
  (key, reason) = each(
    ("u", "There's nothing to undo."),
    ("U", "There's nothing to redo."),
    ("a", "Press k to see the deck, and then a to add a card."),
    ("f", "Start and Finish can't be stamped or removed."),
    ("s", "Start and Finish can't be stamped or removed."),
  )
  expect screen_after(straight_track(), key).contains(reason)
}

test "any key but 1 to 9 cancels a stamp that needs a number" {
  var sitting = Sitting(straight_track())
  expect sitting.press(".f0bmu").contains("There's nothing to undo.")
  expect sitting.board() == straight_track()
}

test "a board is ready only once its trap is gone" {
  var sitting = Sitting(board_with(9, []))
  screen = sitting.press("oey")
  expect screen.contains("DRAFT") and screen.contains("can reach space 8, and could never finish")
  expect sitting.press("{end_key},b2y").contains("READY")
}

test "letters that are typed into a dialog aren't commands" {
  var sitting = Sitting(board_with(9, []))
  expect sitting.press(".wquack\rn{ctrl_u}Duck Dash\r").contains("Duck Dash")
  expect sitting.press("w twice{escape}").contains("quack")
  expect sitting.board().game.spaces[1].note == "quack" and not sitting.has_quit()
}

test "no keys, clicks or screen sizes break the editor" (actions: List<Action>) {
  var sitting = Sitting(board_with(11, [(2, :jump(9)), (7, :back(3))], columns: 4))
  for action in actions {
    sitting.act(action)
    shown = sitting.editor.app
    expect shown.board.game.has(shown.selected)
    expect shown.forecast.value == Forecast.of(shown.board.game)
  }
}

// The keys against a plain model.

type Edit =
  | insert
  | remove
  | stamp(Stamp)
  | draw(Direction)
  | note
  | head_start
  | rename
  | dice
  | ending
  | ready
  | undo
  | redo
  | add_card
  | remove_card(u8)
  | stamp_card(u8, Stamp)
  | write_card(u8)

// The keys that README.md gives for an edit to the selected space.
fn keys_for(step: Edit, shown: Board) -> Text {
  match step {
    :insert => "i"
    :remove => "x"
    :stamp(stamp) => match event_for(stamp, shown.game) {
      :nothing => "c"
      :jump(to) => "s{go_to(to)}\r"
      :forward(steps) => "f{steps}"
      :back(steps) => "b{steps}"
      :miss_turn => "m"
      :roll_again => "r"
      :take_card => "t"
    }
    :draw(direction) => "d{arrow_key(direction)}\r"
    :note => "wla\r"
    :head_start => "g"
    :rename => "n!\r"
    :dice => "o"
    :ending => "e"
    :ready => "y"
    :undo => "u"
    :redo => "U"
    :add_card => "ka{escape}"
    :remove_card(choice) => keys_on_card(choice, :remove, shown)
    :stamp_card(choice, stamp) => keys_on_card(choice, :stamp(stamp), shown)
    :write_card(choice) => keys_on_card(choice, :note, shown)
  }
}

// They're the same as on a space.
fn keys_on_card(choice: u8, step: Edit, shown: Board) -> Text {
  if shown.game.deck.is_empty() { return "" }
  "k{home}{down.repeat(Int(choice) % shown.game.deck.size)}{keys_for(step, shown)}{escape}"
}

// The change that those keys should ask for. What each change does is proved in board.stet.
fn apply(edit shown: Board, step: Edit, selected: Int) {
  (finish, dice, ending) = (shown.game.finish(), shown.game.dice, shown.game.ending)
  var deck = shown.game.deck
  match step {
    :insert => shown.insert(if selected == finish { finish } else { selected + 1 })
    :remove => shown.remove(selected)
    :stamp(stamp) => {
      event = event_for(stamp, shown.game)
      shown.stamp(selected, event)
    }
    :draw(direction) => if shown.track.end().toward(direction) == shown.track.cells[finish - 1] {
      shown.remove(finish - 1)
    } else {
      shown.extend(direction)
    }
    :note => {
      note = shown.game.spaces[selected].note + "la"
      shown.write_note(selected, note)
    }
    :head_start => shown.toggle_head_start(selected)
    :rename => shown.title.add("!")
    :dice => shown.set_rules(Dice.all[(Int(dice) + 1) % 5], ending)
    :ending => shown.set_rules(dice, Ending.all[(Int(ending) + 1) % 3])
    :ready => shown.mark_ready()
    :undo | :redo => {}
    :add_card => deck.push(Card {})
    :remove_card(_) | :stamp_card(_, _) | :write_card(_) if deck.is_empty() => {}
    :remove_card(choice) => _ = deck.remove(Int(choice) % deck.size)
    :stamp_card(_, :take_card) => {}
    :stamp_card(choice, stamp) => deck[Int(choice) % deck.size].event = event_for(stamp, shown.game)
    :write_card(choice) => deck[Int(choice) % deck.size].note.add("la")
  }

  if step is :add_card | :remove_card(_) | :stamp_card(_, _) | :write_card(_) {
    shown.set_deck(deck)
  }
}

// Each edit comes with the space that it's made on.
type Edits = List<(u8, Edit)> where it.size <= 24

test "each key makes its own change, and undo walks along a plain list of boards" (edits: Edits) {
  var boards: List<Board> = [board_with(7, [(2, :jump(5)), (4, :back(1))], columns: 3)], at = 0
  boards[0].set_deck(cards([:jump(6), :back(2)]))
  var sitting = Sitting(boards[0])
  for (choice, step) in edits {
    selected = Int(choice) % boards[at].game.spaces.size
    _ = sitting.press(go_to(selected) + keys_for(step, boards[at]))

    var changed = boards[at]
    apply(edit changed, step, selected) catch _ {}
    if changed != boards[at] {
      boards.truncate(at + 1)
      boards.push(changed)
      at += 1
    }

    if step is :undo { at = max(at - 1, 0) }
    if step is :redo { at = min(at + 1, boards.size - 1) }
    expect sitting.board() == boards[at]
    expect sitting.press("").contains("Head start:") == (boards[at].game.head_start is not none)
  }

  _ = sitting.press("U".repeat(boards.size))
  for earlier in reverse boards {
    expect sitting.board() == earlier
    _ = sitting.press("u")
  }
}
