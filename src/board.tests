import ./samples { board_with, card_board, cards }

test "drawing keeps a shortcut on Finish" {
  var made = board_with(4, [(1, :jump(4))])
  made.extend(:down)
  expect made.game.spaces[1].event == :jump(5) and made.track.cells.size == 6
  expect made.extend(:up) fails :crossing
}

test "a stamp that would close a ring of forced moves is refused" {
  var made = board_with(9, [(2, :jump(7))])
  expect made.stamp(7, :back(5)) fails Refusal.endless([[2, 7, 2]])
  expect made == board_with(9, [(2, :jump(7))])
}

test "so is an insertion or a removal that would close one" {
  var made = board_with(9, [(2, :jump(5)), (5, :back(4))])
  expect made.insert(3) fails Refusal.endless([[2, 6, 2]])
  made = board_with(9, [(2, :jump(5)), (5, :back(2))])
  expect made.remove(3) fails Refusal.endless([[2, 4, 2]])
}

test "Start and Finish can't be stamped or removed" {
  var made = board_with(4, [])
  expect made.stamp(each(0, 4), :miss_turn) fails :start_or_finish
  expect made.remove(each(0, 4)) fails :start_or_finish
}

test "a board with a trap can't be marked ready" {
  var made = board_with(9, [])
  made.set_rules(:two_dice, :exact_roll)
  expect made.mark_ready() fails Refusal.trap(8)
  expect not made.is_ready
}

test "a change makes a ready board a draft, unless it changes nothing" {
  var made = board_with(9, [(3, :miss_turn)])
  made.title = "Dragon Run"
  made.mark_ready()
  made.stamp(3, :miss_turn)
  expect made.is_ready
  made.stamp(3, :roll_again)
  expect not made.is_ready and made.title == "Dragon Run"
}

test "a card keeps its space as the track changes, and its words if that space goes" {
  var made = board_with(12, [], columns: 20)
  made.set_deck([Card { event: :jump(9), note: "Ride the whale" }] + cards([:jump(12), :jump(0)]))
  made.insert(3)
  expect made.game.deck.map(card => card.event) == [:jump(10), :jump(13), :jump(0)]
  for _ in 0..2 { made.extend(:right) }
  expect made.game.deck.map(card => card.event) == [:jump(10), :jump(15), :jump(0)]
  made.remove(10)
  expect made.game.deck == [Card { note: "Ride the whale" }] + cards([:jump(14), :jump(0)])
}

test "a deck has up to 48 cards, each with up to 120 characters" {
  var made = board_with(4, [])
  letter = each("W", "e\u{301}", "👩‍🚀")
  full = List.filled(48, Card { note: letter.repeat(120) })
  made.set_deck(full)
  expect made.set_deck(full + [Card {}]) fails :deck_full
  expect made.set_deck([Card { note: letter.repeat(121) }]) fails :card_full
  expect made.game.deck == full
}

test "a ring of cards is refused only if no card leads out, and all its spaces are named" {
  var made = card_board([4], [:forward(2), :forward(3), :nothing], [(6, :jump(4)), (7, :jump(4))])
  expect made.set_deck(cards([:forward(2), :forward(3)])) fails Refusal.endless([
    [4, 6, 4],
    [4, 7, 4],
  ])
  made.set_deck(cards([:forward(2), :forward(4)]))
  expect made.stamp(8, :back(4)) fails :endless(_)
  made.set_deck([])
}

test "a card space needs a card before the board can be ready, even if it's out of reach" {
  var made = card_board([1], [])
  made.set_rules(each(Dice.six_sided, :two_dice), :any_roll)
  expect made.mark_ready() fails :empty_deck
  made.set_deck([Card {}])
  made.mark_ready()
}

test "a board has one head start at most, and never on Start or Finish" {
  var made = board_with(12, [(4, :miss_turn)])
  made.mark_ready()
  made.toggle_head_start(4)
  expect made.game.head_start == 4 and not made.is_ready
  made.toggle_head_start(8)
  expect made.toggle_head_start(each(0, 12)) fails :head_start_at_end
  expect made.game.head_start == 8
  made.toggle_head_start(8)
  expect made == board_with(12, [(4, :miss_turn)])
}

test "the head start stays with its space's words as the track changes, or goes with them" {
  var made = board_with(6, [], columns: 20)
  chosen = each(1..6)
  made.write_note(chosen, "Mud")
  made.toggle_head_start(chosen)
  match each("insert", "remove", "draw") {
    "insert" => made.insert(each(1..=6))
    "remove" => made.remove(each(1..6))
    else => made.extend(:right)
  }

  expect made.game.head_start == made.game.spaces.find_where(space => space.note == "Mud")
}

test "a board can't be marked ready if the youngest could be trapped" {
  var made = board_with(12, [(11, :back(2))])
  made.set_rules(:two_dice, :exact_roll)
  made.mark_ready()
  made.toggle_head_start(11)
  expect not made.is_ready
  expect made.mark_ready() fails Refusal.trap(11)
  made.toggle_head_start(10)
  made.mark_ready()
}
