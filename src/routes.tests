import ./game { Event }
import ./samples { game_with }

// Three slides in a row, which a 1-2-3 die can't get over.
const wall: List<(Int, Event)> = [(4, :jump(2)), (5, :jump(2)), (6, :jump(2))]

test "a plain track has no trap" { expect find_trap(game_with(each(1..9), [])) is none }

test "a wall of slides traps a piece, unless the die can clear it" {
  expect find_trap(game_with(9, wall, :three_sided)) == 0
  expect find_trap(game_with(9, wall, :four_sided)) is none
}

test "a way around the wall doesn't excuse the pieces that miss it" {
  played = game_with(9, wall + [(1, Event.jump(7))], :three_sided)
  expect finishable(played) == [true, true, false, false, false, false, false, true, true, true]
  expect find_trap(played) == 2
}

test "a dead end that no piece can reach isn't a trap" {
  played = game_with(
    9,
    [(1, :jump(8)), (2, :jump(8)), (3, :jump(8)), (5, :jump(4)), (6, :jump(4)), (7, :jump(4))],
    :three_sided,
  )
  expect not finishable(played)[4] and not reachable(played, :usual)[4]
  expect find_trap(played) is none
}

test "two dice can't roll the 1 that an exact finish needs" {
  expect find_trap(game_with(20, [], :two_dice, :exact_roll)) == 19
  expect find_trap(game_with(20, [(19, :back(2))], :two_dice, :exact_roll)) is none
}

test "rolling again forever is a trap" {
  events: List<(Int, Event)> = [
    (1, :jump(7)),
    (2, :roll_again),
    (3, :back(1)),
    (4, :back(2)),
    (5, :back(3)),
  ]
  expect find_trap(game_with(9, events, :three_sided)) == 2
}

test "a dead end that only the youngest can reach is a trap" {
  shortcuts = [1, 2, 3].map(from => (from, Event.jump(10)))
  slides = [6, 7, 8].map(from => (from, Event.jump(5)))
  var played = game_with(11, shortcuts + slides, :three_sided)
  expect find_trap(played) is none
  played.set_head_start(3)  // She doesn't take its shortcut.
  expect find_trap(played) == 3 and not reachable(played, :youngest)[3]
  played.set_head_start(7)
  expect find_trap(played) == 5
  played.set_head_start(8)  // Nor its slide.
  expect find_trap(played) is none
}

test "the head start is a trap if no roll can be used there, whatever its stamp" {
  var played = game_with(20, [(19, each(Event.back(2), :forward(1)))], :two_dice, :exact_roll)
  played.set_head_start(19)
  expect find_trap(played) == 19
}
