import ./samples { game_with }

fn events(played: Game) -> List<Event> { played.spaces.map(space => space.event) }

test "the chances of all rolls add up to 1" {
  dice = each(Dice.all)
  var total = 0.0
  for roll in dice.lowest..=dice.highest { total += dice.chance(roll) }
  expect (total - 1.0).abs() < 1e-12
}

test "the ending decides what a roll that's too high does" {
  expect game_with(10, []).rolled_move(8, 5) == 10
  expect game_with(10, [], ending: :exact_roll).rolled_move(8, 5) is none
  expect game_with(10, [], ending: :bounce_back).rolled_move(8, 5) == 7
  expect game_with(2, [], ending: :bounce_back).rolled_move(1, 6) == 0
  expect game_with(10, [], ending: each(Ending.all)).rolled_move(8, 2) == 10
}

test "a forced move stops at either end of the track" {
  played = game_with(6, [(1, :back(3)), (2, :forward(9)), (3, :forward(2)), (4, :miss_turn)])
  expect [1, 2, 3, 4].map(from => played.forced_moves(from)) == [[0], [6], [5], []]
}

test "jumps stay attached when a space is inserted" {
  var played = game_with(4, [(1, :jump(2)), (2, :jump(4)), (3, :jump(0))])
  played.insert(2)
  expect events(played) == [:nothing, :jump(3), :nothing, :jump(5), :jump(0), :nothing]
}

test "removing a space removes the jumps to it, and no others" {
  var played = game_with(5, [(1, :jump(2)), (3, :jump(5)), (4, :jump(1))])
  played.remove(2)
  expect events(played) == [:nothing, :nothing, :jump(4), :jump(1), :nothing]
}
