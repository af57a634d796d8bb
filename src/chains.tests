import ./samples { game_with }

test "a chain that ends is allowed" {
  played = game_with(9, [(1, :jump(7)), (7, :back(3)), (4, :forward(1)), (5, :roll_again)])
  expect find_endless(played) is none
  expect trace_chains(played, 1) == [[1, 7, 4, 5]]
}

test "a ring of forced moves is found, from the first space that leads into it" {
  played = game_with(9, [(1, :jump(7)), (7, :back(3)), (4, :forward(3))])
  expect find_endless(played) == 1
  expect trace_chains(played, 1) == [[1, 7, 4, 7]]
}

test "a jump to its own space is endless" {
  expect find_endless(game_with(4, [(2, :jump(2))])) == 2
}
