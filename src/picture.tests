import ./samples { board_with, game_with }
import ./track { Cell }

fn lines(shown: Board, focus: Focus) -> List<Text> {
  var frame = Frame.new((28, 8))
  draw(
    edit frame,
    shown,
    Forecast.of(shown.game),
    Camera { top_left: Cell { column: 0, row: 0 } },
    focus,
  )
  frame.text().lines().map(line => "{line.trim_end()}")
}

test "tiles show their numbers and events, and are joined in order" {
  shown =
    board_with(7, [(1, :miss_turn), (2, :forward(3)), (4, :roll_again), (6, :jump(1))], columns: 4)
  expect lines(shown, Focus { selected: 0 })[..5] == [
    "START › 1    › 2    › 3",
    " 0    › miss › +3   ›",
    "           •           ↓↓",
    "FINISH‹ 6    ‹ 5    ‹ 4",
    " 7    ‹ ▼1   ‹      ‹ again",
  ]
}

test "a jump that's being dragged is drawn over the tiles that it passes" {
  drawn = lines(board_with(11, [], columns: 4), Focus { selected: 9, dragged_from: 1 })
  expect drawn[2..6].all(line => line.contains("●"))
}

test "a mark is shown beside Start and Finish, and covers neither" {
  var shown = board_with(1, [])
  shown.set_rules(:two_dice, :exact_roll)
  expect lines(shown, Focus { selected: each(0, 1) })[..2] == ["START!›FINISH", " 0    › 1   x"]
  expect lines(shown, Focus { selected: 0, shows_heat: true })[..2]
    == ["START!›FINISH", " 0    › ×0  x"]
}

test "the head start is marked beside its number, and covers no stamp, count or other mark" {
  var shown = board_with(3, [(1, :roll_again)])
  shown.set_rules(:two_dice, :any_roll)
  shown.toggle_head_start(1)
  expect lines(shown, Focus { selected: each(0, 1) })[..2]
    == ["START ›★1   x› 2   ?›FINISH", " 0    › again›      › 3"]
  expect lines(shown, Focus { selected: 0, shows_heat: true })[0].contains("›★1   x›")
}

test "a long number leaves room for both marks" {
  var frame = Frame.new((6, 2)), played = game_with(1001, [(1000, :roll_again)])
  played.set_head_start(1000)
  draw_tile(edit frame, (0, 0), Tile { ..tile(played, 1000), mark: "!" })
  expect frame.text().lines()[..2] == ["★1000!", " again"]
}
