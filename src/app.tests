import ./samples { board_with, drawn }

test "the selection moves across the paper, and stays put at its edge" {
  var app = App.new(board_with(9, [], columns: 4))
  app.move(:up)
  expect app.selected == 0
  app.move(:down)
  expect app.selected == 7
  app.select(4)
  app.move(:down)
  expect app.selected == 9
}

test "drawing back along the track rubs it out, as far as Start" {
  var app = App.new(Board.new())
  app.draw(:down)
  expect app.selected == 2
  app.draw(:up)
  app.draw(:left)
  expect app.board.value == Board.new() and app.message.is_problem
  expect app.message.text == "The first step goes right, and can't be rubbed out."
}

test "removing a space says which jumps went with it, and can be undone" {
  original = board_with(9, [(2, :jump(5)), (7, :jump(5))])
  var app = App.new(original)
  app.remove(5)
  expect app.message.text == "Removed space 5, and 2 shortcuts or slides to it."
  app.undo()
  expect app.board.value == original
  app.redo()
  expect app.board.game.finish() == 8
}

test "a refusal is explained, and leaves nothing to undo" {
  var app = App.new(board_with(9, [(2, :jump(5))]))
  app.stamp(5, :back(3))
  expect app.message.text == "A piece would be pushed around forever: 2 → 5 → 2."
  expect app.past.is_empty()
}

test "a new change drops what was undone" {
  var app = App.new(Board.new())
  app.insert()
  app.undo()
  app.rename(" Dragon Run ")
  app.redo()
  expect app.board.title == "Dragon Run" and app.board.game.finish() == 1
}

test "a board keeps its name if the new one is blank" {
  var app = App.new(Board.new())
  app.rename("  ")
  expect app.board.title == "Our Race" and app.message.is_problem
}

test "an insertion is refused, with its reason, if Start and Finish are both boxed in" {
  boxed = drawn([
    (:up, 1),
    (:left, 2),
    (:down, 2),
    (:right, 5),
    (:up, 2),
    (:left, 2),
    (:down, 1),
    (:right, 1),
  ])
  var app = App.new(boxed)
  app.insert()
  expect app.board.value == boxed and app.message.text.contains("both boxed in")
}
