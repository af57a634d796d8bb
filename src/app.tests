import ./samples { board_with, drawn }

test "the selection moves across the paper, and stays put at its edge" {
  var editor = App.new(board_with(9, [], columns: 4))
  editor.move(:up)
  expect editor.selected == 0
  editor.move(:down)
  expect editor.selected == 7
  editor.select(4)
  editor.move(:down)
  expect editor.selected == 9
}

test "drawing back along the track rubs it out, as far as Start" {
  var editor = App.new(Board.new())
  editor.draw(:down)
  expect editor.selected == 2
  editor.draw(:up)
  editor.draw(:left)
  expect editor.board.value == Board.new() and editor.message.is_problem
  expect editor.message.text == "The first step goes right, and can't be rubbed out."
}

test "removing a space says which jumps went with it, and can be undone" {
  original = board_with(9, [(2, :jump(5)), (7, :jump(5))])
  var editor = App.new(original)
  editor.remove(5)
  expect editor.message.text == "Removed space 5, and 2 shortcuts or slides to it."
  editor.undo()
  expect editor.board.value == original
  editor.redo()
  expect editor.board.game.finish() == 8
}

test "a refusal is explained, and leaves nothing to undo" {
  var editor = App.new(board_with(9, [(2, :jump(5))]))
  editor.stamp(5, :back(3))
  expect editor.message.text == "A piece would be pushed around forever: 2 → 5 → 2."
  expect editor.past.is_empty()
}

test "a new change drops what was undone" {
  var editor = App.new(Board.new())
  editor.insert()
  editor.undo()
  editor.rename(" Dragon Run ")
  editor.redo()
  expect editor.board.title == "Dragon Run" and editor.board.game.finish() == 1
}

test "a board keeps its name if the new one is blank" {
  var editor = App.new(Board.new())
  editor.rename("  ")
  expect editor.board.title == "Our Race" and editor.message.is_problem
}

test "an insertion is refused, with its reason, if Start and Finish are both boxed in" {
  boxed = drawn([
    (:up, 1),
    (:left, 2),
    (:down, 2),
    (:right, 5),
    (:up, 2),
    (:left, 2),
    (:down, 1),
    (:right, 1),
  ])
  var editor = App.new(boxed)
  editor.insert()
  expect editor.board.value == boxed and editor.message.text.contains("both boxed in")
}
