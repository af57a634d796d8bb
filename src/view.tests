// What the screen shows.
import ./board { Board }
import ./game { Dice, Ending, Event }
import ./keys { end_key }
import ./samples { board_with, straight_track }
import ./sitting { Sitting, screen_after }

test "the title line names the dice and the ending that are in use" {
  var sitting = Sitting(board_with(9, []))
  for (dice, name) in [
    (Dice.two_dice, "two dice"),
    (:three_sided, "a 1-2-3 die"),
    (:four_sided, "a 4-sided die"),
    (:eight_sided, "an 8-sided die"),
    (:six_sided, "one die"),
  ] {
    expect sitting.press("o").contains(" {name} (o), any roll finishes (e)")
    expect sitting.board().game.dice == dice
  }

  for (ending, name) in [
    (Ending.exact_roll, "exact roll finishes"),
    (:bounce_back, "bounce off Finish"),
    (:any_roll, "any roll finishes"),
  ] {
    expect sitting.press("e").contains(" one die (o), {name} (e)")
    expect sitting.board().game.ending == ending
  }
}

test "a refusal is shown until the next key" {
  var sitting = Sitting(board_with(9, [(1, :forward(1))]))
  expect sitting.press("..b1").contains("pushed around forever: 1 → 2 → 1.")
  expect not sitting.press(".").contains("forever")
}

test "the help lists every key" {
  var sitting = Sitting(Board.new())
  screen = sitting.press("?")
  expect Command.all.all(command => screen.contains("{command.key}  {command.help}"))
  expect screen.contains("Ctrl-Z")
}

test "the picture scrolls to keep the selection in view" {
  var sitting = Sitting(board_with(200, [], columns: 20))
  screen = sitting.press(end_key)
  expect screen.contains("FINISH") and not screen.contains("START")
}

// The forecast.

test "the forecast follows each change, and each undo" {
  var sitting = Sitting(board_with(2, []))
  expect sitting.press("").contains("Average: 1.2 turns")
  expect sitting.press(".m").contains("Average: 1.3 turns")
  expect sitting.press("u").contains("Average: 1.2 turns")
}

test "the sidebar gives the chosen space's turns to go" {
  expect screen_after(straight_track(), "").contains("Turns to go: 3.9")
}

test "the heat map shows landings in 100 games" {
  expect screen_after(board_with(9, []), "h").contains(" ×0   › ×17  › ×19  › ×23  ›")
}

test "a very long game has its averages, and a heat map that says lots" {
  slides = List.filled_by(18, at => (at, Event.jump(0))).filter(((at, _)) => at % 3 != 0)
  var long = straight_track(slides, finish: 18)
  long.set_rules(:three_sided, :any_roll)
  long.toggle_head_start(15)
  screen = screen_after(long, "h")
  for text in ["Average: 1,092 turns", "Head start: 729 turns", "Sticky: 15"] {
    expect screen.contains(text)
  }

  expect screen.contains("  lots › lots › lots › lots › ×8100› ×8100› ×8100›")
}

test "Start says that everyone begins there, unless a piece can return" {
  screen = screen_after(board_with(9, []), "")
  expect screen.contains("Everyone begins here") and not screen.contains("Landed on")
  expect not screen_after(board_with(9, []), ".").contains("Everyone")

  slide = board_with(9, [(1, :jump(0))])
  expect screen_after(slide, "").contains("Landed on 20.0 times")
  expect not screen_after(slide, "").contains("Everyone")
  expect screen_after(slide, "o").contains("Everyone begins here")  // Two dice can't roll a 1.
}

test "traps and rare spaces are marked, and listed in the report" {
  var sitting = Sitting(board_with(7, []))
  expect sitting.press("oe").contains("START › 1   x› 2   ?› 3    › 4    › 5    › 6   !›FINISH")
  screen = sitting.press("l")
  expect screen.contains("may never end") and screen.contains("can never finish): 6")
}

test "the report gives the usual length and the playing time" {
  screen = screen_after(board_with(1, []), "el")
  expect screen.contains("needs 6.0 turns on average") and screen.contains("3 players: 2 min")
}
