// The head start, as it's given, shown, saved and printed.
import server/scenarios { read_file, write_file }
import ./forecast { Forecast }
import ./keys { go_to, home, left }
import ./machine { open_board, press, print_page, quit, saved_board, screen, start_editor }
import ./main { on_a_machine }
import ./paper { cut_cards, laid_out }
import ./samples { board_with, card_board, straight_track }
import ./sitting { Sitting, screen_after }
import ./words

// The number and the words of each printed space that has the head start's mark.
fn marked_on_sheets() -> List<(Int, Text)> {
  laid_out(saved_board())
    .flat_map(sheet => sheet.spaces)
    .filter(space => space.has_ring or space.words().contains("HEAD START"))
    .map(space => (space.number, space.words()))
}

// Giving it to a space.

test "the screen gives the head start to the chosen space, and to no other" {
  var sitting = Sitting(board_with(15, [(3, :jump(11)), (9, :miss_turn)]))
  (earlier, chosen) = (each(1, 9), each(2, 3, 8, 14))
  screen = sitting.press("{go_to(earlier)}g{go_to(chosen)}g")
  expect screen.contains("The youngest begins on space {chosen}.")
  for number in 0..=15 {
    shown = sitting.press(go_to(number))
    expect shown.contains("★ Youngest begins here") == (number == chosen)
    expect shown.count("★") == shown.count("★ Youngest") + 1
      and sitting.find("★{chosen} ") is not none
    expect not shown.contains("Everyone")
  }
}

test "g moves the head start or takes it off, but not to Start or Finish" with scenarios {
  on_a_machine(() => {
    program = open_board(straight_track())
    press(program, "{go_to(4)}g{go_to(8)}g", ["★8", "Head start: 1.6 turns"])
    expect not screen(program).contains("★4") and saved_board().game.head_start == 8
    press(program, "g", ["Took the head start off space 8."])
    expect not screen(program).contains("★") and not screen(program).contains("Head start:")
    expect saved_board().game.head_start is none
    press(program, "u", ["★8", "Head start: 1.6 turns"])
    for number in [0, 12] {
      press(program, "{go_to(number)}g", [
        "Start and Finish can't have the head start",
        "Head start: 1.6",
      ])
      expect saved_board().game.head_start == 8
    }
  })
}

test "the head start's space keeps its stamp and its words" with scenarios {
  on_a_machine(() => {
    program = open_board(straight_track())
    press(program, "{go_to(4)}mwMud\rg", [
      "★4",
      "› miss ›",
      "Average: 4.2 turns",
      "Head start: 2.8 turns",
    ])
    _ = print_page(program)
    expect marked_on_sheets() == [(4, "HEAD START Miss a turn Mud")]
    press(program, "c", ["★4", "Average: 3.9 turns", "Head start: 2.8 turns"])
  })
}

test "the head start follows its space, and one undo brings both back" with scenarios {
  on_a_machine(() => {
    program = open_board(straight_track())
    press(program, "{go_to(4)}g{go_to(2)}i", ["★5", "Average: 4.2 turns", "Head start: 2.8 turns"])
    before = saved_board()
    press(program, "{go_to(5)}x", ["Removed space 5. The head start went with its space."])
    expect not screen(program).contains("★") and not screen(program).contains("Head start:")
    press(program, "u", ["★5", "Head start: 2.8 turns"])
    expect saved_board() == before
  })
}

test "the screen says that the head start went, even after the mouse has rubbed out more spaces" {
  var sitting = Sitting(card_board([4], [:jump(10)]))
  expect sitting.press("{go_to(11)}gd{left}")
    .contains("Removed space 11. The head start went with its space.")
  expect not sitting.press("u\r").contains("went")
  screen = sitting.drag([sitting.over(12), sitting.over(11), sitting.over(8)])
  expect screen.contains("Removed space 8. The head start went with its space. A card lost")
  expect not screen.contains("★") and not screen.contains("Head start:")
  expect not sitting.press(",g,x").contains("went")
}

// The youngest's average.

test "the head start has its own average, and is printed and saved" with scenarios {
  on_a_machine(() => {
    program = open_board(straight_track())
    press(program, "{go_to(4)}g", ["★4", "Average: 3.9 turns", "Head start: 2.8 turns"])
    press(program, go_to(6), ["Landed on 36.0 times"])
    press(program, go_to(0), ["The others begin here"])
    expect not screen(program).contains("Everyone")
    page = print_page(program)
    expect marked_on_sheets() == [(4, "HEAD START")] and not page.contains("Everyone")
    expect page.contains("youngest begins on space 4,")
      and page.contains("youngest needs 2.8 turns")
    quit(program)
    press(start_editor(), "", ["★4", "Head start: 2.8 turns"])
  })
}

test "a slide to Start takes the youngest to Start" with scenarios {
  on_a_machine(() => {
    program = open_board(straight_track())
    press(program, "{go_to(9)}s{go_to(0)}\r{go_to(6)}g", [
      "Average: 4.9 turns",
      "Head start: 3.0 turns",
    ])
    press(program, "e", ["Average: 9.1 turns", "Head start: 6.8 turns"])
  })
}

test "with a head start, Start says that the others begin there, and the report whose turns are whose" {
  var sitting = Sitting(straight_track())
  expect sitting.press("....g{home}").contains("The others begin here")
  screen = sitting.press("l")
  expect screen.contains("landings are for pieces that begin")
  expect screen.contains("piece needs 3.9 turns") and screen.contains("youngest needs 2.8 turns")
  expect not sitting.press("\rul").contains("begin on")
}

test "the screen says if the youngest can be trapped, and still gives the others' average" {
  var sitting = Sitting(straight_track([(11, :back(2))]))
  expect sitting.press("oey").contains("READY")
  :turns(turns) = Forecast.of(sitting.board().game).length else panic("it has no average")
  screen = sitting.press("{go_to(11)}gy")
  for text in [
    "DRAFT",
    "Average: {words.amount(turns.average)} turns",
    "Head start: she may",
    "★11  !",
    "space 11, and could never finish",
  ] {
    expect screen.contains(text)
  }

  expect sitting.press("l").contains("the youngest can get trapped")
}

test "the youngest has an average even if the others can be trapped" {
  slides = [1, 2, 3].map(_ => ".s{go_to(0)}\r").join("")
  screen = screen_after(straight_track(), "oo{slides}{go_to(11)}g")
  expect screen.contains("trapped, so a game may") and screen.contains("Head start: 1.0 turns")
}

// Older files.

test "a board from before there were head starts has none, and is left untouched" with scenarios {
  on_a_machine(() => {
    is_ready = each(false, true)
    spaces = List.filled_by(13, at => if at == 4 {
      `{"event":"take_card","note":""}`
    } else {
      `{"event":"nothing","note":""}`
    })

    file = `{"title":"Old","dice":"six_sided","ending":"any_roll","is_ready":`
      + "{is_ready}"
      + `,"steps":[`
      + List.filled(12, `"right"`).join(",")
      + `],"spaces":[`
      + spaces.join(",")
      + `],"deck":[{"event":"nothing","note":"Sing a song"}]}`
    write_file("race/board.json", file)
    program = start_editor()
    press(program, "", [
      if is_ready { "READY" } else { "DRAFT" },
      "Average: 3.9 turns",
      "Everyone begins here",
    ])
    expect not screen(program).contains("★") and not screen(program).contains("Head start")
    press(program, "....kg", ["Stay where you are  Sing a song"])
    page = print_page(program)
    expect page.contains("Everyone begins on Start.") and not page.contains("youngest")
    expect cut_cards(saved_board()).map(face => face.effect) == ["Stay where you are"]
    expect marked_on_sheets().is_empty()
    quit(program)
    expect read_file("race/board.json") == file
  })
}
