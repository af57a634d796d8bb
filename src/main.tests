// These tests run the real main on a simulated machine, with its own terminal, disk and clock.
import server/scenarios { main_host, read_file, run_command, set_disk_fault, wait, write_file }
import ./keys { ctrl_z, escape, go_to, home, mouse_code, right }
import ./machine {
  file_named, named, open_board, press, print_page, quit, saved_board, screen, start_editor,
}
import ./paper { cut_cards, laid_out }
import ./samples { board_with, card_board, straight_track }

with scenarios

// Runs a test on a new simulated machine, where machine.tests can start the program.
pub fn on_a_machine(scene: fn()) { scenarios.run(main, autostart: false, scene) }

test "a second editor is kept out until the first has gone" {
  on_a_machine(() => {
    first = start_editor()
    press(first, right, ["› 1    ›"])
    second = start_editor()
    expect second.wait_for_exit(1s) == 1 and screen(second).contains("open in another window")
    quit(first)
    press(start_editor(), "", ["› 1    ›"])
  })
}

test "p writes the page to print, or says why it can't" {
  on_a_machine(() => {
    program = start_editor()
    press(program, "p", ["Open race/print.html in a browser"])
    expect read_file("race/print.html") is some(page) and page.contains("Sheet 1 of 1")
    set_disk_fault(:full)
    press(program, "p", ["Can't write the page to print"])
  })
}

test "a file that isn't a board is left alone" {
  on_a_machine(() => {
    write_file("race/board.json", "shopping list")
    program = start_editor()
    expect program.wait_for_exit(1s) == 1 and screen(program).contains("isn't a valid board")
    expect read_file("race/board.json") == "shopping list"
  })
}

test "it says so if there's no terminal" {
  on_a_machine(() => {
    result = run_command("race")
    expect result.exit_code == 1 and result.stderr.contains("can't use the terminal")
  })
}

test "a board that can't be read isn't taken for a new one" {
  on_a_machine(() => {
    write_file("race/board.json", file_named("Old"))
    main_host().edit_disk((edit disk) => disk.denied = ["race/board.json"])
    program = start_editor()
    expect program.wait_for_exit(1s) == 1 and screen(program).contains("can't read the board")
    expect read_file("race/board.json") == file_named("Old")
  })
}

test "of several editors that start at once, just one gets the board" {
  on_a_machine(() => {
    write_file("race/board.json", saved.encode(board_with(3, [])))
    programs = simulate(only: [], () => {
      started = [start_editor(), start_editor(), start_editor()]
      for program in started { program.type_text("d{right}") }
      wait(1m)  // The simulation may pause a copy before any file operation.
      started
    })

    expect programs.count(program => program.exit_code() is none) == 1
    expect programs.count(program => screen(program).contains("open in another window")) == 2
    expect saved_board().game.finish() == 4
  })
}

test "the page to print stays as it is until p is pressed again" {
  on_a_machine(() => {
    program = start_editor()
    press(program, "p", ["Open race/print.html"])
    first = read_file("race/print.html")
    press(program, "d{right}", ["› 1    ›"])
    wait(1s)
    expect read_file("race/print.html") == first
    press(program, "p", ["Open race/print.html"])
    expect read_file("race/print.html") == Printout.of(board_with(2, [])).html
  })
}

fn rename_folder(from: Path, to: Path) {
  expect main_host()
      .edit_disk((edit disk) => with Fs = edit disk { Fs.rename(:path(from), :path(to)) })
    is :done
}

test "an editor whose folder is renamed doesn't save over a new board of the old name" {
  on_a_machine(() => {
    first = open_board(board_with(9, []))
    rename_folder("race", "old")
    second = start_editor()
    press(second, "{right}{right}", ["› 2    ›"])
    press(first, "i", ["Inserted"])
    for program in [first, second] { quit(program) }

    expect saved_board().game.finish() == 3 and saved_board("old").game.finish() == 10
  })
}

test "Ctrl-Z takes a stamp back, and doesn't suspend the editor" {
  on_a_machine(() => {
    program = open_board(named("Old"))
    press(program, ".m", ["› miss ›"])
    press(program, ctrl_z, ["0    ›      ›"])
    press(program, "U", ["› miss ›"])
    press(program, "whi{ctrl_z}", ["What happens on this space?"])
    press(program, "\r", ["“hi”"])
    expect screen(program).contains("› miss ›")
    expect not program.terminal_output().contains("\x1b[?1049l")  // It never left the screen.
  })
}

test "no control key but Ctrl-C takes the editor off the screen, whatever it's doing" {
  on_a_machine(() => {
    program = open_board(named("Old"))
    (columns, rows) = each((80, 24), (20, 3), (1, 1))
    program.resize(columns, rows)
    setup = each("", "d", "s", "f", "b", "w", "n", "?", "l", mouse_code(:press(:left), (9, 4)))
    for byte in 0..32 {
      if byte == 3 { continue }
      program.type_text("{escape}{escape}{home}.{setup}")
      program.type_bytes([u8(byte)])
      wait(100ms)
    }

    expect program.exit_code() is none and not program.terminal_output().contains("\x1b[?1049l")
  })
}

test "the forecast counts six cards, and they're saved and undone like anything else" {
  on_a_machine(() => {
    var program = open_board(card_board([4, 8], []))
    press(program, "y", ["Average: 3.9 turns", "DRAFT", "the deck is empty"])
    press(program, "kaf3ab2amaras{go_to(0)}\ra", ["Average: 4.1 turns", "6 of 48"])
    press(program, "{escape}y", ["READY"])
    for _ in 0..2 {
      press(program, "l", [
        "Half of its games are over      │\n  │ within 4 turns, and 9 in 10 within 6 turns",
      ])
      press(program, "\r{go_to(0)}", ["READY", "Average: 4.1 turns", "Landed on 9.9 times"])
      press(program, go_to(4), ["Landed on 30.0 times"])
      press(program, go_to(6), ["Landed on 42.8 times"])
      quit(program)
      program = start_editor()
    }

    press(program, "kwHop\r", ["DRAFT", "Hop", "Average: 4.1 turns"])
    press(program, each("u", ctrl_z), ["READY"])
  })
}

test "cards that are alike each count" {
  on_a_machine(() => {
    program = open_board(card_board([4, 8], []))
    press(program, "kas{go_to(0)}\ras{go_to(12)}\r", ["Average: 3.7 turns"])
    press(program, "as{go_to(0)}\r", ["Average: 4.1 turns"])
    press(program, "as{go_to(0)}\r", ["Average: 4.4 turns"])
  })
}

test "a card follows its space, and one undo brings both back" {
  on_a_machine(() => {
    program = open_board(card_board([4], []))
    press(program, "kas{go_to(9)}\rwRide the whale\ras{go_to(12)}\r", [
      "Go to 9             Ride the whale",
    ])
    press(program, "{escape}{go_to(2)}ik", ["Go to 10            Ride the whale"])
    press(program, "{escape}d{right}{right}\rk", ["Go to Finish (15)"])
    press(program, "{escape}{go_to(10)}x", ["A card lost its space"])
    press(program, "k", ["Stay where you are  Ride the whale", "Go to Finish (14)"])
    press(program, "u", ["Go to 10            Ride the whale", "Go to Finish (15)"])
  })
}

test "whatever would leave no card to end a ring is refused" {
  on_a_machine(() => {
    program = open_board(card_board([4], []))
    press(program, "{go_to(7)}s{go_to(4)}\rkaf2{escape}", ["▼4"])
    before = saved_board()
    press(program, "{go_to(5)}x", ["forever: 4 → 6 → 4."])
    expect saved_board() == before
    press(program, "ka{escape}x", ["Removed space 5."])
    press(program, "kx", ["forever: 4 → 6 → 4.", "2 of 48"])
    press(program, "s{go_to(4)}\r", ["forever: 4 → 6 → 4.", "2  Stay where you are"])
    press(program, "m", ["2  Miss a turn"])
  })
}

test "a card space is a trap if a card can strand a piece there" {
  on_a_machine(() => {
    program = open_board(card_board([11], []))
    press(program, go_to(11))
    for keys in ["oekaf1a", "kr"] {
      press(program, "{keys}{escape}y", ["DRAFT", "Trap: 1", "can reach space 11"])
      expect saved_board().game.deck.size == 2 and screen(program).contains("11  !")
    }

    press(program, "kb3{escape}y", ["READY", "Average: 16.7 turns"])
    expect not screen(program).contains("Trap")
  })
}

test "a card can be the only way to Finish" {
  on_a_machine(() => {
    program = open_board(card_board([2], []))
    slides = [3, 4, 5].map(from => "{go_to(from)}s{go_to(0)}\r").join("")
    press(program, "oo{slides}ka{escape}y", ["DRAFT", "no way to get from Start to Finish"])
    press(program, "kas{go_to(9)}\r{escape}y", ["READY", "Average: 8.8 turns"])
    press(program, "l", ["(no piece can land here): 6, 7, 8"])
  })
}

test "p prints the cards, and counts their pages" {
  on_a_machine(() => {
    program = open_board(card_board([4], []))
    press(
      program,
      "k{"awOops\rb1".repeat(2)}aw<b>Tom & Jo</b>\rs{go_to(9)}\raw{"W".repeat(120)}\raaaaa",
      ["9 of 48"],
    )
    press(program, escape)
    page = print_page(program)
    expect screen(program).contains("print the rule card, 2 sheets and 2 pages\nof cards.")
    expect page.count("DRAFT · Cards") == 2 and page.contains("shuffle it back")
    faces = cut_cards(saved_board())
    expect faces.map(face => face.page) == [0, 0, 0, 0, 0, 0, 0, 0, 1]
    expect faces.map(face => "{face.effect}: {face.lines.join("")}")
      == [
        "Go back 1: Oops",
        "Go back 1: Oops",
        "Go to 9: <b>Tom & Jo</b>",
        "Stay where you are: {"W".repeat(120)}",
      ] + List<Text>.filled(5, "Stay where you are: ")

    press(program, "k{"a".repeat(40)}", ["48 of 48", "can't have more than 48 cards"])
    press(program, "p", ["2 sheets and 6 pages\nof cards."])
    expect read_file("race/print.html") is some(all) and all.count(`class="cards"`) == 6
  })
}

test "a board from before there were cards opens and prints as it did, and is left untouched" {
  on_a_machine(() => {
    plain = `{"event":"nothing","note":""}`
    file = `{"title":"Old","dice":"six_sided","ending":"any_roll","is_ready":true,"steps":[`
      + List.filled(12, `"right"`).join(",")
      + `],"spaces":[`
      + List.filled(13, plain).join(",")
      + "]}"
    write_file("race/board.json", file)
    program = start_editor()
    press(program, "k", ["READY", "Average: 3.9 turns", "0 of 48"])
    press(program, escape)
    page = print_page(program)
    expect screen(program).contains("print the rule card and 2 sheets.")
    expect not page.contains(`class="cards"`)
      and not page.contains("a card")
      and not page.contains("deck")
    quit(program)
    expect read_file("race/board.json") == file
  })
}

// The number and the words of each printed space that has the head start's mark.
fn marked_on_sheets() -> List<(Int, Text)> {
  laid_out(saved_board())
    .flat_map(sheet => sheet.spaces)
    .filter(space => space.has_ring or space.words().contains("HEAD START"))
    .map(space => (space.number, space.words()))
}

test "the head start has its own average, and is printed and saved" {
  on_a_machine(() => {
    program = open_board(straight_track())
    press(program, "{go_to(4)}g", ["★4", "Average: 3.9 turns", "Head start: 2.8 turns"])
    press(program, go_to(6), ["Landed on 36.0 times"])
    press(program, go_to(0), ["The others begin here"])
    expect not screen(program).contains("Everyone")
    page = print_page(program)
    expect marked_on_sheets() == [(4, "HEAD START")] and not page.contains("Everyone")
    expect page.contains("youngest begins on space 4,")
      and page.contains("youngest needs 2.8 turns")
    quit(program)
    press(start_editor(), "", ["★4", "Head start: 2.8 turns"])
  })
}

test "g moves the head start or takes it off, but not to Start or Finish" {
  on_a_machine(() => {
    program = open_board(straight_track())
    press(program, "{go_to(4)}g{go_to(8)}g", ["★8", "Head start: 1.6 turns"])
    expect not screen(program).contains("★4") and saved_board().game.head_start == 8
    press(program, "g", ["Took the head start off space 8."])
    expect not screen(program).contains("★") and not screen(program).contains("Head start:")
    expect saved_board().game.head_start is none
    press(program, "u", ["★8", "Head start: 1.6 turns"])
    for number in [0, 12] {
      press(program, "{go_to(number)}g", [
        "Start and Finish can't have the head start",
        "Head start: 1.6",
      ])
      expect saved_board().game.head_start == 8
    }
  })
}

test "the head start's space keeps its stamp and its words" {
  on_a_machine(() => {
    program = open_board(straight_track())
    press(program, "{go_to(4)}mwMud\rg", [
      "★4",
      "› miss ›",
      "Average: 4.2 turns",
      "Head start: 2.8 turns",
    ])
    _ = print_page(program)
    expect marked_on_sheets() == [(4, "HEAD START Miss a turn Mud")]
    press(program, "c", ["★4", "Average: 3.9 turns", "Head start: 2.8 turns"])
  })
}

test "a slide to Start takes the youngest to Start" {
  on_a_machine(() => {
    program = open_board(straight_track())
    press(program, "{go_to(9)}s{go_to(0)}\r{go_to(6)}g", [
      "Average: 4.9 turns",
      "Head start: 3.0 turns",
    ])
    press(program, "e", ["Average: 9.1 turns", "Head start: 6.8 turns"])
  })
}

test "the head start follows its space, and one undo brings both back" {
  on_a_machine(() => {
    program = open_board(straight_track())
    press(program, "{go_to(4)}g{go_to(2)}i", ["★5", "Average: 4.2 turns", "Head start: 2.8 turns"])
    before = saved_board()
    press(program, "{go_to(5)}x", ["Removed space 5. The head start went with its space."])
    expect not screen(program).contains("★") and not screen(program).contains("Head start:")
    press(program, "u", ["★5", "Head start: 2.8 turns"])
    expect saved_board() == before
  })
}

test "a board from before there were head starts has none, and is left untouched" {
  on_a_machine(() => {
    is_ready = each(false, true)
    spaces = List.filled_by(13, at => if at == 4 {
      `{"event":"take_card","note":""}`
    } else {
      `{"event":"nothing","note":""}`
    })

    file = `{"title":"Old","dice":"six_sided","ending":"any_roll","is_ready":`
      + "{is_ready}"
      + `,"steps":[`
      + List.filled(12, `"right"`).join(",")
      + `],"spaces":[`
      + spaces.join(",")
      + `],"deck":[{"event":"nothing","note":"Sing a song"}]}`
    write_file("race/board.json", file)
    program = start_editor()
    press(program, "", [
      if is_ready { "READY" } else { "DRAFT" },
      "Average: 3.9 turns",
      "Everyone begins here",
    ])
    expect not screen(program).contains("★") and not screen(program).contains("Head start")
    press(program, "....kg", ["Stay where you are  Sing a song"])
    page = print_page(program)
    expect page.contains("Everyone begins on Start.") and not page.contains("youngest")
    expect cut_cards(saved_board()).map(face => face.effect) == ["Stay where you are"]
    expect marked_on_sheets().is_empty()
    quit(program)
    expect read_file("race/board.json") == file
  })
}

// `laid_out` checks that each line is inside its space's outline.
test "a short note is whole on its sheet, and a long one on the rule card" {
  on_a_machine(() => {
    program = open_board(straight_track())
    (long_word, unspaced) = ("Supercalifragilisticexpialidocious", "カエルのようにジャンプしてね")
    sentence = "Hop like a frog, and then sit down. ".repeat(5)[..160]
    press(program, "{go_to(12)}wCongratulations!\r{go_to(3)}mgwCock-a-doodle-doo!\r")
    press(program, ".w{long_word}\r.w{unspaced}\r.w{sentence}\r")
    expect print_page(program).contains("<i>{sentence}</i>")
    lines = laid_out(saved_board())
      .flat_map(sheet => sheet.spaces)
      .sorted_by(space => space.number)
      .map(space => space.lines.map(line => line.text))
    expect lines[12] == ["FINISH", "Congratulations!"]
    expect lines[3] == ["HEAD START", "Miss a turn", "Cock-a-doodle-doo!"]
    expect lines[4].size > 1 and lines[4].join("") == long_word
    expect lines[5].size > 1 and lines[5].join("") == unspaced
    expect lines[6].size == 5 and lines[6][4].ends_with("…")
  })
}
