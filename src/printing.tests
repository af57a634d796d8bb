// What p does. The tests of the page itself are beside the modules that make it.
import server/scenarios { read_file, set_disk_fault, wait }
import ./keys { ctrl_u, escape, go_to, right }
import ./machine { open_board, press, print_page, saved_board, screen, start_editor }
import ./main { on_a_machine }
import ./paper { cut_cards, laid_out }
import ./printout { Printout }
import ./samples { board_with, card_board, straight_track }

with scenarios

test "p writes the page to print, or says why it can't" {
  on_a_machine(() => {
    program = start_editor()
    press(program, "p", ["Open race/print.html in a browser"])
    expect read_file("race/print.html") is some(page) and page.contains("Sheet 1 of 1")
    set_disk_fault(:full)
    press(program, "p", ["Can't write the page to print"])
  })
}

test "the page to print stays as it is until p is pressed again" {
  on_a_machine(() => {
    program = start_editor()
    press(program, "p", ["Open race/print.html"])
    first = read_file("race/print.html")
    press(program, "d{right}", ["› 1    ›"])
    wait(1s)
    expect read_file("race/print.html") == first
    press(program, "p", ["Open race/print.html"])
    expect read_file("race/print.html") == Printout.of(board_with(2, [])).html
  })
}

test "p prints the cards, and counts their pages" {
  on_a_machine(() => {
    program = open_board(card_board([4], []))
    press(
      program,
      "k{"awOops\rb1".repeat(2)}aw<b>Tom & Jo</b>\rs{go_to(9)}\raw{"W".repeat(120)}\raaaaa",
      ["9 of 48"],
    )
    press(program, escape)
    page = print_page(program)
    expect screen(program).contains("print the rule card, 2 sheets and 2 pages\nof cards.")
    expect page.count("DRAFT · Cards") == 2 and page.contains("shuffle it back")
    faces = cut_cards(saved_board())
    expect faces.map(face => face.page) == [0, 0, 0, 0, 0, 0, 0, 0, 1]
    expect faces.map(face => "{face.effect}: {face.lines.join("")}")
      == [
        "Go back 1: Oops",
        "Go back 1: Oops",
        "Go to 9: <b>Tom & Jo</b>",
        "Stay where you are: {"W".repeat(120)}",
      ] + List<Text>.filled(5, "Stay where you are: ")

    press(program, "k{"a".repeat(40)}", ["48 of 48", "can't have more than 48 cards"])
    press(program, "p", ["2 sheets and 6 pages\nof cards."])
    expect read_file("race/print.html") is some(all) and all.count(`class="cards"`) == 6
  })
}

test "a long name is whole on the rule card, and cut short on the other pages" {
  on_a_machine(() => {
    program = open_board(straight_track())
    name = "The Great Big Race from the Kitchen Table to the Moon and Back"
    press(program, "n{ctrl_u}{name}\rka")
    page = print_page(program)
    expect page.contains("<h1>{name}</h1>")
    expect page.count(`class="sheet"`) == 2 and page.count(`class="cards"`) == 1
    expect page.count(">The Great Big Race from the Kitchen Table to…</text>") == 3
  })
}

// `laid_out` checks that each line is inside its space's outline.
test "a short note is whole on its sheet, and a long one on the rule card" {
  on_a_machine(() => {
    program = open_board(straight_track())
    (long_word, unspaced) = ("Supercalifragilisticexpialidocious", "カエルのようにジャンプしてね")
    sentence = "Hop like a frog, and then sit down. ".repeat(5)[..160]
    press(program, "{go_to(12)}wCongratulations!\r{go_to(3)}mgwCock-a-doodle-doo!\r")
    press(program, ".w{long_word}\r.w{unspaced}\r.w{sentence}\r")
    expect print_page(program).contains("<i>{sentence}</i>")
    lines = laid_out(saved_board())
      .flat_map(sheet => sheet.spaces)
      .sorted_by(space => space.number)
      .map(space => space.lines.map(line => line.text))
    expect lines[12] == ["FINISH", "Congratulations!"]
    expect lines[3] == ["HEAD START", "Miss a turn", "Cock-a-doodle-doo!"]
    expect lines[4].size > 1 and lines[4].join("") == long_word
    expect lines[5].size > 1 and lines[5].join("") == unspaced
    expect lines[6].size == 5 and lines[6][4].ends_with("…")
  })
}
