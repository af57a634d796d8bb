// The deck of cards, as it's edited and shown. printing.tests and card_pages.tests print it.
import server/scenarios { read_file, write_file }
import ./keys { backspace, ctrl_z, down, end_key, escape, go_to, home, left, right, up }
import ./machine { open_board, press, print_page, quit, saved_board, screen, start_editor }
import ./main { on_a_machine }
import ./samples { card_board, straight_track }
import ./sitting { Action, Sitting }
import ./words

// Changing the deck.

test "each key changes the chosen card, and leaves the spaces alone" {
  var sitting = Sitting(straight_track())
  screen = sitting.press(".kaf3ab2amarawSing!\rmca{up}{up}{up}x{down}dithg")
  expect sitting.board().game.spaces == straight_track().game.spaces
  expect sitting.board().game.head_start is none
  for line in [
    "The deck: 5 of 48 cards",
    "  1  Go forward 3",
    "  2  Go back 2",
    "  3  Roll again",
    "› 4  Stay where you are  Sing!",
    "  5  Stay where you are",
    "“Sing!”",
  ] {
    expect screen.contains(line)
  }

  expect sitting.press("u").contains("› 3  Miss a turn")
  expect sitting.press("l{escape}").contains("The deck: 6 of 48")
  expect sitting.press(each(escape, "k")).contains("START")
}

test "an empty deck says how to add a card, and has none to change" {
  var sitting = Sitting(card_board([4], []))
  expect sitting.press("k" + each("x", "s", "f", "b", "m", "r", "c", "w")).count(words.no_cards)
    == 2
  expect sitting.editor.mode is :selecting and sitting.board() == card_board([4], [])
}

test "a full deck refuses another card, and scrolls with the average in view" {
  var sitting = Sitting(card_board([4], []))
  expect sitting.press("k" + "a".repeat(49)).contains("can't have more than 48 cards")
  expect sitting.board().game.deck.size == 48
  for number in reverse 1..=48 {
    screen = sitting.press("")
    expect screen.contains("›{"{number}".pad_start(2)}  Stay where you are")
      and screen.contains("Average: 3.9 turns")
    _ = sitting.press(up)
  }
}

test "words that are too long for a card are refused, and stay to be shortened" {
  var sitting = Sitting(card_board([4], [:nothing]))
  screen = sitting.press("kw{"W".repeat(121)}\r")
  expect screen.contains("a card has room for 120 characters") and screen.contains("(121 of 120)")
  expect sitting.board().game.deck[0].note == ""
  after = sitting.press("{backspace}\r")
  expect sitting.board().game.deck[0].note == "W".repeat(120)
  expect not after.contains("too long") and after.count("W") >= 120
}

test "s shows the board to pick a card's space, which may be the selected one" {
  var sitting = Sitting(card_board([4], [:nothing]))
  expect sitting.press("ks").contains("START")
  expect sitting.press("\r").contains("› 1  Go to Start (0)")
  expect sitting.press("s{end_key}\r").contains("› 1  Go to Finish (12)")
  expect sitting.press("s{left}{left}{left}\r").contains("› 1  Go to 9")
  expect sitting.press("s{left}{escape}").contains("› 1  Go to 9")
  expect sitting.editor.app.selected == 0
  expect sitting.board() == card_board([4], [:jump(9)])
}

test "a click picks a card's space, unless it's let go on empty paper or not at all" {
  var sitting = Sitting(card_board([4], [:nothing]))
  _ = sitting.press("ks")
  expect sitting.drag([sitting.over(5)]).contains("› 1  Go to 5")
  _ = sitting.press("s")
  expect sitting.drag([sitting.over(3), sitting.over(3, 2)]).contains("› 1  Go to 5")
  _ = sitting.press("s")
  sitting.hold([sitting.over(2)])
  expect sitting.drag([sitting.over(3), sitting.over(6)]).contains("› 1  Go to 5")
  expect sitting.board() == card_board([4], [:jump(5)])
}

test "the mouse can't change the board while the deck hides it" {
  var sitting = Sitting(card_board([4], [:nothing]))
  _ = sitting.press("k")
  expect sitting.drag([sitting.over(1), sitting.over(3)]).contains("The deck")
  expect sitting.board() == card_board([4], [:nothing])
}

test "no keys, clicks or screen sizes break the deck, or change the spaces from it" (
  actions: List<Action>,
) {
  opened = card_board([4], [:jump(9), :back(2)])
  var sitting = Sitting(opened)
  _ = sitting.press("k")
  for action in actions {
    sitting.act(action)
    expect sitting.board().game.spaces == opened.game.spaces
    if not sitting.editor.is_in_deck { _ = sitting.press("k") }
  }
}

// A card whose space is moved or removed.

test "a card follows its space, and one undo brings both back" with scenarios {
  on_a_machine(() => {
    program = open_board(card_board([4], []))
    press(program, "kas{go_to(9)}\rwRide the whale\ras{go_to(12)}\r", [
      "Go to 9             Ride the whale",
    ])
    press(program, "{escape}{go_to(2)}ik", ["Go to 10            Ride the whale"])
    press(program, "{escape}d{right}{right}\rk", ["Go to Finish (15)"])
    press(program, "{escape}{go_to(10)}x", ["A card lost its space"])
    press(program, "k", ["Stay where you are  Ride the whale", "Go to Finish (14)"])
    press(program, "u", ["Go to 10            Ride the whale", "Go to Finish (15)"])
  })
}

test "the screen says that a card lost its space, until the next key" {
  var sitting = Sitting(card_board([4], [:jump(11), :jump(12)]))
  expect sitting.press(each("{end_key},x", "d{left}"))
    .contains("Removed space 11. A card lost its space")
  expect not sitting.press("u").contains("lost")
  expect not sitting.press("\r{home}.x").contains("lost")
}

test "it still says so after the mouse has rubbed out more spaces" {
  var sitting = Sitting(card_board([4], [:jump(11), :jump(10), :jump(12)]))
  _ = sitting.press(end_key)
  expect sitting.drag([sitting.over(12), sitting.over(11), sitting.over(8)])
    .contains("Removed space 8. 2 cards lost their spaces")
}

// What the cards do to the game.

test "the forecast counts six cards, and they're saved and undone like anything else"
    with scenarios {
  on_a_machine(() => {
    var program = open_board(card_board([4, 8], []))
    press(program, "y", ["Average: 3.9 turns", "DRAFT", "the deck is empty"])
    press(program, "kaf3ab2amaras{go_to(0)}\ra", ["Average: 4.1 turns", "6 of 48"])
    press(program, "{escape}y", ["READY"])
    for _ in 0..2 {
      press(program, "l", [
        "Half of its games are over      │\n  │ within 4 turns, and 9 in 10 within 6 turns",
      ])
      press(program, "\r{go_to(0)}", ["READY", "Average: 4.1 turns", "Landed on 9.9 times"])
      press(program, go_to(4), ["Landed on 30.0 times"])
      press(program, go_to(6), ["Landed on 42.8 times"])
      quit(program)
      program = start_editor()
    }

    press(program, "kwHop\r", ["DRAFT", "Hop", "Average: 4.1 turns"])
    press(program, each("u", ctrl_z), ["READY"])
  })
}

test "cards that are alike each count" with scenarios {
  on_a_machine(() => {
    program = open_board(card_board([4, 8], []))
    press(program, "kas{go_to(0)}\ras{go_to(12)}\r", ["Average: 3.7 turns"])
    press(program, "as{go_to(0)}\r", ["Average: 4.1 turns"])
    press(program, "as{go_to(0)}\r", ["Average: 4.4 turns"])
  })
}

test "whatever would leave no card to end a ring is refused" with scenarios {
  on_a_machine(() => {
    program = open_board(card_board([4], []))
    press(program, "{go_to(7)}s{go_to(4)}\rkaf2{escape}", ["▼4"])
    before = saved_board()
    press(program, "{go_to(5)}x", ["forever: 4 → 6 → 4."])
    expect saved_board() == before
    press(program, "ka{escape}x", ["Removed space 5."])
    press(program, "kx", ["forever: 4 → 6 → 4.", "2 of 48"])
    press(program, "s{go_to(4)}\r", ["forever: 4 → 6 → 4.", "2  Stay where you are"])
    press(program, "m", ["2  Miss a turn"])
  })
}

test "a card space is a trap if a card can strand a piece there" with scenarios {
  on_a_machine(() => {
    program = open_board(card_board([11], []))
    press(program, go_to(11))
    for keys in ["oekaf1a", "kr"] {
      press(program, "{keys}{escape}y", ["DRAFT", "Trap: 1", "can reach space 11"])
      expect saved_board().game.deck.size == 2 and screen(program).contains("11  !")
    }

    press(program, "kb3{escape}y", ["READY", "Average: 16.7 turns"])
    expect not screen(program).contains("Trap")
  })
}

test "a card can be the only way to Finish" with scenarios {
  on_a_machine(() => {
    program = open_board(card_board([2], []))
    slides = [3, 4, 5].map(from => "{go_to(from)}s{go_to(0)}\r").join("")
    press(program, "oo{slides}ka{escape}y", ["DRAFT", "no way to get from Start to Finish"])
    press(program, "kas{go_to(9)}\r{escape}y", ["READY", "Average: 8.8 turns"])
    press(program, "l", ["(no piece can land here): 6, 7, 8"])
  })
}

// Older files.

test "a board from before there were cards opens and prints as it did, and is left untouched"
    with scenarios {
  on_a_machine(() => {
    plain = `{"event":"nothing","note":""}`
    file = `{"title":"Old","dice":"six_sided","ending":"any_roll","is_ready":true,"steps":[`
      + List.filled(12, `"right"`).join(",")
      + `],"spaces":[`
      + List.filled(13, plain).join(",")
      + "]}"
    write_file("race/board.json", file)
    program = start_editor()
    press(program, "k", ["READY", "Average: 3.9 turns", "0 of 48"])
    press(program, escape)
    page = print_page(program)
    expect screen(program).contains("print the rule card and 2 sheets.")
    expect not page.contains(`class="cards"`)
      and not page.contains("a card")
      and not page.contains("deck")
    quit(program)
    expect read_file("race/board.json") == file
  })
}
