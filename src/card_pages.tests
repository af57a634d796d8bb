import unicode
import ./game { Event }
import ./page { printed }
import ./paper { cut_cards }
import ./samples { board_with, card_board, wide_words }

// `cut_cards` checks the sizes of the cards, and that each one's words are inside it.
test "the cards follow the sheets, in order, eight to a page" {
  count = each(0, 1, 7, 8, 9, 16, 17, 48)
  var shown = board_with(47, [(4, :miss_turn)])
  shown.set_deck(List.filled_by(count, index => Card { note: "Card {index}" }))
  pictures = printed(shown).only("body").children.filter(child => child.tag.name == "svg")
  expect pictures.map(picture => picture.tag.get("class") == "cards")
    == List.filled(4, false) + List.filled(count.ceil_div(8), true)
  expect cut_cards(shown).map(card => (card.page, card.lines.join(" ")))
    == List.filled_by(count, index => (index / 8, "Card {index}"))
}

test "a card says what it does, and gives a space's printed number" {
  deck: List<Event> = [
    :nothing,
    :forward(3),
    :back(2),
    :miss_turn,
    :roll_again,
    :jump(0),
    :jump(9),
    :jump(12),
  ]
  expect cut_cards(card_board([4], deck)).map(card => card.effect) == [
    "Stay where you are",
    "Go forward 3",
    "Go back 2",
    "Miss a turn",
    "Roll again",
    "Go to Start (0)",
    "Go to 9",
    "Go to Finish (12)",
  ]
}

test "every page of cards says DRAFT until the board is ready" {
  var shown = card_board([4], List.filled(17, Event.nothing))
  expect pages(shown).all(picture => picture.into_text().contains("DRAFT"))
  shown.mark_ready()
  expect not pages(shown).any(picture => picture.into_text().contains("DRAFT"))
}

fn expect_whole(note: Str) {
  var shown = card_board([4], [])
  shown.set_deck([Card { note }])
  expect cut_cards(shown)[0].lines.join("").replace(" ", "") == note.replace(" ", "")
}

test "a card has all of its words, whatever they are" (choices: List<u8>) {
  expect_whole(unicode.first_graphemes(wide_words(choices).repeat(each(1, 120)), 120))
}

test "a card has all of its words, however badly they wrap" {
  word = each("W", "🐉").repeat(each(1, 5, 6, 7, 8, 9, 10, 11, 12, 20, 120))
  expect_whole(unicode.first_graphemes("{word} ".repeat(60), 120))
}
