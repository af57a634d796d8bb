// Shows the deck on the screen, in place of the board.
import extra/tui { Frame, Style }
import ./app { App }
import ./game { max_cards }
import ./words

const heading = Style { bold: true, underline: true }

// A line for each card that fits, with the chosen one in the middle if there are too many.
pub fn draw(edit frame: Frame, shown: App) {
  deck = shown.board.game.deck
  frame.put(0, 0, "The deck: {deck.size} of {max_cards} cards", heading)
  if deck.is_empty() { frame.put(0, 1, words.no_cards, Style {}) }

  rows = frame.rows - 1
  first = max(min(shown.card - rows / 2, deck.size - rows), 0)
  for index in first..min(first + rows, deck.size) {
    is_chosen = index == shown.card
    number = "{index + 1}".pad_start(2)
    effect = words.effect(shown.board.game, deck[index]).pad_end(19)
    line = "{if is_chosen { "›" } else { " " }}{number}  {effect} {deck[index].note}"
    frame.put(0, 1 + index - first, tui.truncate(line, frame.columns), Style { reverse: is_chosen })
  }
}
