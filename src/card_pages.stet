// Draws the deck as SVG pictures, one to a page, to cut up and draw on. Lengths are in millimeters.
import markup
import ./board { Board }
import ./game { Card, Game }
import ./lettering
import ./page_frame { border }
import ./words

// This many cards of this size fit both A4 and Letter paper, sideways.
const cards_across = 4
const cards_down = 2
const card_width = 61
const card_height = 87

// From the top, a card has its effect, its words, and a frame to draw in.
const margin = 4
const inner_width = card_width - 2 * margin
const words_top = 13
const frame_top = 50
const line_spacing = 1.2

pub fn pages(shown: Board) -> List<Html> {
  per_page = cards_across * cards_down
  count = shown.game.deck.size.ceil_div(per_page)
  List.filled_by(count, index => {
    page(shown, shown.game.deck[index * per_page..].first_items(per_page), "{index + 1} of {count}")
  })
}

fn page(shown: Board, cards: [Card], number: Str) -> Html {
  faces: List<Html> = List.filled_by(cards.size, index => {
    (x, y) = (index % cards_across * card_width, index / cards_across * card_height)
    "<g transform='translate({border + x} {border + y})'>{face(shown.game, cards[index])}</g>\n"
  })

  size = (cards_across * card_width, cards_down * card_height)
  page_frame.around("{faces}", size, shown, class: "cards", label: "Cards, page {number}")
}

fn face(played: Game, card: Card) -> Html {
  middle = F64(card_width) / 2.0
  (size, rows) = fitted(card.note)
  lines: List<Html> = List.filled_by(rows.size, index => {
    y = F64(words_top) + size * (1.0 + line_spacing * F64(index))
    "<text x='{middle}' y='{y.to_fixed(2)}' font-size='{size.to_fixed(2)}'>{rows[index]}</text>"
  })

  """
    <rect width="{card_width}" height="{card_height}" fill="none" stroke="gray" stroke-width="0.2" stroke-dasharray="2 2"/>
    <text x="{middle}" y="10" font-size="4.5" font-weight="bold">{words.effect(played, card)}</text>{lines}
    <rect x="{margin}" y="{frame_top}" width="{inner_width}" height="{card_height - margin - frame_top}" rx="3" fill="none" stroke="black" stroke-width="0.3"/>
    """
}

// A font size at which all of these words fit above the frame, and their lines at that size.
fn fitted(note: Str) -> (F64, List<Text>) {
  var size = 4.0
  loop {
    room = F64(inner_width) / size
    rows = lettering.rows(note, room)
    is_low_enough = F64(rows.size) * size * line_spacing < F64(frame_top - words_top - 1)
    if is_low_enough and rows.all(row => lettering.width(row) <= room) { return (size, rows) }
    size *= 0.95
  }
}
