// The page to print: the rule card, the board's sheets, and then the deck.
import markup
import ./artwork
import ./board { Board }
import ./card_pages
import ./forecast { Forecast, seconds_per_turn }
import ./game { Dice, Ending, Game }
import ./sheets { Layout }
import ./words

// In it, the class "card" is the rule card's, and "cards" is that of a page of the deck.
const style: Html = embed "style.html"

pub data Printout { html: Text, sheet_count: Size, card_page_count: Size }

pub fn Printout.of(shown: Board) -> Printout {
  layout = Layout.of(shown)
  pictures = List.filled_by(layout.sheets.size, index => artwork.sheet(shown, layout, index))
  cards = card_pages.pages(shown)
  page: Html = """
    <!doctype html>
    <html lang="en"><head><meta charset="utf-8"><title>{shown.title}</title>
    {style}</head><body>
    {rule_card(shown, layout)}
    {pictures}{cards}</body></html>

    """
  Printout { html: page.into_text(), sheet_count: pictures.size, card_page_count: cards.size }
}

table how_to_roll(dice: Dice) -> Str {
  :six_sided   => "roll one die"
  :two_dice    => "roll two dice, add them up,"
  :three_sided => "roll a 1-2-3 die (on an ordinary die, 4 counts as 1, 5 as 2, and 6 as 3)"
  :four_sided  => "roll a 4-sided die"
  :eight_sided => "roll an 8-sided die"
}

table how_to_finish(ending: Ending) -> Str {
  :any_roll    => "You don't need an exact roll."
  :exact_roll  => "You need an exact roll. If yours is too high, stay where you are, and your turn is over."
  :bounce_back => "If your roll is too high, count up to Finish and then backward."
}

fn rule_card(shown: Board, layout: Layout) -> Html {
  played = shown.game
  draft: Html = if shown.is_ready {
    ""
  } else {
    "<p class='draft'>DRAFT: this board hasn't been marked ready.</p>"
  }

  """
    <section class="card"><h1>{shown.title}</h1>{draft}<div class="columns">
    <h2>How to play</h2>
    <ol>
    <li>{how_to_begin(played)} Pieces may share a space.</li>
    <li>On your turn, {how_to_roll(played.dice)} and move that many spaces.</li>
    <li>Do what the space that you land on says. If it sends you to another, do what that one says too. No move goes beyond Start or Finish.</li>
    <li>The first to land on Finish wins. {how_to_finish(played.ending)}</li>
    </ol>
    {how_to_draw(played)}<h2>How long it takes</h2>
    {how_long(Forecast.of(played))}
    {special_spaces(played)}
    <h2>Putting the board together</h2>
    {assembly(layout)}
    </div></section>
    """
}

fn how_to_begin(played: Game) -> Text {
  number = played.head_start else return "Everyone begins on Start."
  "The youngest begins on space {number}, marked HEAD START. She doesn't obey that space then, and just rolls on her first turn. After that she plays like the others, who begin on Start."
}

fn how_to_draw(played: Game) -> Html {
  if not played.has_card_space() { return "" }
  deck: Text = if played.deck.is_empty() {
    "There are no cards yet, so for now nothing happens on those spaces."
  } else {
    "The deck has {played.deck.size.with_noun("card", "cards")}, to cut out along the dashed lines."
  }

  """
    <h2>Taking a card</h2>
    <p>When you land on a “Take a card” space, draw a card at random, do what it says, and shuffle it back into the deck at once. If you're sent to a card space, even the same one, draw again. Don't draw for staying where you are.</p>
    <p>{deck}</p>

    """
}

fn how_long(outlook: Forecast) -> Html {
  hers = outlook.youngest_length else return usual_length(outlook)
  "<p>{words.usual_figures}</p>{usual_length(outlook)}<p>{words.youngest_length(hers)}</p>"
}

fn usual_length(outlook: Forecast) -> Html {
  :turns(turns) = outlook.length else return "<p>{words.length(outlook)}</p>"
  times = [2, 3, 4].map(players => words.playing_time(turns, players)).join(", ")
  "<p>{words.length(outlook)}</p><p>A typical game, at {seconds_per_turn} seconds a turn, for {times}.</p>"
}

fn special_spaces(played: Game) -> Html {
  var items = List<Html>()
  for number, space in played.spaces {
    instruction = if words.instruction(played, number) is some(text) { "{text}. " } else { "" }
    if instruction.is_empty() and space.note.is_empty() { continue }
    items.push(
      "<li><b>{words.space_name(played, number)}:</b> {instruction}<i>{space.note}</i></li>\n"
    )
  }

  if items.is_empty() { "" } else { "<h2>Special spaces</h2><ul>{items}</ul>" }
}

fn assembly(layout: Layout) -> Html {
  if layout.sheets.size == 1 { return "<p>The board is one sheet. Color it in!</p>" }
  columns = layout.sheets.map(sheet => sheet.place.column).max() else panic("a board has a sheet")
  rows = layout.sheets[layout.sheets.size - 1].place.row
  (width, height) = (14 * (columns + 1) + 2, 10 * (rows + 1) + 2)
  var boxes = List<Html>()
  for index, sheet in layout.sheets {
    (x, y) = (14 * sheet.place.column + 1, 10 * sheet.place.row + 1)
    boxes.push(
      "<rect x='{x}' y='{y}' width='14' height='10' fill='none' stroke='black' stroke-width='0.3'/><text x='{x + 7}' y='{y + 7}'>{index + 1}</text>"
    )
  }

  """
    <p>Lay out the {layout.sheets.size} sheets like this. Cut along the dashed lines where they join, tape them together, and color them in!</p>
    <svg xmlns="http://www.w3.org/2000/svg" width="{min(width, 110)}mm" height="{min(height, 80)}mm" viewBox="0 0 {width} {height}" font-size="5" text-anchor="middle">{boxes}</svg>
    """
}
