// Shows the forecast in brief beside the picture, and under it the chosen space or card.
import extra/term_ui as ui
import extra/tui { Style }
import ./app { App }
import ./forecast { YoungestLength }
import ./marks { Warning, head_start_mark, warning_for }
import ./words

const heading = Style { bold: true, underline: true }

pub fn show(shown: App, shows_deck: Bool) {
  ui.label("How long?", style: heading)
  if shown.forecast.length is :turns(turns) {
    ui.text("Average: {words.amount(turns.average)} turns")
    youngest_line(shown.forecast.youngest_length)
    for players in [2, 4] { ui.text(words.playing_time(turns, players)) }
  } else {
    ui.text(words.length(shown.forecast.value), style: Style { color: :red })
    youngest_line(shown.forecast.youngest_length)
  }

  for warning in Warning.all {
    count = shown.forecast.spaces.count(space => space.standing == warning.standing)
    if count > 0 {
      ui.label("{warning.mark} {warning.title}: {count}", style: Style { color: warning.color })
    }
  }

  ui.label("")
  if shows_deck { return chosen_card(shown) }
  selected_space(shown)
  ui.spacer()
  ui.label("t card space  k deck", style: Style { color: :cyan })
}

fn youngest_line(outlook: YoungestLength?) {
  hers = outlook else return
  match hers {
    :average(turns) => ui.text("Head start: {words.amount(turns)} turns")
    :trapped => ui.text("Head start: she may never finish", style: Style { color: :red })
    :uncountable => ui.text("Head start: too many turns to count", style: Style { color: :red })
  }
}

fn selected_space(shown: App) {
  number = shown.selected
  name = words.space_name(shown.board.game, number)
  ui.label(if shown.board.game.is_inner(number) { "Space {name}" } else { name }, style: heading)
  if words.instruction(shown.board.game, number) is some(instruction) { ui.text(instruction) }
  head_start = shown.board.game.head_start
  if head_start == number { ui.text("{head_start_mark} Youngest begins here") }

  space = shown.forecast.spaces[number]
  if warning_for(space.standing) is some(warning) {
    ui.text("{warning.title}: {warning.meaning}", style: Style { color: warning.color })
  }

  if number == 0 and not shown.forecast.can_return_to_start {
    ui.text(if head_start is none { "Everyone begins here" } else { "The others begin here" })
  } else if space.landings is some(landings) {
    ui.text("Landed on {words.amount(landings * 100.0)} times in 100 games")
  }

  if space.turns_left is some(turns) { ui.text("Turns to go: {words.amount(turns)}") }

  note = shown.board.game.spaces[number].note
  if not note.is_empty() { ui.text("“{note}”", style: Style { italic: true }) }
}

fn chosen_card(shown: App) {
  card = shown.board.game.deck.get(shown.card) else return
  ui.label("Card {shown.card + 1}", style: heading)
  ui.text(words.effect(shown.board.game, card))
  if not card.note.is_empty() { ui.text("“{card.note}”", style: Style { italic: true }) }
}
