// Shows the forecast: briefly beside the board, and in full on a page of its own.
import extra/term_ui as ui
import extra/tui { Color, Style }
import ./app { App }
import ./deck_view
import ./forecast { Forecast, YoungestLength, Standing, Turns, max_turns, seconds_per_turn }
import ./words

const heading = Style { bold: true, underline: true }

pub const head_start_mark = "★"

// The kinds of space that are pointed out. Each has a mark, since a terminal may have no colors.
pub table Warning | standing: Standing | mark: Str | color: Color | title: Str      | meaning: Str {
  trap            | :trap              | "!"       | :red         | "Trap"          | "a piece here can never finish"
  sticky          | :sticky            | "*"       | :yellow      | "Sticky"        | "landed on twice a game or more"
  rare            | :rare              | "?"       | :cyan        | "Rare"          | "landed on less than once in 20 games"
  unreachable     | :unreachable       | "x"       | :magenta     | "Never reached" | "no piece can land here"
}

pub fn warning_for(standing: Standing) -> Warning? {
  Warning.all.first_where(warning => warning.standing == standing)
}

pub fn sidebar(shown: App, shows_deck: Bool) {
  ui.label("How long?", style: heading)
  if shown.forecast.length is :turns(turns) {
    ui.text("Average: {words.amount(turns.average)} turns")
    head_start_line(shown.forecast.youngest_length)
    for players in [2, 4] { ui.text(words.playing_time(turns, players)) }
  } else {
    ui.text(words.length(shown.forecast.value), style: Style { color: :red })
    head_start_line(shown.forecast.youngest_length)
  }

  for warning in Warning.all {
    count = shown.forecast.spaces.count(space => space.standing == warning.standing)
    if count > 0 {
      ui.label("{warning.mark} {warning.title}: {count}", style: Style { color: warning.color })
    }
  }

  ui.label("")
  if shows_deck { return deck_view.chosen_card(shown) }
  selected_space(shown)
  ui.spacer()
  ui.label("t card space  k deck", style: Style { color: :cyan })
}

fn head_start_line(outlook: YoungestLength?) {
  hers = outlook else return
  match hers {
    :average(turns) => ui.text("Head start: {words.amount(turns)} turns")
    :trapped => ui.text("Head start: she may never finish", style: Style { color: :red })
    :uncountable => ui.text("Head start: too many turns to count", style: Style { color: :red })
  }
}

fn selected_space(shown: App) {
  number = shown.selected
  name = words.space_name(shown.board.game, number)
  ui.label(if shown.board.game.is_inner(number) { "Space {name}" } else { name }, style: heading)
  if words.instruction(shown.board.game, number) is some(instruction) { ui.text(instruction) }
  head_start = shown.board.game.head_start
  if head_start == number { ui.text("{head_start_mark} Youngest begins here") }

  space = shown.forecast.spaces[number]
  if warning_for(space.standing) is some(warning) {
    ui.text("{warning.title}: {warning.meaning}", style: Style { color: warning.color })
  }

  if number == 0 and not shown.forecast.can_return_to_start {
    ui.text(if head_start is none { "Everyone begins here" } else { "The others begin here" })
  } else if space.landings is some(landings) {
    ui.text("Landed on {words.amount(landings * 100.0)} times in 100 games")
  }

  if space.turns_left is some(turns) { ui.text("Turns to go: {words.amount(turns)}") }

  note = shown.board.game.spaces[number].note
  if not note.is_empty() { ui.text("“{note}”", style: Style { italic: true }) }
}

pub fn in_full(outlook: Forecast) {
  if outlook.youngest_length is not none { ui.text(words.usual_figures) }
  ui.text(words.length(outlook))
  if outlook.length is :turns(turns) {
    chart(turns)
    ui.text([2, 3, 4].map(players => words.playing_time(turns, players)).join("   "))
    ui.text("Half of all games are over by then, if a turn takes {seconds_per_turn} seconds.")
  }

  if outlook.youngest_length is some(hers) { ui.text(words.youngest_length(hers)) }

  for warning in Warning.all {
    numbers = outlook.spaces_that_are(warning.standing)
    if numbers.is_empty() { continue }
    ui.label("")
    ui.text(
      "{warning.mark} {warning.title} ({warning.meaning}): {numbers.map(at => "{at}").join(", ")}",
      style: Style { color: warning.color },
    )
  }
}

// A bar chart of the turn on which a lone piece finishes.
fn chart(turns: Turns) {
  if turns.needed(0.1) is none { return }
  last = turns.needed(0.99) else max_turns
  ui.with_size(height: :fixed(8), (columns, _) => {
    if columns == 0 { return }

    // A short game has several columns for a turn, and a long one several turns in a column.
    turns_per_bar = last.ceil_div(columns)
    bars = last.ceil_div(turns_per_bar)
    bar_width = min(columns / bars, 6)
    heights: List<Size> = List.filled_by(bars * bar_width, column => {
      before = column / bar_width * turns_per_bar
      chance = turns.finished_by[min(before + turns_per_bar, last)] - turns.finished_by[before]
      (chance * 1e6).to_int_clamped(0, 1_000_000)
    })

    ui.sparkline(
      heights,
      style: Style { color: :green },
      width: :fixed(heights.size),
      height: :fixed(6),
    )
    ui.row(width: :fixed(max(heights.size, 18)), () => {
      ui.label("1 turn", width: :fill)
      if last > 1 { ui.label("{last} turns") }
    })
  })
}
