// Shows the whole forecast, on a page of its own.
import extra/term_ui as ui
import extra/tui { Style }
import ./forecast { Forecast, Turns, max_turns, seconds_per_turn }
import ./marks { Warning }
import ./words

pub fn show(outlook: Forecast) {
  if outlook.youngest_length is not none { ui.text(words.usual_figures) }
  ui.text(words.length(outlook))
  if outlook.length is :turns(turns) {
    chart(turns)
    ui.text([2, 3, 4].map(players => words.playing_time(turns, players)).join("   "))
    ui.text("Half of all games are over by then, if a turn takes {seconds_per_turn} seconds.")
  }

  if outlook.youngest_length is some(hers) { ui.text(words.youngest_length(hers)) }

  for warning in Warning.all {
    numbers = outlook.spaces_that_are(warning.standing)
    if numbers.is_empty() { continue }
    ui.label("")
    ui.text(
      "{warning.mark} {warning.title} ({warning.meaning}): {numbers.map(at => "{at}").join(", ")}",
      style: Style { color: warning.color },
    )
  }
}

// A bar chart of the turn on which a lone piece finishes.
fn chart(turns: Turns) {
  if turns.needed(0.1) is none { return }
  last = turns.needed(0.99) else max_turns
  ui.with_size(height: :fixed(8), (columns, _) => {
    if columns == 0 { return }

    // A short game has several columns for a turn, and a long one several turns in a column.
    turns_per_bar = last.ceil_div(columns)
    bars = last.ceil_div(turns_per_bar)
    bar_width = min(columns / bars, 6)
    heights: List<Size> = List.filled_by(bars * bar_width, column => {
      before = column / bar_width * turns_per_bar
      chance = turns.finished_by[min(before + turns_per_bar, last)] - turns.finished_by[before]
      (chance * 1e6).to_int_clamped(0, 1_000_000)
    })

    ui.sparkline(
      heights,
      style: Style { color: :green },
      width: :fixed(heights.size),
      height: :fixed(6),
    )
    ui.row(width: :fixed(max(heights.size, 18)), () => {
      ui.label("1 turn", width: :fill)
      if last > 1 { ui.label("{last} turns") }
    })
  })
}
