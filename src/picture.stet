// Draws the board on the screen.
import extra/tui { Color, Frame, Style }
import ./board { Board }
import ./camera { Camera, tile_height, tile_width }
import ./forecast { Forecast, SpaceForecast }
import ./game { Game }
import ./marks
import ./track { Direction }

const ink = Color.numbered(16)
const road = Style { color: :numbered(250), background: :numbered(240) }
const shortcut_color = Color.numbered(77)
const slide_color = Color.numbered(209)

// What to draw besides the board. `dragged_from` is where a jump that's being dragged begins.
pub data Focus { selected: Int, dragged_from: Int? = none, shows_heat: Bool = false }

pub fn draw(edit frame: Frame, shown: Board, outlook: Forecast, camera: Camera, focus: Focus) {
  corners = shown.track.cells.map(cell => camera.position(cell))
  for from, space in shown.game.spaces {
    if space.event is :jump(to) { draw_jump(edit frame, corners, from, to, "•") }
  }

  for from, direction in shown.track.steps() { draw_step(edit frame, corners[from], direction) }

  // The jump that matters now is drawn over the other tiles, so that it can be followed.
  (from, to) = if focus.dragged_from is some(origin) {
    (origin, focus.selected)
  } else if shown.game.spaces[focus.selected].event is :jump(target) {
    (focus.selected, target)
  } else {
    (focus.selected, focus.selected)
  }

  tiles = List.filled_by(corners.size, number => {
    with_forecast(tile(shown.game, number), outlook.spaces[number], focus.shows_heat)
  })

  for number, corner in corners { draw_tile(edit frame, corner, tiles[number]) }
  draw_jump(edit frame, corners, from, to, "●")
  for number in [from, to] {
    var marked = copy tiles[number]
    marked.style = if number == focus.selected {
      Style { color: :numbered(21), background: :numbered(231), bold: true, reverse: true }
    } else {
      Style { ..marked.style, bold: true, underline: true }
    }

    draw_tile(edit frame, corners[number], marked)
  }
}

data Tile { top: Text, bottom: Text, style: Style, mark: Str = "" }

fn tile(played: Game, number: Int) -> Tile {
  space = played.spaces[number]
  if not played.is_inner(number) {
    style = Style { color: ink, background: :numbered(220), bold: true }
    return Tile { top: if number == 0 { "START" } else { "FINISH" }, bottom: " {number}", style }
  }

  (bottom, background): (Text, Color) = match space.event {
    :nothing => (space.note, :numbered(if number % 2 == 0 { 253 } else { 230 }))
    :jump(to) if to > number => (" ▲{to}", shortcut_color)
    :jump(to) => (" ▼{to}", slide_color)
    :forward(steps) => (" +{steps}", :numbered(157))
    :back(steps) => (" -{steps}", :numbered(223))
    :miss_turn => (" miss", :numbered(183))
    :roll_again => (" again", :numbered(117))
    :take_card => (" card", :numbered(218))
  }

  lead = if played.head_start == number { marks.head_start_mark } else { " " }
  Tile { top: "{lead}{number}", bottom, style: Style { color: ink, background } }
}

// From cold to hot, by landings in 100 games. A plain track with one die has 29 everywhere.
table heat_color(landings: Int) -> u8 {
  0..=4   => 111
  5..=14  => 153
  15..=24 => 195
  25..=34 => 230
  35..=49 => 222
  50..=99 => 215
  else    => 203
}

fn with_forecast(take plain: Tile, space: SpaceForecast, shows_heat: Bool) -> Tile {
  var shown = plain
  if shows_heat and space.landings is some(landings) {
    count = (landings * 100.0).round().to_int_clamped(0, 10_000)
    shown.bottom = if count == 10_000 { " lots" } else { " ×{count}" }
    shown.style.background = :numbered(heat_color(count))
  }

  if marks.warning_for(space.standing) is some(warning) { shown.mark = warning.mark }
  if space.standing is :trap {
    shown.style = Style { color: :numbered(231), background: :numbered(160) }
  }

  if space.standing is :unreachable {
    shown.style = Style { color: :numbered(252), background: :numbered(238) }
  }

  shown
}

fn draw_tile(edit frame: Frame, corner: (Int, Int), shown: Tile) {
  (column, row) = corner
  if not (-tile_width < column < frame.columns and -tile_height < row < frame.rows) { return }
  for line, text in [shown.top, shown.bottom] {
    frame.put(column, row + line, " ".repeat(tile_width), shown.style)
    frame.put(column, row + line, tui.truncate(text, tile_width), shown.style)
  }

  // FINISH fills its top line.
  mark_row = if shown.top.char_count() < tile_width { row } else { row + 1 }
  frame.put(column + tile_width - 1, mark_row, shown.mark, Style { ..shown.style, bold: true })
}

// Joins a tile to the next.
fn draw_step(edit frame: Frame, corner: (Int, Int), direction: Direction) {
  (column, row) = corner
  match direction {
    :right => for line in 0..tile_height { frame.put(column + tile_width, row + line, "›", road) }
    :left => for line in 0..tile_height { frame.put(column - 1, row + line, "‹", road) }
    :down => frame.put(column + 1, row + tile_height, " ↓↓ ", road)
    :up => frame.put(column + 1, row - 1, " ↑↑ ", road)
  }
}

// A dotted line between two tiles. It keeps to their right, clear of the numbers.
fn draw_jump(edit frame: Frame, corners: [(Int, Int)], from: Int, to: Int, dot: Str) {
  style = Style { color: if to > from { shortcut_color } else { slide_color }, bold: true }
  (column, row) = corners[from]
  (columns, rows) = (corners[to].0 - column, corners[to].1 - row)
  count = max(columns.abs() / 2, rows.abs())
  for step in 1..count {
    across = (2 * columns * step + count).floor_div(2 * count)
    down = (2 * rows * step + count).floor_div(2 * count)
    frame.put(column + tile_width - 2 + across, row + 1 + down, dot, style)
  }
}
