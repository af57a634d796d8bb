// Draws the board on the screen.
import extra/tui { Color, Frame, Style }
import ./board { Board }
import ./camera { Camera, tile_height, tile_width }
import ./game { Game }
import ./track { Direction }

const ink = Color.numbered(16)
const road = Style { color: :numbered(250), background: :numbered(240) }
const shortcut_color = Color.numbered(77)
const slide_color = Color.numbered(209)

// What to draw besides the board. `dragged_from` is where a jump that's being dragged begins.
pub data Focus { selected: Int, dragged_from: Int? = none }

pub fn draw(edit frame: Frame, shown: Board, camera: Camera, focus: Focus) {
  corners = shown.track.cells.map(cell => camera.position(cell))
  for from, space in shown.game.spaces {
    if space.event is :jump(to) { draw_jump(edit frame, corners, from, to, "·") }
  }

  for from, direction in shown.track.steps() { draw_step(edit frame, corners[from], direction) }

  // The jump that matters now is drawn over the other tiles, so that it can be followed.
  (from, to) = if focus.dragged_from is some(origin) {
    (origin, focus.selected)
  } else if shown.game.spaces[focus.selected].event is :jump(target) {
    (focus.selected, target)
  } else {
    (focus.selected, focus.selected)
  }

  for number, corner in corners { draw_tile(edit frame, corner, tile(shown.game, number)) }
  draw_jump(edit frame, corners, from, to, "●")
  for number in [from, to] {
    var marked = tile(shown.game, number)
    marked.style = if number == focus.selected {
      Style { color: :numbered(21), background: :numbered(231), bold: true, reverse: true }
    } else {
      Style { ..marked.style, bold: true, underline: true }
    }

    draw_tile(edit frame, corners[number], marked)
  }
}

data Tile { top: Text, bottom: Text, style: Style }

fn tile(played: Game, number: Int) -> Tile {
  space = played.spaces[number]
  if not played.is_inner(number) {
    style = Style { color: ink, background: :numbered(220), bold: true }
    return Tile { top: if number == 0 { "START" } else { "FINISH" }, bottom: " {number}", style }
  }

  (bottom, background): (Text, Color) = match space.event {
    :nothing => (space.note, :numbered(if number % 2 == 0 { 253 } else { 230 }))
    :jump(to) if to > number => (" ▲{to}", shortcut_color)
    :jump(to) => (" ▼{to}", slide_color)
    :forward(steps) => (" +{steps}", :numbered(157))
    :back(steps) => (" -{steps}", :numbered(223))
    :miss_turn => (" miss", :numbered(183))
    :roll_again => (" again", :numbered(117))
  }

  Tile { top: " {number}", bottom, style: Style { color: ink, background } }
}

fn draw_tile(edit frame: Frame, corner: (Int, Int), shown: Tile) {
  (column, row) = corner
  if not (-tile_width < column < frame.columns and -tile_height < row < frame.rows) { return }
  for line, text in [shown.top, shown.bottom] {
    frame.put(column, row + line, " ".repeat(tile_width), shown.style)
    frame.put(column, row + line, tui.truncate(text, tile_width), shown.style)
  }
}

// Joins a tile to the next.
fn draw_step(edit frame: Frame, corner: (Int, Int), direction: Direction) {
  (column, row) = corner
  match direction {
    :right => for line in 0..tile_height { frame.put(column + tile_width, row + line, "›", road) }
    :left => for line in 0..tile_height { frame.put(column - 1, row + line, "‹", road) }
    :down => frame.put(column + 1, row + tile_height, " ↓↓ ", road)
    :up => frame.put(column + 1, row - 1, " ↑↑ ", road)
  }
}

// A dotted line between the middles of two tiles.
fn draw_jump(edit frame: Frame, corners: [(Int, Int)], from: Int, to: Int, dot: Str) {
  style = Style { color: if to > from { shortcut_color } else { slide_color }, bold: true }
  (column, row) = corners[from]
  (columns, rows) = (corners[to].0 - column, corners[to].1 - row)
  count = max(columns.abs() / 2, rows.abs())
  for step in 1..count {
    across = (2 * columns * step + count).floor_div(2 * count)
    down = (2 * rows * step + count).floor_div(2 * count)
    frame.put(column + tile_width / 2 + across, row + 1 + down, dot, style)
  }
}
