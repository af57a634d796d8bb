// Which part of the paper is on the screen.
import ./track { Bounds, Cell }

// Each cell has a tile, and then a gap of one character for the line to the next.
pub const tile_width = 6
pub const tile_height = 2
const cell_width = tile_width + 1
const cell_height = tile_height + 1

pub data Camera { top_left: Cell = Cell { column: -1, row: -1 } }

// The screen column and row at which a cell's tile begins.
pub fn Camera.position(self, cell: Cell) -> (Int, Int) {
  ((cell.column - @top_left.column) * cell_width, (cell.row - @top_left.row) * cell_height)
}

// The cell at a screen column and row. A gap belongs to the tile before it.
pub fn Camera.cell_at(self, column: Int, row: Int) -> Cell {
  Cell {
    column: @top_left.column + column.floor_div(cell_width),
    row: @top_left.row + row.floor_div(cell_height),
  }
}

// Scrolls as little as it can to show `focus`, and `margin` cells around it, on a screen of this
// size. It never hides part of `bounds` to show empty paper, if they are given.
pub fn Camera.following(
  self,
  focus: Cell,
  margin: Size,
  bounds: Bounds?,
  size: (Size, Size),
) -> Camera {
  columns = max((size.0 + 1) / cell_width, 1)
  rows = max((size.1 + 1) / cell_height, 1)
  Camera {
    top_left: Cell {
      column: scrolled(
        @top_left.column,
        columns,
        focus.column,
        margin,
        bounds.map(all => (all.top_left.column, all.bottom_right.column)),
      ),
      row: scrolled(
        @top_left.row,
        rows,
        focus.row,
        margin,
        bounds.map(all => (all.top_left.row, all.bottom_right.row)),
      ),
    },
  }
}

// Along one axis, returns the first of the `count` cells to show.
fn scrolled(first: Int, count: Int, focus: Int, margin: Size, ends: (Int, Int)?) -> Int {
  require count >= 1

  reach = min(margin, (count - 1) / 2)
  near_focus = first.clamp(focus + reach - count + 1, focus - reach)
  (low, high) = ends else return near_focus
  showing_end = high - count + 1
  near_focus.clamp(min(low, showing_end), max(low, showing_end))
}

test "the focus is always on the screen" (first: i8, count: u8, focus: i8, before: u8, after: u8) {
  shown = scrolled(first, Int(count) + 1, focus, 1, (Int(focus) - before, Int(focus) + after))
  expect shown <= focus <= shown + count
}

test "a track that fits is shown whole" { expect scrolled(3, 9, 8, 1, (0, 8)) == 0 }
test "a long track scrolls a cell ahead" { expect scrolled(0, 9, 8, 1, (0, 20)) == 1 }
