// Splits the board among sheets of paper. Lengths are in millimeters.
import ./board { Board }
import ./track { Cell }

// This many cells fit both A4 and Letter paper, sideways. No space is cut by a sheet's edge.
pub const cell_size = 35
const cells_across = 7
const cells_down = 5
pub const sheet_width = cells_across * cell_size
pub const sheet_height = cells_down * cell_size

// How far the drawing of a shortcut or slide may stray from a straight line.
const jump_reach = 8

pub data Point { x: Int, y: Int }

// `place` is the sheet's column and row on the table. `jumps` has the ends of those that cross it.
pub data Sheet { place: Cell, spaces: List<Int> = [], jumps: List<(Int, Int)> = [] }

// `centers` has the middle of each space. `sheets` is in reading order, and has no blank ones.
pub data Layout { centers: List<Point>, sheets: List<Sheet> }

pub fn Layout.of(shown: Board) -> Layout {
  bounds = shown.track.bounds()
  first_column = first_cell(bounds.top_left.column, bounds.bottom_right.column, cells_across)
  first_row = first_cell(bounds.top_left.row, bounds.bottom_right.row, cells_down)
  centers = shown.track.cells.map(cell => Point {
    x: (cell.column - first_column) * cell_size + cell_size / 2,
    y: (cell.row - first_row) * cell_size + cell_size / 2,
  })

  var by_place = Map<Cell, Sheet>()
  for number, space in shown.game.spaces {
    home = place_of(centers[number])
    by_place.get_or_insert(home, Sheet { place: home }).spaces.push(number)
    :jump(to) = space.event else continue
    for place in places_crossed(centers[number], centers[to]) {
      by_place.get_or_insert(place, Sheet { place }).jumps.push((number, to))
    }
  }

  Layout {
    centers,
    sheets: by_place.values().sorted_by(sheet => (sheet.place.row, sheet.place.column)),
  }
}

// The number that's printed on the sheet at this place, if there is one.
pub fn Layout.number_at(self, place: Cell) -> Int? {
  (try @sheets.find_where(sheet => sheet.place == place)) + 1
}

// Along one axis, where the paper begins if the track is to be centered on the fewest sheets.
fn first_cell(low: Int, high: Int, per_sheet: Int) -> Int {
  used = high - low + 1
  low - (used.round_up(per_sheet) - used) / 2
}

fn place_of(point: Point) -> Cell {
  Cell { column: point.x.floor_div(sheet_width), row: point.y.floor_div(sheet_height) }
}

fn places_crossed(from: Point, to: Point) -> Set<Cell> {
  var places = Set<Cell>()
  count = max((to.x - from.x).abs(), (to.y - from.y).abs()) / 2
  for step in 0..=count {
    x = from.x + (to.x - from.x) * step / count
    y = from.y + (to.y - from.y) * step / count
    for across in [-jump_reach, jump_reach] {
      for down in [-jump_reach, jump_reach] {
        places.add(place_of(Point { x: x + across, y: y + down }))
      }
    }
  }

  places
}
