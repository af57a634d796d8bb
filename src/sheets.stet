// Splits the board among sheets of paper. Lengths are in millimeters.
import ./board { Board }
import ./game { Game }
import ./track { Cell }

// This many cells fit both A4 and Letter paper, sideways. No space is cut by a sheet's edge.
pub const cell_size = 35
const cells_across = 7
const cells_down = 5
pub const sheet_width = cells_across * cell_size
pub const sheet_height = cells_down * cell_size

// How far the drawing of a shortcut or slide may stray from a straight line.
const jump_reach = 8

pub data Point { x: Int, y: Int }

// Going straight along a row or a column would cover the middle of every space between. So a jump
// runs below them or to their right, or else on the other side, to keep clear of another.
pub type Lane = usual | opposite

// `place` is the sheet's column and row on the table. `jumps` has the ends of those that cross it.
pub data Sheet { place: Cell, spaces: List<Int> = [], jumps: List<(Int, Int)> = [] }

// `centers` has the middle of each space. `sheets` is in reading order, and has no blank ones.
// `lanes` has one for each jump that runs along the spaces' edge, by the space where it begins.
pub data Layout { centers: List<Point>, sheets: List<Sheet>, lanes: Map<Int, Lane> }

pub fn Layout.of(shown: Board) -> Layout {
  bounds = shown.track.bounds()
  first_column = first_cell(bounds.top_left.column, bounds.bottom_right.column, cells_across)
  first_row = first_cell(bounds.top_left.row, bounds.bottom_right.row, cells_down)
  centers = shown.track.cells.map(cell => Point {
    x: (cell.column - first_column) * cell_size + cell_size / 2,
    y: (cell.row - first_row) * cell_size + cell_size / 2,
  })

  var by_place = Map<Cell, Sheet>()
  for number, space in shown.game.spaces {
    home = place_of(centers[number])
    by_place.get_or_insert(home, Sheet { place: home }).spaces.push(number)
    :jump(to) = space.event else continue
    for place in places_crossed(centers[number], centers[to]) {
      by_place.get_or_insert(place, Sheet { place }).jumps.push((number, to))
    }
  }

  Layout {
    centers,
    sheets: by_place.values().sorted_by(sheet => (sheet.place.row, sheet.place.column)),
    lanes: lanes_for(shown.game, centers),
  }
}

// What a jump covers of a row or a column. `line` says whether it's a row, and where it is.
data Stretch { from: Int, line: (Bool, Int), low: Int, high: Int }

fn stretches(played: Game, centers: [Point]) -> List<Stretch> {
  var found = List<Stretch>()
  for from, space in played.spaces {
    :jump(to) = space.event else continue
    (start, end) = (centers[from], centers[to])
    if start.y == end.y {
      found.push(Stretch {
        from,
        line: (true, start.y),
        low: min(start.x, end.x),
        high: max(start.x, end.x),
      })
    } else if start.x == end.x {
      found.push(Stretch {
        from,
        line: (false, start.x),
        low: min(start.y, end.y),
        high: max(start.y, end.y),
      })
    }
  }

  // A jump between neighbors passes no space.
  found.filter(stretch => stretch.high - stretch.low > cell_size)
}

// If both lanes are taken, a jump has the one that's free sooner. So two share a lane only where a
// third is in the other.
fn lanes_for(played: Game, centers: [Point]) -> Map<Int, Lane> {
  var lanes = Map<Int, Lane>(), taken_until = Map<(Bool, Int), (Int, Int)>()
  for Stretch { from, line, low, high } in stretches(played, centers).sorted_by(each => each.low) {
    (usual, opposite) = taken_until.get(line) else (low, low)
    if usual <= max(low, opposite) {
      lanes[from] = :usual
      taken_until[line] = (max(usual, high), opposite)
    } else {
      lanes[from] = :opposite
      taken_until[line] = (usual, max(opposite, high))
    }
  }

  lanes
}

// The number that's printed on the sheet at this place, if there is one.
pub fn Layout.number_at(self, place: Cell) -> Int? {
  (try @sheets.find_where(sheet => sheet.place == place)) + 1
}

// Along one axis, where the paper begins if the track is to be centered on the fewest sheets.
fn first_cell(low: Int, high: Int, per_sheet: Int) -> Int {
  used = high - low + 1
  low - (used.round_up(per_sheet) - used) / 2
}

fn place_of(point: Point) -> Cell {
  Cell { column: point.x.floor_div(sheet_width), row: point.y.floor_div(sheet_height) }
}

fn places_crossed(from: Point, to: Point) -> Set<Cell> {
  var places = Set<Cell>()
  count = max((to.x - from.x).abs(), (to.y - from.y).abs()) / 2
  for step in 0..=count {
    x = from.x + (to.x - from.x) * step / count
    y = from.y + (to.y - from.y) * step / count
    for across in [-jump_reach, jump_reach] {
      for down in [-jump_reach, jump_reach] {
        places.add(place_of(Point { x: x + across, y: y + down }))
      }
    }
  }

  places
}
