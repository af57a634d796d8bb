// The shape of the track: a line of neighboring cells on squared paper, from Start to Finish.

pub table Direction | columns: Int | rows: Int {
  right             | 1            | 0
  down              | 0            | 1
  left              | -1           | 0
  up                | 0            | -1
}

pub data Cell { column: Int, row: Int }

pub fn Cell.toward(self, direction: Direction) -> Cell {
  claim is_step(self, direction, result)

  Cell { column: @column + direction.columns, row: @row + direction.rows }
}

// Returns none unless the cells are neighbors.
pub fn Cell.direction_to(self, other: Cell) -> Direction? {
  Direction.all.first_where(direction => @toward(direction) == other)
}

spec fn are_neighbors(a: Cell, b: Cell) -> Bool {
  (a.column - b.column).abs() + (a.row - b.row).abs() == 1
}

pub spec fn is_step(from: Cell, direction: Direction, to: Cell) -> Bool {
  match direction {
    :right => to.column == from.column + 1 and to.row == from.row
    :down => to.column == from.column and to.row == from.row + 1
    :left => to.column == from.column - 1 and to.row == from.row
    :up => to.column == from.column and to.row == from.row - 1
  }
}

// A rectangle of cells, which includes both of these corners.
pub data Bounds { top_left: Cell, bottom_right: Cell }

// The cell of this rectangle that's nearest to `cell`.
pub fn Bounds.nearest(self, cell: Cell) -> Cell {
  Cell {
    column: cell.column.clamp(@top_left.column, @bottom_right.column),
    row: cell.row.clamp(@top_left.row, @bottom_right.row),
  }
}

// Space number n is in `cells[n]`, so the numbers follow the track and have no gaps.
pub type Track { pub readonly cells: List<Cell> } where cells.size >= 2
  // The track has no breaks.
  claim every at in 1..@cells.size { are_neighbors(@cells[at - 1], @cells[at]) }
  // No two spaces are in the same place.
  claim every a in 0..@cells.size {
    every b in 0..a { @cells[a] != @cells[b] }
  }

// The shortest track, which has Start and Finish.
pub fn Track.new(direction: Direction) -> Track {
  start = Cell { column: 0, row: 0 }
  Track { cells: [start, start.toward(direction)] }
}

pub fn Track.end(self) -> Cell { @cells[@cells.size - 1] }

// Whether `after` is `before` with one more cell, in this direction from its last.
pub spec fn has_extended(before: [Cell], after: [Cell], direction: Direction) -> Bool {
  before.size > 0
    and after.size == before.size + 1
    and after[..before.size] == before
    and is_step(before[before.size - 1], direction, after[before.size])
}

// Whether a step in this direction from the last of these cells runs into one of them.
pub spec fn would_cross(cells: [Cell], direction: Direction) -> Bool {
  cells.size > 0 and any cell in cells { is_step(cells[cells.size - 1], direction, cell) }
}

// Adds a cell at the end, or returns false if the track is already there.
pub fn Track.extend(edit self, direction: Direction) -> Bool {
  claim result == not would_cross(old @cells, direction)
  claim if result { has_extended(old @cells, @cells, direction) } else { self == old self }

  next = @end().toward(direction)
  if @cells.has(next) { return false }
  @cells.push(next)
  true
}

// Whether the track is on all four sides of this space.
pub spec fn is_boxed_in(cells: [Cell], number: Int) -> Bool {
  0 <= number < cells.size and every side: Direction {
    any cell in cells { is_step(cells[number], side, cell) }
  }
}

pub spec fn has_room(cells: [Cell]) -> Bool {
  not is_boxed_in(cells, cells.size - 1) or not is_boxed_in(cells, 0)
}

// Whether `after` is `before` with one more cell, which is the last unless Finish was boxed in.
pub spec fn has_grown(before: [Cell], after: [Cell]) -> Bool {
  after.size == before.size + 1
    and before
      == if is_boxed_in(before, before.size - 1) { after[1..] } else { after[..before.size] }
}

// Adds a cell beyond Finish, or before Start if Finish is boxed in, as in the middle of a spiral.
// Returns false if both are.
pub fn Track.grow(edit self) -> Bool {
  claim result == has_room(old @cells)
  claim if result { has_grown(old @cells, @cells) } else { self == old self }

  if @way_out(@end(), @cells[@cells.size - 2]) is some(direction) { return @extend(direction) }
  direction = @way_out(@cells[0], @cells[1]) else return false
  @cells.insert(0, @cells[0].toward(direction))
  true
}

// A direction in which the cell next to `end` is free. Straight on is best.
fn Track.way_out(self, end: Cell, behind: Cell) -> Direction? {
  claim if result is some(direction) { not @cells.has(end.toward(direction)) }

  if behind.direction_to(end) is some(ahead) and not @cells.has(end.toward(ahead)) { return ahead }
  Direction.all.first_where(direction => not @cells.has(end.toward(direction)))
}

pub fn Track.shorten(edit self) {
  require @cells.size > 2
  claim @cells == (old @cells)[..old @cells.size - 1]

  _ = @cells.pop()
}

// Whether these steps lead through these cells.
pub spec fn has_steps(cells: [Cell], steps: [Direction]) -> Bool {
  cells.size == steps.size + 1
    and every at, step in steps { is_step(cells[at], step, cells[at + 1]) }
}

// Whether two tracks differ only in where they are on the paper.
pub spec fn is_same_shape(a: [Cell], b: [Cell]) -> Bool {
  a.size == b.size and every at in 0..a.size {
    a[at].column - a[0].column == b[at].column - b[0].column
      and a[at].row - a[0].row == b[at].row - b[0].row
  }
}

// The track that these steps draw, or none if it would cross itself.
pub fn Track.of(steps: [Direction]) -> Track? {
  require not steps.is_empty()
  claim if result is some(made) { has_steps(made.cells, steps) }
  claim every original: Track {
    if has_steps(original.cells, steps) {
      result is some(made) and is_same_shape(made.cells, original.cells)
    }
  }

  var made = Track.new(steps[0])
  for at in 1..steps.size {
    invariant has_steps(made.cells, steps[..at])
    invariant every original: Track {
      if has_steps(original.cells, steps) { is_same_shape(made.cells, original.cells[..at + 1]) }
    }

    if not made.extend(steps[at]) { return none }
  }

  made
}

// The direction of each step from Start to Finish.
pub fn Track.steps(self) -> List<Direction> {
  claim has_steps(@cells, result)

  List.filled_by(@cells.size - 1, at => {
    @cells[at].direction_to(@cells[at + 1]) else panic("a track has no breaks")
  })
}

pub fn Track.bounds(self) -> Bounds {
  var top_left = @cells[0], bottom_right = @cells[0]
  for cell in @cells {
    top_left.column = min(top_left.column, cell.column)
    top_left.row = min(top_left.row, cell.row)
    bottom_right.column = max(bottom_right.column, cell.column)
    bottom_right.row = max(bottom_right.row, cell.row)
  }

  Bounds { top_left, bottom_right }
}
