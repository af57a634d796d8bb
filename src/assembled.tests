// Checks a printout, once it's been cut out and laid on the table, against its board.
import ./board { Board }
import ./game { Event }
import ./lettering
import ./paper { Area, Connector, Kind, Paper, PrintedSpace, Spot, laid_out, spot }
import ./samples { Stamp, Strokes, board_with, drawn, generated_board, straight_track, wide_words }
import ./track { Direction }

fn expect_to_fit(shown: Board) {
  papers = laid_out(shown)
  expect_spaces(shown, papers)
  expect_labels(papers)
  expect_connectors(shown, papers)
}

fn spaces_on(papers: [Paper]) -> List<PrintedSpace> {
  papers.flat_map(paper => paper.spaces).sorted_by(space => space.number)
}

// Each space is there once, whole, with its own words, and they make the shape that was drawn.
fn expect_spaces(shown: Board, papers: [Paper]) {
  spaces = spaces_on(papers)
  expect spaces.map(space => space.number) == List.filled_by(shown.game.spaces.size, at => at)
  start = shown.track.cells[0]
  for number, cell in shown.track.cells {
    expect spaces[number].outline.center() - spaces[0].outline.center()
      == spot(F64(cell.column - start.column), F64(cell.row - start.row)).scale(35.0)
    expect spaces[number].words() == words_for(shown, number)
    expect spaces[number].has_ring == (shown.game.head_start == number)
  }

  for paper in papers {
    for PrintedSpace { outline, .. } in paper.spaces {
      expect paper.area.has(outline.corner) and paper.area.has(outline.corner + outline.size)
    }
  }
}

fn words_for(shown: Board, number: Int) -> Text {
  finish = shown.game.spaces.size - 1
  stamp: Text = match shown.game.spaces[number].event {
    :nothing => if number == 0 { "START" } else if number == finish { "FINISH" } else { "" }
    :jump(0) => "Slide to Start"
    :jump(to) if to == finish => "Shortcut to Finish"
    :jump(to) => if to > number { "Shortcut to {to}" } else { "Slide to {to}" }
    :forward(steps) => "Go forward {steps}"
    :back(steps) => "Go back {steps}"
    :miss_turn => "Miss a turn"
    :roll_again => "Roll again"
    :take_card => "Take a card"
  }

  usual = "{stamp} {shown.game.spaces[number].note}".trim()
  if shown.game.head_start == number { "HEAD START {usual}".trim() } else { usual }
}

// Each sheet has its own number and place, and each edge names just the sheet that's beyond it.
fn expect_labels(papers: [Paper]) {
  for index, paper in papers {
    expect papers.count(other => other.area == paper.area) == 1
    expect paper.labels.any(((_, text)) => text.ends_with("Sheet {index + 1} of {papers.size}"))
    joins = paper.labels.filter(((_, text)) => text.starts_with("Join"))
    neighbors = Direction.all.filter_map(side => {
      step = spot(F64(side.columns), F64(side.rows)).times(paper.area.size)
      papers.find_where(other => other.area.corner == paper.area.corner + step)
    })

    expect joins.size == neighbors.size
    for other in neighbors {
      expect joins.any(
        ((at, text)) => papers[other].area.has(at) and text == "Join to sheet {other + 1}"
      )
    }
  }
}

// What a road, a ladder or a slide joins, in the direction of its arrow.
data Link { kind: Kind, from: Int, to: Int }

fn links_of(shown: Board) -> Set<Link> {
  var links = Set<Link>()
  for from, space in shown.game.spaces {
    if from > 0 { links.add(Link { kind: :road, from: from - 1, to: from }) }
    if space.event is :jump(to) {
      links.add(Link { kind: if to > from { :ladder } else { :slide }, from, to })
    }
  }

  links
}

fn space_under(spaces: [PrintedSpace], end: Spot) -> Int {
  spaces.find_where(space => space.outline.has(end)) else panic("something ends between spaces")
}

// The printed links are the board's, and each is on every sheet that its ink would reach.
fn expect_connectors(shown: Board, papers: [Paper]) {
  spaces = spaces_on(papers)
  var drawings = Map<Link, Connector>(), sheets = Map<Link, List<Area>>()
  for paper in papers {
    for drawing in paper.connectors {
      link = Link {
        kind: drawing.kind,
        from: space_under(spaces, drawing.tail),
        to: space_under(spaces, drawing.head),
      }

      first = drawings.get_or_insert(link, drawing)
      expect (first.tail - drawing.tail).length() + (first.head - drawing.head).length() < 0.01
      sheets.get_or_insert(link, []).push(paper.area)
    }
  }

  expect Set.of(drawings.keys()) == links_of(shown)
  for link, areas in sheets {
    expect_middles_to_be_clear(spaces, link, drawings[link])
    expect drawings[link].ink.first_where(dot => not areas.any(area => area.has(dot))) is none
  }

  for axis in [spot(1.0, 0.0), spot(0.0, 1.0)] { expect_runs_to_be_apart(spaces, drawings, axis) }
}

// A ladder or a slide along a row or a column. `steps` has the points halfway between the cells
// that it passes through.
data Run { link: Link, extent: Area, steps: List<Spot> }

// Two that run along this axis touch only where three or more share the stretch, and one that
// passes a space keeps off the numbers.
fn expect_runs_to_be_apart(spaces: [PrintedSpace], drawings: Map<Link, Connector>, axis: Spot) {
  runs = drawings.filter_map((link, drawing) => {
    (from, to) = (spaces[link.from].outline.center(), spaces[link.to].outline.center())
    length = (to - from).length()
    if link.kind is :road or (to - from).dot(axis).abs() != length { return none }
    count = (length / 35.0).round().to_int() else panic("a board is finite")
    steps = List.filled_by(count, at => from + (to - from).scale((F64(at) + 0.5) / F64(count)))
    some(Run { link, extent: drawing.extent(), steps })
  })

  for run in runs {
    if run.steps.size > 1 {
      expect not spaces.any(space => space.digits.overlaps(run.extent))
    }

    for other in runs.filter(
      other => other.link != run.link and other.extent.overlaps(run.extent)
    ) {
      shared = run.steps.filter(step => other.passes(step))
      expect not shared.is_empty()
      expect shared.all(step => runs.count(any_run => any_run.passes(step)) >= 3)
    }
  }
}

fn Run.passes(self, step: Spot) -> Bool { @steps.any(own => (own - step).length() < 1.0) }

// Along a row or a column, nothing comes within 10 mm of the middle of any space but its own two.
fn expect_middles_to_be_clear(spaces: [PrintedSpace], link: Link, drawing: Connector) {
  (from, to) = (spaces[link.from].outline.center(), spaces[link.to].outline.center())
  if link.kind is :road or (from.x != to.x and from.y != to.y) { return }
  for space in spaces {
    if space.number == link.from or space.number == link.to { continue }
    middle = Area { corner: space.outline.center() - spot(10.0, 10.0), size: spot(20.0, 20.0) }
    expect not drawing.ink.any(dot => middle.has(dot))
  }
}

test "a jump along a row or a column keeps off the spaces between, even at a sheet's edge" {
  (from, to) = each((1, 6), (6, 0), (29, 34), (33, 28), (6, 34), (28, 0), (1, 3))
  shown = board_with(34, [(from, :jump(to))], columns: 7)
  expect laid_out(shown).size == 1
  expect_to_fit(shown)
}

test "the sheets make the board, whatever its shape and stamps" (
  strokes: Strokes,
  stamps: List<(u8, Stamp)>,
  head_start: u8,
) {
  var shown = generated_board(strokes, stamps)
  shown.toggle_head_start(Int(head_start) % shown.game.spaces.size) catch :head_start_at_end {}
  expect_to_fit(shown)
}

test "the sheets make the board when it just fits, or just doesn't" {
  (columns, rows) = (each(6, 7, 8, 14, 15), each(4, 5, 6, 11))
  var shown = board_with(columns * rows - 1, [(2, :miss_turn)], columns)
  for number in [0, 1, 2, columns * rows - 1] { shown.write_note(number, "Hop {number} times") }
  expect_to_fit(shown)
}

// Four lines that are as wide as they can be at the smallest size. The last is between the corners.
const widest_note = "WWWWWWWWWWWWW ".repeat(3) + "WWWWWWWWWW"

// `laid_out` checks that each line is inside its space's outline.
test "wide letters stay inside their space, and none is left out" {
  var shown = board_with(3, [(2, :roll_again)])
  note = each("WOW MUMMY WOW MUMMY", widest_note, "龍龍龍龍龍龍龍 🐉🐉🐉🐉🐉🐉🐉")
  for number in 0..=3 { shown.write_note(number, note) }
  expect_to_fit(shown)
}

test "any words stay inside their space" (choices: List<u8>, stamp: Stamp) {
  var shown = generated_board([(:right, 3)], [(2, stamp)])
  for number in 0..=4 {
    shown.write_note(number, wide_words(choices).repeat(number + 1))
  }

  spaces = spaces_on(laid_out(shown))
  expect spaces.size == 5

  // The head start cuts none of them short.
  shown.toggle_head_start(2)
  expect spaces_on(laid_out(shown))[2].words().trim() == "HEAD START {spaces[2].words()}".trim()
}

// Each word is a few letters, repeated.
type Note = List<(u8, u8)> where it.size <= 6

const syllables = ["a", "il", "do-", "Mm", "W", "é", "Щ", "カエ", "🐉"]

test "a note is printed whole unless its space has no line left, and large enough to read" (
  choices: Note,
  stamp: Stamp,
  has_head_start: Bool,
) {
  typed = choices.map(((kind, count)) => syllables[kind % syllables.size].repeat(1 + count % 24))
  var shown = generated_board([(:right, 3)], [(2, stamp)])
  if has_head_start { shown.toggle_head_start(2) }
  heading = spaces_on(laid_out(shown))[2].lines
  shown.write_note(2, typed.join(" "))
  space = spaces_on(laid_out(shown))[2]
  expect space.lines.all(line => line.font_size >= 3.2 * 2.0 / 3.0)

  lines = space.lines[heading.size..].map(line => line.text)
  letters = lines.join("").replace(" ", "")
  if letters.strip_suffix("…") is some(start) {
    expect space.lines.size == if has_head_start { 6 } else { 5 }
    expect typed.join("").starts_with(start) and typed.join("") != start
  } else {
    expect letters == typed.join("")

    // A word is broken only if it's too wide for a line at that size.
    for word in typed.filter(word => lettering.width(word) * 3.2 * 2.0 / 3.0 < 27.9) {
      expect " {lines.join(" ")} ".contains(" {word} ")
    }
  }
}

test "a space that's full of words keeps them all with the head start, even in a sheet's corner" {
  number = each(6, 28)
  var shown = board_with(34, [(number, :miss_turn)], columns: 7)
  shown.write_note(number, each(widest_note, "jumpy piggy ".repeat(4).trim()))
  shown.toggle_head_start(number)
  expect_to_fit(shown)
}

test "the head start doesn't push a wide line down between the corners" {
  var shown = board_with(3, [])
  shown.write_note(2, "WWWWWWWWWWWWW ".repeat(4).trim())
  shown.toggle_head_start(2)
  expect_to_fit(shown)
  expect spaces_on(laid_out(shown))[2].lines.all(line => line.font_size >= 3.2 * 2.0 / 3.0)
}

test "a word that's too wide at the smallest size is broken, until there's no line left" {
  var shown = board_with(3, [(2, :roll_again)])
  shown.write_note(2, "WWWWWWWWWWWWWW ".repeat(4).trim())
  expect spaces_on(laid_out(shown))[2].words() == "Roll again WWWWWWWWWWWWW W WWWWWWWWWWWWW W…"
}

// Many of these pass close to the corner where four sheets meet.
test "a jump between any even space and any odd one is whole across four sheets" {
  (parity, distance) = (each(0, 1), 2 * each(0..24) + 1)
  origins = List.filled_by(46, at => at + 1).filter(from => from % 2 == parity)
  expect_to_fit(board_with(47, origins.map(from => (from, Event.jump((from + distance) % 48)))))
}

test "a jump is whole where it crosses sheets that have no spaces" {
  var shown = drawn([(:right, 15), (:right, 4), (:down, 14)])
  shown.stamp(1, :jump(34))
  shown.stamp(33, :jump(0))
  expect laid_out(shown).any(paper => paper.spaces.is_empty())
  expect_to_fit(shown)
}

// The ladders and slides on this sheet, which have to be apart. Returns the spaces that they end
// on.
fn separate_ends(shown: Board, index: Int) -> List<Int> {
  papers = laid_out(shown)
  jumps = papers[index].connectors.filter(drawing => drawing.kind is not :road)
  for jump in jumps {
    expect jumps.count(other => other.extent().overlaps(jump.extent())) == 1
  }

  jumps.map(jump => space_under(spaces_on(papers), jump.head)).sorted()
}

test "shortcuts and slides that share a stretch of a row are printed apart, across sheets too" {
  shown = straight_track([(1, :jump(4)), (2, :jump(5)), (6, :jump(10)), (11, :jump(8))])
  expect separate_ends(shown, 0) == [4, 5, 10] and separate_ends(shown, 1) == [8, 10]
  expect_to_fit(shown)
}

test "shortcuts that share a stretch of a column are printed apart, inside the cutting line" {
  shown = board_with(27, [(6, :jump(20)), (7, :jump(21))], columns: 7)
  expect laid_out(shown).size == 1 and separate_ends(shown, 0) == [20, 21]
  expect_to_fit(shown)
}

test "shortcuts that only meet end to end both run along the lower edge, and are equally wide" {
  shown = straight_track([(1, :jump(4)), (4, :jump(6))], finish: 6)
  [paper] = laid_out(shown)[..] else panic("it isn't one sheet")
  [first, second] = paper.connectors
      .filter(drawing => drawing.kind is :ladder)
      .map(drawing => drawing.extent())[..]
    else panic("there aren't two ladders")
  expect first.corner.y > paper.spaces[0].outline.center().y + 10.0
  expect first.corner.y == second.corner.y and first.size.y == second.size.y
  expect_to_fit(shown)
}

// Each goes from a space to another in its row or its column.
type StraightJumps = List<(u8, Bool, u8)> where it.size <= 24

test "any jumps along the rows and columns can each be followed" (jumps: StraightJumps) {
  (columns, rows) = each((7, 5), (14, 2), (3, 10))
  var shown = board_with(columns * rows - 1, [], columns)
  cells = copy shown.track.cells
  for (choice, is_upright, place) in jumps {
    from = Int(choice) % cells.size
    var end = copy cells[from]
    if is_upright { end.row = Int(place) % rows } else { end.column = Int(place) % columns }
    shown.stamp(from, :jump(cells.find(end) else panic("the track fills the paper"))) catch _ {}
  }

  expect_to_fit(shown)
}
