// Draws one sheet of the board as an SVG picture, in outlines to color in. Lengths are in
// millimeters.
import markup
import ./board { Board }
import ./game { Event, Game }
import ./page_frame { border }
import ./sheets { Lane, Layout, Point, Sheet, sheet_height, sheet_width }
import ./space_words
import ./track { Direction }

// From a space's middle to its outline.
const half_space = 15

const arrowhead_length = 6

// A jump that goes straight across begins this far inside its space, and only its arrowhead is in
// the other. So it covers little of their words.
const tail_overlap = 4

// One that's in a lane passes the words by, and stops just this short of the middle at each end.
// That leaves a gap between two that meet end to end.
const lane_gap = 3

// A jump that runs along the spaces' edge is this far from their middles, and this much narrower.
// That keeps it within their cells, and so on the sheets that the layout has put it on.
// The opposite lane has less room, since it passes the numbers.
table offset_and_breadth(lane: Lane) -> (F64, F64) {
  :usual    => (14.0, 0.6)
  :opposite => (-14.5, 0.4)
}

pub fn sheet(shown: Board, layout: Layout, index: Int) -> Html {
  part = layout.sheets[index]
  (left, top) = (part.place.column * sheet_width, part.place.row * sheet_height)
  outlines = part.spaces.map(number => outline(shown.game, number, layout.centers[number]))
  jumps = part.jumps.map(
    ((from, to)) => jump(
      layout.centers[from],
      layout.centers[to],
      layout.lanes.get(from),
      to > from,
    )
  )
  captions = part.spaces.map(number => caption(shown.game, number, layout.centers[number]))
  content: Html = """
    {joins(layout, part)}
    <rect x="{border}" y="{border}" width="{sheet_width}" height="{sheet_height}" fill="none" stroke="gray" stroke-width="0.2" stroke-dasharray="2 2"/>
    <svg x="{border}" y="{border}" width="{sheet_width}" height="{sheet_height}" viewBox="{left} {top} {sheet_width} {sheet_height}">
    <g fill="white" stroke="black" stroke-width="0.5" stroke-linejoin="round">{roads(layout, part)}{outlines}{jumps}</g>
    <g stroke="white" stroke-width="1.2" stroke-linejoin="round" paint-order="stroke">{captions}</g>
    </svg>
    """
  label = "Sheet {index + 1} of {layout.sheets.size}"
  page_frame.around(content, (sheet_width, sheet_height), shown, class: "sheet", label)
}

// Says which sheet goes beyond each edge.
fn joins(layout: Layout, part: Sheet) -> List<Html> {
  var labels = List<Html>()
  for side in Direction.all {
    number = layout.number_at(part.place.toward(side)) else continue
    x = border + sheet_width / 2 + side.columns * (sheet_width / 2 + 3)
    y = border + sheet_height / 2 + side.rows * (sheet_height / 2 + 3)
    labels.push("""
      <text transform="translate({x} {y}) rotate({side.columns * 90})" y="1">Join to sheet {number}</text>
      """)
  }

  labels
}

// The bits of road that lead to and from this sheet's spaces, each with an arrow.
fn roads(layout: Layout, part: Sheet) -> List<Html> {
  road: Html =
    `<path d="M12 -7H23V7H12Z"/><path d="M16.3 -2.5L19 0L16.3 2.5Z" fill="black" stroke="none"/>`
  steps = Set.of(part.spaces.flat_map(number => [number - 1, number]))
  steps.filter_map(
    from => along(try layout.centers.get(from), try layout.centers.get(from + 1), road)
  )
}

// Places a drawing so that its x axis runs from one point toward the other, in any lane that it
// has.
fn along(from: Point, to: Point, drawing: Html, lane: Lane? = none) -> Html {
  (offset, breadth) = lane.map(side => offset_and_breadth(side)) else (0.0, 1.0)
  (across, down) = if from.y == to.y { (0.0, offset) } else { (offset, 0.0) }
  degrees = F64(to.y - from.y).atan2(F64(to.x - from.x)).to_degrees()
  scale = if breadth == 1.0 { "" } else { " scale(1 {breadth})" }
  "<g transform='translate({F64(from.x) + across} {F64(from.y) + down}) rotate({degrees.to_fixed(4)}){scale}'>{drawing}</g>"
}

fn outline(played: Game, number: Int, center: Point) -> Html {
  shape: Html = if played.is_inner(number) {
    "<rect x='-15' y='-15' width='30' height='30' rx='6'/>{emblem(played.spaces[number].event)}"
  } else {
    `<rect x="-15" y="-15" width="30" height="30" rx="2" stroke-width="1.2"/><path d="M8.5 -13L9.8 -9.8L13.2 -9.6L10.6 -7.4L11.4 -4L8.5 -5.8L5.6 -4L6.4 -7.4L3.8 -9.6L7.2 -9.8Z"/>`
  }

  ring: Html = if played.head_start == number {
    `<rect x="-16.1" y="-16.1" width="32.2" height="32.2" rx="7.1" fill="none"/>`
  } else {
    ""
  }

  "<g transform='translate({center.x} {center.y})'>{shape}{ring}</g>\n"
}

// A picture in the space's corner, for children who can't read yet.
fn emblem(event: Event) -> Html {
  match event {
    :nothing | :jump(_) => ""
    :forward(_) => `<path d="M7 -12H9.6V-9.3H12.3V-6.7H9.6V-4H7V-6.7H4.3V-9.3H7Z"/>`
    :back(_) => `<path d="M4.3 -9.3H12.3V-6.7H4.3Z"/>`
    :miss_turn => `<path d="M9 -12.5A4.3 4.3 0 1 0 12.5 -6.5A3.6 3.6 0 0 1 9 -12.5Z"/>`
    :roll_again => `<rect x="4" y="-12" width="8" height="8" rx="1.5"/><path d="M6 -10h0M8 -8h0M10 -6h0" stroke-width="1.4" stroke-linecap="round"/>`
    :take_card => `<path d="M4 -11.3L9.4 -12.7L11.4 -5.3L6 -3.9Z"/><path d="M6.6 -12.6H12.4V-4.4H6.6Z"/><path d="M9.5 -10.8L11.2 -8.5L9.5 -6.2L7.8 -8.5Z"/>`
  }
}

fn jump(from: Point, to: Point, lane: Lane?, is_shortcut: Bool) -> Html {
  distance = F64(to.x - from.x).hypot(F64(to.y - from.y)).to_int() else panic("a board is finite")

  // Where its body begins and ends, measured from the middle of the space that it leaves.
  (first, last) = if lane is none {
    (half_space - tail_overlap, distance - half_space)
  } else {
    (lane_gap, distance - lane_gap - arrowhead_length)
  }

  along(from, to, arrow(first, last, is_shortcut), lane)
}

// A shortcut is a ladder, and a slide is a wavy chute. Each ends in an arrowhead.
fn arrow(first: Int, last: Int, is_shortcut: Bool) -> Html {
  body = if is_shortcut { ladder(first, last) } else { chute(first, last) }
  "{body}<path d='M{last} -5l{arrowhead_length} 5l-{arrowhead_length} 5Z'/>\n"
}

fn ladder(first: Int, last: Int) -> Html {
  var rungs = ""
  for x in first + 2..last - 1 by 5 { rungs.add("M{x} -3h1.2v6h-1.2Z") }
  "<path d='{rungs}M{first} -4H{last}v1.3H{first}ZM{first} 2.7H{last}v1.3H{first}Z'/>"
}

fn chute(first: Int, last: Int) -> Html {
  waves = (last - first).ceil_div(22)
  half = F64(last - first) / F64(2 * waves)
  wave = "t{(2.0 * half).to_fixed(4)} 0"
  line = "M{first} 0q{half.to_fixed(4)} {min(last - first, 22) / 3} {(2.0 * half).to_fixed(4)} 0{wave.repeat(waves - 1)}"
  "<g fill='none' stroke-linecap='round'><path d='{line}' stroke-width='5'/><path d='{line}' stroke='white' stroke-width='4'/></g>"
}

fn caption(played: Game, number: Int, center: Point) -> Html {
  lines: List<Html> = space_words.fitted(played, number).map(line => {
    weight = if line.is_bold { "bold" } else { "normal" }
    "<text y='{line.baseline.to_fixed(1)}' font-size='{line.font_size.to_fixed(2)}' font-weight='{weight}'>{line.text}</text>"
  })

  "<g transform='translate({center.x} {center.y})'><text class='number' x='-12' y='-6.5' font-size='6.5' font-weight='bold' text-anchor='start'>{number}</text>{lines}</g>\n"
}
