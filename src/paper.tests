// Puts a printout together as a family would: it cuts each sheet along its dashed line, and lays
// it where the rule card shows. It sees only the page, and nothing of how that was laid out.
// Lengths are in millimeters, and positions are on the table.
import vectors { Vec2 }
import ./board { Board }
import ./font { ascent, descent, true_width }
import ./page { Element, printed }

pub type Spot = Vec2<F64>

pub data Area { corner: Spot, size: Spot }

pub fn Area.center(self) -> Spot { @corner + @size.scale(0.5) }

pub fn Area.has(self, spot: Spot) -> Bool {
  0.0 <= spot.x - @corner.x <= @size.x and 0.0 <= spot.y - @corner.y <= @size.y
}

pub fn Area.overlaps(self, other: Area) -> Bool {
  (offset, reach) = (other.center() - @center(), (@size + other.size).scale(0.5))
  offset.x.abs() < reach.x and offset.y.abs() < reach.y
}

// Whether all of `inner` is within the line around this area, whose corners are rounded.
pub fn Area.holds(self, inner: Area, radius: F64) -> Bool {
  straight = @size.scale(0.5) - spot(radius, radius)
  offset = inner.center() - @center()
  reach = spot(offset.x.abs(), offset.y.abs()) + inner.size.scale(0.5) - straight
  spot(max(reach.x, 0.0), max(reach.y, 0.0)).length() <= radius - 0.25
}

pub data PrintedLine { text: Text, font_size: F64 }

// `digits` is what its number covers.
pub data PrintedSpace {
  number: Int,
  digits: Area,
  outline: Area,
  has_ring: Bool,
  lines: List<PrintedLine>,
}

pub fn PrintedSpace.words(self) -> Text { @lines.map(line => line.text).join(" ") }

pub type Kind = road | ladder | slide

// A drawing with an arrow, which points from `tail` to `head`. `ink` has points all over it.
pub data Connector { kind: Kind, tail: Spot, head: Spot, ink: List<Spot> }

// The smallest area that has all of its ink.
pub fn Connector.extent(self) -> Area {
  var low = @tail, high = @tail
  for dot in @ink {
    low = spot(min(low.x, dot.x), min(low.y, dot.y))
    high = spot(max(high.x, dot.x), max(high.y, dot.y))
  }

  Area { corner: low, size: high - low }
}

// `labels` has the words around the edge, which are cut off.
pub data Paper {
  area: Area,
  labels: List<(Spot, Text)> = [],
  spaces: List<PrintedSpace> = [],
  connectors: List<Connector> = [],
}

// The sheets, in the order of their numbers.
pub fn laid_out(shown: Board) -> List<Paper> {
  body = printed(shown).only("body")
  pictures = body.children.filter(child => child.tag.get("class") == "sheet")
  places = places_in_diagram(body.only("section"))
  expect places.size == pictures.size
  List.filled_by(pictures.size, index => cut_out(pictures[index], places[index]))
}

// The column and row of each sheet, in the rule card's diagram.
fn places_in_diagram(rule_card: Element) -> List<Spot> {
  if rule_card.text.contains("The board is one sheet.") { return [spot(0.0, 0.0)] }
  diagram = rule_card.only("svg")
  boxes = diagram.all("rect").map(box => area_of(box))
  expect rule_card.text.contains("Lay out the {boxes.size} sheets")
  expect boxes.all(
    box => view_of(diagram).has(box.corner) and view_of(diagram).has(box.corner + box.size)
  )
  List.filled_by(boxes.size, index => {
    label = diagram.all("text").first_where(text => text.text == "{index + 1}")
      else panic("sheet {index + 1} isn't in the diagram")
    box = boxes.first_where(box => box.has(position_of(label))) else panic("it's not in a box")
    (box.corner - boxes[0].corner).over(box.size)
  })
}

// A unit is a millimeter, and the picture fits both A4 and Letter within its margins.
fn page_of(picture: Element) -> Area {
  page = view_of(picture)
  expect picture.tag.get("width") == "{page.size.x}mm" and page.size.x <= 279.4 - 16.0
  expect picture.tag.get("height") == "{page.size.y}mm" and page.size.y <= 210.0 - 16.0
  page
}

pub data PrintedCard { page: Int, outline: Area, effect: Text, lines: List<Text> }

// The cards in reading order, each cut along its dashed line. They have to be one size, and apart.
pub fn cut_cards(shown: Board) -> List<PrintedCard> {
  pictures = printed(shown).only("body").children.filter(child => child.tag.get("class") == "cards")
  var cards = List<PrintedCard>()
  for page, picture in pictures {
    for face in picture.all("g") { cards.push(cut_card(picture, page, face)) }
  }

  for card in cards {
    expect card.outline.size == cards[0].outline.size
    expect cards.count(other => other.page == card.page and other.outline.overlaps(card.outline))
      == 1
  }

  cards.sorted_by(card => (card.page, card.outline.corner.y, card.outline.corner.x))
}

// Its words are inside it, and clear of each other and of a frame that's large enough to draw in.
fn cut_card(picture: Element, page: Int, face: Element) -> PrintedCard {
  frame = Frame {}.within(face)
  [outline, drawing] = face.all("rect")
      .map(rectangle => Area {
        ..area_of(rectangle),
        corner: frame.place(position_of(rectangle)),
      })[..] else {
    panic("a card has other shapes")
  }

  expect face.all("rect")[0].tag.get("stroke-dasharray") is not none
  expect page_of(picture).holds(outline, radius: 1.0)
    and min(drawing.size.x, drawing.size.y) >= 30.0
  lines = face.all("text")
  parts = [drawing] + lines.map(line => letters_of(line, frame, picture))
  for part in parts {
    expect outline.holds(part, radius: 1.0) and parts.count(other => other.overlaps(part)) <= 1
  }

  expect lines.all(line => length_of(line, "font-size") >= 2.0)  // It's large enough to read.
  PrintedCard { page, outline, effect: lines[0].text, lines: lines[1..].map(line => line.text) }
}

fn cut_out(picture: Element, place: Spot) -> Paper {
  page = page_of(picture)

  // The drawing fills the dashed line exactly, at its true size.
  [dashed] = picture.children.filter(child => child.tag.name == "rect")[..] else {
    panic("there's no line to cut along")
  }

  (cut, drawing) = (area_of(dashed), picture.only("svg"))
  expect page.has(cut.corner) and page.has(cut.corner + cut.size)
  expect area_of(drawing) == cut and view_of(drawing).size == cut.size

  var paper = Paper { area: Area { corner: place.times(cut.size), size: cut.size } }
  for label in picture.children.filter(child => child.tag.name == "text") {
    on_page = Frame {}.within(label).place(position_of(label))
    expect page.has(on_page) and not cut.has(on_page)
    paper.labels.push((paper.area.corner + on_page - cut.corner, label.text))
  }

  frame = Frame { origin: paper.area.corner - view_of(drawing).corner }
  [shapes, captions] = drawing.children[..] else panic("the drawing has other layers")
  var outlines = List<Area>(), rings = List<Area>()
  for shape in shapes.children {
    if shape.all("rect").first() is some(rectangle) {
      box = area_of(rectangle)
      outlines.push(Area { ..box, corner: frame.within(shape).place(box.corner) })
      for ring in shape.all("rect").filter(other => other.tag.get("fill") == "none") {
        rings.push(Area { ..area_of(ring), corner: frame.within(shape).place(position_of(ring)) })
      }

      expect paper.connectors.all(under => under.kind is :road)  // Its white would hide a jump.
    } else {
      paper.connectors.push(connector(shape, frame.within(shape)))
    }
  }

  expect rings.all(ring => paper.area.holds(ring, radius: 1.0))
  expect outlines.size == captions.children.size
  for caption in captions.children {
    lines = caption.all("text")
    outline = outlines.first_where(outline => {
      lines.all(line => outline.has(frame.within(caption).place(position_of(line))))
    }) else panic("{caption.text} isn't inside an outline")

    letters = lines[1..].map(line => letters_of(line, frame.within(caption), picture))
    for line in letters {
      expect outline.holds(line, radius: 6.0) and letters.count(other => other.overlaps(line)) <= 1
    }

    paper.spaces.push(PrintedSpace {
      number: lines[0].text.to_int() else panic("a space has no number"),
      digits: letters_of(lines[0], frame.within(caption), picture),
      outline,
      has_ring: rings.any(ring => ring.holds(outline, radius: 1.0)),
      lines: lines[1..].map(line => PrintedLine {
        text: line.text,
        font_size: length_of(line, "font-size"),
      }),
    })
  }

  paper
}

// What a line of words covers. It has the picture's font size unless it has its own.
fn letters_of(line: Element, frame: Frame, picture: Element) -> Area {
  size = length_of(if line.tag.get("font-size") is none { picture } else { line }, "font-size")
  width = size * true_width(line.text, line.tag.get("font-weight") == "bold")
  before = if line.tag.get("text-anchor") == "start" { 0.0 } else { width / 2.0 }
  Area {
    corner: frame.place(position_of(line)) - spot(before, size * ascent),
    size: spot(width, size * (ascent + descent)),
  }
}

fn connector(shape: Element, frame: Frame) -> Connector {
  paths = shape.all("path")
  (body, arrow) = (paths[0], paths[paths.size - 1])
  commands = commands_in(body)
  kind: Kind = if commands.any(((letter, _)) => letter == 'q') {
    :slide
  } else if commands.count(((letter, _)) => letter == 'M') > 2 {
    :ladder  // two rails, and some rungs
  } else {
    :road
  }

  // The arrow's tip is the corner that's as far from one of the others as from the other.
  corners = traced(arrow, F64.infinity()).map(point => frame.place(point))[..3]
  [tip] = corners.filter(corner => {
    sides = corners.map(other => (other - corner).length()).sorted_by(length => length)
    sides[2] - sides[1] < 1e-6
  })[..] else panic("the arrow has no tip")

  middle = (corners[0] + corners[1] + corners[2]).scale(1.0 / 3.0)
  ahead = (tip - middle).normalize_or_zero()

  // It begins and ends on the arrow's line, and its body reaches the arrow.
  reach = traced(body, F64.infinity())
    .map(point => (frame.place(point) - tip).dot(ahead))
    .sorted_by(at => at)
  (first, last) = (reach[0], reach[reach.size - 1])
  expect corners.any(corner => last >= (corner - tip).dot(ahead) - 0.1)

  var ink = List<Spot>()
  for path in paths {
    spread = max(length_of(path, "stroke-width"), 0.5) / 2.0
    for point in traced(path, 4.0) {
      for side in [-spread, spread] { ink.push(frame.place(point + spot(0.0, side))) }
    }
  }

  Connector { kind, tail: tip + ahead.scale(first), head: tip + ahead.scale(max(last, 0.0)), ink }
}

fn commands_in(path: Element) -> List<(u8, List<F64>)> {
  var commands = List<(u8, Text)>()
  for byte in (path.tag.get("d") else "").bytes {
    if byte.is_letter() {
      commands.push((byte, ""))
    } else {
      commands[commands.size - 1].1.push(byte)
    }
  }

  commands.map(((letter, text)) => (letter, numbers_in(text.replace("-", " -"))))
}

// Points along a path, about this far apart, which include the end of each line and curve.
fn traced(path: Element, spacing: F64) -> List<Spot> {
  var points = List<Spot>(), at = spot(0.0, 0.0), start = at, pull = at
  for (letter, numbers) in commands_in(path) {
    (control, to) = match (letter, numbers[..]) {
      ('M', [x, y]) => {
        (at, start) = (spot(x, y), spot(x, y))
        (at, at)
      }
      ('L', [x, y]) => (at, spot(x, y))
      ('l', [x, y]) => (at, at + spot(x, y))
      ('H', [x]) => (at, spot(x, at.y))
      ('h', [x]) => (at, at + spot(x, 0.0))
      ('V', [y]) => (at, spot(at.x, y))
      ('v', [y]) => (at, at + spot(0.0, y))
      ('q', [pull_x, pull_y, x, y]) => (at + spot(pull_x, pull_y), at + spot(x, y))
      ('t', [x, y]) => (at + at - pull, at + spot(x, y))
      ('Z', []) => (at, start)
      else => panic("what's {Char(letter)} in a path?")
    }

    count = ((to - at).length() / spacing).to_int_clamped(1, 10_000)
    for step in 1..=count {
      part = F64(step) / F64(count)
      points.push(at.mix(control, part).mix(control.mix(to, part), part))
    }

    (at, pull) = (to, control)
  }

  points
}

// Where an element's own coordinates are on the table.
data Frame { origin: Spot = spot(0.0, 0.0), angle: F64 = 0.0, scale: Spot = spot(1.0, 1.0) }

fn Frame.place(self, point: Spot) -> Spot {
  @origin + point.times(@scale).rotate(spot(@angle.cos(), @angle.sin()))
}

fn Frame.within(self, element: Element) -> Frame {
  var frame = self
  for step in (element.tag.get("transform") else "").split(')') {
    (name, some(arguments)) = step.trim().cut('(') else continue
    match (name, numbers_in(arguments)[..]) {
      ("translate", [x, y]) => frame.origin = frame.place(spot(x, y))
      ("rotate", [degrees]) if frame.scale.x == frame.scale.y => frame.angle += degrees.to_radians()
      ("scale", [x, y]) => frame.scale = frame.scale.times(spot(x, y))
      else => panic("what's {step}?")
    }
  }

  frame
}

pub fn spot(x: F64, y: F64) -> Spot { Vec2 { x, y } }

fn numbers_in(text: Str) -> List<F64> {
  text.words().map(word => word.to_float() else panic("{word} isn't a number"))
}

fn length_of(element: Element, name: Str) -> F64 { numbers_in(element.tag.get(name) else "0")[0] }

fn position_of(element: Element) -> Spot { spot(length_of(element, "x"), length_of(element, "y")) }

fn area_of(element: Element) -> Area {
  size = spot(length_of(element, "width"), length_of(element, "height"))
  Area { corner: position_of(element), size }
}

fn view_of(picture: Element) -> Area {
  [x, y, width, height] = numbers_in(picture.tag.get("viewbox") else "")[..] else {
    panic("a picture has no view box")
  }

  Area { corner: spot(x, y), size: spot(width, height) }
}
