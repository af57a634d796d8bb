fn drawn(steps: [Direction]) -> Track {
  var track = Track.new(steps[0])
  for step in steps[1..] { expect track.extend(step) }
  track
}

test "a track follows the steps that drew it" {
  track = drawn([:right, :up, :left, :left])
  expect track.steps() == [:right, :up, :left, :left]
  expect track.end() == Cell { column: -1, row: -1 }
  expect track.bounds()
    == Bounds { top_left: Cell { column: -1, row: -1 }, bottom_right: Cell { column: 1, row: 0 } }
}

test "a track can't cross itself" {
  var track = drawn([:right, :down, :left])
  expect not track.extend(:up) and track.cells.size == 4
}

test "a track grows straight on if it can, and otherwise turns" {
  var track = drawn([:right, :down])
  expect track.grow() and track.steps() == [:right, :down, :down]
  track = drawn([:right, :right, :down, :down, :left, :up])
  expect track.grow() and track.steps().last() == :left
}

test "a spiral grows at its outer end" {
  var track = drawn([:right, :right, :down, :down, :left, :left, :up, :right])
  end = track.end()
  expect track.grow() and track.end() == end and track.cells[0] == Cell { column: -1, row: 0 }
}

test "a track with both ends boxed in can't grow" {
  var track = drawn([
    :up,
    :left,
    :down,
    :down,
    :right,
    :right,
    :right,
    :right,
    :up,
    :up,
    :left,
    :left,
    :down,
    :right,
  ])
  expect not track.grow()
}
