fn drawn(steps: [Direction]) -> Track {
  var track = Track.new(steps[0])
  for step in steps[1..] { expect track.extend(step) }
  track
}

test "a track follows the steps that drew it" {
  track = drawn([:right, :up, :left, :left])
  expect track.steps() == [:right, :up, :left, :left]
  expect track.end() == Cell { column: -1, row: -1 }
  expect track.bounds()
    == Bounds { top_left: Cell { column: -1, row: -1 }, bottom_right: Cell { column: 1, row: 0 } }
}

test "a track can't cross itself" {
  var track = drawn([:right, :down, :left])
  expect not track.extend(:up) and track.cells.size == 4
}
