import ./samples { board_with, drawn }
import ./track { Direction }

fn places(layout: Layout) -> List<(Int, Int)> {
  layout.sheets.map(sheet => (sheet.place.column, sheet.place.row))
}

test "every space is on one sheet, whole, and the sheets fit together" (
  strokes: List<(Direction, u8)>,
) {
  made = drawn(strokes)
  layout = Layout.of(made)
  expect layout.sheets.flat_map(sheet => sheet.spaces).sorted()
    == List.filled_by(made.game.spaces.size, at => at)
  for sheet in layout.sheets {
    for number in sheet.spaces {
      (center, cell) = (layout.centers[number], made.track.cells[number])
      expect 17 <= center.x - sheet.place.column * 245 <= 245 - 17
      expect 17 <= center.y - sheet.place.row * 175 <= 175 - 17
      expect center.x - layout.centers[0].x == cell.column * 35
      expect center.y - layout.centers[0].y == cell.row * 35
    }
  }
}

test "a board uses no more sheets than it needs" {
  expect places(Layout.of(board_with(34, [], columns: 7))) == [(0, 0)]
  expect places(Layout.of(board_with(47, [], columns: 8))) == [(0, 0), (1, 0), (0, 1), (1, 1)]
}

test "a sheet with no spaces is printed only if a jump crosses it" {
  var made = drawn([(:right, 12), (:down, 9)])
  expect places(Layout.of(made)) == [(0, 0), (1, 0), (1, 1)]
  made.stamp(1, :jump(22))
  for _ in 0..6 { made.extend(:left) }
  layout = Layout.of(made)
  expect places(layout) == [(0, 0), (1, 0), (0, 1), (1, 1)] and layout.sheets[2].jumps == [(1, 28)]
}
