import ./samples { board_with }

fn pictures(shown: Board) -> List<Text> {
  layout = Layout.of(shown)
  List.filled_by(layout.sheets.size, index => sheet(shown, layout, index).into_text())
}

test "each number is printed once" {
  all = pictures(board_with(47, [(3, :jump(44))])).join("")
  expect all.count("class='number'") == 48
  for number in 0..=47 { expect all.count("'start'>{number}</text>") == 1 }
}

test "a sheet names the ones that it joins" {
  first = pictures(board_with(47, []))[0]
  expect first.contains("Sheet 1 of 4") and first.count("Join to sheet") == 2
  expect first.contains(`rotate(90)" y="1">Join to sheet 2`)
    and first.contains(`rotate(0)" y="1">Join to sheet 3`)
}

test "every sheet says DRAFT until the board is ready" {
  var shown = board_with(47, [])
  expect pictures(shown).all(picture => picture.contains("DRAFT"))
  shown.mark_ready()
  expect not pictures(shown).any(picture => picture.contains("DRAFT"))
}

test "a space has its instruction and its note, which can't be markup" {
  var shown = board_with(5, [(2, :back(1))])
  shown.write_note(2, "<b> & co")
  expect pictures(shown)[0].contains(">Go back 1<")
    and pictures(shown)[0].contains("&lt;b&gt; &amp; co")
}
