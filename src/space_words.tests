test "a long note is cut short" {
  expect wrapped("Hop around the table like a frog", 2) == ["Hop around the", "table like a…"]
  expect wrapped("Supercalifragilistic", 2) == ["Supercalifragilistic"]
  expect wrapped("Supercalifragilistic", 1) == ["Supercalifragilis…"]
}

test "any text is wrapped without losing its beginning" (pieces: List<Text>) {
  note = pieces.join(each("", " ", "\n"))
  printed = wrapped(note, max_lines).join("").trim_suffix("…").words().list().join("")
  expect note.words().list().join("").starts_with(printed)
}
