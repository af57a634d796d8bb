import ./font { true_width }

test "no letter is wider than the room that it's given" {
  for code in u8(32)..=126 {
    expect width("{Char(code)}") >= true_width("{Char(code)}", is_bold: false)
  }
}

test "an accent takes no room" { expect width("é") == width("e") }
