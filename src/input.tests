// The control keys, which the terminal would otherwise act on.
import server/scenarios { wait }
import ./keys { ctrl_z, escape, home, mouse_code }
import ./machine { named, open_board, press, screen }
import ./main { on_a_machine }
import ./samples { board_with }
import ./sitting { Action, Sitting }

test "Ctrl-Z does what u does wherever that undoes, and nothing elsewhere" (actions: List<Action>) {
  var sitting = Sitting(board_with(11, [], columns: 4))
  var twin = Sitting(board_with(11, [], columns: 4))
  _ = sitting.press(".m")
  _ = twin.press(".m")
  for action in actions {
    sitting.act(action)
    twin.act(action)
  }

  same = if twin.editor.mode is :selecting | :drawing { "u" } else { "" }
  expect sitting.press(ctrl_z) == twin.press(same) and sitting.editor == twin.editor
}

test "Ctrl-Z takes a stamp back, and doesn't suspend the editor" with scenarios {
  on_a_machine(() => {
    program = open_board(named("Old"))
    press(program, ".m", ["› miss ›"])
    press(program, ctrl_z, ["0    ›      ›"])
    press(program, "U", ["› miss ›"])
    press(program, "whi{ctrl_z}", ["What happens on this space?"])
    press(program, "\r", ["“hi”"])
    expect screen(program).contains("› miss ›")
    expect not program.terminal_output().contains("\x1b[?1049l")  // It never left the screen.
  })
}

test "no control key but Ctrl-C takes the editor off the screen, whatever it's doing"
    with scenarios {
  on_a_machine(() => {
    program = open_board(named("Old"))
    (columns, rows) = each((80, 24), (20, 3), (1, 1))
    program.resize(columns, rows)
    setup = each("", "d", "s", "f", "b", "w", "n", "?", "l", mouse_code(:press(:left), (9, 4)))
    for byte in 0..32 {
      if byte == 3 { continue }
      program.type_text("{escape}{escape}{home}.{setup}")
      program.type_bytes([u8(byte)])
      wait(100ms)
    }

    expect program.exit_code() is none and not program.terminal_output().contains("\x1b[?1049l")
  })
}
