// Saving the board as it changes.
import server/scenarios { power_loss, set_disk_fault, wait }
import ./keys { right }
import ./machine { press, quit, saved_board, start_editor }
import ./main { on_a_machine }

with scenarios

test "a change is saved in about a quarter of a second, even if keys keep coming" {
  on_a_machine(() => {
    program = start_editor()
    press(program, "", ["FINISH"])
    for _ in 0..6 {
      program.type_text(right)
      wait(50ms)
    }

    program.signal(:kill)
    expect saved_board().game.finish() >= 2
  })
}

test "a change outlasts a power loss a moment later" {
  on_a_machine(() => {
    press(start_editor(), right, ["› 1    ›"])
    power_loss()
    expect saved_board().game.finish() == 2
  })
}

test "a fault during a save leaves the old board or the new one" {
  on_a_machine(() => {
    program = start_editor()
    press(program, right, ["› 1    ›"])
    simulate(() => {
      program.type_text(right)
      wait(500ms)
    })

    power_loss()
    expect saved_board().game.finish() is 2 | 3
  })
}

test "a save that fails is reported, and tried again" {
  on_a_machine(() => {
    program = start_editor()
    press(program, "", ["FINISH"])
    set_disk_fault(:full)
    press(program, right, ["Not saved"])
    set_disk_fault(:ok)
    press(program, "", ["Saved."])
    expect saved_board().game.finish() == 2
  })
}

// A save can fail after the new file is in place, when its folder is synced.
test "a change that's undone after a failed save doesn't come back" {
  on_a_machine(() => {
    program = start_editor()
    press(program, right, ["› 1    ›"])
    set_disk_fault(:error_after(each(0, 1)))
    press(program, right, ["Not saved"])
    press(program, "u")
    set_disk_fault(:ok)
    quit(program)
    expect saved_board().game.finish() == 2
  })
}
