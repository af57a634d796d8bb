// The last save, as the editor ends.
import sim
import unix { SignalKind }
import server/scenarios {
  count_writes_containing, main_host, power_loss, read_file, remove_file, set_disk_fault, wait,
  write_file,
}
import ./keys { right }
import ./machine {
  Exit, end_by, extras, file_named, kept_files, named, open_board, press, quit, saved_board, screen,
  start_editor,
}
import ./main { on_a_machine }
import ./samples { straight_track }

with scenarios

test "the board is saved however the editor is closed, and opens as it was" {
  on_a_machine(() => {
    program = start_editor()
    press(program, "{right}{right}\r,my", ["READY"])
    exit = each(Exit.q, :interrupt, :terminate)
    expect end_by(program, exit) == exit.code
    expect program.terminal_output().contains("\x1b[?1049l")  // The terminal is put back.
    again = start_editor()
    press(again, "", ["READY"])
    expect screen(again).contains("› miss ›")
  })
}

test "a change is saved even if the editor is stopped before the autosave" {
  on_a_machine(() => {
    program = start_editor()
    press(program, "", ["FINISH"])
    program.type_text(right)
    wait(50ms)
    expect screen(program).contains("› 1    ›") and read_file("race/board.json") is none
    exit = each(Exit.all)
    if exit is :q and each(false, true) {
      program.close_output()
      _ = end_by(program, exit)
    } else {
      expect end_by(program, exit) == exit.code
    }

    power_loss()
    expect saved_board().game.finish() == 2
  })
}

test "a signal at any point after q doesn't stop the last save" {
  on_a_machine(() => {
    program = open_board(named("Old"))
    write_file("race/board.json", file_named("Synced"))
    (signal, code) = each((SignalKind.hup, 129), (:int, 130), (:term, 143))
    operation = each(1..=100)
    program.type_text("n!\rq")
    (_, sent) =
      sim.pause_at_file_operation(operation, 1s, () => wait(2s), _ => program.signal(signal))
    if sent is none { return }
    expect operation < 100 and program.wait_for_exit(1s) == code
    expect read_file("race/board.json") == file_named("Old!")
    expect kept_files() == [file_named("Synced")] and program.stderr().contains("is in kept-1.")
  })
}

test "a board that can't be saved is printed at the end" {
  on_a_machine(() => {
    program = start_editor()
    press(program, "", ["FINISH"])
    set_disk_fault(:full)
    program.type_text(right)
    expect end_by(program, :q) == 1 and program.stdout().contains(`"title": "Our Race"`)
  })
}

test "quitting doesn't write a file that was left alone" {
  on_a_machine(() => {
    program = open_board(named("Old"))
    press(program, ".m", ["› miss ›"])
    expect read_file("race/board.json") == file_named("Old", [(1, :miss_turn)])
    quit(program)
    expect count_writes_containing("miss_turn") == 1
  })
}

test "a board whose file was deleted is saved again as the editor ends" {
  on_a_machine(() => {
    program = open_board(named("Old"))
    press(program, ".m", ["› miss ›"])
    expect read_file("race/board.json") == file_named("Old", [(1, :miss_turn)])
    remove_file("race/board.json")
    exit = each(Exit.q, :hang_up)
    expect end_by(program, exit) == exit.code
    expect read_file("race/board.json") == file_named("Old", [(1, :miss_turn)])
      and extras().is_empty()
  })
}

test "a board whose file was replaced is saved again as the editor ends, and the other is kept" {
  on_a_machine(() => {
    program = open_board(named("Old"))
    press(program, ".m", ["› miss ›"])
    expect read_file("race/board.json") == file_named("Old", [(1, :miss_turn)])
    write_file("race/board.json", file_named("Synced"))
    quit(program)
    expect read_file("race/board.json") == file_named("Old", [(1, :miss_turn)])
      and kept_files() == [file_named("Synced")]
    expect program.stderr().contains("That copy is in kept-1.")
  })
}

test "a board whose file was replaced is printed at the end, if the disk is full" {
  on_a_machine(() => {
    program = open_board(named("Old"))
    press(program, ".m", ["› miss ›"])
    expect read_file("race/board.json") == file_named("Old", [(1, :miss_turn)])
    write_file("race/board.json", file_named("Synced"))
    set_disk_fault(:full)
    expect end_by(program, :q) == 1
      and program.stdout().contains(file_named("Old", [(1, :miss_turn)]))
    expect read_file("race/board.json") == file_named("Synced") and extras().is_empty()
  })
}

test "a change that's undone at once still calls for the last save" {
  on_a_machine(() => {
    program = open_board(named("Old"))
    write_file("race/board.json", file_named("Synced"))
    program.type_text(".mu")
    quit(program)
    expect read_file("race/board.json") == file_named("Old")
      and kept_files() == [file_named("Synced")]
  })
}

test "choosing a space, the heat map and printing aren't changes to save" {
  on_a_machine(() => {
    program = open_board(straight_track())
    press(program, ".hp", ["print the rule card"])
    write_file("race/board.json", file_named("Synced"))
    wait(1s)
    quit(program)
    expect read_file("race/board.json") == file_named("Synced") and extras() == ["print.html"]
  })
}

type Happening = change | undo | redo | look | pause | put_board | put_damaged | delete
type Happenings = List<Happening> where it.size <= 8
type LastDisk = working | full | unreadable

test "however the editor ends, a changed board is in its folder or printed, and no other is lost" (
  happenings: Happenings,
  exit: Exit,
  last_disk: LastDisk,
) {
  on_a_machine(() => {
    program = open_board(named("Old"))
    var marks = 0, most_marks = 0  // Each change adds a mark to the name.
    var other: Text? = none        // what was last put in board.json, unless it was then deleted
    for index, happening in happenings {
      match happening {
        :change => {
          program.type_text("n!\r")
          (marks, most_marks) = (marks + 1, marks + 1)
        }
        :undo => {
          program.type_text("u")
          marks = max(marks - 1, 0)
        }
        :redo => {
          program.type_text("U")
          marks = min(marks + 1, most_marks)
        }
        :look => program.type_text(".hl\r")
        :pause => wait(500ms)
        :put_board => other = file_named("Synced {index}")
        :put_damaged => other = "oops {index}"
        :delete => {
          other = none
          remove_file("race/board.json")
        }
      }

      if happening is :put_board | :put_damaged and other is some(file) {
        write_file("race/board.json", file)
      }

      wait(10ms)
    }

    before = read_file("race/board.json")
    match last_disk {
      :working => {}
      :full => set_disk_fault(:full, optional: true)
      :unreadable => main_host().edit_disk((edit disk) => disk.denied = ["race/board.json"])
    }

    _ = end_by(program, exit)
    ours = file_named("Old{"!".repeat(marks)}")
    (found, is_printed) = (read_file("race/board.json"), program.stdout().contains(ours))
    if most_marks == 0 {
      expect found == before and extras().is_empty() and not is_printed
    } else {
      expect found == ours or is_printed
      if last_disk is :working { expect not is_printed }
    }

    if other is some(file) { expect found == file or kept_files().has(file) }
    expect program.stderr().count("kept-") == kept_files().size
  })
}
