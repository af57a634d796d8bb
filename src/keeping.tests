// Keeping a file that something else has put in the place of board.json.
import io
import sim
import server/scenarios {
  HostProcess, main_host, power_loss, read_file, remove_file, set_disk_fault, wait, write_file,
}
import ./machine {
  end_by, extras, file_named, kept_files, named, open_board, press, quit, screen, start_editor,
}
import ./main { on_a_machine }

with scenarios

test "a board that something else put in the folder is kept, and opens like any other" {
  on_a_machine(() => {
    program = open_board(named("Old"))
    write_file("race/board.json", file_named("Synced"))
    press(program, ".m", ["board.json was changed by something else. That copy is in kept-1."])
    expect read_file("race/board.json") == file_named("Old", [(1, :miss_turn)])
    expect read_file("race/kept-1/board.json") == file_named("Synced")
    press(program, ".m")
    expect not screen(program).contains("kept-")
    quit(program)
    expect extras() == ["kept-1"] and program.stderr().contains("That copy is in kept-1.")
    press(start_editor("race/kept-1"), "", ["Synced"])
  })
}

test "a damaged file is kept in the first free folder, even by the last save" {
  on_a_machine(() => {
    write_file("race/kept-1/board.json", "earlier")
    write_file("race/kept-3", "")
    program = open_board(named("Old"))
    write_file("race/board.json", "oops")
    program.type_text(".m")
    quit(program)
    expect read_file("race/kept-2/board.json") == "oops" and program.stderr().contains("kept-2")
    expect read_file("race/kept-1/board.json") == "earlier"
      and not program.stderr().contains("kept-1")
    expect read_file("race/board.json") == file_named("Old", [(1, :miss_turn)])
  })
}

test "nothing is kept of a file that's the same, or missing" {
  on_a_machine(() => {
    program = open_board(named("Old"))
    write_file("race/board.json", file_named("Old"))
    press(program, ".m")
    remove_file("race/board.json")
    program.type_text(".m")
    quit(program)
    expect read_file("race/board.json") == file_named("Old", [(1, :miss_turn), (2, :miss_turn)])
    expect extras().is_empty() and program.stderr().is_empty()
  })
}

test "a board that can't be read or kept is left alone, until it can be" {
  on_a_machine(() => {
    program = open_board(named("Old"))
    write_file("race/board.json", file_named("Synced"))
    match each("full", "no room for the copy", "unreadable") {
      "full" => set_disk_fault(:full)
      "no room for the copy" => main_host()
        .edit_disk((edit disk) => { disk.free_bytes = file_named("Synced").size * 3 / 2 })
      else => main_host().edit_disk((edit disk) => disk.denied = ["race/board.json"])
    }

    press(program, ".m", ["Not saved"])
    wait(3.1s)  // That's between two tries, so neither has a file half written.
    expect read_file("race/board.json") == file_named("Synced") and extras().is_empty()
    set_disk_fault(:ok)
    main_host().edit_disk((edit disk) => (disk.free_bytes, disk.denied) = (1_000_000, []))
    press(program, "", ["Saved. board.json was changed by something else. That copy is in kept-1."])
    expect extras() == ["kept-1"] and kept_files() == [file_named("Synced")]
    expect read_file("race/board.json") == file_named("Old", [(1, :miss_turn)])
  })
}

test "a board that's still being copied in isn't replaced until it's all there" {
  on_a_machine(() => {
    program = open_board(named("Old"))
    main_host().run_function(() => {
      {
        file = io.open_to_write("race/board.json")
        file.resize(0)
        file.add("first half, ")
        press(program, ".m", ["Not saved"])
        file.add("second half")
      } catch e {
        panic("{e}")
      }
    })

    press(program, "", ["That copy is in kept-1."])
    expect kept_files() == ["first half, second half"]
  })
}

test "a copy that's spoiled while the save is failing is made again" {
  on_a_machine(() => {
    program = open_board(named("Old"))
    write_file("race/board.json", file_named("Synced"))
    set_disk_fault(:error_after(4))
    press(program, ".m", ["Not saved"])
    expect kept_files() == [file_named("Synced")]
    write_file("race/kept-1/board.json", "edited")
    set_disk_fault(:ok)
    quit(program)
    expect kept_files() == ["edited", file_named("Synced")]
  })
}

test "a kept folder is named at the end, even if the last save fails" {
  on_a_machine(() => {
    program = open_board(named("Old"))
    write_file("race/board.json", "oops")
    press(program, ".m", ["kept-1"])
    set_disk_fault(:full)
    program.type_text(".m")
    expect end_by(program, :q) == 1 and program.stderr().contains("That copy is in kept-1.")
  })
}

// Has the editor save over a board named Synced, and calls `interrupt` before this file operation.
// Returns false if the save doesn't have so many.
fn interrupt_save(program: HostProcess, operation: Int, interrupt: concurrent fn()) -> Bool {
  write_file("race/board.json", file_named("Synced"))
  program.type_text("n!\r")
  (_, interrupted) = sim.pause_at_file_operation(operation, 1s, () => wait(2s), _ => interrupt())
  interrupted is not none
}

test "a signal at any point of a save leaves one copy, and it's named" {
  on_a_machine(() => {
    program = open_board(named("Old"))
    operation = each(1..=100)
    if not interrupt_save(program, operation, () => program.signal(:term)) { return }
    expect operation < 100
    expect program.wait_for_exit(1s) == 143 and program.stderr().contains("That copy is in kept-1.")
    expect extras() == ["kept-1"] and kept_files() == [file_named("Synced")]
    expect read_file("race/board.json") == file_named("Old!")
  })
}

test "a board that arrives during a save is lost only between its last look and its rename" {
  on_a_machine(() => {
    program = open_board(named("Old"))
    var operation = 1, lost_at = List<Int>()
    while interrupt_save(program, operation, () => write_file("race/board.json", "late")) {
      if not kept_files().has("late") and read_file("race/board.json") != "late" {
        lost_at.push(operation)
      }

      for name in extras() {
        main_host().run_function(() => io.remove_tree("race/{name}") catch e { panic("{e}") })
      }

      operation += 1
    }

    // That's the three operations that finish the read and make the rename.
    expect lost_at == [lost_at[0], lost_at[0] + 1, lost_at[0] + 2]
  })
}

test "no fault during a save destroys a board that was put in the folder, or keeps it twice" {
  on_a_machine(() => {
    program = open_board(named("Old"))
    write_file("race/board.json", file_named("Synced"))
    simulate(() => {
      program.type_text(".m")
      wait(500ms)
    })

    // If the editor is still there, it tries again.
    wait(1m)
    stamped = file_named("Old", [(1, :miss_turn)])
    if program.exit_code() is none {
      expect read_file("race/board.json") == stamped and extras() == ["kept-1"]
      quit(program)
      expect program.stderr().contains("That copy is in kept-1.")
    }

    power_loss()
    if read_file("race/board.json") == file_named("Synced") {
      expect kept_files().size <= 1 and kept_files().all(kept => kept == file_named("Synced"))
    } else {
      expect read_file("race/board.json") == stamped and kept_files() == [file_named("Synced")]
    }
  })
}

type Mishap = put_board | put_damaged | put_opened | put_same | delete | fill_disk | fail_sync(u8)
type Mishaps = List<Mishap> where it.size <= 3
type Rounds = List<Mishaps> where it.size <= 4

// In each round some things go wrong, the board is changed, and then the disk is mended.
test "a save keeps just what something else has left in board.json, once" (rounds: Rounds) {
  on_a_machine(() => {
    program = open_board(named("Old"))
    var title = "Old", expected = List<Text>()
    for mishaps in rounds {
      own = file_named(title)
      for mishap in mishaps {
        match mishap {
          :put_board => write_file("race/board.json", file_named("Synced"))
          :put_damaged => write_file("race/board.json", "")
          :put_opened => write_file("race/board.json", file_named("Old"))
          :put_same => write_file("race/board.json", own)
          :delete => remove_file("race/board.json")
          :fill_disk => set_disk_fault(:full, optional: true)
          :fail_sync(after) => set_disk_fault(:error_after(Int(after) % 8), optional: true)
        }
      }

      if read_file("race/board.json") is some(found) and found != own { expected.push(found) }
      program.type_text("n!\r")
      title.add("!")
      wait(1s)
      set_disk_fault(:ok)
      wait(500ms)
      expect read_file("race/board.json") == file_named(title) and kept_files() == expected
    }

    quit(program)
    expect extras().size == expected.size and program.stderr().count("kept-") == expected.size
  })
}
