// These tests run the real main on a simulated machine, with its own terminal, disk and clock.
import sim
import unix { SignalKind }
import server/scenarios {
  HostProcess, count_writes_containing, main_host, power_loss, read_file, remove_file, run_command,
  set_disk_fault, wait, write_file,
}
import ./keys { ctrl_z, escape, go_to, home, mouse_code, right }
import ./machine {
  Exit, end_by, extras, file_named, kept_files, named, open_board, press, print_page, quit,
  saved_board, screen, start_editor,
}
import ./paper { cut_cards, laid_out }
import ./samples { board_with, card_board, straight_track }

with scenarios

// Runs a test on a new simulated machine, where machine.tests can start the program.
pub fn on_a_machine(scene: fn()) { scenarios.run(main, autostart: false, scene) }

test "the board is saved however the editor is closed, and opens as it was" {
  on_a_machine(() => {
    program = start_editor()
    press(program, "{right}{right}\r,my", ["READY"])
    exit = each(Exit.q, :interrupt, :terminate)
    expect end_by(program, exit) == exit.code
    expect program.terminal_output().contains("\x1b[?1049l")  // The terminal is put back.
    again = start_editor()
    press(again, "", ["READY"])
    expect screen(again).contains("› miss ›")
  })
}

test "a change outlasts a power loss a moment later" {
  on_a_machine(() => {
    press(start_editor(), right, ["› 1    ›"])
    power_loss()
    expect saved_board().game.finish() == 2
  })
}

test "a fault during a save leaves the old board or the new one" {
  on_a_machine(() => {
    program = start_editor()
    press(program, right, ["› 1    ›"])
    simulate(() => {
      program.type_text(right)
      wait(500ms)
    })

    power_loss()
    expect saved_board().game.finish() is 2 | 3
  })
}

test "a second editor is kept out until the first has gone" {
  on_a_machine(() => {
    first = start_editor()
    press(first, right, ["› 1    ›"])
    second = start_editor()
    expect second.wait_for_exit(1s) == 1 and screen(second).contains("open in another window")
    quit(first)
    press(start_editor(), "", ["› 1    ›"])
  })
}

test "a save that fails is reported, and tried again" {
  on_a_machine(() => {
    program = start_editor()
    press(program, "", ["FINISH"])
    set_disk_fault(:full)
    press(program, right, ["Not saved"])
    set_disk_fault(:ok)
    press(program, "", ["Saved."])
    expect saved_board().game.finish() == 2
  })
}

test "a board that can't be saved is printed at the end" {
  on_a_machine(() => {
    program = start_editor()
    press(program, "", ["FINISH"])
    set_disk_fault(:full)
    program.type_text(right)
    expect end_by(program, :q) == 1 and program.stdout().contains(`"title": "Our Race"`)
  })
}

test "p writes the page to print, or says why it can't" {
  on_a_machine(() => {
    program = start_editor()
    press(program, "p", ["Open race/print.html in a browser"])
    expect read_file("race/print.html") is some(page) and page.contains("Sheet 1 of 1")
    set_disk_fault(:full)
    press(program, "p", ["Can't write the page to print"])
  })
}

test "a file that isn't a board is left alone" {
  on_a_machine(() => {
    write_file("race/board.json", "shopping list")
    program = start_editor()
    expect program.wait_for_exit(1s) == 1 and screen(program).contains("isn't a valid board")
    expect read_file("race/board.json") == "shopping list"
  })
}

test "it says so if there's no terminal" {
  on_a_machine(() => {
    result = run_command("race")
    expect result.exit_code == 1 and result.stderr.contains("can't use the terminal")
  })
}

// A save can fail after the new file is in place, when its folder is synced.
test "a change that's undone after a failed save doesn't come back" {
  on_a_machine(() => {
    program = start_editor()
    press(program, right, ["› 1    ›"])
    set_disk_fault(:error_after(each(0, 1)))
    press(program, right, ["Not saved"])
    press(program, "u")
    set_disk_fault(:ok)
    quit(program)
    expect saved_board().game.finish() == 2
  })
}

test "a change is saved even if the editor is stopped before the autosave" {
  on_a_machine(() => {
    program = start_editor()
    press(program, "", ["FINISH"])
    program.type_text(right)
    wait(50ms)
    expect screen(program).contains("› 1    ›") and read_file("race/board.json") is none
    exit = each(Exit.all)
    if exit is :q and each(false, true) {
      program.close_output()
      _ = end_by(program, exit)
    } else {
      expect end_by(program, exit) == exit.code
    }

    power_loss()
    expect saved_board().game.finish() == 2
  })
}

test "a change is saved in about a quarter of a second, even if keys keep coming" {
  on_a_machine(() => {
    program = start_editor()
    press(program, "", ["FINISH"])
    for _ in 0..6 {
      program.type_text(right)
      wait(50ms)
    }

    program.signal(:kill)
    expect saved_board().game.finish() >= 2
  })
}

test "a board that can't be read isn't taken for a new one" {
  on_a_machine(() => {
    write_file("race/board.json", file_named("Old"))
    main_host().edit_disk((edit disk) => disk.denied = ["race/board.json"])
    program = start_editor()
    expect program.wait_for_exit(1s) == 1 and screen(program).contains("can't read the board")
    expect read_file("race/board.json") == file_named("Old")
  })
}

test "of several editors that start at once, just one gets the board" {
  on_a_machine(() => {
    write_file("race/board.json", saved.encode(board_with(3, [])))
    programs = simulate(only: [], () => {
      started = [start_editor(), start_editor(), start_editor()]
      for program in started { program.type_text("d{right}") }
      wait(1m)  // The simulation may pause a copy before any file operation.
      started
    })

    expect programs.count(program => program.exit_code() is none) == 1
    expect programs.count(program => screen(program).contains("open in another window")) == 2
    expect saved_board().game.finish() == 4
  })
}

test "the page to print stays as it is until p is pressed again" {
  on_a_machine(() => {
    program = start_editor()
    press(program, "p", ["Open race/print.html"])
    first = read_file("race/print.html")
    press(program, "d{right}", ["› 1    ›"])
    wait(1s)
    expect read_file("race/print.html") == first
    press(program, "p", ["Open race/print.html"])
    expect read_file("race/print.html") == Printout.of(board_with(2, [])).html
  })
}

fn rename_folder(from: Path, to: Path) {
  expect main_host()
      .edit_disk((edit disk) => with Fs = edit disk { Fs.rename(:path(from), :path(to)) })
    is :done
}

test "an editor whose folder is renamed doesn't save over a new board of the old name" {
  on_a_machine(() => {
    first = open_board(board_with(9, []))
    rename_folder("race", "old")
    second = start_editor()
    press(second, "{right}{right}", ["› 2    ›"])
    press(first, "i", ["Inserted"])
    for program in [first, second] { quit(program) }

    expect saved_board().game.finish() == 3 and saved_board("old").game.finish() == 10
  })
}

test "a board that something else put in the folder is kept, and opens like any other" {
  on_a_machine(() => {
    program = open_board(named("Old"))
    write_file("race/board.json", file_named("Synced"))
    press(program, ".m", ["board.json was changed by something else. That copy is in kept-1."])
    expect read_file("race/board.json") == file_named("Old", [(1, :miss_turn)])
    expect read_file("race/kept-1/board.json") == file_named("Synced")
    press(program, ".m")
    expect not screen(program).contains("kept-")
    quit(program)
    expect extras() == ["kept-1"] and program.stderr().contains("That copy is in kept-1.")
    press(start_editor("race/kept-1"), "", ["Synced"])
  })
}

test "a damaged file is kept in the first free folder, even by the last save" {
  on_a_machine(() => {
    write_file("race/kept-1/board.json", "earlier")
    write_file("race/kept-3", "")
    program = open_board(named("Old"))
    write_file("race/board.json", "oops")
    program.type_text(".m")
    quit(program)
    expect read_file("race/kept-2/board.json") == "oops" and program.stderr().contains("kept-2")
    expect read_file("race/kept-1/board.json") == "earlier"
      and not program.stderr().contains("kept-1")
    expect read_file("race/board.json") == file_named("Old", [(1, :miss_turn)])
  })
}

test "nothing is kept of a file that's the same, or missing" {
  on_a_machine(() => {
    program = open_board(named("Old"))
    write_file("race/board.json", file_named("Old"))
    press(program, ".m")
    remove_file("race/board.json")
    program.type_text(".m")
    quit(program)
    expect read_file("race/board.json") == file_named("Old", [(1, :miss_turn), (2, :miss_turn)])
    expect extras().is_empty() and program.stderr().is_empty()
  })
}

test "an editor with nothing to save leaves another board where it is" {
  on_a_machine(() => {
    program = open_board(named("Old"))
    write_file("race/board.json", file_named("Synced"))
    wait(1s)
    quit(program)
    expect read_file("race/board.json") == file_named("Synced") and extras().is_empty()
  })
}

test "a board that can't be read or kept is left alone, until it can be" {
  on_a_machine(() => {
    program = open_board(named("Old"))
    write_file("race/board.json", file_named("Synced"))
    match each("full", "no room for the copy", "unreadable") {
      "full" => set_disk_fault(:full)
      "no room for the copy" => main_host()
        .edit_disk((edit disk) => { disk.free_bytes = file_named("Synced").size * 3 / 2 })
      else => main_host().edit_disk((edit disk) => disk.denied = ["race/board.json"])
    }

    press(program, ".m", ["Not saved"])
    wait(3.1s)  // That's between two tries, so neither has a file half written.
    expect read_file("race/board.json") == file_named("Synced") and extras().is_empty()
    set_disk_fault(:ok)
    main_host().edit_disk((edit disk) => (disk.free_bytes, disk.denied) = (1_000_000, []))
    press(program, "", ["Saved. board.json was changed by something else. That copy is in kept-1."])
    expect extras() == ["kept-1"] and kept_files() == [file_named("Synced")]
    expect read_file("race/board.json") == file_named("Old", [(1, :miss_turn)])
  })
}

test "a board that's still being copied in isn't replaced until it's all there" {
  on_a_machine(() => {
    program = open_board(named("Old"))
    main_host().run_function(() => {
      {
        file = io.open_to_write("race/board.json")
        file.resize(0)
        file.add("first half, ")
        press(program, ".m", ["Not saved"])
        file.add("second half")
      } catch e {
        panic("{e}")
      }
    })

    press(program, "", ["That copy is in kept-1."])
    expect kept_files() == ["first half, second half"]
  })
}

test "a copy that's spoiled while the save is failing is made again" {
  on_a_machine(() => {
    program = open_board(named("Old"))
    write_file("race/board.json", file_named("Synced"))
    set_disk_fault(:error_after(4))
    press(program, ".m", ["Not saved"])
    expect kept_files() == [file_named("Synced")]
    write_file("race/kept-1/board.json", "edited")
    set_disk_fault(:ok)
    quit(program)
    expect kept_files() == ["edited", file_named("Synced")]
  })
}

test "a kept folder is named at the end, even if the last save fails" {
  on_a_machine(() => {
    program = open_board(named("Old"))
    write_file("race/board.json", "oops")
    press(program, ".m", ["kept-1"])
    set_disk_fault(:full)
    program.type_text(".m")
    expect end_by(program, :q) == 1 and program.stderr().contains("That copy is in kept-1.")
  })
}

// Has the editor save over a board named Synced, and calls `interrupt` before this file operation.
// Returns false if the save doesn't have so many.
fn interrupt_save(program: HostProcess, operation: Int, interrupt: concurrent fn()) -> Bool {
  write_file("race/board.json", file_named("Synced"))
  program.type_text("n!\r")
  (_, interrupted) = sim.pause_at_file_operation(operation, 1s, () => wait(2s), _ => interrupt())
  interrupted is not none
}

test "a signal at any point of a save leaves one copy, and it's named" {
  on_a_machine(() => {
    program = open_board(named("Old"))
    operation = each(1..=100)
    if not interrupt_save(program, operation, () => program.signal(:term)) { return }
    expect operation < 100
    expect program.wait_for_exit(1s) == 143 and program.stderr().contains("That copy is in kept-1.")
    expect extras() == ["kept-1"] and kept_files() == [file_named("Synced")]
    expect read_file("race/board.json") == file_named("Old!")
  })
}

test "a board that arrives during a save is lost only between its last look and its rename" {
  on_a_machine(() => {
    program = open_board(named("Old"))
    var operation = 1, lost_at = List<Int>()
    while interrupt_save(program, operation, () => write_file("race/board.json", "late")) {
      if not kept_files().has("late") and read_file("race/board.json") != "late" {
        lost_at.push(operation)
      }

      for name in extras() {
        main_host().run_function(() => io.remove_tree("race/{name}") catch e { panic("{e}") })
      }

      operation += 1
    }

    // That's the three operations that finish the read and make the rename.
    expect lost_at == [lost_at[0], lost_at[0] + 1, lost_at[0] + 2]
  })
}

test "no fault during a save destroys a board that was put in the folder, or keeps it twice" {
  on_a_machine(() => {
    program = open_board(named("Old"))
    write_file("race/board.json", file_named("Synced"))
    simulate(() => {
      program.type_text(".m")
      wait(500ms)
    })

    // If the editor is still there, it tries again.
    wait(1m)
    stamped = file_named("Old", [(1, :miss_turn)])
    if program.exit_code() is none {
      expect read_file("race/board.json") == stamped and extras() == ["kept-1"]
      quit(program)
      expect program.stderr().contains("That copy is in kept-1.")
    }

    power_loss()
    if read_file("race/board.json") == file_named("Synced") {
      expect kept_files().size <= 1 and kept_files().all(kept => kept == file_named("Synced"))
    } else {
      expect read_file("race/board.json") == stamped and kept_files() == [file_named("Synced")]
    }
  })
}

type Mishap = put_board | put_damaged | put_opened | put_same | delete | fill_disk | fail_sync(u8)
type Mishaps = List<Mishap> where it.size <= 3
type Rounds = List<Mishaps> where it.size <= 4

// In each round some things go wrong, the board is changed, and then the disk is mended.
test "a save keeps just what something else has left in board.json, once" (rounds: Rounds) {
  on_a_machine(() => {
    program = open_board(named("Old"))
    var title = "Old", expected = List<Text>()
    for mishaps in rounds {
      own = file_named(title)
      for mishap in mishaps {
        match mishap {
          :put_board => write_file("race/board.json", file_named("Synced"))
          :put_damaged => write_file("race/board.json", "")
          :put_opened => write_file("race/board.json", file_named("Old"))
          :put_same => write_file("race/board.json", own)
          :delete => remove_file("race/board.json")
          :fill_disk => set_disk_fault(:full, optional: true)
          :fail_sync(after) => set_disk_fault(:error_after(Int(after) % 8), optional: true)
        }
      }

      if read_file("race/board.json") is some(found) and found != own { expected.push(found) }
      program.type_text("n!\r")
      title.add("!")
      wait(1s)
      set_disk_fault(:ok)
      wait(500ms)
      expect read_file("race/board.json") == file_named(title) and kept_files() == expected
    }

    quit(program)
    expect extras().size == expected.size and program.stderr().count("kept-") == expected.size
  })
}

test "Ctrl-Z takes a stamp back, and doesn't suspend the editor" {
  on_a_machine(() => {
    program = open_board(named("Old"))
    press(program, ".m", ["› miss ›"])
    press(program, ctrl_z, ["0    ›      ›"])
    press(program, "U", ["› miss ›"])
    press(program, "whi{ctrl_z}", ["What happens on this space?"])
    press(program, "\r", ["“hi”"])
    expect screen(program).contains("› miss ›")
    expect not program.terminal_output().contains("\x1b[?1049l")  // It never left the screen.
  })
}

test "no control key but Ctrl-C takes the editor off the screen, whatever it's doing" {
  on_a_machine(() => {
    program = open_board(named("Old"))
    (columns, rows) = each((80, 24), (20, 3), (1, 1))
    program.resize(columns, rows)
    setup = each("", "d", "s", "f", "b", "w", "n", "?", "l", mouse_code(:press(:left), (9, 4)))
    for byte in 0..32 {
      if byte == 3 { continue }
      program.type_text("{escape}{escape}{home}.{setup}")
      program.type_bytes([u8(byte)])
      wait(100ms)
    }

    expect program.exit_code() is none and not program.terminal_output().contains("\x1b[?1049l")
  })
}

// The cases that came with the cards. Each begins with a straight track whose Finish is 12.

test "the forecast counts six cards, and they're saved and undone like anything else" {
  on_a_machine(() => {
    var program = open_board(card_board([4, 8], []))
    press(program, "y", ["Average: 3.9 turns", "DRAFT", "the deck is empty"])
    press(program, "kaf3ab2amaras{go_to(0)}\ra", ["Average: 4.1 turns", "6 of 48"])
    press(program, "{escape}y", ["READY"])
    for _ in 0..2 {
      press(program, "l", [
        "Half of its games are over      │\n  │ within 4 turns, and 9 in 10 within 6 turns",
      ])
      press(program, "\r{go_to(0)}", ["READY", "Average: 4.1 turns", "Landed on 9.9 times"])
      press(program, go_to(4), ["Landed on 30.0 times"])
      press(program, go_to(6), ["Landed on 42.8 times"])
      quit(program)
      program = start_editor()
    }

    press(program, "kwHop\r", ["DRAFT", "Hop", "Average: 4.1 turns"])
    press(program, each("u", ctrl_z), ["READY"])
  })
}

test "cards that are alike each count" {
  on_a_machine(() => {
    program = open_board(card_board([4, 8], []))
    press(program, "kas{go_to(0)}\ras{go_to(12)}\r", ["Average: 3.7 turns"])
    press(program, "as{go_to(0)}\r", ["Average: 4.1 turns"])
    press(program, "as{go_to(0)}\r", ["Average: 4.4 turns"])
  })
}

test "a card follows its space, and one undo brings both back" {
  on_a_machine(() => {
    program = open_board(card_board([4], []))
    press(program, "kas{go_to(9)}\rwRide the whale\ras{go_to(12)}\r", [
      "Go to 9             Ride the whale",
    ])
    press(program, "{escape}{go_to(2)}ik", ["Go to 10            Ride the whale"])
    press(program, "{escape}d{right}{right}\rk", ["Go to Finish (15)"])
    press(program, "{escape}{go_to(10)}x", ["A card lost its space"])
    press(program, "k", ["Stay where you are  Ride the whale", "Go to Finish (14)"])
    press(program, "u", ["Go to 10            Ride the whale", "Go to Finish (15)"])
  })
}

test "whatever would leave no card to end a ring is refused" {
  on_a_machine(() => {
    program = open_board(card_board([4], []))
    press(program, "{go_to(7)}s{go_to(4)}\rkaf2{escape}", ["▼4"])
    before = saved_board()
    press(program, "{go_to(5)}x", ["forever: 4 → 6 → 4."])
    expect saved_board() == before
    press(program, "ka{escape}x", ["Removed space 5."])
    press(program, "kx", ["forever: 4 → 6 → 4.", "2 of 48"])
    press(program, "s{go_to(4)}\r", ["forever: 4 → 6 → 4.", "2  Stay where you are"])
    press(program, "m", ["2  Miss a turn"])
  })
}

test "a card space is a trap if a card can strand a piece there" {
  on_a_machine(() => {
    program = open_board(card_board([11], []))
    press(program, go_to(11))
    for keys in ["oekaf1a", "kr"] {
      press(program, "{keys}{escape}y", ["DRAFT", "Trap: 1", "can reach space 11"])
      expect saved_board().game.deck.size == 2 and screen(program).contains("11  !")
    }

    press(program, "kb3{escape}y", ["READY", "Average: 16.7 turns"])
    expect not screen(program).contains("Trap")
  })
}

test "a card can be the only way to Finish" {
  on_a_machine(() => {
    program = open_board(card_board([2], []))
    slides = [3, 4, 5].map(from => "{go_to(from)}s{go_to(0)}\r").join("")
    press(program, "oo{slides}ka{escape}y", ["DRAFT", "no way to get from Start to Finish"])
    press(program, "kas{go_to(9)}\r{escape}y", ["READY", "Average: 8.8 turns"])
    press(program, "l", ["(no piece can land here): 6, 7, 8"])
  })
}

test "p prints the cards, and counts their pages" {
  on_a_machine(() => {
    program = open_board(card_board([4], []))
    press(
      program,
      "k{"awOops\rb1".repeat(2)}aw<b>Tom & Jo</b>\rs{go_to(9)}\raw{"W".repeat(120)}\raaaaa",
      ["9 of 48"],
    )
    press(program, escape)
    page = print_page(program)
    expect screen(program).contains("print the rule card, 2 sheets and 2 pages\nof cards.")
    expect page.count("DRAFT · Cards") == 2 and page.contains("shuffle it back")
    faces = cut_cards(saved_board())
    expect faces.map(face => face.page) == [0, 0, 0, 0, 0, 0, 0, 0, 1]
    expect faces.map(face => "{face.effect}: {face.lines.join("")}")
      == [
        "Go back 1: Oops",
        "Go back 1: Oops",
        "Go to 9: <b>Tom & Jo</b>",
        "Stay where you are: {"W".repeat(120)}",
      ] + List<Text>.filled(5, "Stay where you are: ")

    press(program, "k{"a".repeat(40)}", ["48 of 48", "can't have more than 48 cards"])
    press(program, "p", ["2 sheets and 6 pages\nof cards."])
    expect read_file("race/print.html") is some(all) and all.count(`class="cards"`) == 6
  })
}

test "a board from before there were cards opens and prints as it did, and is left untouched" {
  on_a_machine(() => {
    plain = `{"event":"nothing","note":""}`
    file = `{"title":"Old","dice":"six_sided","ending":"any_roll","is_ready":true,"steps":[`
      + List.filled(12, `"right"`).join(",")
      + `],"spaces":[`
      + List.filled(13, plain).join(",")
      + "]}"
    write_file("race/board.json", file)
    program = start_editor()
    press(program, "k", ["READY", "Average: 3.9 turns", "0 of 48"])
    press(program, escape)
    page = print_page(program)
    expect screen(program).contains("print the rule card and 2 sheets.")
    expect not page.contains(`class="cards"`)
      and not page.contains("a card")
      and not page.contains("deck")
    quit(program)
    expect read_file("race/board.json") == file
  })
}

// The cases that came with the head start. They begin with the same track.

// The number and the words of each printed space that has the head start's mark.
fn marked_on_sheets() -> List<(Int, Text)> {
  laid_out(saved_board())
    .flat_map(sheet => sheet.spaces)
    .filter(space => space.has_ring or space.words().contains("HEAD START"))
    .map(space => (space.number, space.words()))
}

test "the head start has its own average, and is printed and saved" {
  on_a_machine(() => {
    program = open_board(straight_track())
    press(program, "{go_to(4)}g", ["★4", "Average: 3.9 turns", "Head start: 2.8 turns"])
    press(program, go_to(6), ["Landed on 36.0 times"])
    press(program, go_to(0), ["The others begin here"])
    expect not screen(program).contains("Everyone")
    page = print_page(program)
    expect marked_on_sheets() == [(4, "HEAD START")] and not page.contains("Everyone")
    expect page.contains("youngest begins on space 4,")
      and page.contains("youngest needs 2.8 turns")
    quit(program)
    press(start_editor(), "", ["★4", "Head start: 2.8 turns"])
  })
}

test "g moves the head start or takes it off, but not to Start or Finish" {
  on_a_machine(() => {
    program = open_board(straight_track())
    press(program, "{go_to(4)}g{go_to(8)}g", ["★8", "Head start: 1.6 turns"])
    expect not screen(program).contains("★4") and saved_board().game.head_start == 8
    press(program, "g", ["Took the head start off space 8."])
    expect not screen(program).contains("★") and not screen(program).contains("Head start:")
    expect saved_board().game.head_start is none
    press(program, "u", ["★8", "Head start: 1.6 turns"])
    for number in [0, 12] {
      press(program, "{go_to(number)}g", [
        "Start and Finish can't have the head start",
        "Head start: 1.6",
      ])
      expect saved_board().game.head_start == 8
    }
  })
}

test "the head start's space keeps its stamp and its words" {
  on_a_machine(() => {
    program = open_board(straight_track())
    press(program, "{go_to(4)}mwMud\rg", [
      "★4",
      "› miss ›",
      "Average: 4.2 turns",
      "Head start: 2.8 turns",
    ])
    _ = print_page(program)
    expect marked_on_sheets() == [(4, "HEAD START Miss a turn Mud")]
    press(program, "c", ["★4", "Average: 3.9 turns", "Head start: 2.8 turns"])
  })
}

test "a slide to Start takes the youngest to Start" {
  on_a_machine(() => {
    program = open_board(straight_track())
    press(program, "{go_to(9)}s{go_to(0)}\r{go_to(6)}g", [
      "Average: 4.9 turns",
      "Head start: 3.0 turns",
    ])
    press(program, "e", ["Average: 9.1 turns", "Head start: 6.8 turns"])
  })
}

test "the head start follows its space, and one undo brings both back" {
  on_a_machine(() => {
    program = open_board(straight_track())
    press(program, "{go_to(4)}g{go_to(2)}i", ["★5", "Average: 4.2 turns", "Head start: 2.8 turns"])
    before = saved_board()
    press(program, "{go_to(5)}x", ["Removed space 5. The head start went with its space."])
    expect not screen(program).contains("★") and not screen(program).contains("Head start:")
    press(program, "u", ["★5", "Head start: 2.8 turns"])
    expect saved_board() == before
  })
}

test "a board from before there were head starts has none, and is left untouched" {
  on_a_machine(() => {
    is_ready = each(false, true)
    spaces = List.filled_by(13, at => if at == 4 {
      `{"event":"take_card","note":""}`
    } else {
      `{"event":"nothing","note":""}`
    })

    file = `{"title":"Old","dice":"six_sided","ending":"any_roll","is_ready":`
      + "{is_ready}"
      + `,"steps":[`
      + List.filled(12, `"right"`).join(",")
      + `],"spaces":[`
      + spaces.join(",")
      + `],"deck":[{"event":"nothing","note":"Sing a song"}]}`
    write_file("race/board.json", file)
    program = start_editor()
    press(program, "", [
      if is_ready { "READY" } else { "DRAFT" },
      "Average: 3.9 turns",
      "Everyone begins here",
    ])
    expect not screen(program).contains("★") and not screen(program).contains("Head start")
    press(program, "....kg", ["Stay where you are  Sing a song"])
    page = print_page(program)
    expect page.contains("Everyone begins on Start.") and not page.contains("youngest")
    expect cut_cards(saved_board()).map(face => face.effect) == ["Stay where you are"]
    expect marked_on_sheets().is_empty()
    quit(program)
    expect read_file("race/board.json") == file
  })
}

// The cases that came with the last look at board.json. They open the same track from a file.

test "a board whose file was deleted is saved again as the editor ends" {
  on_a_machine(() => {
    program = open_board(named("Old"))
    press(program, ".m", ["› miss ›"])
    expect read_file("race/board.json") == file_named("Old", [(1, :miss_turn)])
    remove_file("race/board.json")
    exit = each(Exit.q, :hang_up)
    expect end_by(program, exit) == exit.code
    expect read_file("race/board.json") == file_named("Old", [(1, :miss_turn)])
      and extras().is_empty()
  })
}

test "quitting doesn't write a file that was left alone" {
  on_a_machine(() => {
    program = open_board(named("Old"))
    press(program, ".m", ["› miss ›"])
    expect read_file("race/board.json") == file_named("Old", [(1, :miss_turn)])
    quit(program)
    expect count_writes_containing("miss_turn") == 1
  })
}

test "a board whose file was replaced is saved again as the editor ends, and the other is kept" {
  on_a_machine(() => {
    program = open_board(named("Old"))
    press(program, ".m", ["› miss ›"])
    expect read_file("race/board.json") == file_named("Old", [(1, :miss_turn)])
    write_file("race/board.json", file_named("Synced"))
    quit(program)
    expect read_file("race/board.json") == file_named("Old", [(1, :miss_turn)])
      and kept_files() == [file_named("Synced")]
    expect program.stderr().contains("That copy is in kept-1.")
  })
}

test "a board whose file was replaced is printed at the end, if the disk is full" {
  on_a_machine(() => {
    program = open_board(named("Old"))
    press(program, ".m", ["› miss ›"])
    expect read_file("race/board.json") == file_named("Old", [(1, :miss_turn)])
    write_file("race/board.json", file_named("Synced"))
    set_disk_fault(:full)
    expect end_by(program, :q) == 1
      and program.stdout().contains(file_named("Old", [(1, :miss_turn)]))
    expect read_file("race/board.json") == file_named("Synced") and extras().is_empty()
  })
}

test "choosing a space, the heat map and printing aren't changes to save" {
  on_a_machine(() => {
    program = open_board(straight_track())
    press(program, ".hp", ["print the rule card"])
    write_file("race/board.json", file_named("Synced"))
    quit(program)
    expect read_file("race/board.json") == file_named("Synced") and extras() == ["print.html"]
  })
}

type Happening = change | undo | redo | look | pause | put_board | put_damaged | delete
type Happenings = List<Happening> where it.size <= 8
type LastDisk = working | full | unreadable

test "however the editor ends, a changed board is in its folder or printed, and no other is lost" (
  happenings: Happenings,
  exit: Exit,
  last_disk: LastDisk,
) {
  on_a_machine(() => {
    program = open_board(named("Old"))
    var marks = 0, most_marks = 0  // Each change adds a mark to the name.
    var other: Text? = none        // what was last put in board.json, unless it was then deleted
    for index, happening in happenings {
      match happening {
        :change => {
          program.type_text("n!\r")
          (marks, most_marks) = (marks + 1, marks + 1)
        }
        :undo => {
          program.type_text("u")
          marks = max(marks - 1, 0)
        }
        :redo => {
          program.type_text("U")
          marks = min(marks + 1, most_marks)
        }
        :look => program.type_text(".hl\r")
        :pause => wait(500ms)
        :put_board => other = file_named("Synced {index}")
        :put_damaged => other = "oops {index}"
        :delete => {
          other = none
          remove_file("race/board.json")
        }
      }

      if happening is :put_board | :put_damaged and other is some(file) {
        write_file("race/board.json", file)
      }

      wait(10ms)
    }

    before = read_file("race/board.json")
    match last_disk {
      :working => {}
      :full => set_disk_fault(:full, optional: true)
      :unreadable => main_host().edit_disk((edit disk) => disk.denied = ["race/board.json"])
    }

    _ = end_by(program, exit)
    ours = file_named("Old{"!".repeat(marks)}")
    (found, is_printed) = (read_file("race/board.json"), program.stdout().contains(ours))
    if most_marks == 0 {
      expect found == before and extras().is_empty() and not is_printed
    } else {
      expect found == ours or is_printed
      if last_disk is :working { expect not is_printed }
    }

    if other is some(file) { expect found == file or kept_files().has(file) }
    expect program.stderr().count("kept-") == kept_files().size
  })
}

test "a signal at any point after q doesn't stop the last save" {
  on_a_machine(() => {
    program = open_board(named("Old"))
    write_file("race/board.json", file_named("Synced"))
    (signal, code) = each((SignalKind.hup, 129), (:int, 130), (:term, 143))
    operation = each(1..=100)
    program.type_text("n!\rq")
    (_, sent) =
      sim.pause_at_file_operation(operation, 1s, () => wait(2s), _ => program.signal(signal))
    if sent is none { return }
    expect operation < 100 and program.wait_for_exit(1s) == code
    expect read_file("race/board.json") == file_named("Old!")
    expect kept_files() == [file_named("Synced")] and program.stderr().contains("is in kept-1.")
  })
}

// `laid_out` checks that each line is inside its space's outline.
test "a short note is whole on its sheet, and a long one on the rule card" {
  on_a_machine(() => {
    program = open_board(straight_track())
    (long_word, unspaced) = ("Supercalifragilisticexpialidocious", "カエルのようにジャンプしてね")
    sentence = "Hop like a frog, and then sit down. ".repeat(5)[..160]
    press(program, "{go_to(12)}wCongratulations!\r{go_to(3)}mgwCock-a-doodle-doo!\r")
    press(program, ".w{long_word}\r.w{unspaced}\r.w{sentence}\r")
    expect print_page(program).contains("<i>{sentence}</i>")
    lines = laid_out(saved_board())
      .flat_map(sheet => sheet.spaces)
      .sorted_by(space => space.number)
      .map(space => space.lines.map(line => line.text))
    expect lines[12] == ["FINISH", "Congratulations!"]
    expect lines[3] == ["HEAD START", "Miss a turn", "Cock-a-doodle-doo!"]
    expect lines[4].size > 1 and lines[4].join("") == long_word
    expect lines[5].size > 1 and lines[5].join("") == unspaced
    expect lines[6].size == 5 and lines[6][4].ends_with("…")
  })
}
