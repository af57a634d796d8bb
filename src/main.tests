// These tests run the real main on a simulated machine, with its own terminal, disk and clock.
import sim
import unix { SignalKind }
import extra/tui
import server/scenarios {
  HostProcess, becomes_true, count_writes_containing, main_host, power_loss, read_file, remove_file,
  run_command, set_disk_fault, start_command, wait, write_file,
}
import ./game { Event }
import ./paper { cut_cards, laid_out }
import ./samples { board_with, straight_track }

with scenarios

const right = "\x1b[C"

fn screen(app: HostProcess) -> Text {
  var pane = tui.Pane.new(80, 24, 0)
  _ = pane.push(app.terminal_output().bytes)
  pane.frame(0).text()
}

// Types the keys, and waits for the screen to show the text.
fn press(app: HostProcess, keys: Str, expected: Str) {
  app.type_text(keys)
  expect becomes_true(2s, () => screen(app).contains(expected))
}

fn open_editor() -> HostProcess { start_command("race", has_terminal: true) }

fn saved_finish(folder: Str = "race") -> Int? {
  saved.decode((try read_file("{folder}/board.json")).bytes).game.finish()
}

test "the board is saved however the editor is closed, and opens as it was" {
  scenarios.run(main, autostart: false, () => {
    app = open_editor()
    press(app, "{right}{right}\r,my", "READY")
    match each("q", "Ctrl-C", "SIGTERM") {
      "q" => {
        app.type_text("q")
        expect app.wait_for_exit(1s) == 0
      }
      "Ctrl-C" => {
        app.type_text("\x03")
        expect app.wait_for_exit(1s) == 130
      }
      else => {
        app.signal(:term)
        expect app.wait_for_exit(1s) == 143
      }
    }

    expect app.terminal_output().contains("\x1b[?1049l")  // The terminal is put back.
    again = open_editor()
    press(again, "", "READY")
    expect screen(again).contains("› miss ›")
  })
}

test "a change outlasts a power loss a moment later" {
  scenarios.run(main, autostart: false, () => {
    press(open_editor(), right, "› 1    ›")
    wait(500ms)
    power_loss()
    expect saved_finish() == 2
  })
}

test "a fault during a save leaves the old board or the new one" {
  scenarios.run(main, autostart: false, () => {
    app = open_editor()
    press(app, right, "› 1    ›")
    wait(500ms)
    simulate(() => {
      app.type_text(right)
      wait(500ms)
    })

    power_loss()
    expect saved_finish() is some(2 | 3)
  })
}

test "a second editor is kept out until the first has gone" {
  scenarios.run(main, autostart: false, () => {
    first = open_editor()
    press(first, right, "› 1    ›")
    second = open_editor()
    expect second.wait_for_exit(1s) == 1 and screen(second).contains("open in another window")
    first.type_text("q")
    expect first.wait_for_exit(1s) == 0
    press(open_editor(), "", "› 1    ›")
  })
}

test "a save that fails is reported, and tried again" {
  scenarios.run(main, autostart: false, () => {
    app = open_editor()
    press(app, "", "FINISH")
    set_disk_fault(:full)
    press(app, right, "Not saved")
    set_disk_fault(:ok)
    press(app, "", "Saved.")
    expect saved_finish() == 2
  })
}

test "a board that can't be saved is printed at the end" {
  scenarios.run(main, autostart: false, () => {
    app = open_editor()
    press(app, "", "FINISH")
    set_disk_fault(:full)
    app.type_text("{right}q")
    expect app.wait_for_exit(1s) == 1 and app.stdout().contains(`"title": "Our Race"`)
  })
}

test "p writes the page to print, or says why it can't" {
  scenarios.run(main, autostart: false, () => {
    app = open_editor()
    press(app, "p", "Open race/print.html in a browser")
    expect read_file("race/print.html") is some(page) and page.contains("Sheet 1 of 1")
    set_disk_fault(:full)
    press(app, "p", "Can't write the page to print")
  })
}

test "a file that isn't a board is left alone" {
  scenarios.run(main, autostart: false, () => {
    write_file("race/board.json", "shopping list")
    app = open_editor()
    expect app.wait_for_exit(1s) == 1 and screen(app).contains("isn't a valid board")
    expect read_file("race/board.json") == "shopping list"
  })
}

test "it says so if there's no terminal" {
  scenarios.run(main, autostart: false, () => {
    result = run_command("race")
    expect result.exit_code == 1 and result.stderr.contains("can't use the terminal")
  })
}

// A save can fail after the new file is in place, when its folder is synced.
test "a change that's undone after a failed save doesn't come back" {
  scenarios.run(main, autostart: false, () => {
    app = open_editor()
    press(app, right, "› 1    ›")
    wait(500ms)
    set_disk_fault(:error_after(each(0, 1)))
    press(app, right, "Not saved")
    app.type_text("u")
    wait(500ms)
    set_disk_fault(:ok)
    app.type_text("q")
    expect app.wait_for_exit(1s) == 0 and saved_finish() == 2
  })
}

test "a change is saved even if the editor is stopped before the autosave" {
  scenarios.run(main, autostart: false, () => {
    app = open_editor()
    press(app, "", "FINISH")
    app.type_text(right)
    wait(50ms)
    expect screen(app).contains("› 1    ›") and saved_finish() is none
    match each("q", "Ctrl-C", "SIGTERM", "SIGHUP", "no input", "no output") {
      "q" => app.type_text("q")
      "Ctrl-C" => app.type_text("\x03")
      "SIGTERM" => app.signal(:term)
      "SIGHUP" => app.signal(:hup)
      "no input" => app.close_input()
      else => {
        app.close_output()
        app.type_text("q")
      }
    }

    expect app.wait_for_exit(1s) is not none
    power_loss()
    expect saved_finish() == 2
  })
}

test "a change is saved in about a quarter of a second, even if keys keep coming" {
  scenarios.run(main, autostart: false, () => {
    app = open_editor()
    press(app, "", "FINISH")
    for _ in 0..6 {
      app.type_text(right)
      wait(50ms)
    }

    app.signal(:kill)
    expect saved_finish() is some(finish) and finish >= 2
  })
}

test "a board that can't be read isn't taken for a new one" {
  scenarios.run(main, autostart: false, () => {
    kept = saved.encode(board_with(9, []))
    write_file("race/board.json", kept)
    main_host().edit_disk((edit disk) => disk.denied = ["race/board.json"])
    app = open_editor()
    expect app.wait_for_exit(1s) == 1 and screen(app).contains("can't read the board")
    expect read_file("race/board.json") == kept
  })
}

test "of several editors that start at once, just one gets the board" {
  scenarios.run(main, autostart: false, () => {
    write_file("race/board.json", saved.encode(board_with(3, [])))
    apps = simulate(only: [], () => {
      started = [open_editor(), open_editor(), open_editor()]
      for app in started { app.type_text("d{right}") }
      wait(1m)  // The simulation may pause a copy before any file operation.
      started
    })

    expect apps.count(app => app.exit_code() is none) == 1
    expect apps.count(app => screen(app).contains("open in another window")) == 2
    expect saved_finish() == 4
  })
}

test "the page to print stays as it is until p is pressed again" {
  scenarios.run(main, autostart: false, () => {
    app = open_editor()
    press(app, "p", "Open race/print.html")
    first = read_file("race/print.html")
    press(app, "d{right}", "› 1    ›")
    wait(1s)
    expect read_file("race/print.html") == first
    press(app, "p", "Open race/print.html")
    expect read_file("race/print.html") == Printout.of(board_with(2, [])).html
  })
}

fn rename_folder(from: Path, to: Path) {
  expect main_host()
      .edit_disk((edit disk) => with Fs = edit disk { Fs.rename(:path(from), :path(to)) })
    is :done
}

test "an editor whose folder is renamed doesn't save over a new board of the old name" {
  scenarios.run(main, autostart: false, () => {
    write_file("race/board.json", saved.encode(board_with(9, [])))
    first = open_editor()
    press(first, "", "START")
    rename_folder("race", "old")
    second = open_editor()
    press(second, "{right}{right}", "› 2    ›")
    wait(500ms)
    press(first, "i", "Inserted")
    for app in [first, second] {
      app.type_text("q")
      expect app.wait_for_exit(1s) == 0
    }

    expect saved_finish() == 3 and saved_finish("old") == 10
  })
}

// What a board's file holds, with this name and these stamps.
fn file_named(title: Str, events: [(Int, Event)] = []) -> Text {
  var named = board_with(9, events)
  named.title = title
  saved.encode(named)
}

// An editor that has opened a board named Old.
fn open_old() -> HostProcess {
  write_file("race/board.json", file_named("Old"))
  app = open_editor()
  press(app, "", "Old")
  app
}

fn quit(app: HostProcess) {
  app.type_text("q")
  expect app.wait_for_exit(1s) == 0
}

// All that's in the folder besides board.json.
fn extras() -> List<Text> {
  names = main_host().run_function(() => io.list_names("race") catch e { panic("{e}") })
  names.filter(name => name != "board.json")
}

test "a board that something else put in the folder is kept, and opens like any other" {
  scenarios.run(main, autostart: false, () => {
    app = open_old()
    write_file("race/board.json", file_named("Synced"))
    press(app, ".m", "board.json was changed by something else. That copy is in kept-1.")
    expect read_file("race/board.json") == file_named("Old", [(1, :miss_turn)])
    expect read_file("race/kept-1/board.json") == file_named("Synced")
    app.type_text(".m")
    wait(500ms)
    expect not screen(app).contains("kept-")
    quit(app)
    expect extras() == ["kept-1"] and app.stderr().contains("That copy is in kept-1.")
    press(start_command("race/kept-1", has_terminal: true), "", "Synced")
  })
}

test "a damaged file is kept in the first free folder, even by the last save" {
  scenarios.run(main, autostart: false, () => {
    write_file("race/kept-1/board.json", "earlier")
    write_file("race/kept-3", "")
    app = open_old()
    write_file("race/board.json", "oops")
    app.type_text(".m")
    quit(app)
    expect read_file("race/kept-2/board.json") == "oops" and app.stderr().contains("kept-2")
    expect read_file("race/kept-1/board.json") == "earlier" and not app.stderr().contains("kept-1")
    expect read_file("race/board.json") == file_named("Old", [(1, :miss_turn)])
  })
}

test "nothing is kept of a file that's the same, or missing" {
  scenarios.run(main, autostart: false, () => {
    app = open_old()
    write_file("race/board.json", file_named("Old"))
    app.type_text(".m")
    wait(500ms)
    remove_file("race/board.json")
    app.type_text(".m")
    quit(app)
    expect read_file("race/board.json") == file_named("Old", [(1, :miss_turn), (2, :miss_turn)])
    expect extras().is_empty() and app.stderr().is_empty()
  })
}

test "an editor with nothing to save leaves another board where it is" {
  scenarios.run(main, autostart: false, () => {
    app = open_old()
    write_file("race/board.json", file_named("Synced"))
    wait(1s)
    quit(app)
    expect read_file("race/board.json") == file_named("Synced") and extras().is_empty()
  })
}

test "a board that can't be read or kept is left alone, until it can be" {
  scenarios.run(main, autostart: false, () => {
    app = open_old()
    write_file("race/board.json", file_named("Synced"))
    match each("full", "no room for the copy", "unreadable") {
      "full" => set_disk_fault(:full)
      "no room for the copy" => main_host()
        .edit_disk((edit disk) => { disk.free_bytes = file_named("Synced").size * 3 / 2 })
      else => main_host().edit_disk((edit disk) => disk.denied = ["race/board.json"])
    }

    press(app, ".m", "Not saved")
    wait(3s)
    expect read_file("race/board.json") == file_named("Synced") and extras().is_empty()
    set_disk_fault(:ok)
    main_host().edit_disk((edit disk) => (disk.free_bytes, disk.denied) = (1_000_000, []))
    press(app, "", "Saved. board.json was changed by something else. That copy is in kept-1.")
    expect extras() == ["kept-1"] and kept_files() == [file_named("Synced")]
    expect read_file("race/board.json") == file_named("Old", [(1, :miss_turn)])
  })
}

test "a board that's still being copied in isn't replaced until it's all there" {
  scenarios.run(main, autostart: false, () => {
    app = open_old()
    main_host().run_function(() => {
      {
        file = io.open_to_write("race/board.json")
        file.resize(0)
        file.add("first half, ")
        press(app, ".m", "Not saved")
        file.add("second half")
      } catch e {
        panic("{e}")
      }
    })

    press(app, "", "That copy is in kept-1.")
    expect kept_files() == ["first half, second half"]
  })
}

test "a copy that's spoiled while the save is failing is made again" {
  scenarios.run(main, autostart: false, () => {
    app = open_old()
    write_file("race/board.json", file_named("Synced"))
    set_disk_fault(:error_after(4))
    press(app, ".m", "Not saved")
    expect kept_files() == [file_named("Synced")]
    write_file("race/kept-1/board.json", "edited")
    set_disk_fault(:ok)
    quit(app)
    expect kept_files() == ["edited", file_named("Synced")]
  })
}

test "a kept folder is named at the end, even if the last save fails" {
  scenarios.run(main, autostart: false, () => {
    app = open_old()
    write_file("race/board.json", "oops")
    press(app, ".m", "kept-1")
    set_disk_fault(:full)
    app.type_text(".mq")
    expect app.wait_for_exit(1s) == 1 and app.stderr().contains("That copy is in kept-1.")
  })
}

// Has the editor save over a board named Synced, and calls `interrupt` before this file operation.
// Returns false if the save doesn't have so many.
fn interrupt_save(app: HostProcess, operation: Int, interrupt: concurrent fn()) -> Bool {
  write_file("race/board.json", file_named("Synced"))
  app.type_text("n!\r")
  (_, interrupted) = sim.pause_at_file_operation(operation, 1s, () => wait(2s), _ => interrupt())
  interrupted is not none
}

test "a signal at any point of a save leaves one copy, and it's named" {
  scenarios.run(main, autostart: false, () => {
    app = open_old()
    operation = each(1..=100)
    if not interrupt_save(app, operation, () => app.signal(:term)) { return }
    expect operation < 100
    expect app.wait_for_exit(1s) == 143 and app.stderr().contains("That copy is in kept-1.")
    expect extras() == ["kept-1"] and kept_files() == [file_named("Synced")]
    expect read_file("race/board.json") == file_named("Old!")
  })
}

test "a board that arrives during a save is lost only between its last look and its rename" {
  scenarios.run(main, autostart: false, () => {
    app = open_old()
    var operation = 1, lost_at = List<Int>()
    while interrupt_save(app, operation, () => write_file("race/board.json", "late")) {
      if not kept_files().has("late") and read_file("race/board.json") != "late" {
        lost_at.push(operation)
      }

      for name in extras() {
        main_host().run_function(() => io.remove_tree("race/{name}") catch e { panic("{e}") })
      }

      operation += 1
    }

    // That's the three operations that finish the read and make the rename.
    expect lost_at == [lost_at[0], lost_at[0] + 1, lost_at[0] + 2]
  })
}

// What the kept folders hold, in order.
fn kept_files() -> List<Text> {
  List.filled_by(extras().count(name => name.starts_with("kept-")), at => {
    read_file("race/kept-{at + 1}/board.json") else panic("kept-{at + 1} has no board")
  })
}

test "no fault during a save destroys a board that was put in the folder, or keeps it twice" {
  scenarios.run(main, autostart: false, () => {
    app = open_old()
    write_file("race/board.json", file_named("Synced"))
    simulate(() => {
      app.type_text(".m")
      wait(500ms)
    })

    // If the editor is still there, it tries again.
    wait(1m)
    stamped = file_named("Old", [(1, :miss_turn)])
    if app.exit_code() is none {
      expect read_file("race/board.json") == stamped and extras() == ["kept-1"]
      quit(app)
      expect app.stderr().contains("That copy is in kept-1.")
    }

    power_loss()
    if read_file("race/board.json") == file_named("Synced") {
      expect kept_files().size <= 1 and kept_files().all(kept => kept == file_named("Synced"))
    } else {
      expect read_file("race/board.json") == stamped and kept_files() == [file_named("Synced")]
    }
  })
}

type Mishap = put_board | put_damaged | put_opened | put_same | delete | fill_disk | fail_sync(u8)
type Mishaps = List<Mishap> where it.size <= 3
type Rounds = List<Mishaps> where it.size <= 4

// In each round some things go wrong, the board is changed, and then the disk is mended.
test "a save keeps just what something else has left in board.json, once" (rounds: Rounds) {
  scenarios.run(main, autostart: false, () => {
    app = open_old()
    var title = "Old", expected = List<Text>()
    for mishaps in rounds {
      own = file_named(title)
      for mishap in mishaps {
        match mishap {
          :put_board => write_file("race/board.json", file_named("Synced"))
          :put_damaged => write_file("race/board.json", "")
          :put_opened => write_file("race/board.json", file_named("Old"))
          :put_same => write_file("race/board.json", own)
          :delete => remove_file("race/board.json")
          :fill_disk => set_disk_fault(:full, optional: true)
          :fail_sync(after) => set_disk_fault(:error_after(Int(after) % 8), optional: true)
        }
      }

      if read_file("race/board.json") is some(found) and found != own { expected.push(found) }
      app.type_text("n!\r")
      title.add("!")
      wait(1s)
      set_disk_fault(:ok)
      wait(500ms)
      expect read_file("race/board.json") == file_named(title) and kept_files() == expected
    }

    quit(app)
    expect extras().size == expected.size and app.stderr().count("kept-") == expected.size
  })
}

test "Ctrl-Z takes a stamp back, and doesn't suspend the editor" {
  scenarios.run(main, autostart: false, () => {
    app = open_old()
    press(app, ".m", "› miss ›")
    press(app, "\x1a", "0    ›      ›")
    press(app, "U", "› miss ›")
    press(app, "whi\x1a", "What happens on this space?")
    press(app, "\r", "“hi”")
    expect screen(app).contains("› miss ›")
    expect not app.terminal_output().contains("\x1b[?1049l")  // It never left the screen.
  })
}

test "no control key but Ctrl-C takes the editor off the screen, whatever it's doing" {
  scenarios.run(main, autostart: false, () => {
    app = open_old()
    (columns, rows) = each((80, 24), (20, 3), (1, 1))
    app.resize(columns, rows)
    setup = each("", "d", "s", "f", "b", "w", "n", "?", "l", "\x1b[<0;10;5M")
    for byte in 0..32 {
      if byte == 3 { continue }
      app.type_text("\x1b\x1b\x1b[H.{setup}")
      app.type_bytes([u8(byte)])
      wait(100ms)
    }

    expect app.exit_code() is none and not app.terminal_output().contains("\x1b[?1049l")
  })
}

// The cases that came with the cards. Each begins with a straight track whose Finish is 12.

const escape = "\x1b"

fn go_to(number: Int) -> Text { "\x1b[H{".".repeat(number)}" }

// Draws that track, and stamps "take a card" on these spaces.
fn open_track(card_spaces: [Int]) -> HostProcess {
  app = open_editor()
  press(app, "{right.repeat(11)}\r", "Finish")
  for number in card_spaces { press(app, "{go_to(number)}t", "Take a card") }
  app
}

// Like `press`, but it can't be satisfied by the screen from before the keys. The texts may be
// wrapped.
fn see(app: HostProcess, keys: Str, expected: [Str]) {
  app.type_text(keys)
  wait(500ms)
  shown = screen(app).replace("│", " ").words().list().join(" ")
  for text in expected { expect shown.contains(text) }
}

fn saved_board() -> Board {
  saved.decode((read_file("race/board.json") else panic("it isn't saved")).bytes)
}

test "the forecast counts six cards, and they're saved and undone like anything else" {
  scenarios.run(main, autostart: false, () => {
    var app = open_track([4, 8])
    see(app, "y", ["Average: 3.9 turns", "DRAFT", "the deck is empty"])
    see(app, "kaf3ab2amaras{go_to(0)}\ra", ["Average: 4.1 turns", "6 of 48"])
    see(app, "{escape}y", ["READY"])
    for _ in 0..2 {
      see(app, "l", ["Half of its games are over within 4 turns, and 9 in 10 within 6 turns"])
      see(app, "\r{go_to(0)}", ["READY", "Average: 4.1 turns", "Landed on 9.9 times"])
      see(app, go_to(4), ["Landed on 30.0 times"])
      see(app, go_to(6), ["Landed on 42.8 times"])
      quit(app)
      app = open_editor()
    }

    see(app, "kwHop\r", ["DRAFT", "Hop", "Average: 4.1 turns"])
    see(app, each("u", "\x1a"), ["READY"])
  })
}

test "cards that are alike each count" {
  scenarios.run(main, autostart: false, () => {
    app = open_track([4, 8])
    see(app, "kas{go_to(0)}\ras{go_to(12)}\r", ["Average: 3.7 turns"])
    see(app, "as{go_to(0)}\r", ["Average: 4.1 turns"])
    see(app, "as{go_to(0)}\r", ["Average: 4.4 turns"])
  })
}

test "a card follows its space, and one undo brings both back" {
  scenarios.run(main, autostart: false, () => {
    app = open_track([4])
    see(app, "kas{go_to(9)}\rwRide the whale\ras{go_to(12)}\r", ["Go to 9 Ride the whale"])
    see(app, "{escape}{go_to(2)}ik", ["Go to 10 Ride the whale"])
    see(app, "{escape}d{right}{right}\rk", ["Go to Finish (15)"])
    see(app, "{escape}{go_to(10)}x", ["A card lost its space"])
    see(app, "k", ["Stay where you are Ride the whale", "Go to Finish (14)"])
    see(app, "u", ["Go to 10 Ride the whale", "Go to Finish (15)"])
  })
}

test "whatever would leave no card to end a ring is refused" {
  scenarios.run(main, autostart: false, () => {
    app = open_track([4])
    see(app, "{go_to(7)}s{go_to(4)}\rkaf2{escape}", ["▼4"])
    before = saved_board()
    see(app, "{go_to(5)}x", ["forever: 4 → 6 → 4."])
    expect saved_board() == before
    see(app, "ka{escape}x", ["Removed space 5."])
    see(app, "kx", ["forever: 4 → 6 → 4.", "2 of 48"])
    see(app, "s{go_to(4)}\r", ["forever: 4 → 6 → 4.", "2 Stay where you are"])
    see(app, "m", ["2 Miss a turn"])
  })
}

test "a card space is a trap if a card can strand a piece there" {
  scenarios.run(main, autostart: false, () => {
    app = open_track([11])
    for keys in ["oekaf1a", "kr"] {
      see(app, "{keys}{escape}y", ["DRAFT", "Trap: 1", "can reach space 11"])
      expect saved_board().game.deck.size == 2 and screen(app).contains("11  !")
    }

    see(app, "kb3{escape}y", ["READY", "Average: 16.7 turns"])
    expect not screen(app).contains("Trap")
  })
}

test "a card can be the only way to Finish" {
  scenarios.run(main, autostart: false, () => {
    app = open_track([2])
    slides = [3, 4, 5].map(from => "{go_to(from)}s{go_to(0)}\r").join("")
    see(app, "oo{slides}ka{escape}y", ["DRAFT", "no way to get from Start to Finish"])
    see(app, "kas{go_to(9)}\r{escape}y", ["READY", "Average: 8.8 turns"])
    see(app, "l", ["(no piece can land here): 6, 7, 8"])
  })
}

test "p prints the cards, and counts their pages" {
  scenarios.run(main, autostart: false, () => {
    app = open_track([4])
    see(
      app,
      "k{"awOops\rb1".repeat(2)}aw<b>Tom & Jo</b>\rs{go_to(9)}\raw{"W".repeat(120)}\raaaaa",
      ["9 of 48"],
    )
    see(app, "{escape}p", ["print the rule card, 2 sheets and 2 pages of cards."])
    page = read_file("race/print.html") else panic("it wasn't written")
    expect page == Printout.of(saved_board()).html
    expect page.count("DRAFT · Cards") == 2 and page.contains("shuffle it back")
    faces = cut_cards(saved_board())
    expect faces.map(face => face.page) == [0, 0, 0, 0, 0, 0, 0, 0, 1]
    expect faces.map(face => "{face.effect}: {face.lines.join("")}")
      == [
        "Go back 1: Oops",
        "Go back 1: Oops",
        "Go to 9: <b>Tom & Jo</b>",
        "Stay where you are: {"W".repeat(120)}",
      ] + List<Text>.filled(5, "Stay where you are: ")

    see(app, "k{"a".repeat(40)}", ["48 of 48", "can't have more than 48 cards"])
    see(app, "p", ["2 sheets and 6 pages of cards."])
    expect read_file("race/print.html") is some(all) and all.count(`class="cards"`) == 6
  })
}

test "a board from before there were cards opens and prints as it did, and is left untouched" {
  scenarios.run(main, autostart: false, () => {
    plain = `{"event":"nothing","note":""}`
    file = `{"title":"Old","dice":"six_sided","ending":"any_roll","is_ready":true,"steps":[`
      + List.filled(12, `"right"`).join(",")
      + `],"spaces":[`
      + List.filled(13, plain).join(",")
      + "]}"
    write_file("race/board.json", file)
    app = open_editor()
    see(app, "k", ["READY", "Average: 3.9 turns", "0 of 48"])
    see(app, "{escape}p", ["print the rule card and 2 sheets."])
    page = read_file("race/print.html") else panic("it wasn't written")
    expect not page.contains(`class="cards"`)
      and not page.contains("a card")
      and not page.contains("deck")
    quit(app)
    expect read_file("race/board.json") == file
  })
}

// The cases that came with the head start. They begin with the same track.

// Presses p, and returns the page. The other tests' readers can be given the saved board in its
// place.
fn print_page(app: HostProcess) -> Text {
  see(app, "p", ["print the rule card"])
  page = read_file("race/print.html") else panic("it wasn't written")
  expect page == Printout.of(saved_board()).html
  page
}

// The number and the words of each printed space that has the head start's mark.
fn marked_on_sheets() -> List<(Int, Text)> {
  laid_out(saved_board())
    .flat_map(sheet => sheet.spaces)
    .filter(space => space.has_ring or space.words().contains("HEAD START"))
    .map(space => (space.number, space.words()))
}

test "the head start has its own average, and is printed and saved" {
  scenarios.run(main, autostart: false, () => {
    app = open_track([])
    see(app, "{go_to(4)}g", ["★4", "Average: 3.9 turns", "Head start: 2.8 turns"])
    see(app, go_to(6), ["Landed on 36.0 times"])
    see(app, go_to(0), ["The others begin here"])
    expect not screen(app).contains("Everyone")
    page = print_page(app)
    expect marked_on_sheets() == [(4, "HEAD START")] and not page.contains("Everyone")
    expect page.contains("youngest begins on space 4,")
      and page.contains("youngest needs 2.8 turns")
    quit(app)
    see(open_editor(), "", ["★4", "Head start: 2.8 turns"])
  })
}

test "g moves the head start or takes it off, but not to Start or Finish" {
  scenarios.run(main, autostart: false, () => {
    app = open_track([])
    see(app, "{go_to(4)}g{go_to(8)}g", ["★8", "Head start: 1.6 turns"])
    expect not screen(app).contains("★4") and saved_board().game.head_start == 8
    see(app, "g", ["Took the head start off space 8."])
    expect not screen(app).contains("★") and not screen(app).contains("Head start:")
    expect saved_board().game.head_start is none
    see(app, "u", ["★8", "Head start: 1.6 turns"])
    for number in [0, 12] {
      see(app, "{go_to(number)}g", [
        "Start and Finish can't have the head start",
        "Head start: 1.6",
      ])
      expect saved_board().game.head_start == 8
    }
  })
}

test "the head start's space keeps its stamp and its words" {
  scenarios.run(main, autostart: false, () => {
    app = open_track([])
    see(app, "{go_to(4)}mwMud\rg", [
      "★4",
      "› miss ›",
      "Average: 4.2 turns",
      "Head start: 2.8 turns",
    ])
    _ = print_page(app)
    expect marked_on_sheets() == [(4, "HEAD START Miss a turn Mud")]
    see(app, "c", ["★4", "Average: 3.9 turns", "Head start: 2.8 turns"])
  })
}

test "a slide to Start takes the youngest to Start" {
  scenarios.run(main, autostart: false, () => {
    app = open_track([])
    see(app, "{go_to(9)}s{go_to(0)}\r{go_to(6)}g", ["Average: 4.9 turns", "Head start: 3.0 turns"])
    see(app, "e", ["Average: 9.1 turns", "Head start: 6.8 turns"])
  })
}

test "the head start follows its space, and one undo brings both back" {
  scenarios.run(main, autostart: false, () => {
    app = open_track([])
    see(app, "{go_to(4)}g{go_to(2)}i", ["★5", "Average: 4.2 turns", "Head start: 2.8 turns"])
    before = saved_board()
    see(app, "{go_to(5)}x", ["Removed space 5. The head start went with its space."])
    expect not screen(app).contains("★") and not screen(app).contains("Head start:")
    see(app, "u", ["★5", "Head start: 2.8 turns"])
    expect saved_board() == before
  })
}

test "a board from before there were head starts has none, and is left untouched" {
  scenarios.run(main, autostart: false, () => {
    is_ready = each(false, true)
    spaces = List.filled_by(13, at => if at == 4 {
      `{"event":"take_card","note":""}`
    } else {
      `{"event":"nothing","note":""}`
    })

    file = `{"title":"Old","dice":"six_sided","ending":"any_roll","is_ready":`
      + "{is_ready}"
      + `,"steps":[`
      + List.filled(12, `"right"`).join(",")
      + `],"spaces":[`
      + spaces.join(",")
      + `],"deck":[{"event":"nothing","note":"Sing a song"}]}`
    write_file("race/board.json", file)
    app = open_editor()
    see(app, "", [
      if is_ready { "READY" } else { "DRAFT" },
      "Average: 3.9 turns",
      "Everyone begins here",
    ])
    expect not screen(app).contains("★") and not screen(app).contains("Head start")
    see(app, "....kg", ["Stay where you are Sing a song"])
    page = print_page(app)
    expect page.contains("Everyone begins on Start.") and not page.contains("youngest")
    expect cut_cards(saved_board()).map(face => face.effect) == ["Stay where you are"]
    expect marked_on_sheets().is_empty()
    quit(app)
    expect read_file("race/board.json") == file
  })
}

// The cases that came with the last look at board.json. They open the same track from a file.

fn open_saved_track() -> HostProcess {
  write_file("race/board.json", saved.encode(straight_track()))
  app = open_editor()
  press(app, "", "START")
  app
}

fn stamped_track() -> Text { saved.encode(straight_track([(1, :miss_turn)])) }

// An editor that has stamped space 1, and saved that.
fn open_and_stamp() -> HostProcess {
  app = open_saved_track()
  see(app, ".m", ["› miss ›"])
  expect read_file("race/board.json") == stamped_track()
  app
}

test "a board whose file was deleted is saved again as the editor ends" {
  scenarios.run(main, autostart: false, () => {
    app = open_and_stamp()
    remove_file("race/board.json")
    if each(true, false) {
      quit(app)
    } else {
      app.signal(:hup)
      expect app.wait_for_exit(1s) == 129
    }

    expect read_file("race/board.json") == stamped_track() and extras().is_empty()
  })
}

test "quitting doesn't write a file that was left alone" {
  scenarios.run(main, autostart: false, () => {
    app = open_and_stamp()
    quit(app)
    expect count_writes_containing("miss_turn") == 1
  })
}

test "a board whose file was replaced is saved again as the editor ends, and the other is kept" {
  scenarios.run(main, autostart: false, () => {
    app = open_and_stamp()
    write_file("race/board.json", file_named("Synced"))
    quit(app)
    expect read_file("race/board.json") == stamped_track()
      and kept_files() == [file_named("Synced")]
    expect app.stderr().contains("That copy is in kept-1.")
  })
}

test "a board whose file was replaced is printed at the end, if the disk is full" {
  scenarios.run(main, autostart: false, () => {
    app = open_and_stamp()
    write_file("race/board.json", file_named("Synced"))
    set_disk_fault(:full)
    app.type_text("q")
    expect app.wait_for_exit(1s) == 1 and app.stdout().contains(stamped_track())
    expect read_file("race/board.json") == file_named("Synced") and extras().is_empty()
  })
}

test "choosing a space, the heat map and printing aren't changes to save" {
  scenarios.run(main, autostart: false, () => {
    app = open_saved_track()
    see(app, ".hp", ["print the rule card"])
    write_file("race/board.json", file_named("Synced"))
    quit(app)
    expect read_file("race/board.json") == file_named("Synced") and extras() == ["print.html"]
  })
}

type Happening = change | undo | redo | look | pause | put_board | put_damaged | delete
type Happenings = List<Happening> where it.size <= 8
type Exit = q | ctrl_c | term | hup | no_input
type LastDisk = working | full | unreadable

fn end_by(app: HostProcess, exit: Exit) {
  match exit {
    :q => app.type_text("q")
    :ctrl_c => app.type_text("\x03")
    :term => app.signal(:term)
    :hup => app.signal(:hup)
    :no_input => app.close_input()
  }
}

test "however the editor ends, a changed board is in its folder or printed, and no other is lost" (
  happenings: Happenings,
  exit: Exit,
  last_disk: LastDisk,
) {
  scenarios.run(main, autostart: false, () => {
    app = open_old()
    var marks = 0, most_marks = 0  // Each change adds a mark to the name.
    var other: Text? = none        // what was last put in board.json, unless it was then deleted
    for index, happening in happenings {
      match happening {
        :change => {
          app.type_text("n!\r")
          (marks, most_marks) = (marks + 1, marks + 1)
        }
        :undo => {
          app.type_text("u")
          marks = max(marks - 1, 0)
        }
        :redo => {
          app.type_text("U")
          marks = min(marks + 1, most_marks)
        }
        :look => app.type_text(".hl\r")
        :pause => wait(500ms)
        :put_board => other = file_named("Synced {index}")
        :put_damaged => other = "oops {index}"
        :delete => {
          other = none
          remove_file("race/board.json")
        }
      }

      if happening is :put_board | :put_damaged and other is some(file) {
        write_file("race/board.json", file)
      }

      wait(10ms)
    }

    before = read_file("race/board.json")
    match last_disk {
      :working => {}
      :full => set_disk_fault(:full, optional: true)
      :unreadable => main_host().edit_disk((edit disk) => disk.denied = ["race/board.json"])
    }

    end_by(app, exit)
    expect app.wait_for_exit(1s) is not none
    ours = file_named("Old{"!".repeat(marks)}")
    (found, is_printed) = (read_file("race/board.json"), app.stdout().contains(ours))
    if most_marks == 0 {
      expect found == before and extras().is_empty() and not is_printed
    } else {
      expect found == ours or is_printed
      if last_disk is :working { expect not is_printed }
    }

    if other is some(file) { expect found == file or kept_files().has(file) }
    expect app.stderr().count("kept-") == kept_files().size
  })
}

test "a signal at any point after q doesn't stop the last save" {
  scenarios.run(main, autostart: false, () => {
    app = open_old()
    write_file("race/board.json", file_named("Synced"))
    (signal, code) = each((SignalKind.hup, 129), (:int, 130), (:term, 143))
    operation = each(1..=100)
    app.type_text("n!\rq")
    (_, sent) = sim.pause_at_file_operation(operation, 1s, () => wait(2s), _ => app.signal(signal))
    if sent is none { return }
    expect operation < 100 and app.wait_for_exit(1s) == code
    expect read_file("race/board.json") == file_named("Old!")
    expect kept_files() == [file_named("Synced")] and app.stderr().contains("is in kept-1.")
  })
}

// `laid_out` checks that each line is inside its space's outline.
test "a short note is whole on its sheet, and a long one on the rule card" {
  scenarios.run(main, autostart: false, () => {
    app = open_saved_track()
    (long_word, unspaced) = ("Supercalifragilisticexpialidocious", "カエルのようにジャンプしてね")
    sentence = "Hop like a frog, and then sit down. ".repeat(5)[..160]
    see(app, "{go_to(12)}wCongratulations!\r{go_to(3)}mgwCock-a-doodle-doo!\r", [])
    see(app, ".w{long_word}\r.w{unspaced}\r.w{sentence}\r", [])
    expect print_page(app).contains("<i>{sentence}</i>")
    lines = laid_out(saved_board())
      .flat_map(sheet => sheet.spaces)
      .sorted_by(space => space.number)
      .map(space => space.lines.map(line => line.text))
    expect lines[12] == ["FINISH", "Congratulations!"]
    expect lines[3] == ["HEAD START", "Miss a turn", "Cock-a-doodle-doo!"]
    expect lines[4].size > 1 and lines[4].join("") == long_word
    expect lines[5].size > 1 and lines[5].join("") == unspaced
    expect lines[6].size == 5 and lines[6][4].ends_with("…")
  })
}
