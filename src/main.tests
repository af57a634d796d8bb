// Starting the editor, and opening its folder.
import file_details
import server/scenarios { main_host, read_file, run_command, wait, write_file }
import ./keys { down, home, left, right }
import ./machine {
  file_named, named, open_board, press, print_page, quit, saved_board, screen, start_editor,
}
import ./samples { board_with }

with scenarios

// Runs a test on a new simulated machine, where machine.tests can start the program.
pub fn on_a_machine(scene: fn()) { scenarios.run(main, autostart: false, scene) }

test "the example in README.md runs as shown" {
  on_a_machine(() => {
    program = start_editor()
    press(program, "{right.repeat(5)}{down}{left.repeat(5)}\r", ["FINISH‹ 11"])
    press(program, "{home}....s{down}\r", ["Shortcut to 9"])
    press(program, ".m", ["› ▲9   › miss ›", "Average: 3.8 turns", "Landed on 26.5 times", "DRAFT"])
    press(program, "y", ["Ready! Every piece can finish.", "READY"])
    expect not print_page(program).contains("DRAFT")
    expect screen(program).contains("print the rule card and 1 sheet.")
    quit(program)
    press(start_editor(), "", ["READY", "Average: 3.8 turns"])
  })
}

test "it says so if there's no terminal" {
  on_a_machine(() => {
    result = run_command("race")
    expect result.exit_code == 1 and result.stderr.contains("can't use the terminal")
  })
}

test "a file that isn't a board is left alone" {
  on_a_machine(() => {
    write_file("race/board.json", "shopping list")
    program = start_editor()
    expect program.wait_for_exit(1s) == 1 and screen(program).contains("isn't a valid board")
    expect read_file("race/board.json") == "shopping list"
  })
}

test "a board that can't be read isn't taken for a new one" {
  on_a_machine(() => {
    write_file("race/board.json", file_named("Old"))
    main_host().edit_disk((edit disk) => disk.denied = ["race/board.json"])
    program = start_editor()
    expect program.wait_for_exit(1s) == 1 and screen(program).contains("can't read the board")
    expect read_file("race/board.json") == file_named("Old")
  })
}

test "a second editor is kept out until the first has gone" {
  on_a_machine(() => {
    first = start_editor()
    press(first, right, ["› 1    ›"])
    second = start_editor()
    expect second.wait_for_exit(1s) == 1 and screen(second).contains("open in another window")
    quit(first)
    press(start_editor(), "", ["› 1    ›"])
  })
}

test "of several editors that start at once, just one gets the board" {
  on_a_machine(() => {
    write_file("race/board.json", saved.encode(board_with(3, [])))
    programs = simulate(only: [], () => {
      started = [start_editor(), start_editor(), start_editor()]
      for program in started { program.type_text("d{right}") }
      wait(1m)  // The simulation may pause a copy before any file operation.
      started
    })

    expect programs.count(program => program.exit_code() is none) == 1
    expect programs.count(program => screen(program).contains("open in another window")) == 2
    expect saved_board().game.finish() == 4
  })
}

fn rename_folder(from: Path, to: Path) {
  expect main_host()
      .edit_disk((edit disk) => with Fs = edit disk { Fs.rename(:path(from), :path(to)) })
    is :done
}

test "an editor whose folder is renamed doesn't save over a new board of the old name" {
  on_a_machine(() => {
    first = open_board(board_with(9, []))
    rename_folder("race", "old")
    second = start_editor()
    press(second, "{right}{right}", ["› 2    ›"])
    press(first, "i", ["Inserted"])
    for program in [first, second] { quit(program) }

    expect saved_board().game.finish() == 3 and saved_board("old").game.finish() == 10
  })
}

fn make_link(target: Path, at: Path) {
  main_host().run_function(() => file_details.make_symlink(target, at) catch e { panic("{e}") })
}

test "the folder may be reached through a link" {
  on_a_machine(() => {
    write_file("race/board.json", file_named("Old"))
    make_link("race", "link")
    press(start_editor("link"), ".m", ["Old", "› miss ›"])
    expect saved_board("race") == named("Old", [(1, :miss_turn)])
  })
}

test "print.html can't be a link" {
  on_a_machine(() => {
    write_file("race/other.txt", "shopping list")
    make_link("other.txt", "race/print.html")
    press(open_board(named("Old")), "p", ["Can't write the page to print"])
    expect read_file("race/other.txt") == "shopping list"
  })
}

test "board.json can't be a link" {
  on_a_machine(() => {
    write_file("race/other.json", file_named("Old"))
    make_link("other.json", "race/board.json")
    program = start_editor()
    expect program.wait_for_exit(1s) == 1 and screen(program).contains("can't read the board")
  })
}
