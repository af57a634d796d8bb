// Works the real program on a simulated machine, which has its own terminal, disk and clock. The
// board's folder is named race.
import io
import extra/tui
import server/scenarios { HostProcess, main_host, read_file, start_command, wait, write_file }
import ./board { Board }
import ./game { Event }
import ./keys { ctrl_c }
import ./printout { Printout }
import ./samples { straight_track }
import ./saved

pub fn start_editor(folder: Str = "race") -> HostProcess {
  start_command(folder, has_terminal: true)
}

// Puts this board in the folder, and waits for an editor to show it.
pub fn open_board(opened: Board) -> HostProcess {
  write_file("race/board.json", saved.encode(opened))
  program = start_editor()
  press(program, "", [opened.title])
  program
}

// A straight track that can be told from others by its name.
pub fn named(title: Str, events: [(Int, Event)] = []) -> Board {
  var made = straight_track(events)
  made.title = title
  made
}

pub fn file_named(title: Str, events: [(Int, Event)] = []) -> Text {
  saved.encode(named(title, events))
}

pub fn screen(program: HostProcess) -> Text {
  var pane = tui.Pane.new(80, 24, 0)
  _ = pane.push(program.terminal_output().bytes)
  pane.frame(0).text()
}

// Types the keys, waits long enough for a save, and expects each of the texts on the screen.
pub fn press(program: HostProcess, keys: Str, expected: [Str] = []) {
  program.type_text(keys)
  wait(500ms)
  shown = screen(program)
  for text in expected { expect shown.contains(text) }
}

// The ways to end the editor, and its code if the board is safe in the folder.
pub table Exit | code: Int {
  q            | 0
  interrupt    | 130
  terminate    | 143
  hang_up      | 129
  no_input     | 130
}

// Returns the exit code.
pub fn end_by(program: HostProcess, exit: Exit) -> Int {
  match exit {
    :q => program.type_text("q")
    :interrupt => program.type_text(ctrl_c)
    :terminate => program.signal(:term)
    :hang_up => program.signal(:hup)
    :no_input => program.close_input()
  }

  program.wait_for_exit(1s) else panic("it didn't end")
}

pub fn quit(program: HostProcess) { expect end_by(program, :q) == 0 }

pub fn saved_board(folder: Str = "race") -> Board {
  saved.decode((read_file("{folder}/board.json") else panic("it isn't saved")).bytes)
}

// All that's in the folder besides board.json.
pub fn extras() -> List<Text> {
  names = main_host().run_function(() => io.list_names("race") catch e { panic("{e}") })
  names.filter(name => name != "board.json")
}

// What the kept folders hold, in order.
pub fn kept_files() -> List<Text> {
  List.filled_by(extras().count(name => name.starts_with("kept-")), at => {
    read_file("race/kept-{at + 1}/board.json") else panic("kept-{at + 1} has no board")
  })
}

// Presses p, and returns the page. It's that of the saved board, so the readers in paper.tests can
// be given that board in its place.
pub fn print_page(program: HostProcess) -> Text {
  press(program, "p", ["Open race/print.html in a browser, and print the rule card"])
  page = read_file("race/print.html") else panic("it wasn't written")
  expect page == Printout.of(saved_board()).html
  page
}
