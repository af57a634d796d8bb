// raceboard FOLDER
//
// A full-screen editor for a dice-race board, which is saved in FOLDER as it changes.
import cli
import io
import screen_io { ScreenIo }
import sockets
import system
import terminal
import extra/term_ui as ui
import ./app { App }
import ./board { Board }
import ./controls { Editor }
import ./printout { Printout }
import ./saved
import ./storage { Ledger, board_file }
import ./view

// Draws a dice-race board, and keeps it in FOLDER. Press ? in the editor to see its keys.
data Options { folder: cli.File }

Options is cli.Cli { folder as "FOLDER" }

// How long the program has to finish after a signal such as SIGTERM.
const time_to_stop = 5s
const save_delay = 250ms

// Nothing is written unless this editor has locked the folder, and then opened its board. There's
// only one folder, and it's held open, since its name may come to mean another.
claim before io.Folder.open_or_create(_) { io.Folder.open_or_create never called }
claim before storage.load(_) { io.Folder.lock returned _ }
claim before io.Folder.save(_, _, _, _, _) { storage.load returned _ }
claim before storage.save(_, _, _) { storage.load returned _ }

// Only storage.save replaces board.json.
claim before io.Folder.save(_, name, _, _, _) { name != board_file }

claim never uses files except [
  io.Folder.open_or_create,
  io.Folder.lock,
  io.Folder.read,
  io.Folder.save,
  storage.save,
]

type Failure { message: LogLine }

type State { editor: Editor, status: storage.Status }

fn load_board(folder: io.Folder) -> Board {
  storage.load(folder) catch e {
    message: LogLine = match e {
      io.Error(reason) => "can't read the board: {reason}"
      saved.Damaged(damage) =>
        "board.json isn't a valid board: {system.unquoted_line(damage.reason)}"
    }

    fail Failure { message }
  }
}

fn kept_notice(name: Str) -> Text {
  "board.json was changed by something else. That copy is in {name}."
}

// Editing goes on after a failure, and the save is tried again.
fn autosave(folder: io.Folder, edit state: State) {
  ours = state.editor.app.board
  state.status.watch(ours.value)
  if not state.status.needs_save(ours.value) or not ui.every("save", save_delay) { return }
  is_retry = state.status.has_failed()
  kept = storage.save(folder, ours, edit state.status) catch e {
    return state.editor.app.complain("Not saved: {e}")
  }

  var news = kept.map(name => kept_notice(name))
  if is_retry { news.insert(0, "Saved.") }
  if not news.is_empty() { state.editor.app.say(news.join(" ")) }
}

fn save_at_end(folder: io.Folder, edit state: State) {
  ours = state.editor.app.board
  if not state.status.needs_last_save(folder, ours.value) { return }
  _ = storage.save(folder, ours, edit state.status) catch e {
    Console.print(saved.encode(ours.value))
    fail Failure { message: "can't save the board, so it's printed above: {e}" }
  }
}

fn write_printout(folder: io.Folder, edit app: App) {
  printout = Printout.of(app.board.value)
  folder.save("print.html", printout.html) catch e {
    return app.complain("Can't write the page to print: {e}")
  }

  sheets = printout.sheet_count.with_noun("sheet", "sheets")
  rest = if printout.card_page_count == 0 {
    " and {sheets}"
  } else {
    ", {sheets} and {printout.card_page_count.with_noun("page", "pages")} of cards"
  }

  app.say("Open {folder.name_of("print.html")} in a browser, and print the rule card{rest}.")
}

fn edit_board(path: Path) -> ui.Ending {
  folder = io.Folder.open_or_create(path) catch e {
    fail Failure { message: "can't open the folder: {e}" }
  }

  // Two editors would save over each other's work.
  _lock = folder.lock(0s) catch e {
    if e.reason is :busy {
      fail Failure { message: "that board is open in another window" }
    }

    fail Failure { message: "can't lock the folder: {e}" }
  }

  editor = Editor.new(load_board(folder))
  var state = State { status: storage.Status.new(editor.app.board), editor }
  (ending, _) = terminal.full_screen(time_to_stop, screen => with ScreenIo = screen.io() {
    ui.run(
      edit state,
      ui.Options { uses_alt: false },
      (edit draft, edit provider) => with ui.View = edit provider {
        view.show(edit draft.editor)
        if replace(edit draft.editor.wants_to_print, false) {
          write_printout(folder, edit draft.editor.app)
        }

        autosave(folder, edit draft)
      },
    )
  }) catch e {
    // The terminal may have failed after the board was changed.
    as_cleanup(() => save_at_end(folder, edit state))
    fail Failure { message: "can't use the terminal: {e}" }
  }

  as_cleanup(() => save_at_end(folder, edit state))
  ending
}

table exit_code(ending: ui.Ending) -> u8 {
  :quit        => 0
  :interrupted => 130  // as a shell reports Ctrl-C
}

fn run(path: Path) -> u8 {
  with Ledger = storage.Entries.new() {
    code = exit_code(edit_board(path)) catch failure {
      io.report(1, "raceboard: {failure.message}")
    }

    // The next key wipes a message from the screen, so it may have been missed.
    for name in Ledger.all_kept() { io.print_error("raceboard: {kept_notice(name)}") }
    code
  }
}

fn main() -> u8 {
  options = cli.read<Options>("raceboard") catch e { return cli.report(e) }

  // Signals are caught after the screen has closed too, so that they can't stop the last save.
  (code, received) =
    sockets.until_signal([:term, :int, :hup, :quit], time_to_stop, () => run(options.folder.path()))

  // If a signal stopped the program, it exits by that signal once main has returned.
  if received is some(signal) { Signals.exit_with_signal(signal) }
  code
}
