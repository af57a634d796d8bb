// Works the editor with no terminal and no disk, which is much faster than machine.tests.
import extra/term_ui as ui
import extra/tui { MouseAction, MouseEvent }
import ./board { Board }
import ./camera { Camera }
import ./controls { Command, Editor }
import ./keys { Place, down, end_key, escape, left, mouse_code, right, up }
import ./samples { straight_track }
import ./track { Cell }
import ./view

pub type Sitting { pub editor: Editor, session: ui.Session, size: (Int, Int) }

pub fn Sitting.new(take opened: Board, size: (Int, Int) = (80, 24)) -> Sitting {
  Sitting { editor: Editor.new(opened), session: ui.Session.new(size), size }
}

pub fn Sitting.resize(edit self, size: (Int, Int)) {
  @size = size
  @session.resize(size)
}

pub fn Sitting.board(self) -> Board { @editor.app.board.value }

pub fn Sitting.has_quit(self) -> Bool { @session.has_quit() }

// Types the keys, and returns the text on the screen.
pub fn Sitting.press(edit self, pressed: Str) -> Text {
  @session.send_keys(pressed, uses_alt: false)
  @session
    .render((edit provider) => with ui.View = edit provider { view.show(edit @editor) })
    .text()
}

pub fn screen_after(take opened: Board, pressed: Str) -> Text {
  var sitting = Sitting(opened)
  sitting.press(pressed)
}

// The screen that has a picture of this size, with the margin, the sidebar, the title and the
// hints.
pub fn screen_around(columns: Int, rows: Int) -> (Int, Int) { (columns + 24, rows + 3) }

pub fn Sitting.camera(self) -> Camera { @editor.camera_for((@size.0 - 24, @size.1 - 3), 0) }

// Where this cell's tile begins. In the first row of a sample, the column is the space's number.
pub fn Sitting.over(self, column: Int, row: Int = 0) -> Place {
  (across, below) = @camera().position(Cell { column, row })
  (across + 1, below + 1)
}

pub fn Sitting.cell_at(self, place: Place) -> Cell { @camera().cell_at(place.0 - 1, place.1 - 1) }

// Where the picture shows this text.
pub fn Sitting.find(edit self, text: Str) -> Place? {
  lines = @press("").lines().map(line => "{line} ")  // A line's last spaces are left out.
  sidebar = lines[1].cut_text("How long?").0.char_count()
  for row, line in lines[..lines.size - 2] {
    (before, after) = line.cut_text(text)
    if row > 0 and after is not none and before.char_count() < sidebar {
      return (before.char_count(), row)
    }
  }

  none
}

pub fn Sitting.mouse(edit self, act: MouseAction, place: Place) {
  _ = @press(mouse_code(act, place))
}

// Presses the left button on the first place, and moves over the others.
pub fn Sitting.hold(edit self, places: [Place]) {
  @mouse(:press(:left), places[0])
  for place in places[1..] { @mouse(:drag(:left), place) }
}

// Also lets go on the last, so with one place it's a click. Returns the text on the screen.
pub fn Sitting.drag(edit self, places: [Place]) -> Text {
  @hold(places)
  @mouse(:release(:left), places[places.size - 1])
  @press("")
}

// Keys that aren't commands.
pub const loose_keys = [up, down, left, right, "\r", escape, "1", "3", end_key]

// Anything that might happen, for the tests that generate it.
pub type Action = command(Command) | key(u8) | mouse(MouseAction, i8, i8) | resize(u8, u8)

pub fn Sitting.act(edit self, action: Action) {
  match action {
    :command(command) => @session.send_keys("{command.key}")
    :key(choice) => @session.send_keys(loose_keys[choice % loose_keys.size])
    // There's no code for a place that's off the screen.
    :mouse(act, column, row) =>
      @session.send_event(:mouse(MouseEvent { act, column, row, mods: :plain }))
    :resize(columns, rows) => @resize((columns, rows / 4))
  }

  _ = @press("")
}

// A screen that shows the whole of a straight track.
pub const wide = (130, 24)

test "on the wide screen, a space is shown where the tests point at it" {
  var sitting = Sitting(straight_track(), wide)
  expect sitting.find("START") == sitting.over(0) and sitting.find("FINISH") == sitting.over(12)
  expect sitting.over(16).0 >= wide.0 - 22  // That's in the sidebar.
}
