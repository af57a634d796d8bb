// What a terminal sends for the keys that aren't letters, and for the mouse.
import extra/tui { Button, MouseAction }
import ./track { Direction }

pub const up = "\x1b[A"
pub const down = "\x1b[B"
pub const right = "\x1b[C"
pub const left = "\x1b[D"
pub const home = "\x1b[H"
pub const end_key = "\x1b[F"
pub const escape = "\x1b"
pub const backspace = "\x7f"
pub const ctrl_c = "\x03"
pub const ctrl_u = "\x15"  // In a dialog, it deletes what's been typed.
pub const ctrl_z = "\x1a"

// The keys that choose this space.
pub fn go_to(number: Int) -> Text { home + ".".repeat(number) }

pub table arrow_key(direction: Direction) -> Str {
  :right => right
  :down  => down
  :left  => left
  :up    => up
}

// A column and a row of the screen, counted from 0.
pub type Place = (Int, Int)

pub fn mouse_code(act: MouseAction, place: Place) -> Text {
  (number, last) = match act {
    :press(button) => (button_number(button), "M")
    :drag(button) => (32 + button_number(button), "M")
    :release(button) => (button_number(button), "m")
    :scroll_up => (64, "M")
    :scroll_down => (65, "M")
    else => panic("no test needs {act}")
  }

  "\x1b[<{number};{place.0 + 1};{place.1 + 1}{last}"
}

table button_number(button: Button?) -> Int {
  some(:left)   => 0
  some(:middle) => 1
  some(:right)  => 2
  else          => 3  // The terminal doesn't say which.
}
