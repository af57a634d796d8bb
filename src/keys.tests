// What a terminal sends for the keys that aren't letters.

pub const up = "\x1b[A"
pub const down = "\x1b[B"
pub const right = "\x1b[C"
pub const left = "\x1b[D"
pub const home = "\x1b[H"
pub const end_key = "\x1b[F"
pub const escape = "\x1b"
pub const backspace = "\x7f"
pub const ctrl_c = "\x03"
pub const ctrl_u = "\x15"  // In a dialog, it deletes what's been typed.
pub const ctrl_z = "\x1a"

// The keys that choose this space.
pub fn go_to(number: Int) -> Text { home + ".".repeat(number) }
