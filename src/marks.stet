// The marks that the screen puts on spaces.
import extra/tui { Color }
import ./forecast { Standing }

pub const head_start_mark = "★"

// The kinds of space that are pointed out. Each has a mark, since a terminal may have no colors.
pub table Warning | standing: Standing | mark: Str | color: Color | title: Str      | meaning: Str {
  trap            | :trap              | "!"       | :red         | "Trap"          | "a piece here can never finish"
  sticky          | :sticky            | "*"       | :yellow      | "Sticky"        | "landed on twice a game or more"
  rare            | :rare              | "?"       | :cyan        | "Rare"          | "landed on less than once in 20 games"
  unreachable     | :unreachable       | "x"       | :magenta     | "Never reached" | "no piece can land here"
}

pub fn warning_for(standing: Standing) -> Warning? {
  Warning.all.first_where(warning => warning.standing == standing)
}
