// A Session runs the view with no terminal.
import ./board { Board }

// Returns the text on the screen after these keys are typed.
fn screen_after(keys: Str) -> Text {
  var app = App.new(Board.new()), session = ui.Session.new((40, 10))
  session.send_keys(keys)
  frame = session.render((edit provider) => with ui.View = edit provider { show(edit app) })
  frame.text()
}

test "the arrows draw a numbered track, and going back rubs it out" {
  expect screen_after("\x1b[C\x1b[C").contains("START › 1    › 2    ›FINISH")
  expect not screen_after("\x1b[C\x1b[C\x1b[D").contains("3")
}
