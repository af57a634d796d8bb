// Passes the terminal's events to the editor. A dialog takes its own keys.
import extra/term_ui as ui
import extra/tui { Event, MouseEvent }
import ./controls { Command, Editor }

// `corner` and `size` are the picture's, on the screen.
pub fn listen(edit editor: Editor, corner: (Int, Int), size: (Size, Size)) {
  // This sees every key first, even one that a dialog or term_ui would take.
  ui.intercept_keys(event => {
    if event is :key(_, _) and editor.is_mouse_down() { editor.end_drag(:interrupted) }
    if event is not :key(:char('z'), :ctrl) { return false }

    // Ctrl-Z is taken even where it does nothing, or it would suspend the editor.
    if editor.mode is :selecting | :drawing {
      _ = handle(edit editor, :key(:char(Command.undo.key), :plain), corner, size)
    }

    true
  })

  // This listens to the whole screen. A handler on the picture would follow a drag beyond its edge
  // only until any button was let go.
  ui.on_event(event => handle(edit editor, event, corner, size))
}

// Returns false if the event isn't for the editor.
fn handle(edit editor: Editor, event: Event, corner: (Int, Int), size: (Size, Size)) -> Bool {
  editor.camera = editor.camera_for(size, 0)  // This is the one that the user is looking through.
  match event {
    :key(key, :plain) => {
      editor.press(key)
      editor.camera = editor.camera_for(size, 1)
    }
    :mouse(mouse) => editor.use_mouse(
      MouseEvent { ..mouse, column: mouse.column - corner.0, row: mouse.row - corner.1 },
      size,
    )
    else => return false
  }

  if editor.wants_to_quit { ui.quit() }
  true
}
