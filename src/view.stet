// What the screen shows, and what each key does.
import extra/term_ui as ui
import extra/tui { Key }
import ./app { App }
import ./camera { Camera }
import ./picture { Focus }
import ./track { Direction }

table arrow(direction: Direction) -> Key {
  :right => :right
  :down  => :down
  :left  => :left
  :up    => :up
}

// This runs again after every key, so the state changes only inside a handler.
pub fn show(edit app: App) {
  ui.canvas((edit frame) => {
    camera = Camera {}.following(
      app.board.track.end(),
      1,
      app.board.track.bounds(),
      (frame.columns, frame.rows),
    )
    picture.draw(edit frame, app.board.value, camera, Focus { selected: app.selected })
  })

  for direction in Direction.all {
    if ui.is_pressed(arrow(direction)) { app.draw(direction) }
  }

  if ui.is_pressed(:char('q'), help: "quit") { ui.quit() }
  ui.key_help()
}
