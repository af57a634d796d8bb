part of controls

// What's remembered from one of the mouse's events to the next, besides any drag.
type Mouse {
  other_buttons: Int = 0,               // how many are down, besides the left
  size_at_click: (Size, Size)? = none,  // the picture's, while the selection is a click's
}

// A click selects. Dragging from Finish draws, and dragging from another space makes a jump.
// `size` is the picture's, and the mouse may be outside it.
pub fn Editor.use_mouse(edit self, event: MouseEvent, size: (Size, Size)) {
  if @mouse.take_other_button(event.act) or @shows_deck() { return }
  cell = @camera.cell_at(event.column, event.row)
  number = @app.board.track.cells.find(cell)
  is_inside = 0 <= event.column < size.0 and 0 <= event.row < size.1
  shown_space = if is_inside { number } else { none }
  match event.act {
    :press(:left) => {
      if @is_mouse_down() { @end_drag(:canceled) }  // The terminal didn't say where it ended.
      if shown_space is some(pressed_on) and not @shows_deck() {
        @app.message = Message {}
        @mouse.size_at_click = none
        @grab(pressed_on)
      }
    }
    :drag(:left) if @is_mouse_down() => {
      if @mode is :dragging(:finish) {
        @draw_to(cell)
      } else if number is some(to) {
        @app.select(to)
      }

      if not is_inside { @scroll_toward(cell, size) }
    }
    :release(_) if @is_mouse_down() => {
      @end_drag(if shown_space is some(to) { :dropped(to) } else { :canceled })
      if shown_space == @app.selected { @mouse.size_at_click = size }
    }
    :scroll_up | :scroll_down if is_inside and @mode is :selecting => {
      @mouse.size_at_click = none
      @app.move(if event.act is :scroll_up { :up } else { :down })
    }
    else => {}
  }
}

// Returns true if this is about any button but the left. The oldest terminals don't say which was
// let go, so it's taken for the left only if no other is down.
fn Mouse.take_other_button(edit self, act: MouseAction) -> Bool {
  match act {
    :press(:left) | :drag(:left) | :release(some(:left)) => return false
    :release(none) if @other_buttons == 0 => return false
    :press(_) => @other_buttons += 1
    :drag(_) => @other_buttons = max(@other_buttons, 1)  // It may be the left that was let go.
    :release(_) => @other_buttons = max(@other_buttons - 1, 0)  // A dialog may have had the press.
    else => return false
  }

  true
}

// The paper follows the pen, or else the mouse, as far as the track goes.
fn Editor.scroll_toward(edit self, cell: Cell, size: (Size, Size)) {
  goal = if @mode is :dragging(:finish) {
    @selected_cell()
  } else {
    @app.board.track.bounds().nearest(cell)
  }

  @camera = @camera.following(goal, 0, none, size)
}

// A fast mouse skips cells, so this draws the ones in between, until the track is in the way.
fn Editor.draw_to(edit self, goal: Cell) {
  while @app.board.track.end() != goal {
    end = @app.board.track.end()
    (columns, rows) = (goal.column - end.column, goal.row - end.row)
    across: Direction = if columns > 0 { :right } else { :left }
    upright: Direction = if rows > 0 { :down } else { :up }
    (longer, shorter) = if columns.abs() >= rows.abs() {
      (across, upright)
    } else {
      (upright, across)
    }

    // Only a mouse that's straight behind Finish rubs anything out.
    is_straight = columns == 0 or rows == 0
    @app.draw(if is_straight or not @app.would_rub_out(longer) { longer } else { shorter })
    if @app.board.track.end() == end { return }
  }
}
