part of controls

// What's being dragged. The selected space is the end that moves.
pub type Drag =
  | finish                                     // The mouse pulls Finish along, to draw.
  | jump(from: Int, grip: Grip)                // a shortcut or a slide
  | card_space(was_selected: Int, grip: Grip)  // the space that the chosen card goes to

// The mouse has a drag while its left button is down. It takes over one that `s` began, so the
// space that it was pressed on needn't be where the drag began.
pub type Grip = keys | mouse(pressed_on: Int)

// The ways that a drag ends:
//
//                  with the keys            with the mouse
//     dropped      Enter, space bar or s    letting go on a space that's in the picture
//     canceled     Esc                      letting go anywhere else, or pressing again
//     interrupted  -                        any key, which then does its usual job
pub type DragEnd = dropped(on: Int) | canceled | interrupted

pub fn Editor.is_mouse_down(self) -> Bool {
  @mode is :dragging(:finish | :jump(_, :mouse(_)) | :card_space(_, :mouse(_)))
}

// Presses the left button on a space, which begins a drag or takes one over from the keys.
fn Editor.grab(edit self, number: Int) {
  grip = Grip.mouse(number)
  @app.select(number)
  @mode = :dragging(match @mode {
    :dragging(:jump(from, _)) => :jump(from, grip)
    :dragging(:card_space(was_selected, _)) => :card_space(was_selected, grip)
    else => if number == @app.board.game.finish() { :finish } else { :jump(number, grip) }
  })
}

// The keys steer a drag that `s` began. Most commands do nothing until it has ended.
fn Editor.press_while_dragging(edit self, key: Key, command: Command?) {
  if key is :enter | :char(' ') or command is some(:jump) {
    @end_drag(:dropped(@app.selected))
  } else if key is :escape {
    @end_drag(:canceled)
  } else if command is some(chosen) and chosen is :previous | :next | :quit {
    @run(chosen)
  } else {
    @move(key)
  }
}

// Every drag ends here. What the mouse has drawn stays, however it ends.
pub fn Editor.end_drag(edit self, end: DragEnd) {
  :dragging(drag) = @mode else return
  @mode = :selecting
  match (drag, end) {
    (:finish, :dropped(_) | :canceled) => {}
    (:finish, :interrupted) => @mode = :drawing  // The pen stays down, for the keys.
    (:jump(from, _), :dropped(to)) => {
      @app.select(from)
      if to != from { @app.stamp(from, :jump(to)) }
    }
    (:card_space(was_selected, _), :dropped(to)) => {
      @app.select(was_selected)
      @app.stamp_card(:jump(to))
    }
    (:jump(began_on, _) | :card_space(began_on, _), :canceled) => @app.select(began_on)
    (:jump(_, grip) | :card_space(_, grip), :interrupted) => if grip is :mouse(pressed_on) {
      @app.select(pressed_on)
    }
  }
}
