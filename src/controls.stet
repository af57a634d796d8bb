// What each key does, and the mouse.
import extra/tui { Key, MouseAction, MouseEvent }
import ./app { App, Message }
import ./board { Board, Refusal }
import ./camera { Camera }
import ./game { Event, Steps, max_cards }
import ./track { Bounds, Cell, Direction }
import ./words

pub type Mode =
  | selecting
  | drawing
  // In the deck it's a card's jump, and `from` is only where the selection was.
  | dragging(from: Int)
  | choosing_forward
  | choosing_back
  | writing_note
  | naming
  | help
  | report

pub data Editor {
  app: App,
  mode: Mode = :selecting,
  camera: Camera = Camera {},
  typed: Text = "",  // the note or the name that's being written
  shows_heat: Bool = false,
  is_in_deck: Bool = false,  // whether the keys are about cards, in place of spaces
  grabbed: Int? = none,  // the space that the left button went down on, until the drag ends
  other_buttons: Int = 0,  // how many are down, besides the left
  size_at_click: (Size, Size)? = none,  // the picture's, if a click made the selection
  wants_to_print: Bool = false,
  wants_to_quit: Bool = false,
}

// An empty board opens with the pen down, since drawing is all there is to do.
pub fn Editor.new(take opened: Board) -> Editor {
  is_empty = opened.game.finish() == 1
  var editor = Editor { app: App.new(opened) }
  if is_empty { editor.run(:draw) }
  editor
}

// The board is shown again while a card's space is picked.
pub fn Editor.shows_deck(self) -> Bool { @is_in_deck and @mode is not :dragging(_) }

pub fn Editor.is_mouse_down(self) -> Bool { @grabbed is not none }

pub table Command | key: Char | help: Str {
  draw            | 'd'       | "Draw more track"
  insert          | 'i'       | "Insert a space"
  remove          | 'x'       | "Remove this space"
  jump            | 's'       | "Drag a shortcut or slide"
  forward         | 'f'       | "Stamp: go forward"
  back            | 'b'       | "Stamp: go back"
  miss_turn       | 'm'       | "Stamp: miss a turn"
  roll_again      | 'r'       | "Stamp: roll again"
  take_card       | 't'       | "Stamp: take a card"
  clear           | 'c'       | "Clear this space's stamp"
  note            | 'w'       | "Write on this space"
  head_start      | 'g'       | "Head start here, or not"
  deck            | 'k'       | "Show the deck of cards"
  add_card        | 'a'       | "Add a card to the deck"
  previous        | ','       | "Go to the previous space"
  next            | '.'       | "Go to the next space"
  rename          | 'n'       | "Name the board"
  dice            | 'o'       | "Other dice"
  ending          | 'e'       | "Other way to finish"
  heat            | 'h'       | "Heat map of landings"
  report          | 'l'       | "How long will it take?"
  ready           | 'y'       | "Mark the board ready"
  print           | 'p'       | "Make the page to print"
  undo            | 'u'       | "Undo (or Ctrl-Z)"
  redo            | 'U'       | "Redo"
  show_help       | '?'       | "Show these keys"
  quit            | 'q'       | "Quit"
}

table arrow(key: Key) -> Direction? {
  :right => :right
  :down  => :down
  :left  => :left
  :up    => :up
  else   => none
}

pub fn Editor.press(edit self, key: Key) {
  @app.message = Message {}
  @size_at_click = none
  command = if key is :char(char) {
    Command.all.first_where(each => each.key == char)
  } else {
    none
  }

  match @mode {
    :drawing => @press_while_drawing(key, command)
    :dragging(from) => @press_while_dragging(from, key, command)
    :choosing_forward | :choosing_back => @choose_steps(key)
    :selecting if @is_in_deck => @press_in_deck(key, command)
    :selecting => if command is some(chosen) { @run(chosen) } else { @move(key) }
    :writing_note | :naming | :help | :report => {}  // Their dialogs take the keys.
  }
}

fn Editor.move(edit self, key: Key) {
  if arrow(key) is some(direction) { @app.move(direction) }
  if key is :home { @app.select(0) }
  if key is :end { @app.select(@app.board.game.finish()) }
}

fn Editor.press_in_deck(edit self, key: Key, command: Command?) {
  match key {
    :up | :left => @app.step_card(-1)
    :down | :right => @app.step_card(1)
    :home => @app.step_card(-max_cards)
    :end => @app.step_card(max_cards)
    :escape => @is_in_deck = false
    else => @run_in_deck(command else return)
  }
}

fn Editor.run_in_deck(edit self, command: Command) {
  match command {
    :remove | :jump | :forward | :back | :miss_turn | :roll_again | :clear | :note
      if @app.board.game.deck.is_empty() => @app.complain(words.no_cards)
    :add_card => @app.add_card()
    :remove => @app.remove_card()
    :jump => {
      @mode = :dragging(@app.selected)
      if @app.board.game.deck[@app.card].event is :jump(to) { @app.select(to) }
    }
    :forward => @mode = :choosing_forward
    :back => @mode = :choosing_back
    :note => (@mode, @typed) = (:writing_note, @app.board.game.deck[@app.card].note)
    :previous => @app.step_card(-1)
    :next => @app.step_card(1)
    :draw | :insert | :take_card | :head_start | :heat => {}
    :miss_turn | :roll_again | :clear | :deck | :rename | :dice | :ending | :report | :ready
      | :print | :undo | :redo | :show_help | :quit => @run(command)
  }
}

// Stamps the chosen card or space.
fn Editor.stamp(edit self, event: Event) {
  if @is_in_deck { @app.stamp_card(event) } else { @app.stamp(@app.selected, event) }
}

// Puts what was typed on the chosen card or space. If it's too long, it stays to be shortened.
pub fn Editor.write(edit self) {
  if not @is_in_deck { return @app.write_note(@typed) }
  @app.message = Message {}
  if not @app.write_card(@typed) { @mode = :writing_note }
}

fn Editor.press_while_drawing(edit self, key: Key, command: Command?) {
  if arrow(key) is some(direction) { return @app.draw(direction) }
  @mode = :selecting
  if command is some(chosen) and chosen is not :draw { @run(chosen) }

  // The pen stays down while a slip is taken back.
  if command is some(:undo | :redo) { @run(:draw) }
}

fn Editor.press_while_dragging(edit self, from: Int, key: Key, command: Command?) {
  if key is :enter | :char(' ') or command is some(:jump) {
    @drop(from)
  } else if key is :escape {
    @app.select(from)
    @mode = :selecting
  } else if command is some(chosen) and chosen is :previous | :next | :quit {
    @run(chosen)
  } else {
    @move(key)
  }
}

// Ends a drag on the selected space. Dropping a space's jump where it began changes nothing.
fn Editor.drop(edit self, from: Int) {
  to = @app.selected
  @mode = :selecting
  @app.select(from)
  if @is_in_deck or to != from { @stamp(:jump(to)) }
}

fn Editor.choose_steps(edit self, key: Key) {
  is_forward = @mode is :choosing_forward
  @mode = :selecting
  if key is :char(char) and char.to_digit(10) is some(digit) and Steps.of(digit) is some(steps) {
    @stamp(if is_forward { :forward(steps) } else { :back(steps) })
  }
}

fn Editor.run(edit self, command: Command) {
  selected = @app.selected
  match command {
    :draw => {
      @mode = :drawing
      @app.select(@app.board.game.finish())
    }
    :insert => @app.insert()
    :remove => @app.remove(selected)
    :jump => @begin_stamp(:dragging(selected))
    :forward => @begin_stamp(:choosing_forward)
    :back => @begin_stamp(:choosing_back)
    :miss_turn => @stamp(:miss_turn)
    :roll_again => @stamp(:roll_again)
    :take_card => @stamp(:take_card)
    :clear => @stamp(:nothing)
    :note => (@mode, @typed) = (:writing_note, @app.board.game.spaces[selected].note)
    :head_start => @app.toggle_head_start()
    :deck => @is_in_deck = not @is_in_deck
    :add_card => @app.complain("Press k to see the deck, and then a to add a card.")
    :previous => @app.step(-1)
    :next => @app.step(1)
    :rename => (@mode, @typed) = (:naming, @app.board.title)
    :dice => @app.next_dice()
    :ending => @app.next_ending()
    :heat => {
      @shows_heat = not @shows_heat
      if @shows_heat {
        @app.say("Each space shows its landings in 100 games. Press h for the stamps.")
      }
    }
    :report => @mode = :report
    :ready => @app.mark_ready()
    :print => @wants_to_print = true
    :undo => @app.undo()
    :redo => @app.redo()
    :show_help => @mode = :help
    :quit => @wants_to_quit = true
  }
}

// A stamp that takes more keys is refused on Start or Finish before they're typed.
fn Editor.begin_stamp(edit self, mode: Mode) {
  if @app.board.game.is_inner(@app.selected) {
    @mode = mode
  } else {
    @app.complain(words.explain(Refusal.start_or_finish))
  }
}

// A click selects. Dragging from Finish draws, and dragging from another space makes a jump.
// `size` is the picture's, and the mouse may be outside it.
pub fn Editor.use_mouse(edit self, mouse: MouseEvent, size: (Size, Size)) {
  if @take_other_button(mouse.act) or @shows_deck() { return }
  cell = @camera.cell_at(mouse.column, mouse.row)
  number = @app.board.track.cells.find(cell)
  is_inside = 0 <= mouse.column < size.0 and 0 <= mouse.row < size.1
  match mouse.act {
    :press(:left) => {
      if @is_mouse_down() { @let_go(none) }  // The terminal didn't say where the last drag ended.
      if is_inside and not @shows_deck() { @grab(number else return) }
    }
    :drag(:left) if @is_mouse_down() => {
      if @mode is :drawing { @draw_to(cell) } else if number is some(to) { @app.select(to) }
      if not is_inside { @scroll_toward(cell, size) }
    }
    :release(_) if @is_mouse_down() => {
      @let_go(if is_inside { number } else { none })
      if is_inside and number == @app.selected { @size_at_click = size }
    }
    :scroll_up | :scroll_down if is_inside and not @is_mouse_down() and @mode is :selecting => {
      @size_at_click = none
      @app.move(if mouse.act is :scroll_up { :up } else { :down })
    }
    else => {}
  }
}

// Returns true if this is about any button but the left. The oldest terminals don't say which was
// let go, so it's taken for the left only if no other is down.
fn Editor.take_other_button(edit self, act: MouseAction) -> Bool {
  match act {
    :press(:left) | :drag(:left) | :release(some(:left)) => return false
    :release(none) if @other_buttons == 0 => return false
    :press(_) => @other_buttons += 1
    :drag(_) => @other_buttons = max(@other_buttons, 1)  // It may be the left that was let go.
    :release(_) => @other_buttons = max(@other_buttons - 1, 0)  // A dialog may have had the press.
    else => return false
  }

  true
}

// The paper follows the pen, or else the mouse, as far as the track goes.
fn Editor.scroll_toward(edit self, cell: Cell, size: (Size, Size)) {
  goal = if @mode is :drawing { @selected_cell() } else { @app.board.track.bounds().nearest(cell) }
  @camera = @camera.following(goal, 0, none, size)
}

fn Editor.grab(edit self, number: Int) {
  @app.message = Message {}
  @app.select(number)
  @grabbed = number
  @size_at_click = none
  if @mode is :dragging(_) { return }  // The click ends a drag that a key began.
  @mode = if number == @app.board.game.finish() { :drawing } else { :dragging(number) }
}

// Ends any drag of the mouse, as every key does. What it has drawn stays, but it makes no jump.
pub fn Editor.interrupt_drag(edit self) {
  number = @grabbed.take() else return
  if @mode is :dragging(_) {
    @mode = :selecting
    @app.select(number)
  }
}

fn Editor.let_go(edit self, number: Int?) {
  @grabbed = none
  if @mode is :dragging(from) {
    @app.select(number else from)
    if number is not none { @drop(from) }
  }

  @mode = :selecting
}

// A fast mouse skips cells, so this draws the ones in between, until the track is in the way.
fn Editor.draw_to(edit self, goal: Cell) {
  while @app.board.track.end() != goal {
    end = @app.board.track.end()
    (columns, rows) = (goal.column - end.column, goal.row - end.row)
    across: Direction = if columns > 0 { :right } else { :left }
    upright: Direction = if rows > 0 { :down } else { :up }
    (longer, shorter) = if columns.abs() >= rows.abs() {
      (across, upright)
    } else {
      (upright, across)
    }

    // Only a mouse that's straight behind Finish rubs anything out.
    is_straight = columns == 0 or rows == 0
    @app.draw(if is_straight or not @app.would_rub_out(longer) { longer } else { shorter })
    if @app.board.track.end() == end { return }
  }
}

// The camera for a picture of this size, which keeps `margin` cells in view around the selection.
pub fn Editor.camera_for(self, size: (Size, Size), margin: Size) -> Camera {
  // The paper mustn't slip under the mouse, even after a click. Dragging over the edge scrolls it.
  if @is_mouse_down() or @size_at_click == size { return @camera }
  var bounds = @app.board.track.bounds()
  if @mode is :drawing {
    bounds = Bounds {
      top_left: bounds.top_left.toward(:up).toward(:left),
      bottom_right: bounds.bottom_right.toward(:down).toward(:right),
    }
  }

  @camera.following(@selected_cell(), margin, bounds, size)
}

fn Editor.selected_cell(self) -> Cell { @app.board.track.cells[@app.selected] }
