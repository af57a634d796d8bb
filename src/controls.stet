// What each key does. The part named mouse has the mouse, and drag has what they both can drag.
import extra/tui { Key, MouseAction, MouseEvent }
import ./app { App, Message }
import ./board { Board, Refusal }
import ./camera { Camera }
import ./game { Event, Steps, max_cards }
import ./track { Bounds, Cell, Direction }
import ./words

part drag, mouse

pub type Mode =
  | selecting
  | drawing  // with the arrows
  | dragging(Drag)
  | choosing_forward
  | choosing_back
  | writing_note
  | naming
  | help
  | report

pub data Editor {
  app: App,
  mode: Mode = :selecting,
  camera: Camera = Camera {},
  typed: Text = "",  // the note or the name that's being written
  shows_heat: Bool = false,
  is_in_deck: Bool = false,  // whether the keys are about cards, in place of spaces
  mouse: Mouse = Mouse {},
  wants_to_print: Bool = false,
  wants_to_quit: Bool = false,
}

// An empty board opens with the pen down, since drawing is all there is to do.
pub fn Editor.new(take opened: Board) -> Editor {
  is_empty = opened.game.finish() == 1
  var editor = Editor { app: App.new(opened) }
  if is_empty { editor.run(:draw) }
  editor
}

// The board is shown again while a card's space is picked.
pub fn Editor.shows_deck(self) -> Bool { @is_in_deck and @mode is not :dragging(:card_space(_, _)) }

pub table Command | key: Char | help: Str {
  draw            | 'd'       | "Draw more track"
  insert          | 'i'       | "Insert a space"
  remove          | 'x'       | "Remove this space"
  jump            | 's'       | "Drag a shortcut or slide"
  forward         | 'f'       | "Stamp: go forward"
  back            | 'b'       | "Stamp: go back"
  miss_turn       | 'm'       | "Stamp: miss a turn"
  roll_again      | 'r'       | "Stamp: roll again"
  take_card       | 't'       | "Stamp: take a card"
  clear           | 'c'       | "Clear this space's stamp"
  note            | 'w'       | "Write on this space"
  head_start      | 'g'       | "Head start here, or not"
  deck            | 'k'       | "Show the deck of cards"
  add_card        | 'a'       | "Add a card to the deck"
  previous        | ','       | "Go to the previous space"
  next            | '.'       | "Go to the next space"
  rename          | 'n'       | "Name the board"
  dice            | 'o'       | "Other dice"
  ending          | 'e'       | "Other way to finish"
  heat            | 'h'       | "Heat map of landings"
  report          | 'l'       | "How long will it take?"
  ready           | 'y'       | "Mark the board ready"
  print           | 'p'       | "Make the page to print"
  undo            | 'u'       | "Undo (or Ctrl-Z)"
  redo            | 'U'       | "Redo"
  show_help       | '?'       | "Show these keys"
  quit            | 'q'       | "Quit"
}

table arrow(key: Key) -> Direction? {
  :right => :right
  :down  => :down
  :left  => :left
  :up    => :up
  else   => none
}

pub fn Editor.press(edit self, key: Key) {
  @app.message = Message {}
  @mouse.size_at_click = none
  command = if key is :char(char) {
    Command.all.first_where(each => each.key == char)
  } else {
    none
  }

  match @mode {
    :drawing => @press_while_drawing(key, command)
    :dragging(_) => @press_while_dragging(key, command)
    :choosing_forward | :choosing_back => @choose_steps(key)
    :selecting if @is_in_deck => @press_in_deck(key, command)
    :selecting => if command is some(chosen) { @run(chosen) } else { @move(key) }
    :writing_note | :naming | :help | :report => {}  // Their dialogs take the keys.
  }
}

fn Editor.move(edit self, key: Key) {
  if arrow(key) is some(direction) { @app.move(direction) }
  if key is :home { @app.select(0) }
  if key is :end { @app.select(@app.board.game.finish()) }
}

fn Editor.press_in_deck(edit self, key: Key, command: Command?) {
  match key {
    :up | :left => @app.step_card(-1)
    :down | :right => @app.step_card(1)
    :home => @app.step_card(-max_cards)
    :end => @app.step_card(max_cards)
    :escape => @is_in_deck = false
    else => @run_in_deck(command else return)
  }
}

fn Editor.run_in_deck(edit self, command: Command) {
  match command {
    :remove | :jump | :forward | :back | :miss_turn | :roll_again | :clear | :note
      if @app.board.game.deck.is_empty() => @app.complain(words.no_cards)
    :add_card => @app.add_card()
    :remove => @app.remove_card()
    :jump => {
      @mode = :dragging(:card_space(@app.selected, :keys))
      if @app.board.game.deck[@app.card].event is :jump(to) { @app.select(to) }
    }
    :forward => @mode = :choosing_forward
    :back => @mode = :choosing_back
    :note => (@mode, @typed) = (:writing_note, @app.board.game.deck[@app.card].note)
    :previous => @app.step_card(-1)
    :next => @app.step_card(1)
    :draw | :insert | :take_card | :head_start | :heat => {}
    :miss_turn | :roll_again | :clear | :deck | :rename | :dice | :ending | :report | :ready
      | :print | :undo | :redo | :show_help | :quit => @run(command)
  }
}

// Stamps the chosen card or space.
fn Editor.stamp(edit self, event: Event) {
  if @is_in_deck { @app.stamp_card(event) } else { @app.stamp(@app.selected, event) }
}

// Puts what was typed on the chosen card or space. If it's too long, it stays to be shortened.
pub fn Editor.write(edit self) {
  if not @is_in_deck { return @app.write_note(@typed) }
  @app.message = Message {}
  if not @app.write_card(@typed) { @mode = :writing_note }
}

fn Editor.press_while_drawing(edit self, key: Key, command: Command?) {
  if arrow(key) is some(direction) { return @app.draw(direction) }
  @mode = :selecting
  if command is some(chosen) and chosen is not :draw { @run(chosen) }

  // The pen stays down while a slip is taken back.
  if command is some(:undo | :redo) { @run(:draw) }
}

fn Editor.choose_steps(edit self, key: Key) {
  is_forward = @mode is :choosing_forward
  @mode = :selecting
  if key is :char(char) and char.to_digit(10) is some(digit) and Steps.of(digit) is some(steps) {
    @stamp(if is_forward { :forward(steps) } else { :back(steps) })
  }
}

fn Editor.run(edit self, command: Command) {
  selected = @app.selected
  match command {
    :draw => {
      @mode = :drawing
      @app.select(@app.board.game.finish())
    }
    :insert => @app.insert()
    :remove => @app.remove(selected)
    :jump => @begin_stamp(:dragging(:jump(selected, :keys)))
    :forward => @begin_stamp(:choosing_forward)
    :back => @begin_stamp(:choosing_back)
    :miss_turn => @stamp(:miss_turn)
    :roll_again => @stamp(:roll_again)
    :take_card => @stamp(:take_card)
    :clear => @stamp(:nothing)
    :note => (@mode, @typed) = (:writing_note, @app.board.game.spaces[selected].note)
    :head_start => @app.toggle_head_start()
    :deck => @is_in_deck = not @is_in_deck
    :add_card => @app.complain("Press k to see the deck, and then a to add a card.")
    :previous => @app.step(-1)
    :next => @app.step(1)
    :rename => (@mode, @typed) = (:naming, @app.board.title)
    :dice => @app.next_dice()
    :ending => @app.next_ending()
    :heat => {
      @shows_heat = not @shows_heat
      if @shows_heat {
        @app.say("Each space shows its landings in 100 games. Press h for the stamps.")
      }
    }
    :report => @mode = :report
    :ready => @app.mark_ready()
    :print => @wants_to_print = true
    :undo => @app.undo()
    :redo => @app.redo()
    :show_help => @mode = :help
    :quit => @wants_to_quit = true
  }
}

// A stamp that takes more keys is refused on Start or Finish before they're typed.
fn Editor.begin_stamp(edit self, mode: Mode) {
  if @app.board.game.is_inner(@app.selected) {
    @mode = mode
  } else {
    @app.complain(words.explain(Refusal.start_or_finish))
  }
}

// The camera for a picture of this size, which keeps `margin` cells in view around the selection.
pub fn Editor.camera_for(self, size: (Size, Size), margin: Size) -> Camera {
  // The paper mustn't slip under the mouse, even after a click. Dragging over the edge scrolls it.
  if @is_mouse_down() or @mouse.size_at_click == size { return @camera }
  var bounds = @app.board.track.bounds()
  if @mode is :drawing {
    bounds = Bounds {
      top_left: bounds.top_left.toward(:up).toward(:left),
      bottom_right: bounds.bottom_right.toward(:down).toward(:right),
    }
  }

  @camera.following(@selected_cell(), margin, bounds, size)
}

fn Editor.selected_cell(self) -> Cell { @app.board.track.cells[@app.selected] }
