// The editor's state, and what the user can do to it. It knows nothing about keys or the screen.
import ./board { Board, Refusal }
import ./forecast { Forecast }
import ./game { Card, Dice, Ending, Event }
import ./track { Direction }
import ./words

// `lost_cards` counts the cards whose spaces have gone. It and `lost_head_start` outlast the text,
// since one drag of the mouse can rub out many spaces, and each replaces that.
pub data Message {
  text: Text = "",
  is_problem: Bool = false,
  lost_cards: Int = 0,
  lost_head_start: Bool = false,
}

pub fn Message.in_full(self) -> Text {
  text: Text = if @lost_head_start { "{@text} The head start went with its space." } else { @text }
  match @lost_cards {
    0 => text
    1 => "{text} A card lost its space, and now does nothing."
    else => "{text} {@lost_cards} cards lost their spaces, and now do nothing."
  }
}

// The state is copied for each key, so the boards in it are shared.
type Version { board: Frozen<Board>, selected: Int, card: Int }
  claim 0 <= @selected < @board.game.spaces.size
  claim 0 <= @card <= last_card(@board.value)

fn last_card(shown: Board) -> Int { max(shown.game.deck.size - 1, 0) }

pub type App {
  pub readonly board: Frozen<Board>,
  pub readonly forecast: Frozen<Forecast>,
  pub readonly selected: Int = 0,
  pub readonly card: Int = 0,  // the one that's chosen, unless the deck is empty
  pub message: Message = Message {},
  past: List<Version> = [],
  future: List<Version> = [],
}
  // The forecast on the screen is never out of date.
  claim identical(@forecast.value, Forecast.of(@board.game))
  claim 0 <= @selected < @board.game.spaces.size
  claim 0 <= @card <= last_card(@board.value)

pub fn App.new(take opened: Board) -> App {
  App { forecast: Frozen.of(Forecast.of(opened.game)), board: Frozen.of(opened) }
}

pub fn App.say(edit self, text: Str) { @message = Message { ..@message, text, is_problem: false } }

pub fn App.complain(edit self, text: Str) {
  @message = Message { ..@message, text, is_problem: true }
}

pub fn App.select(edit self, number: Int) {
  require @board.game.has(number)

  @selected = number
}

// Selects the space this far along the track, if there is one.
pub fn App.step(edit self, distance: Int) {
  if @board.game.has(@selected + distance) { @selected += distance }
}

// Selects the nearest space that lies in this direction, favoring those that are straight ahead.
pub fn App.move(edit self, direction: Direction) {
  here = @board.track.cells[@selected]
  var best = Int.max_value()
  for number, cell in @board.track.cells {
    (columns, rows) = (cell.column - here.column, cell.row - here.row)
    ahead = columns * direction.columns + rows * direction.rows
    aside = (columns * direction.rows + rows * direction.columns).abs()
    if ahead > 0 and ahead + 3 * aside < best { (best, @selected) = (ahead + 3 * aside, number) }
  }
}

// Makes a change that can be undone. If the board refuses it, this says why and returns false.
fn App.change(edit self, apply: fn(edit Board) fails Refusal) -> Bool {
  claim if not result { @board == old @board }
  claim if @board == old @board {
    @past == old @past and @future == old @future
  } else {
    @past == old @past + [(old self).version()] and @future.is_empty()
  }

  var changed = @board.value
  apply(edit changed) catch refusal {
    @complain(words.explain(refusal))
    return false
  }

  if changed != @board.value {
    @past.push(@version())
    @future.clear()
    @restore(Version {
      selected: min(@selected, changed.game.finish()),
      card: min(@card, last_card(changed)),
      board: Frozen.of(changed),
    })
  }

  true
}

fn App.version(self) -> Version {
  claim result.board == @board and result.selected == @selected and result.card == @card

  Version { board: @board, selected: @selected, card: @card }
}

fn App.restore(edit self, version: Version) {
  @board = version.board
  @forecast = Frozen.of(Forecast.of(@board.game))
  @selected = version.selected
  @card = version.card
}

pub fn App.undo(edit self) {
  claim if (old @past).last() is some(before) {
    @version() == before
      and @past + [before] == old @past
      and @future == old @future + [(old self).version()]
  } else {
    @version() == (old self).version() and @past == old @past and @future == old @future
  }

  version = @past.pop() else return @complain("There's nothing to undo.")
  @future.push(@version())
  @restore(version)
}

pub fn App.redo(edit self) {
  claim if (old @future).last() is some(after) {
    @version() == after
      and @future + [after] == old @future
      and @past == old @past + [(old self).version()]
  } else {
    @version() == (old self).version() and @past == old @past and @future == old @future
  }

  version = @future.pop() else return @complain("There's nothing to redo.")
  @past.push(@version())
  @restore(version)
}

// Whether this direction leads from Finish back along the track.
pub fn App.would_rub_out(self, direction: Direction) -> Bool {
  @board.track.end().toward(direction) == @board.track.cells[@board.game.finish() - 1]
}

// Moves Finish by one cell. Going back along the track rubs out the space that's there.
pub fn App.draw(edit self, direction: Direction) {
  if not @would_rub_out(direction) {
    _ = @change((edit changed) => changed.extend(direction))
  } else if @board.game.finish() == 1 {
    @complain("The first step goes {@board.track.steps()[0].name}, and can't be rubbed out.")
  } else {
    @remove(@board.game.finish() - 1)
  }

  @selected = @board.game.finish()
}

// Inserts a space after the selected one, or before it if that's Finish.
pub fn App.insert(edit self) {
  number = min(@selected + 1, @board.game.finish())
  if @change((edit changed) => changed.insert(number)) {
    @selected = number
    @say("Inserted space {number}.")
  }
}

pub fn App.remove(edit self, number: Int) {
  jumps = @board.game.spaces.count(space => space.event == :jump(number))
  cards = @board.game.deck.count(card => card.event == :jump(number))
  has_head_start = @board.game.head_start == number
  if @change((edit changed) => changed.remove(number)) {
    @message.lost_cards += cards
    if has_head_start { @message.lost_head_start = true }
    others = if jumps == 0 {
      ""
    } else {
      ", and {jumps.with_noun("shortcut or slide", "shortcuts or slides")} to it"
    }

    @say("Removed space {number}{others}.")
  }
}

pub fn App.stamp(edit self, number: Int, event: Event) {
  _ = @change((edit changed) => changed.stamp(number, event))
}

pub fn App.write_note(edit self, note: Str) {
  number = @selected
  _ = @change((edit changed) => changed.write_note(number, note.trim()))
}

pub fn App.toggle_head_start(edit self) {
  number = @selected
  if not @change((edit changed) => changed.toggle_head_start(number)) { return }
  if @board.game.head_start is none {
    @say("Took the head start off space {number}.")
  } else {
    @say("The youngest begins on space {number}.")
  }
}

// Chooses the card this far along the deck, or else the first or the last.
pub fn App.step_card(edit self, distance: Int) {
  @card = (@card + distance).clamp(0, last_card(@board.value))
}

fn App.change_deck(edit self, apply: fn(edit List<Card>)) -> Bool {
  var deck = @board.game.deck
  apply(edit deck)

  // allow(slow-guard): a deck is short
  @change((edit changed) => changed.set_deck(deck))
}

pub fn App.add_card(edit self) {
  if @change_deck((edit deck) => deck.push(Card {})) { @card = last_card(@board.value) }
}

pub fn App.remove_card(edit self) {
  index = @card
  if @change_deck((edit deck) => { _ = deck.remove(index) }) { @say("Removed card {index + 1}.") }
}

pub fn App.stamp_card(edit self, event: Event) {
  index = @card
  _ = @change_deck((edit deck) => deck[index].event = event)
}

// Returns false if the words are refused.
pub fn App.write_card(edit self, note: Str) -> Bool {
  index = @card
  @change_deck((edit deck) => deck[index].note = note.trim())
}

pub fn App.rename(edit self, title: Str) {
  if title.is_blank() { return @complain("The board needs a name.") }
  _ = @change((edit changed) => changed.title = title.trim())
}

pub fn App.next_dice(edit self) {
  dice = Dice.all[(Int(@board.game.dice) + 1) % Dice.all.size]
  _ = @change((edit changed) => changed.set_rules(dice, changed.game.ending))
}

pub fn App.next_ending(edit self) {
  ending = Ending.all[(Int(@board.game.ending) + 1) % Ending.all.size]
  _ = @change((edit changed) => changed.set_rules(changed.game.dice, ending))
}

pub fn App.mark_ready(edit self) {
  if @change((edit changed) => changed.mark_ready()) { @say("Ready! Every piece can finish.") }
}
