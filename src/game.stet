// The rules of play: what's on each space, and where a roll or an event takes a piece.
import unicode
import ./rules { can_roll, can_send, can_stay, counted_ahead, sent_to }

// One digit, since it's chosen with one key.
pub type Steps = Int where 1 <= it <= 9

// A jump is a shortcut if it leads ahead, and otherwise a slide.
pub type Event =
  | nothing
  | jump(Int)
  | forward(Steps)
  | back(Steps)
  | miss_turn
  | roll_again
  | take_card

// `note` is the family's own words, such as "Roar like a dragon". It doesn't move a piece.
pub data Space { event: Event = :nothing, note: Text = "" }

// A card has an event and words, just as a space has. Its jump is "go to".
pub type Card = Space

pub const max_cards = 48
pub const max_card_characters = 120

pub fn fits_on_card(note: Str) -> Bool { unicode.grapheme_count(note) <= max_card_characters }

pub table Dice | lowest: Int | highest: Int | title: Str {
  six_sided    | 1           | 6            | "one die"
  two_dice     | 2           | 12           | "two dice"
  three_sided  | 1           | 3            | "a 1-2-3 die"
  four_sided   | 1           | 4            | "a 4-sided die"
  eight_sided  | 1           | 8            | "an 8-sided die"
}

claim every dice: Dice {
  every roll: Int {
    (dice.lowest <= roll <= dice.highest) == can_roll(dice, roll)
  }
}

// The chance of a roll from `lowest` to `highest`.
pub fn Dice.chance(self, roll: Int) -> F64 {
  require @lowest <= roll <= @highest

  if self is :two_dice { F64(6 - (roll - 7).abs()) / 36.0 } else { 1.0 / F64(@highest) }
}

// What happens when a roll would pass Finish.
pub table Ending | title: Str {
  any_roll       | "any roll finishes"
  exact_roll     | "exact roll finishes"
  bounce_back    | "bounce off Finish"
}

// A space's number is its position in `spaces`. Start is 0, and Finish is the last. The youngest
// begins on `head_start`, if there is one.
pub type Game {
  pub readonly spaces: List<Space> = [Space {}, Space {}],
  pub readonly deck: List<Card> = [],
  pub readonly head_start: Int? = none,
  pub dice: Dice = :six_sided,
  pub ending: Ending = :any_roll,
} where spaces.size >= 2
  // Nothing happens on Start or Finish.
  claim @spaces[0].event is :nothing and @spaces[@spaces.size - 1].event is :nothing
  // Every shortcut and slide ends on a space.
  claim every space in @spaces {
    if space.event is :jump(to) { 0 <= to < @spaces.size }
  }
  claim if @head_start is some(number) { 0 < number < @spaces.size - 1 }
  claim @deck.size <= max_cards
  claim every card in @deck { is_playable(card, @spaces.size) and fits_on_card(card.note) }

// Whether a card makes sense on a track with this many spaces. None says to take another.
pub fn is_playable(card: Card, space_count: Int) -> Bool {
  if card.event is :jump(to) { 0 <= to < space_count } else { card.event is not :take_card }
}

pub fn Game.new() -> Game { Game {} }

// Returns none if these would break one of the rules above.
pub fn Game.of(
  take spaces: List<Space>,
  take deck: List<Card>,
  head_start: Int?,
  dice: Dice,
  ending: Ending,
) -> Game? {
  require spaces.size >= 2
  claim if result is some(made) {
    made.spaces == spaces and made.deck == deck and made.head_start == head_start
  }

  if spaces[0].event is not :nothing or spaces[spaces.size - 1].event is not :nothing {
    return none
  }

  if spaces.any(space => space.event is :jump(to) and not 0 <= to < spaces.size) { return none }
  if head_start is some(number) and not 0 < number < spaces.size - 1 { return none }
  if deck.size > max_cards { return none }
  if not deck.all(card => is_playable(card, spaces.size) and fits_on_card(card.note)) {
    return none
  }

  Game { spaces, deck, head_start, dice, ending }
}

pub fn Game.finish(self) -> Size { @spaces.size - 1 }

pub fn Game.has(self, number: Int) -> Bool { 0 <= number < @spaces.size }

// Whether this space is neither Start nor Finish, so that it can be stamped or removed.
pub fn Game.is_inner(self, number: Int) -> Bool { 0 < number < @finish() }

pub fn Game.has_card_space(self) -> Bool { @spaces.any(space => space.event is :take_card) }

// A piece that lands on this space obeys one of these, each as likely as the others. They're the
// cards if it draws one, and otherwise just the space itself.
pub fn Game.orders(self, at: Int) -> [Card] {
  require @has(at)

  if @spaces[at].event is :take_card and not @deck.is_empty() { @deck } else { @spaces[at..at + 1] }
}

// Where this event sends a piece that's on `from`, or none if it stays there.
pub fn Game.forced_move(self, from: Int, event: Event) -> Int? {
  require @has(from)
  claim result == sent_to(event, from, @spaces.size - 1)

  match event {
    :jump(to) => to
    :forward(steps) => min(from + steps, @finish())
    :back(steps) => max(from - steps, 0)
    :nothing | :miss_turn | :roll_again | :take_card => none
  }
}

// Everywhere that a piece that lands on `from` may have to go at once.
pub fn Game.forced_moves(self, from: Int) -> List<Int> {
  require @has(from)
  claim every to in result { @has(to) and can_send(self, from, to) }
  claim every to in 0..@spaces.size {
    if can_send(self, from, to) { result.has(to) }
  }

  @orders(from).filter_map(order => @forced_move(from, order.event))
}

// Whether a piece that lands on this space may be left there, to roll from it.
pub fn Game.may_stay(self, at: Int) -> Bool {
  require @has(at)
  claim result == can_stay(self, at)

  @orders(at).any(order => @forced_move(at, order.event) is none)
}

// Where a roll takes a piece from `from`, or none if the roll is too high to use.
pub fn Game.rolled_move(self, from: Int, roll: Int) -> Int? {
  require @has(from), @dice.lowest <= roll <= @dice.highest
  claim if result is some(to) { @has(to) }
  claim result == counted_ahead(from, roll, @spaces.size - 1, @ending)

  excess = from + roll - @finish()
  if excess <= 0 { return from + roll }
  match @ending {
    :any_roll => @finish()
    :exact_roll => none
    :bounce_back => max(@finish() - excess, 0)
  }
}

// Whether `after` is `before` with this event on one space, and the other spaces, the deck and the
// head start as they were.
pub spec fn has_stamped(before: Game, after: Game, number: Int, event: Event) -> Bool {
  0 < number < before.spaces.size - 1
    and after.spaces == before.spaces.with_item_at(number, Space { ..before.spaces[number], event })
    and after.deck == before.deck
    and after.head_start == before.head_start
}

pub fn Game.stamp(edit self, number: Int, event: Event) {
  require @is_inner(number), if event is :jump(to) { @has(to) }
  claim has_stamped(old self, self, number, event)

  @spaces[number].event = event
}

// Whether `after` is `before` with these words on one space, and the other spaces, the deck and the
// head start as they were.
pub spec fn has_written(before: Game, after: Game, number: Int, note: Str) -> Bool {
  after.deck == before.deck
    and after.head_start == before.head_start
    and after.spaces.size == before.spaces.size
    and every at, space in after.spaces {
      space.event == before.spaces[at].event
        and space.note == if at == number { note } else { before.spaces[at].note }
    }
}

pub fn Game.write_note(edit self, number: Int, note: Str) {
  require @has(number)
  claim has_written(old self, self, number, note)

  @spaces[number].note = note
}

pub fn Game.set_deck(edit self, take deck: List<Card>) {
  require deck.size <= max_cards,
    every card in deck { is_playable(card, @spaces.size) and fits_on_card(card.note) }
  claim @deck == deck and @spaces == old @spaces and @head_start == old @head_start

  @deck = deck
}

pub fn Game.set_head_start(edit self, number: Int?) {
  require if number is some(chosen) { @is_inner(chosen) }
  claim @head_start == number and @spaces == old @spaces and @deck == old @deck

  @head_start = number
}

// The number of a space once another has been inserted at `inserted`.
pub spec fn after_insert(number: Int, inserted: Int) -> Int {
  if number < inserted { number } else { number + 1 }
}

// Whether a space or a card is as it was, with its jump leading to the same space as before.
pub spec fn survives_insert(before: Space, after: Space, inserted: Int) -> Bool {
  after.note == before.note and match before.event {
    :jump(to) => after.event is :jump(now) and now == after_insert(to, inserted)
    else => after.event == before.event
  }
}

// Whether `after` is `before` with a blank space at `inserted`, and every other space and every
// card as it was, in the same order. The head start is on the same space as before.
pub spec fn has_inserted(before: Game, after: Game, inserted: Int) -> Bool {
  0 < inserted < before.spaces.size
    and after.spaces.size == before.spaces.size + 1
    and after.deck.size == before.deck.size
    and after.spaces[inserted] == Space {}
    and match before.head_start {
      some(number) => after.head_start is some(now) and now == after_insert(number, inserted)
      none => after.head_start is none
    }
    and (every number, space in before.spaces {
      survives_insert(space, after.spaces[after_insert(number, inserted)], inserted)
    })
    and every index, card in before.deck { survives_insert(card, after.deck[index], inserted) }
}

fn Space.with_inserted(self, number: Int) -> Space {
  match @event {
    :jump(to) if to >= number => Space { ..self, event: :jump(to + 1) }
    else => self
  }
}

// Inserts a blank space, which takes this number.
pub fn Game.insert(edit self, number: Int) {
  require 0 < number <= @finish()
  claim has_inserted(old self, self, number)

  var spaces = @spaces.map(space => space.with_inserted(number))
  spaces.insert(number, Space {})
  @spaces = spaces
  @deck = @deck.map(card => card.with_inserted(number))
  if @head_start is some(at) and at >= number { @head_start = at + 1 }
}

// Whether a space or a card is as it was, with its jump leading to the same space as before. If
// that was the one removed, it has just its words.
pub spec fn survives_removal(before: Space, after: Space, removed: Int) -> Bool {
  after.note == before.note and match before.event {
    :jump(to) if to == removed => after.event is :nothing
    :jump(to) => after.event is :jump(now) and after_insert(now, removed) == to
    else => after.event == before.event
  }
}

// Whether `after` is `before` without the space at `removed` and the jumps that led to it, and with
// every other space and every card as it was, in the same order. The head start is on the same
// space as before, or has gone with it.
pub spec fn has_removed(before: Game, after: Game, removed: Int) -> Bool {
  after.spaces.size == before.spaces.size - 1
    and after.deck.size == before.deck.size
    and match before.head_start {
      some(number) if number != removed =>
        after.head_start is some(now) and after_insert(now, removed) == number
      else => after.head_start is none
    }
    and (every number, space in after.spaces {
      survives_removal(before.spaces[after_insert(number, removed)], space, removed)
    })
    and every index, card in after.deck { survives_removal(before.deck[index], card, removed) }
}

fn Space.with_removed(self, number: Int) -> Space {
  match @event {
    :jump(to) if to == number => Space { ..self, event: :nothing }
    :jump(to) if to > number => Space { ..self, event: :jump(to - 1) }
    else => self
  }
}

pub fn Game.remove(edit self, number: Int) {
  require @is_inner(number)
  claim has_removed(old self, self, number)

  var spaces = @spaces.map(space => space.with_removed(number))
  _ = spaces.remove(number)
  @spaces = spaces
  @deck = @deck.map(card => card.with_removed(number))
  if @head_start is some(at) and at >= number {
    @head_start = if at == number { none } else { at - 1 }
  }
}
