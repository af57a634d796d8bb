// The rules of play: what's on each space, and where a roll or an event takes a piece.
import ./rules { can_roll, counted_ahead, sent_to }

// One digit, since it's chosen with one key.
pub type Steps = Int where 1 <= it <= 9

// A jump is a shortcut if it leads ahead, and otherwise a slide.
pub type Event = nothing | jump(Int) | forward(Steps) | back(Steps) | miss_turn | roll_again

// `note` is the family's own words, such as "Roar like a dragon". It doesn't move a piece.
pub data Space { event: Event = :nothing, note: Text = "" }

pub table Dice | lowest: Int | highest: Int | title: Str {
  six_sided    | 1           | 6            | "one die"
  two_dice     | 2           | 12           | "two dice"
  three_sided  | 1           | 3            | "a 1-2-3 die"
  four_sided   | 1           | 4            | "a 4-sided die"
  eight_sided  | 1           | 8            | "an 8-sided die"
}

claim every dice: Dice {
  every roll: Int {
    (dice.lowest <= roll <= dice.highest) == can_roll(dice, roll)
  }
}

// The chance of a roll from `lowest` to `highest`.
pub fn Dice.chance(self, roll: Int) -> F64 {
  require @lowest <= roll <= @highest

  if self is :two_dice { F64(6 - (roll - 7).abs()) / 36.0 } else { 1.0 / F64(@highest) }
}

// What happens when a roll would pass Finish.
pub table Ending | title: Str {
  any_roll       | "any roll finishes"
  exact_roll     | "exact roll finishes"
  bounce_back    | "bounce off Finish"
}

// A space's number is its position in `spaces`. Start is 0, and Finish is the last.
pub type Game {
  pub readonly spaces: List<Space> = [Space {}, Space {}],
  pub dice: Dice = :six_sided,
  pub ending: Ending = :any_roll,
} where spaces.size >= 2
  // Nothing happens on Start or Finish.
  claim @spaces[0].event is :nothing and @spaces[@spaces.size - 1].event is :nothing
  // Every shortcut and slide ends on a space.
  claim every space in @spaces {
    if space.event is :jump(to) { 0 <= to < @spaces.size }
  }

pub fn Game.new() -> Game { Game {} }

// Returns none if these spaces break one of the rules above.
pub fn Game.of(take spaces: List<Space>, dice: Dice, ending: Ending) -> Game? {
  require spaces.size >= 2
  claim if result is some(made) { made.spaces == spaces }

  if spaces[0].event is not :nothing or spaces[spaces.size - 1].event is not :nothing {
    return none
  }

  if spaces.any(space => space.event is :jump(to) and not 0 <= to < spaces.size) { return none }
  Game { spaces, dice, ending }
}

pub fn Game.finish(self) -> Size { @spaces.size - 1 }

pub fn Game.has(self, number: Int) -> Bool { 0 <= number < @spaces.size }

// Whether this space is neither Start nor Finish, so that it can be stamped or removed.
pub fn Game.is_inner(self, number: Int) -> Bool { 0 < number < @finish() }

// Where a piece that lands on `from` has to go at once, or none if it stays there.
pub fn Game.forced_move(self, from: Int) -> Int? {
  require @has(from)
  claim if result is some(to) { @has(to) }
  claim result == sent_to(@spaces, from)

  match @spaces[from].event {
    :jump(to) => to
    :forward(steps) => min(from + steps, @finish())
    :back(steps) => max(from - steps, 0)
    :nothing | :miss_turn | :roll_again => none
  }
}

// Where a roll takes a piece from `from`, or none if the roll is too high to use.
pub fn Game.rolled_move(self, from: Int, roll: Int) -> Int? {
  require @has(from), @dice.lowest <= roll <= @dice.highest
  claim if result is some(to) { @has(to) }
  claim result == counted_ahead(from, roll, @spaces.size - 1, @ending)

  excess = from + roll - @finish()
  if excess <= 0 { return from + roll }
  match @ending {
    :any_roll => @finish()
    :exact_roll => none
    :bounce_back => max(@finish() - excess, 0)
  }
}

// Whether `after` is `before` with this event on one space, and nothing else changed.
pub spec fn has_stamped(before: [Space], after: [Space], number: Int, event: Event) -> Bool {
  0 < number < before.size - 1
    and after == before.with_item_at(number, Space { ..before[number], event })
}

pub fn Game.stamp(edit self, number: Int, event: Event) {
  require @is_inner(number), if event is :jump(to) { @has(to) }
  claim has_stamped(old @spaces, @spaces, number, event)

  @spaces[number].event = event
}

// Whether `after` is `before` with these words on one space, and nothing else changed.
pub spec fn has_written(before: [Space], after: [Space], number: Int, note: Str) -> Bool {
  after.size == before.size and every at, space in after {
    space.event == before[at].event
      and space.note == if at == number { note } else { before[at].note }
  }
}

pub fn Game.write_note(edit self, number: Int, note: Str) {
  require @has(number)
  claim has_written(old @spaces, @spaces, number, note)

  @spaces[number].note = note
}

// The number of a space once another has been inserted at `inserted`.
pub spec fn after_insert(number: Int, inserted: Int) -> Int {
  if number < inserted { number } else { number + 1 }
}

// Whether `after` is `before` with a blank space at `inserted`, and every other space as it was,
// in the same order, with its shortcut or slide leading to the same space as before.
pub spec fn has_inserted(before: [Space], after: [Space], inserted: Int) -> Bool {
  0 < inserted < before.size
    and after.size == before.size + 1
    and after[inserted] == Space {}
    and every number, space in before {
      moved = after[after_insert(number, inserted)]
      moved.note == space.note and match space.event {
        :jump(to) => moved.event is :jump(now) and now == after_insert(to, inserted)
        else => moved.event == space.event
      }
    }
}

// Inserts a blank space, which takes this number.
pub fn Game.insert(edit self, number: Int) {
  require 0 < number <= @finish()
  claim has_inserted(old @spaces, @spaces, number)

  var spaces = @spaces.map(space => match space.event {
    :jump(to) if to >= number => Space { ..space, event: :jump(to + 1) }
    else => space
  })

  spaces.insert(number, Space {})
  @spaces = spaces
}

// Whether `after` is `before` without the space at `removed` and the jumps that led to it, and with
// every other space as it was, with its shortcut or slide leading to the same space as before.
pub spec fn has_removed(before: [Space], after: [Space], removed: Int) -> Bool {
  after.size == before.size - 1 and every number, space in after {
    original = before[after_insert(number, removed)]
    space.note == original.note and match original.event {
      :jump(to) if to == removed => space.event is :nothing
      :jump(to) => space.event is :jump(now) and after_insert(now, removed) == to
      else => space.event == original.event
    }
  }
}

pub fn Game.remove(edit self, number: Int) {
  require @is_inner(number)
  claim has_removed(old @spaces, @spaces, number)

  var spaces = @spaces.map(space => match space.event {
    :jump(to) if to == number => Space { ..space, event: :nothing }
    :jump(to) if to > number => Space { ..space, event: :jump(to - 1) }
    else => space
  })

  _ = spaces.remove(number)
  @spaces = spaces
}
