// Compares the forecast with a plain model that moves a piece a space at a time, as a player would.
// The model reads a game's spaces and settings, and calls none of its functions.
import ./chains { find_endless }
import ./forecast { Forecast }
import ./game { Dice, Ending, Event, Game }
import ./routes { find_trap }
import ./samples { Stamps, game_with, generated_game }

// Every way that the dice can fall.
fn throws(dice: Dice) -> List<Int> {
  match dice {
    :three_sided => [1, 2, 3]
    :four_sided => [1, 2, 3, 4]
    :six_sided => [1, 2, 3, 4, 5, 6]
    :eight_sided => [1, 2, 3, 4, 5, 6, 7, 8]
    :two_dice => List.filled_by(36, n => n / 6 + 1 + n % 6 + 1)
  }
}

// Counts out a throw, or returns none if the piece may not move.
fn count_out(played: Game, from: Int, throw: Int) -> Int? {
  var at = from, step = 1
  for _ in 0..throw {
    if step == 1 and at == played.spaces.size - 1 {
      match played.ending {
        :any_roll => break
        :exact_roll => return none
        :bounce_back => step = -1
      }
    }

    if at + step >= 0 { at += step }
  }

  at
}

fn sent_to(played: Game, from: Int) -> Int? {
  var at = from
  match played.spaces[from].event {
    :jump(to) => at = to
    :forward(steps) => for _ in 0..steps {
      if at + 1 < played.spaces.size { at += 1 }
    }
    :back(steps) => for _ in 0..steps {
      if at > 0 { at -= 1 }
    }
    else => return none
  }

  at
}

// Where the piece can land next, each as likely as the others. None is a throw that's wasted.
fn outcomes(played: Game, from: Int) -> List<Int?> {
  if from == played.spaces.size - 1 { return [] }
  if sent_to(played, from) is some(to) { return [to] }
  throws(played.dice).map(throw => count_out(played, from, throw))
}

fn spaces_after(played: Game, from: Int) -> List<Int> {
  var seen: List<Int> = [from], done = 0
  while done < seen.size {
    for to in outcomes(played, seen[done]) { _ = seen.push_unique(to else continue) }
    done += 1
  }

  seen
}

fn is_endless(played: Game, from: Int) -> Bool {
  var at = from
  for _ in 0..played.spaces.size { at = sent_to(played, at) else return false }
  true
}

// The chance of finishing on each of the first turns.
pub fn finishes_on(played: Game, turns: Int) -> List<F64> {
  size = played.spaces.size
  var due = List.filled(turns + 3, List.filled(size, 0.0)), finishes = List.filled(turns + 1, 0.0)
  due[1][0] = 1.0
  for turn in 1..=turns {
    // The spaces take turns, since going back to the first each time is far too slow on a board
    // whose "roll again" spaces lead to each other.
    var from = -1
    while due[turn].any(chance => chance > 1e-15) {
      from = (from + 1) % size
      if due[turn][from] == 0.0 { continue }
      all = outcomes(played, from)
      share = replace(edit due[turn][from], 0.0) / F64(all.size)
      for outcome in all {
        if outcome == size - 1 {
          finishes[turn] += share
        } else if outcome is some(to) {
          due[turn + turns_until_next_move(played, to)][to] += share
        } else {
          due[turn + 1][from] += share
        }
      }
    }
  }

  finishes
}

fn turns_until_next_move(played: Game, at: Int) -> Int {
  match played.spaces[at].event {
    :nothing => 1
    :miss_turn => 2
    else => 0
  }
}

fn is_near(actual: F64, expected: F64) -> Bool {
  (actual - expected).abs() <= 1e-8 * (1.0 + expected.abs())
}

// Only the true averages satisfy these equations.
fn expect_averages_to_balance(played: Game, result: Forecast) {
  left = result.spaces.map(space => space.turns_left else 0.0)
  for from in spaces_after(played, 0) {
    all = outcomes(played, from)
    if all.is_empty() { continue }
    wait = F64(turns_until_next_move(played, from))
    after = all.sum(outcome => if outcome is some(to) { left[to] } else { left[from] - wait + 1.0 })
    expect is_near(left[from], wait + after / F64(all.size))
  }
}

// As many pieces leave each space as land on it, and each one ends on Finish or in a trap.
fn expect_landings_to_balance(played: Game, result: Forecast, traps: [Int]) {
  var arrivals = List.filled(played.spaces.size, 0.0)
  for from in spaces_after(played, 0) {
    if traps.has(from) { continue }
    departures = (result.spaces[from].landings else panic("uncounted"))
      + if from == 0 { 1.0 } else { 0.0 }
    usable = outcomes(played, from).filter_map(outcome => outcome)
    for to in usable { arrivals[to] += departures / F64(usable.size) }
  }

  for at, space in result.spaces {
    if traps.has(at) {
      expect space.landings is none
    } else {
      expect is_near(space.landings else panic("uncounted"), arrivals[at])
    }
  }

  trapped = if traps.has(0) { 1.0 } else { traps.sum(at => arrivals[at]) }
  expect is_near(arrivals[arrivals.size - 1] + trapped, 1.0)
}

test "the checks and the forecast agree with the model" (
  stamps: Stamps,
  dice: Dice,
  ending: Ending,
) {
  expect_to_agree(generated_game(stamps, [], dice, ending))
}

// Some of these have a trap that only some pieces fall into.
test "they agree on every short game with up to three jumps to one space" {
  (dice, ending, to) = (each(Dice.three_sided, :two_dice), each(Ending.all), each(0..=7))
  for first in 1..7 {
    for second in first..7 {
      for third in second..7 {
        expect_to_agree(
          game_with(7, [first, second, third].map(from => (from, Event.jump(to))), dice, ending)
        )
      }
    }
  }
}

test "they agree on a game where one turn can go round many loops" {
  rerolls = [1, 3, 5, 6, 9, 15, 16, 19].map(at => (at, Event.roll_again))
  jumps = [(4, 5), (7, 5), (8, 5), (10, 3), (11, 1), (12, 3), (14, 3), (18, 3)].map(
    ((from, to)) => (from, Event.jump(to))
  )
  others: List<(Int, Event)> = [
    (2, :forward(2)),
    (13, :forward(2)),
    (17, :miss_turn),
    (20, :forward(5)),
  ]
  expect_to_agree(game_with(21, rerolls + jumps + others, ending: :bounce_back))
}

fn expect_to_agree(played: Game) {
  numbers = List.filled_by(played.spaces.size, at => at)
  expect find_endless(played) == numbers.find_where(from => is_endless(played, from))
  if find_endless(played) is not none { return }  // A board never holds such a game.

  reached = spaces_after(played, 0).sorted()
  traps = reached.filter(from => not spaces_after(played, from).has(numbers.size - 1))
  result = Forecast.of(played)
  expect result.spaces_that_are(:trap) == traps and find_trap(played) == traps.first()
  expect result.spaces_that_are(:unreachable) == numbers.filter(at => not reached.has(at))
  expect result.can_return_to_start == reached.any(from => outcomes(played, from).has(0))
  expect_landings_to_balance(played, result, traps)
  if not traps.is_empty() {
    expect result.length is :trapped
    return
  }

  :turns(turns) = result.length else panic("it has no average")
  expect result.spaces[0].turns_left == turns.average
  expect_averages_to_balance(played, result)
  expected = finishes_on(played, min(turns.finished_by.size - 1, 12))
  for turn in 0..expected.size {
    expect is_near(turns.finished_by[turn], expected[..turn + 1].sum())
  }
}
