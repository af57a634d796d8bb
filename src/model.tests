// Compares the forecast with a plain model that moves a piece a space at a time, as a player would.
// The model reads a game's spaces, cards and settings, and calls none of its functions.
import ./chains { find_endless, trace_chains }
import ./forecast { Forecast }
import ./game { Dice, Ending, Event, Game }
import ./routes { find_trap }
import ./samples { Deck, Stamp, Stamps, cards, game_with, generated_game }

// Every way that the dice can fall.
fn throws(dice: Dice) -> List<Int> {
  match dice {
    :three_sided => [1, 2, 3]
    :four_sided => [1, 2, 3, 4]
    :six_sided => [1, 2, 3, 4, 5, 6]
    :eight_sided => [1, 2, 3, 4, 5, 6, 7, 8]
    :two_dice => List.filled_by(36, n => n / 6 + 1 + n % 6 + 1)
  }
}

// Counts out a throw, or returns none if the piece may not move.
fn count_out(played: Game, from: Int, throw: Int) -> Int? {
  var at = from, step = 1
  for _ in 0..throw {
    if step == 1 and at == played.spaces.size - 1 {
      match played.ending {
        :any_roll => break
        :exact_roll => return none
        :bounce_back => step = -1
      }
    }

    if at + step >= 0 { at += step }
  }

  at
}

// What a piece that lands here may have to do, each as likely as the others.
fn events_on(played: Game, at: Int) -> List<Event> {
  if played.spaces[at].event is not :take_card { return [played.spaces[at].event] }
  if played.deck.is_empty() { [:nothing] } else { played.deck.map(card => card.event) }
}

fn sent_to(played: Game, from: Int, event: Event) -> Int? {
  var at = from
  match event {
    :jump(to) => at = to
    :forward(steps) => for _ in 0..steps {
      if at + 1 < played.spaces.size { at += 1 }
    }
    :back(steps) => for _ in 0..steps {
      if at > 0 { at -= 1 }
    }
    else => return none
  }

  at
}

fn pushes(played: Game, from: Int) -> List<Int> {
  events_on(played, from).filter_map(event => sent_to(played, from, event))
}

// Whether a piece that lands here can be left here.
fn can_stop(played: Game, at: Int) -> Bool { pushes(played, at).size < events_on(played, at).size }

// Where the throws that aren't wasted take a piece, each as likely as the others.
fn usable_throws(played: Game, from: Int) -> List<Int> {
  throws(played.dice).filter_map(throw => count_out(played, from, throw))
}

// Everywhere that the piece can land next.
fn outcomes(played: Game, from: Int) -> List<Int> {
  if from == played.spaces.size - 1 { return [] }
  pushes(played, from) + if can_stop(played, from) { usable_throws(played, from) } else { [] }
}

// These spaces, and all that they lead to in any number of steps.
fn spread(first: [Int], next: fn(Int) -> List<Int>) -> List<Int> {
  var seen = Set.of(first).keys(), done = 0
  while done < seen.size {
    for to in next(seen[done]) { _ = seen.push_unique(to) }
    done += 1
  }

  seen.sorted()
}

fn spaces_after(played: Game, from: Int) -> List<Int> { spread([from], at => outcomes(played, at)) }

fn pushed_through(played: Game, from: Int) -> List<Int> { spread([from], at => pushes(played, at)) }

fn is_endless(played: Game, from: Int) -> Bool {
  not pushed_through(played, from).any(at => can_stop(played, at))
}

fn has_way_to_finish(played: Game, from: [Int]) -> Bool {
  spread(from, at => outcomes(played, at)).has(played.spaces.size - 1)
}

// Whether a piece that's been left here, and so has to roll, can never finish.
fn is_stuck(played: Game, at: Int) -> Bool {
  at != played.spaces.size - 1 and not has_way_to_finish(played, usable_throws(played, at))
}

// For a landing on each space, the chances of how the turn ends. In a row, `size + at` is for
// waiting on `at` until the next turn, and `2 * size + at` for missing that turn too.
fn turn_endings(played: Game) -> List<List<F64>> {
  size = played.spaces.size
  var rows = List.filled(size, List.filled(3 * size, 0.0))
  for at in 0..size {
    events = events_on(played, at)
    for event in events {
      ends = if sent_to(played, at, event) is some(to) {
        [to]
      } else if event is :roll_again {
        throws(played.dice).map(throw => count_out(played, at, throw) else (size + at))
      } else {
        [if event is :miss_turn { 2 * size + at } else { size + at }]
      }

      for end in ends { rows[at][end] += 1.0 / F64(events.size * ends.size) }
    }
  }

  // The first `size` are for landing again in the same turn. Playing those out could take millions
  // of cards, so each is replaced by its own row in turn.
  for at in 0..size {
    rows[at][at] = 0.0
    total = rows[at].sum()
    own = rows[at].map(chance => if total == 0.0 { 0.0 } else { chance / total })
    rows[at] = own
    for edit row in rows {
      share = replace(edit row[at], 0.0)
      for end, chance in own { row[end] += share * chance }
    }
  }

  rows
}

// The average number of turns for a piece that's put on `begin`, and just rolls. It can't be
// trapped.
pub fn average_from(played: Game, begin: Int) -> F64 {
  size = played.spaces.size
  (all, endings) = (throws(played.dice), turn_endings(played))

  // For a roll from each space, the turns that it takes, and the chances of where the next is from.
  var turns = List.filled(size, 1.0), rows = List.filled(size, List.filled(size, 0.0))
  for from in 0..size - 1 {
    for throw in all {
      to = count_out(played, from, throw) else continue  // Coming back is what's left of a row.
      for at in 0..size {
        (waits, misses) = (endings[to][size + at], endings[to][2 * size + at])
        rows[from][at] += (waits + misses) / F64(all.size)
        turns[from] += misses / F64(all.size)
      }
    }
  }

  // Each other space is replaced by its own row in turn, which leaves only Finish and `begin`.
  for at in 0..size - 1 {
    rows[at][at] = 0.0
    total = rows[at].sum()
    if at == begin or total == 0.0 { continue }
    own = copy rows[at]
    for from in 0..size {
      share = replace(edit rows[from][at], 0.0) / total
      turns[from] += share * turns[at]
      for to, chance in own { rows[from][to] += share * chance }
    }
  }

  turns[begin] / rows[begin][size - 1]
}

// The chance of finishing on each of the first turns.
pub fn finishes_on(played: Game, turns: Int) -> List<F64> {
  size = played.spaces.size
  (all, endings) = (throws(played.dice), turn_endings(played))
  var due = List.filled(turns + 3, List.filled(size, 0.0))
  due[1][0] = 1.0
  for turn in 1..=turns {
    var landings = List.filled(size, 0.0)
    for from in 0..size - 1 {
      share = due[turn][from] / F64(all.size)
      for throw in all {
        if count_out(played, from, throw) is some(to) {
          landings[to] += share
        } else {
          due[turn + 1][from] += share
        }
      }
    }

    for to, share in landings {
      for at in 0..size {
        due[turn + 1][at] += share * endings[to][size + at]
        due[turn + 2][at] += share * endings[to][2 * size + at]
      }
    }
  }

  List.filled_by(turns + 1, turn => due[turn + 1][size - 1])
}

fn is_near(actual: F64, expected: F64) -> Bool {
  (actual - expected).abs() <= 1e-8 * (1.0 + expected.abs())
}

// Only the true averages satisfy these equations.
fn expect_averages_to_balance(played: Game, result: Forecast) {
  left = result.spaces.map(space => space.turns_left else 0.0)
  for from in spaces_after(played, 0) {
    if from == played.spaces.size - 1 { continue }
    (events, usable) = (events_on(played, from), usable_throws(played, from))
    total = events.sum(event => {
      if sent_to(played, from, event) is some(to) { return left[to] }
      wait = if event is :roll_again { 0.0 } else if event is :miss_turn { 2.0 } else { 1.0 }

      // Each wasted throw costs a turn, and draws nothing.
      wasted = F64(throws(played.dice).size - usable.size)
      wait + (wasted + usable.sum(to => left[to])) / F64(usable.size)
    })

    expect is_near(left[from], total / F64(events.size))
  }
}

// Where the pieces go that leave `from`, if there are this many. None is for those that never do.
fn departures(played: Game, from: Int, count: F64) -> List<(Int?, F64)> {
  (events, usable) = (events_on(played, from), usable_throws(played, from))
  var all = List<(Int?, F64)>()
  for event in events {
    share = count / F64(events.size)
    if sent_to(played, from, event) is some(to) {
      all.push((to, share))
    } else if usable.is_empty() {
      all.push((none, share))
    } else {
      for to in usable { all.push((to, share / F64(usable.size))) }
    }
  }

  all
}

// As many pieces leave each space as land on it, and each one ends on Finish or in a trap.
fn expect_landings_to_balance(played: Game, result: Forecast, traps: [Int]) {
  size = played.spaces.size
  ways_on = spaces_after(played, 0).filter(at => at != size - 1 and has_way_to_finish(played, [at]))
  var arrivals = List.filled(size, 0.0), stranded = 0.0
  for from in ways_on {
    count = (result.spaces[from].landings else panic("uncounted"))
      + if from == 0 { 1.0 } else { 0.0 }
    for (to, share) in departures(played, from, count) {
      if to is some(at) { arrivals[at] += share } else { stranded += share }
    }
  }

  hopeless = traps.filter(at => not ways_on.has(at))
  for at, space in result.spaces {
    if hopeless.has(at) {
      expect space.landings is none
    } else {
      expect is_near(space.landings else panic("uncounted"), arrivals[at])
    }
  }

  trapped = if traps.has(0) { 1.0 } else { stranded + hopeless.sum(at => arrivals[at]) }
  expect is_near(arrivals[size - 1] + trapped, 1.0)
}

test "the checks and the forecast agree with the model" (
  stamps: Stamps,
  deck: Deck,
  dice: Dice,
  ending: Ending,
) {
  expect_to_agree(generated_game(stamps, deck, dice, ending))
}

test "they agree on games that have many card spaces" (
  stamps: Stamps,
  deck: Deck,
  dice: Dice,
  ending: Ending,
) {
  changed =
    stamps.map(stamp => if stamp is :forward(_) | :back(_) { Stamp.take_card } else { stamp })
  expect_to_agree(generated_game(changed, deck, dice, ending))
}

// Many of these have a ring of cards, or a card that strands a piece.
test "they agree on every short game with two card spaces and two cards" {
  (dice, ending) = (each(Dice.three_sided, :two_dice), each(Ending.all))
  events: List<Event> = [
    :nothing,
    :miss_turn,
    :roll_again,
    :forward(1),
    :back(2),
    :jump(0),
    :jump(3),
    :jump(4),
  ]
  for first in 1..4 {
    for index, one in events {
      for other in events[index..] {
        var played = game_with(5, [(first, :take_card), (4, :take_card)], dice, ending)
        played.set_deck(cards([one, other]))
        expect_to_agree(played)
      }
    }
  }
}

// Some of these have a trap that only some pieces fall into.
test "they agree on every short game with up to three jumps to one space" {
  (dice, ending, to) = (each(Dice.three_sided, :two_dice), each(Ending.all), each(0..=7))
  for first in 1..7 {
    for second in first..7 {
      for third in second..7 {
        expect_to_agree(
          game_with(7, [first, second, third].map(from => (from, Event.jump(to))), dice, ending)
        )
      }
    }
  }
}

test "they agree on a game where one turn can go round many loops" {
  rerolls = [1, 3, 5, 6, 9, 15, 16, 19].map(at => (at, Event.roll_again))
  jumps = [(4, 5), (7, 5), (8, 5), (10, 3), (11, 1), (12, 3), (14, 3), (18, 3)].map(
    ((from, to)) => (from, Event.jump(to))
  )
  others: List<(Int, Event)> = [
    (2, :forward(2)),
    (13, :forward(2)),
    (17, :miss_turn),
    (20, :forward(5)),
  ]
  expect_to_agree(game_with(21, rerolls + jumps + others, ending: :bounce_back))
}

fn traps_among(played: Game, reached: [Int]) -> List<Int> {
  reached.filter(
    at => not has_way_to_finish(played, [at]) or (can_stop(played, at) and is_stuck(played, at))
  )
}

fn expect_to_agree(played: Game) {
  numbers = List.filled_by(played.spaces.size, at => at)
  expect find_endless(played) == numbers.find_where(from => is_endless(played, from))
  if find_endless(played) is some(from) {
    // A board never holds such a game. Its refusal has just these spaces, and only true moves.
    chains = trace_chains(played, from)
    expect Set.of(chains.flat_map(chain => chain)) == Set.of(pushed_through(played, from))
    for chain in chains {
      for at in 1..chain.size { expect pushes(played, chain[at - 1]).has(chain[at]) }
    }

    return
  }

  reached = spaces_after(played, 0)
  traps = traps_among(played, reached)
  result = Forecast.of(played)
  expect result.spaces_that_are(:trap) == traps and find_trap(played) == traps.first()
  expect result.spaces_that_are(:unreachable) == numbers.filter(at => not reached.has(at))
  expect result.can_return_to_start == reached.any(from => outcomes(played, from).has(0))
  expect result.youngest_length is none
  expect_landings_to_balance(played, result, traps)
  if not traps.is_empty() {
    expect result.length is :trapped
    return
  }

  :turns(turns) = result.length else panic("it has no average")
  expect result.spaces[0].turns_left == turns.average
  expect_averages_to_balance(played, result)
  expected = finishes_on(played, min(turns.finished_by.size - 1, 12))
  for turn in 0..expected.size {
    expect is_near(turns.finished_by[turn], expected[..turn + 1].sum())
  }
}

// Gives each space of a game the head start in turn.
fn expect_head_starts_to_agree(plain: Game) {
  if find_endless(plain) is not none { return }
  (before, usual) = (Forecast.of(plain), spaces_after(plain, 0))
  usual_traps = traps_among(plain, usual)
  numbers = List.filled_by(plain.spaces.size, at => at)
  for begin in 1..plain.spaces.size - 1 {
    var played = plain
    played.set_head_start(begin)
    hers = spread(usable_throws(played, begin), at => outcomes(played, at))
    her_traps = traps_among(played, hers) + if is_stuck(played, begin) { [begin] } else { [] }
    traps = numbers.filter(at => usual_traps.has(at) or her_traps.has(at))
    result = Forecast.of(played)
    expect result.spaces_that_are(:trap) == traps and find_trap(played) == traps.first()
    expect result.spaces_that_are(:unreachable)
      == numbers.filter(at => not (usual.has(at) or hers.has(at) or traps.has(at)))
    if her_traps.is_empty() {
      expect result.youngest_length is some(:average(turns))
        and is_near(turns, average_from(played, begin))
    } else {
      expect result.youngest_length is some(:trapped)
    }

    // Nothing changes for a piece that begins on Start.
    expect result.length == before.length
      and result.can_return_to_start == before.can_return_to_start
    for at, space in result.spaces {
      was = before.spaces[at]
      expect space.landings == was.landings and space.turns_left == was.turns_left
      if usual.has(at) and not traps.has(at) { expect space.standing == was.standing }
    }
  }
}

test "they agree about the head start, wherever it is" (
  stamps: Stamps,
  deck: Deck,
  dice: Dice,
  ending: Ending,
) {
  expect_head_starts_to_agree(generated_game(stamps, deck, dice, ending))
}

// Some of these trap only the youngest, and some only the others.
test "they agree about it on every short game with two walls of jumps" {
  (dice, ending) = (each(Dice.three_sided, :two_dice), each(Ending.all))
  for near in [0, 4, 9, 10, 11] {
    for far in [0, 4, 5, 10] {
      walls = [1, 2, 3, 6, 7, 8].map(from => (from, Event.jump(if from < 4 { near } else { far })))
      expect_head_starts_to_agree(game_with(11, walls, dice, ending))
    }
  }
}
