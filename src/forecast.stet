// Calculates where a lone piece lands, and how many turns it needs.
//
// A piece's game is a random walk whose states are the spaces that it lands on.
import ./game { Game }
import ./markov { Link, State, Walk }
import ./routes { Piece, can_return_to_start, finishable, reachable, is_trapped_at }

// Landings in an average game.
const rare_landings = 0.05
const sticky_landings = 2.0

// Keeps rounding from putting an exact 2 landings, or an exact half, just below its threshold.
const allowance = 1e-9

// How many turns are worked out one by one. The average has no such limit.
pub const max_turns = 1000

// The guess behind a playing time.
pub const seconds_per_turn = 15

pub type Standing = usual | trap | sticky | rare | unreachable

pub data SpaceForecast {
  standing: Standing,
  landings: F64?,    // in an average game, or none if they can't be counted
  turns_left: F64?,  // after the turn that lands here, or none if they can't be counted
}

// `finished_by[n]` is the chance of finishing in at most n turns.
pub data Turns { average: F64, finished_by: List<F64> }

pub type Length =
  | turns(Turns)
  | trapped      // Some games never end.
  | uncountable  // Every game ends, but the average is too large for a float.

// The turns that the youngest needs on average, or why there's no such number.
pub type YoungestLength = average(F64) | trapped | uncountable

// It's for a piece that begins on Start, except for `youngest_length`. A space's standing also
// says if it can trap the youngest, or if she alone can reach it.
pub data Forecast {
  length: Length,
  spaces: List<SpaceForecast>,
  can_return_to_start: Bool,
  youngest_length: YoungestLength?,
}

pub fn Forecast.of(played: Game) -> Forecast {
  finishes = finishable(played)
  (usual, youngest) = (Reach.of(played, :usual, finishes), Reach.of(played, :youngest, finishes))
  figures = Figures.from_start(played, usual, finishes)
  spaces = List.filled_by(played.spaces.size, at => SpaceForecast {
    standing: standing(
      usual.is_reached[at] or youngest.is_reached[at],
      usual.is_trap[at] or youngest.is_trap[at],
      if played.is_inner(at) { figures.landings[at] } else { none },
    ),
    landings: figures.landings[at],
    turns_left: figures.turns_left[at],
  })

  Forecast {
    length: figures.length,
    spaces,
    can_return_to_start: can_return_to_start(played, usual.is_reached),
    youngest_length: played.head_start.map(from => length_from(played, from, youngest)),
  }
}

// Where one piece can get to, space by space. The youngest may reach spaces that the others can't,
// and avoid some that they can. With no head start, she reaches none.
data Reach {
  is_reached: List<Bool>,
  is_trap: List<Bool>,
  goes_on: List<Bool>,  // Its walk ends at Finish, or once it can't finish.
}

fn Reach.of(played: Game, piece: Piece, finishes: [Bool]) -> Reach {
  (size, is_reached) = (played.spaces.size, reachable(played, piece))
  Reach {
    is_trap: List.filled_by(size, at => is_trapped_at(played, piece, is_reached[at], finishes, at)),
    goes_on: List.filled_by(size, at => is_reached[at] and finishes[at] and at != played.finish()),
    is_reached,
  }
}

// One piece's walk from landing to landing, and the average turns that are left after each.
data Journey { states: List<State>, walk: Walk, turns_left: List<F64> }

fn Journey.of(played: Game, reach: Reach) -> Journey {
  size = played.spaces.size
  states =
    List.filled_by(size, at => if reach.goes_on[at] { next_landing(played, at) } else { State {} })
  costs = List.filled_by(size, at => if reach.goes_on[at] { turns_spent(played, at) } else { 0.0 })
  walk = Walk.new(states)
  Journey { turns_left: walk.totals(costs), states, walk }
}

// For a piece that begins on Start. The lists are by space, with none for what can't be counted.
data Figures { length: Length, landings: List<F64?>, turns_left: List<F64?> }

fn Figures.from_start(played: Game, reach: Reach, finishes: [Bool]) -> Figures {
  Journey { states, walk, turns_left } = Journey.of(played, reach)
  visits = walk.visits(on_start(played))
  is_countable =
    visits.all(count => count.is_finite()) and turns_left.all(count => count.is_finite())
  length: Length = if reach.is_trap.has(true) {
    :trapped
  } else if is_countable {
    :turns(Turns { average: turns_left[0], finished_by: finished_by(played, reach.goes_on) })
  } else {
    :uncountable
  }

  Figures {
    landings: List.filled_by(visits.size, at => {
      if not is_countable or (reach.is_reached[at] and not finishes[at]) { return none }
      if at == 0 { returns_to_start(states, visits) } else { visits[at] }
    }),
    turns_left: List.filled_by(visits.size, at => {
      if length is :turns(_) and reach.is_reached[at] { turns_left[at] } else { none }
    }),
    length,
  }
}

// For the youngest, who begins on `from` and just rolls.
fn length_from(played: Game, from: Int, reach: Reach) -> YoungestLength {
  if reach.is_trap.has(true) { return :trapped }
  (journey, roll) = (Journey.of(played, reach), one_roll(played, from))
  after_roll = roll.links.sum(link => link.weight * journey.turns_left[link.to])
  average = (1.0 + after_roll) / (1.0 - roll.ends)
  if average.is_finite() { :average(average) } else { :uncountable }
}

// Being put on Start isn't a landing. Taking 1 from its visits would leave a rounding error in
// place of 0, so this adds up the ways back to it.
fn returns_to_start(states: [State], visits: [F64]) -> F64 {
  var total = 0.0
  for at, state in states {
    for link in state.links {
      if link.to == 0 { total += visits[at] * link.weight }
    }
  }

  total
}

// A trap comes first, since the youngest's own space can be one though no piece lands there.
fn standing(is_reached: Bool, is_trap: Bool, landings: F64?) -> Standing {
  if is_trap { return :trap }
  if not is_reached { return :unreachable }
  count = (landings else return :usual) + allowance
  if count < rare_landings { :rare } else if count >= sticky_landings { :sticky } else { :usual }
}

// The numbers of the spaces that have this standing.
pub fn Forecast.spaces_that_are(self, wanted: Standing) -> List<Int> {
  var numbers = List<Int>()
  for number, space in @spaces {
    if space.standing == wanted { numbers.push(number) }
  }

  numbers
}

// The fewest turns after which there's this chance that one of the players has finished, or none if
// that's more than `max_turns`. Pieces don't affect each other.
pub fn Turns.needed(self, chance: F64, players: Int = 1) -> Int? {
  @finished_by.find_where(finished => 1.0 - (1.0 - finished).powi(players) >= chance - allowance)
}

// How long half of all games take at most, rounded up.
pub fn Turns.minutes(self, players: Int) -> Int? {
  rounds = try @needed(0.5, players)
  (rounds * players * seconds_per_turn).ceil_div(60)
}

fn on_start(played: Game) -> List<F64> {
  List.filled_by(played.spaces.size, at => if at == 0 { 1.0 } else { 0.0 })
}

// One roll from a space. It "ends" if it's too high to use.
fn one_roll(played: Game, from: Int) -> State {
  var state = State { ends: 0.0 }
  for roll in played.dice.lowest..=played.dice.highest {
    weight = played.dice.chance(roll)
    if played.rolled_move(from, roll) is some(to) {
      state.links.push(Link { to, weight })
    } else {
      state.ends += weight
    }
  }

  state
}

// The chances of what a piece has to do when it lands on a space, which add up to 1.
data Landing { moves: List<Link> = [], waits: F64 = 0.0, misses: F64 = 0.0, rolls_again: F64 = 0.0 }

fn Landing.on(played: Game, at: Int) -> Landing {
  orders = played.orders(at)
  weight = 1.0 / F64(orders.size)
  var landing = Landing { moves: played.forced_moves(at).map(to => Link { to, weight }) }
  for order in orders {
    match order.event {
      :jump(_) | :forward(_) | :back(_) => {}
      :nothing | :take_card => landing.waits += weight  // There's no card to take.
      :miss_turn => landing.misses += weight
      :roll_again => landing.rolls_again += weight
    }
  }

  landing
}

fn Landing.stays(self) -> F64 { @waits + @misses + @rolls_again }

// The forced moves, and the moves of a roll that's made with this chance.
fn Landing.moves_with(self, roll: State, chance: F64) -> List<Link> {
  if chance == 0.0 { return @moves }
  @moves + roll.links.map(link => Link { ..link, weight: link.weight * chance })
}

// Where a piece lands next, however many rolls it wastes first. It "ends" if it's left where every
// roll is wasted.
fn next_landing(played: Game, from: Int) -> State {
  (landing, roll) = (Landing.on(played, from), one_roll(played, from))
  if roll.links.is_empty() { return State { links: landing.moves, ends: landing.stays() } }
  State { links: landing.moves_with(roll, landing.stays() / (1.0 - roll.ends)), ends: 0.0 }
}

// The average number of turns that begin between a landing on this space and the next landing.
fn turns_spent(played: Game, from: Int) -> F64 {
  (landing, roll) = (Landing.on(played, from), one_roll(played, from))
  if roll.links.is_empty() { return 0.0 }  // The piece is sent on at once, or never lands again.
  landing.waits + 2.0 * landing.misses + landing.stays() * roll.ends / (1.0 - roll.ends)
}

// Plays all possible games together, a turn at a time, until nearly all have finished.
fn finished_by(played: Game, goes_on: [Bool]) -> List<F64> {
  size = played.spaces.size
  rolls = List.filled_by(size, at => one_roll(played, at))
  landings = List.filled_by(size, at => Landing.on(played, at))

  // The chance that a landing leaves the piece there, to roll on its next turn.
  waits = List.filled_by(size, at => landings[at].waits + landings[at].rolls_again * rolls[at].ends)

  // The rest of a turn is a walk too, since cards and "roll again" can lead back to a space.
  rest_of_turn = List.filled_by(size, at => {
    if not goes_on[at] { return State {} }
    landing = landings[at]
    State {
      links: landing.moves_with(rolls[at], landing.rolls_again),
      ends: waits[at] + landing.misses,
    }
  })

  walk = Walk.new(rest_of_turn)

  // The chances that the piece is on each space, about to roll or about to miss a turn.
  var rolling = on_start(played), resting = List.filled(size, 0.0)
  var finished = 0.0, chances: List<F64> = [0.0]
  while finished < 0.999 and chances.size <= max_turns {
    var arrivals = List.filled(size, 0.0)
    for at, roll in rolls {
      for link in roll.links { arrivals[link.to] += rolling[at] * link.weight }
      rolling[at] = rolling[at] * roll.ends + replace(edit resting[at], 0.0)
    }

    for at, count in walk.visits(arrivals) {
      if at == played.finish() {
        finished += count
      } else {
        resting[at] = count * landings[at].misses
        rolling[at] += count * waits[at]
      }
    }

    chances.push(finished)
  }

  chances
}
