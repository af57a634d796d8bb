// Works out where a piece can get to, and from where it can still finish.
import ./chains { Moves }
import ./game { Game }
import ./rules { can_roll, can_send, can_stay, counted_ahead }

// The youngest's piece begins on the head start. Without one, there are only usual pieces.
pub type Piece = usual | youngest

// Whether some roll takes a piece from `from` to `to`.
pub spec fn is_roll(played: Game, from: Int, to: Int) -> Bool {
  any roll: Int {
    can_roll(played.dice, roll)
      and counted_ahead(from, roll, played.spaces.size - 1, played.ending) == to
  }
}

// Whether the next space that a piece lands on after `from` can be `to`.
pub spec fn is_move(played: Game, from: Int, to: Int) -> Bool {
  finish = played.spaces.size - 1
  0 <= from < finish
    and 0 <= to <= finish
    and (can_send(played, from, to) or (can_stay(played, from) and is_roll(played, from, to)))
}

// Whether this piece's moves can begin at `to`. Start has no event, so beginning there is like
// landing there. The youngest doesn't obey her space, so hers begin where her first roll ends.
pub spec fn is_first(played: Game, piece: Piece, to: Int) -> Bool {
  match piece {
    :usual => to == 0
    :youngest => played.head_start is some(from) and is_roll(played, from, to)
  }
}

pub spec fn is_reached_within(played: Game, piece: Piece, to: Int, moves: Int) -> Bool {
  is_first(played, piece, to)
    or (moves > 0 and any from in 0..played.spaces.size {
      is_move(played, from, to) and is_reached_within(played, piece, from, moves - 1)
    })
}

pub spec fn finishes_within(played: Game, from: Int, moves: Int) -> Bool {
  from == played.spaces.size - 1
    or (moves > 0 and any to in 0..played.spaces.size {
      is_move(played, from, to) and finishes_within(played, to, moves - 1)
    })
}

pub spec fn can_reach(played: Game, piece: Piece, to: Int) -> Bool {
  any moves: Moves { is_reached_within(played, piece, to, moves.count) }
}

pub spec fn can_finish(played: Game, from: Int) -> Bool {
  any moves: Moves { finishes_within(played, from, moves.count) }
}

pub spec fn can_finish_by_rolling(played: Game, from: Int) -> Bool {
  any to in 0..played.spaces.size { is_roll(played, from, to) and can_finish(played, to) }
}

// Whether a piece can be left on this space with no roll from which it could finish. It doesn't
// draw again there, so it's no help that another card would have sent it on.
pub spec fn can_be_stranded(played: Game, at: Int) -> Bool {
  at != played.spaces.size - 1 and can_stay(played, at) and not can_finish_by_rolling(played, at)
}

// A trap is a space that a piece can reach, and from which finishing is impossible, either at all
// or after some card. The youngest has to roll from her space, so it's no help that its stamp would
// have sent her on.
pub spec fn is_trap_for(played: Game, piece: Piece, at: Int) -> Bool {
  (can_reach(played, piece, at) and (not can_finish(played, at) or can_be_stranded(played, at)))
    or (piece is :youngest and played.head_start == at and not can_finish_by_rolling(played, at))
}

pub spec fn is_trap(played: Game, at: Int) -> Bool {
  is_trap_for(played, :usual, at) or is_trap_for(played, :youngest, at)
}

pub spec fn has_no_trap(played: Game) -> Bool {
  every at in 0..played.spaces.size { not is_trap(played, at) }
}

// Returns the first trap.
pub fn find_trap(played: Game) -> Int? {
  claim (result is none) == has_no_trap(played)
  claim if result is some(trap) { is_trap(played, trap) }

  (usual, youngest) = (reachable(played, :usual), reachable(played, :youngest))
  finishes = finishable(played)
  for at in 0..played.spaces.size {
    if is_trapped_at(played, :usual, usual[at], finishes, at) { return at }
    if is_trapped_at(played, :youngest, youngest[at], finishes, at) { return at }
  }

  none
}

// Whether this space is a trap for this piece. `finishes` is from `finishable`.
pub fn is_trapped_at(
  played: Game,
  piece: Piece,
  is_reached: Bool,
  finishes: [Bool],
  at: Int,
) -> Bool {
  require played.has(at), finishes.size == played.spaces.size
  claim if is_reached == can_reach(played, piece, at)
      and every to in 0..finishes.size { finishes[to] == can_finish(played, to) } {
    result == is_trap_for(played, piece, at)
  }

  if is_reached and not finishes[at] { return true }
  may_roll = (is_reached and at != played.finish() and played.may_stay(at))
    or (piece is :youngest and played.head_start == at)
  may_roll and not rolled_spaces(played, at).any(to => finishes[to])
}

pub fn can_return_to_start(played: Game, is_reached: [Bool]) -> Bool {
  require is_reached.size == played.spaces.size

  for from, is_there in is_reached {
    if is_there and next_spaces(played, from).has(0) { return true }
  }

  false
}

// Every space that a piece can land on next.
fn next_spaces(played: Game, from: Int) -> List<Int> {
  require played.has(from)
  claim every to in result { is_move(played, from, to) }
  claim every to in 0..played.spaces.size {
    if is_move(played, from, to) { result.has(to) }
  }

  if from == played.finish() { return [] }
  sent = played.forced_moves(from)
  if played.may_stay(from) { sent + rolled_spaces(played, from) } else { sent }
}

// Every space that a roll can take a piece to.
fn rolled_spaces(played: Game, from: Int) -> List<Int> {
  require played.has(from)
  claim every to in result { played.has(to) and is_roll(played, from, to) }
  claim every to in 0..played.spaces.size {
    if is_roll(played, from, to) { result.has(to) }
  }

  var next = List<Int>()
  for roll in played.dice.lowest..played.dice.highest + 1 {
    if played.rolled_move(from, roll) is some(to) { next.push(to) }
  }

  next
}

// Whether every move from a marked space before `end` leads to a marked space.
spec fn is_closed_ahead(played: Game, marked: [Bool], end: Int) -> Bool {
  marked.size == played.spaces.size and end <= marked.size and every from in 0..end {
    every to in 0..marked.size {
      if marked[from] and is_move(played, from, to) { marked[to] }
    }
  }
}

fn first_spaces(played: Game, piece: Piece) -> List<Int> {
  claim every to in 0..played.spaces.size { result.has(to) == is_first(played, piece, to) }

  match piece {
    :usual => [0]
    :youngest => if played.head_start is some(from) { rolled_spaces(played, from) } else { [] }
  }
}

// For each space, whether this piece can ever land there, or begins there if it's Start. Most moves
// lead ahead, so a sweep from Start to Finish marks nearly all of them.
pub fn reachable(played: Game, piece: Piece) -> List<Bool> {
  claim result.size == played.spaces.size
  claim every at in 0..result.size { result[at] == can_reach(played, piece, at) }

  first = first_spaces(played, piece)
  var marked = List.filled_by(played.spaces.size, at => first.has(at)), has_grown = true
  while has_grown {
    invariant every at in 0..marked.size { not marked[at] or can_reach(played, piece, at) }

    // A sweep that adds no mark shows that none is missing.
    invariant has_grown or is_closed_ahead(played, marked, marked.size)

    has_grown = false
    for from in 0..played.spaces.size {
      invariant has_grown or is_closed_ahead(played, marked, from)

      if not marked[from] { continue }
      prove every to in 0..marked.size {
        if is_move(played, from, to) { can_reach(played, piece, to) }
      } by {
        reached_after_move(played, piece, from, to)
      }

      if mark_next(played, edit marked, from) { has_grown = true }
    }
  }

  prove every at in 0..marked.size {
    every moves: Moves {
      marked[at] or not is_reached_within(played, piece, at, moves.count)
    }
  } by {
    no_reached_space_is_missed(played, piece, marked, at, moves.count)
  }

  marked
}

// Marks the spaces that come after `from`, and returns whether any of them is new.
fn mark_next(played: Game, edit marked: [Bool], from: Int) -> Bool {
  require played.has(from), marked.size == played.spaces.size
  claim every at in 0..marked.size {
    marked[at] == ((old marked)[at] or is_move(played, from, at))
  }

  claim result or marked == old marked

  next = next_spaces(played, from)
  if next.all(to => marked[to]) { return false }
  for index, to in next {
    invariant every at in 0..marked.size {
      marked[at] == ((old marked)[at] or next[..index].has(at))
    }

    marked[to] = true
  }

  true
}

// Whether every space from `first` on that has a move to a marked space is marked.
spec fn is_closed_behind(played: Game, marked: [Bool], first: Int) -> Bool {
  marked.size == played.spaces.size and first >= 0 and every from in first..marked.size {
    every to in 0..marked.size {
      if marked[to] and is_move(played, from, to) { marked[from] }
    }
  }
}

// For each space, whether a piece that lands there can still finish.
pub fn finishable(played: Game) -> List<Bool> {
  claim result.size == played.spaces.size
  claim every at in 0..result.size { result[at] == can_finish(played, at) }

  var marked = List.filled(played.spaces.size, false), has_grown = true
  marked[played.finish()] = true
  while has_grown {
    // Every mark is right, and a sweep that adds none shows that none is missing.
    invariant every at in 0..marked.size { not marked[at] or can_finish(played, at) }
    invariant has_grown or is_closed_behind(played, marked, 0)

    has_grown = false
    for from in reverse 0..played.spaces.size {
      invariant marked[played.finish()]

      if not marked[from] and next_spaces(played, from).first_where(to => marked[to]) is some(_to) {
        proof finishes_after_move(played, from, _to)
        marked[from] = true
        has_grown = true
      }
    }
  }

  prove every at in 0..marked.size {
    every moves: Moves { marked[at] or not finishes_within(played, at, moves.count) }
  } by {
    no_finishing_space_is_missed(played, marked, at, moves.count)
  }

  marked
}

proof fn reached_in_time(played: Game, piece: Piece, to: Int, moves: Moves) {
  claim if is_reached_within(played, piece, to, moves.count) { can_reach(played, piece, to) }
}

proof fn reached_after_move(played: Game, piece: Piece, from: Int, to: Int) {
  claim if can_reach(played, piece, from) and is_move(played, from, to) {
    can_reach(played, piece, to)
  }

  prove every moves: Moves {
    if is_reached_within(played, piece, from, moves.count) and is_move(played, from, to) {
      can_reach(played, piece, to)
    }
  } by {
    reached_in_time(played, piece, to, Moves { count: max(moves.count, 0) + 1 })
  }
}

proof fn no_reached_space_is_missed(
  played: Game,
  piece: Piece,
  marked: [Bool],
  to: Int,
  moves: Int,
) {
  require played.has(to),
    is_closed_ahead(played, marked, played.spaces.size),
    every at in 0..marked.size { marked[at] or not is_first(played, piece, at) }
  claim if is_reached_within(played, piece, to, moves) { marked[to] }

  if moves > 0 {
    prove every from in 0..marked.size {
      if is_reached_within(played, piece, from, moves - 1) { marked[from] }
    } by {
      no_reached_space_is_missed(played, piece, marked, from, moves - 1)
    }
  }
}

proof fn finishes_in_time(played: Game, from: Int, moves: Moves) {
  claim if finishes_within(played, from, moves.count) { can_finish(played, from) }
}

proof fn finishes_after_move(played: Game, from: Int, to: Int) {
  require is_move(played, from, to), can_finish(played, to)
  claim can_finish(played, from)

  prove every moves: Moves {
    if finishes_within(played, to, moves.count) { can_finish(played, from) }
  } by {
    finishes_in_time(played, from, Moves { count: max(moves.count, 0) + 1 })
  }
}

proof fn no_finishing_space_is_missed(played: Game, marked: [Bool], from: Int, moves: Int) {
  require played.has(from), is_closed_behind(played, marked, 0), marked[played.finish()]
  claim if finishes_within(played, from, moves) { marked[from] }

  if moves > 0 {
    prove every to in 0..marked.size {
      if finishes_within(played, to, moves - 1) { marked[to] }
    } by {
      no_finishing_space_is_missed(played, marked, to, moves - 1)
    }
  }
}
