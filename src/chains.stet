// Finds endless chains of forced moves.
import ./game { Game }
import ./rules { sent_to }

// A number of moves with no limit, since `any n: Int` only covers 64 bits.
pub spec data Moves { count: Int }

// Whether a piece that lands on `from` is left alone after at most this many forced moves.
pub spec fn rests_within(played: Game, from: Int, moves: Int) -> Bool {
  0 <= from < played.spaces.size and match sent_to(played.spaces, from) {
    none => true
    some(to) => moves > 0 and rests_within(played, to, moves - 1)
  }
}

pub spec fn comes_to_rest(played: Game, from: Int) -> Bool {
  any moves: Moves { rests_within(played, from, moves.count) }
}

pub spec fn has_no_endless_chain(played: Game) -> Bool {
  every from in 0..played.spaces.size { comes_to_rest(played, from) }
}

// Whether a piece stays on `from`, or is sent to a space that's marked.
fn is_safe(played: Game, marked: [Bool], from: Int) -> Bool {
  require played.has(from), marked.size == played.spaces.size

  if played.forced_move(from) is some(to) { marked[to] } else { true }
}

// Whether the spaces before `end` include none that's left to mark.
spec fn is_settled(played: Game, marked: [Bool], end: Int) -> Bool {
  marked.size == played.spaces.size
    and end <= marked.size
    and every at in 0..end { marked[at] or not is_safe(played, marked, at) }
}

// Returns the first space from which forced moves never end.
pub fn find_endless(played: Game) -> Int? {
  claim (result is none) == has_no_endless_chain(played)
  claim if result is some(from) { played.has(from) and not comes_to_rest(played, from) }

  var rests = List.filled(played.spaces.size, false), has_grown = true
  while has_grown {
    // Every mark is right, and a sweep that adds none shows that none is missing.
    invariant every at in 0..rests.size { not rests[at] or comes_to_rest(played, at) }
    invariant has_grown or is_settled(played, rests, rests.size)

    has_grown = false
    for from in 0..played.spaces.size {
      invariant every at in 0..rests.size { not rests[at] or comes_to_rest(played, at) }

      if not rests[from] and is_safe(played, rests, from) {
        proof rests_after_move(played, from)
        rests[from] = true
        has_grown = true
      }
    }
  }

  prove every at in 0..rests.size {
    every moves: Moves { rests[at] or not rests_within(played, at, moves.count) }
  } by {
    none_is_missed(played, rests, at, moves.count)
  }

  rests.find(false)
}

proof fn rests_in_time(played: Game, from: Int, moves: Moves) {
  claim if rests_within(played, from, moves.count) { comes_to_rest(played, from) }
}

proof fn rests_after_move(played: Game, from: Int) {
  require played.has(from), if played.forced_move(from) is some(to) { comes_to_rest(played, to) }
  claim comes_to_rest(played, from)

  if played.forced_move(from) is some(to) {
    prove every moves: Moves {
      if rests_within(played, to, moves.count) { comes_to_rest(played, from) }
    } by {
      rests_in_time(played, from, Moves { count: max(moves.count, 0) + 1 })
    }
  } else {
    rests_in_time(played, from, Moves { count: 0 })
  }
}

proof fn none_is_missed(played: Game, rests: [Bool], from: Int, moves: Int) {
  require played.has(from), is_settled(played, rests, played.spaces.size)
  claim if rests_within(played, from, moves) { rests[from] }

  if moves > 0 and played.forced_move(from) is some(to) {
    none_is_missed(played, rests, to, moves - 1)
  }
}

// The spaces that a piece is pushed through from `from`, until one comes up for the second time.
pub fn trace_chain(played: Game, from: Int) -> List<Int> {
  var chain: List<Int> = [from], at = from
  while played.forced_move(at) is some(to) {
    is_repeat = chain.has(to)
    chain.push(to)
    if is_repeat { break }
    at = to
  }

  chain
}
