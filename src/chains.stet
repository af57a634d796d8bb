// Finds endless chains of forced moves.
import ./game { Game, Space, has_inserted }
import ./rules { sent_to }

// A number of moves with no limit, since `any n: Int` only covers 64 bits.
pub spec data Moves { count: Int }

// Whether a piece that lands on `from` is left alone after at most this many forced moves.
pub spec fn rests_within(spaces: [Space], from: Int, moves: Int) -> Bool {
  0 <= from < spaces.size and match sent_to(spaces, from) {
    none => true
    some(to) => moves > 0 and rests_within(spaces, to, moves - 1)
  }
}

pub spec fn comes_to_rest(spaces: [Space], from: Int) -> Bool {
  any moves: Moves { rests_within(spaces, from, moves.count) }
}

pub spec fn has_no_endless_chain(spaces: [Space]) -> Bool {
  every from in 0..spaces.size { comes_to_rest(spaces, from) }
}

// Whether a piece stays on `from`, or is sent to a space that's marked.
fn is_safe(played: Game, marked: [Bool], from: Int) -> Bool {
  require played.has(from), marked.size == played.spaces.size

  if played.forced_move(from) is some(to) { marked[to] } else { true }
}

// Whether the spaces before `end` include none that's left to mark.
spec fn is_settled(played: Game, marked: [Bool], end: Int) -> Bool {
  marked.size == played.spaces.size
    and end <= marked.size
    and every at in 0..end { marked[at] or not is_safe(played, marked, at) }
}

// Returns the first space from which forced moves never end.
pub fn find_endless(played: Game) -> Int? {
  claim (result is none) == has_no_endless_chain(played.spaces)
  claim if result is some(from) { played.has(from) and not comes_to_rest(played.spaces, from) }

  var rests = List.filled(played.spaces.size, false), has_grown = true
  while has_grown {
    // Every mark is right, and a sweep that adds none shows that none is missing.
    invariant every at in 0..rests.size { not rests[at] or comes_to_rest(played.spaces, at) }
    invariant has_grown or is_settled(played, rests, rests.size)

    has_grown = false
    for from in 0..played.spaces.size {
      invariant every at in 0..rests.size { not rests[at] or comes_to_rest(played.spaces, at) }

      if not rests[from] and is_safe(played, rests, from) {
        proof rests_after_move(played, from)
        rests[from] = true
        has_grown = true
      }
    }
  }

  prove every at in 0..rests.size {
    every moves: Moves {
      rests[at] or not rests_within(played.spaces, at, moves.count)
    }
  } by {
    none_is_missed(played, rests, at, moves.count)
  }

  rests.find(false)
}

proof fn rests_in_time(spaces: [Space], from: Int, moves: Moves) {
  claim if rests_within(spaces, from, moves.count) { comes_to_rest(spaces, from) }
}

proof fn rests_after_move(played: Game, from: Int) {
  require played.has(from),
    if played.forced_move(from) is some(to) { comes_to_rest(played.spaces, to) }
  claim comes_to_rest(played.spaces, from)

  if played.forced_move(from) is some(to) {
    prove every moves: Moves {
      if rests_within(played.spaces, to, moves.count) { comes_to_rest(played.spaces, from) }
    } by {
      rests_in_time(played.spaces, from, Moves { count: max(moves.count, 0) + 1 })
    }
  } else {
    rests_in_time(played.spaces, from, Moves { count: 0 })
  }
}

proof fn none_is_missed(played: Game, rests: [Bool], from: Int, moves: Int) {
  require played.has(from), is_settled(played, rests, played.spaces.size)
  claim if rests_within(played.spaces, from, moves) { rests[from] }

  if moves > 0 and played.forced_move(from) is some(to) {
    none_is_missed(played, rests, to, moves - 1)
  }
}

// Writing on the spaces can't make an endless chain.
pub proof fn notes_add_no_chain(before: [Space], after: [Space]) {
  require after.size == before.size, every at, space in after { space.event == before[at].event }
  claim if has_no_endless_chain(before) { has_no_endless_chain(after) }

  prove every from in 0..before.size {
    every moves: Moves {
      if rests_within(before, from, moves.count) { rests_within(after, from, moves.count) }
    }
  }
}

// Nor can moving Finish on, since a move that it changes ends on Finish or on the new, blank space.
pub proof fn drawing_adds_no_chain(before: Game, after: Game) {
  require has_inserted(before, after, before.spaces.size - 1)
  claim if has_no_endless_chain(before.spaces) { has_no_endless_chain(after.spaces) }

  prove every from in 0..before.spaces.size {
    every moves: Moves {
      if rests_within(before.spaces, from, moves.count) {
        rests_within(after.spaces, from, moves.count)
      }
    }
  } by {
    rests_despite_drawing(before, after, from, moves.count)
  }
}

proof fn rests_despite_drawing(before: Game, after: Game, from: Int, moves: Int) {
  require has_inserted(before, after, before.spaces.size - 1)
  claim if rests_within(before.spaces, from, moves) { rests_within(after.spaces, from, moves) }

  if moves > 0 and sent_to(before.spaces, from) is some(to) {
    rests_despite_drawing(before, after, to, moves - 1)
  }
}

// The spaces that a piece is pushed through from `from`, until one comes up for the second time.
pub fn trace_chain(played: Game, from: Int) -> List<Int> {
  var chain: List<Int> = [from], at = from
  while played.forced_move(at) is some(to) {
    is_repeat = chain.has(to)
    chain.push(to)
    if is_repeat { break }
    at = to
  }

  chain
}
