// Finds endless chains of forced moves: those that no run of cards can end.
import ./game { Game, has_inserted }
import ./rules { can_send, can_stay }

// A number of moves with no limit, since `any n: Int` only covers 64 bits.
pub spec data Moves { count: Int }

// Whether a piece that lands on `from` is left alone after at most this many forced moves, if it
// draws the right cards.
pub spec fn rests_within(played: Game, from: Int, moves: Int) -> Bool {
  can_stay(played, from)
    or (moves > 0 and any to in 0..played.spaces.size {
      can_send(played, from, to) and rests_within(played, to, moves - 1)
    })
}

pub spec fn comes_to_rest(played: Game, from: Int) -> Bool {
  any moves: Moves { rests_within(played, from, moves.count) }
}

pub spec fn has_no_endless_chain(played: Game) -> Bool {
  every from in 0..played.spaces.size { comes_to_rest(played, from) }
}

// Whether a piece can stay on `from`, or be sent to a space that's marked.
spec fn has_way_out(played: Game, marked: [Bool], from: Int) -> Bool {
  can_stay(played, from) or any to in 0..marked.size { marked[to] and can_send(played, from, to) }
}

fn is_safe(played: Game, marked: [Bool], from: Int) -> Bool {
  require played.has(from), marked.size == played.spaces.size
  claim result == has_way_out(played, marked, from)

  played.may_stay(from) or played.forced_moves(from).any(to => marked[to])
}

// Whether the spaces before `end` include none that's left to mark.
spec fn is_settled(played: Game, marked: [Bool], end: Int) -> Bool {
  marked.size == played.spaces.size
    and end <= marked.size
    and every at in 0..end { marked[at] or not has_way_out(played, marked, at) }
}

// Returns the first space from which forced moves never end.
pub fn find_endless(played: Game) -> Int? {
  claim (result is none) == has_no_endless_chain(played)
  claim if result is some(from) { played.has(from) and not comes_to_rest(played, from) }

  var rests = List.filled(played.spaces.size, false), has_grown = true
  while has_grown {
    // Every mark is right, and a sweep that adds none shows that none is missing.
    invariant every at in 0..rests.size { not rests[at] or comes_to_rest(played, at) }
    invariant has_grown or is_settled(played, rests, rests.size)

    has_grown = false
    for from in 0..played.spaces.size {
      invariant every at in 0..rests.size { not rests[at] or comes_to_rest(played, at) }

      if not rests[from] and is_safe(played, rests, from) {
        proof rests_by_way_out(played, rests, from)
        rests[from] = true
        has_grown = true
      }
    }
  }

  prove every at in 0..rests.size {
    every moves: Moves { rests[at] or not rests_within(played, at, moves.count) }
  } by {
    none_is_missed(played, rests, at, moves.count)
  }

  rests.find(false)
}

proof fn rests_in_time(played: Game, from: Int, moves: Moves) {
  claim if rests_within(played, from, moves.count) { comes_to_rest(played, from) }
}

proof fn rests_after_move(played: Game, from: Int, to: Int) {
  require played.has(to)
  claim if can_send(played, from, to) and comes_to_rest(played, to) { comes_to_rest(played, from) }

  prove every moves: Moves {
    if can_send(played, from, to) and rests_within(played, to, moves.count) {
      comes_to_rest(played, from)
    }
  } by {
    rests_in_time(played, from, Moves { count: max(moves.count, 0) + 1 })
  }
}

proof fn rests_by_way_out(played: Game, rests: [Bool], from: Int) {
  require rests.size == played.spaces.size,
    has_way_out(played, rests, from),
    every at in 0..rests.size { not rests[at] or comes_to_rest(played, at) }
  claim comes_to_rest(played, from)

  prove every to in 0..rests.size {
    if rests[to] and can_send(played, from, to) { comes_to_rest(played, from) }
  } by {
    rests_after_move(played, from, to)
  }
}

proof fn none_is_missed(played: Game, rests: [Bool], from: Int, moves: Int) {
  require played.has(from), is_settled(played, rests, played.spaces.size)
  claim if rests_within(played, from, moves) { rests[from] }

  if moves > 0 {
    prove every to in 0..rests.size {
      if rests_within(played, to, moves - 1) { rests[to] }
    } by {
      none_is_missed(played, rests, to, moves - 1)
    }
  }
}

spec fn has_same_events(before: Game, after: Game) -> Bool {
  after.deck == before.deck
    and after.spaces.size == before.spaces.size
    and every at, space in after.spaces { space.event == before.spaces[at].event }
}

// Writing on the spaces can't make an endless chain, and nor can other dice, another ending or a
// head start.
pub proof fn same_events_add_no_chain(before: Game, after: Game) {
  require has_same_events(before, after)
  claim if has_no_endless_chain(before) { has_no_endless_chain(after) }

  prove every from in 0..before.spaces.size {
    every moves: Moves {
      if rests_within(before, from, moves.count) { rests_within(after, from, moves.count) }
    }
  }
}

// Nor can moving Finish on, since a move that it changes ends on Finish or on the new, blank space.
pub proof fn drawing_adds_no_chain(before: Game, after: Game) {
  require has_inserted(before, after, before.spaces.size - 1)
  claim if has_no_endless_chain(before) { has_no_endless_chain(after) }

  prove every from in 0..before.spaces.size {
    every moves: Moves {
      if rests_within(before, from, moves.count) { rests_within(after, from, moves.count) }
    }
  } by {
    rests_despite_drawing(before, after, from, moves.count)
  }
}

proof fn rests_despite_drawing(before: Game, after: Game, from: Int, moves: Int) {
  require has_inserted(before, after, before.spaces.size - 1)
  claim if rests_within(before, from, moves) { rests_within(after, from, moves) }

  if moves > 0 {
    prove every to in 0..before.spaces.size {
      if rests_within(before, to, moves - 1) { rests_within(after, to, moves - 1) }
    } by {
      rests_despite_drawing(before, after, to, moves - 1)
    }
  }
}

// Chains that have every space that a piece can be pushed to from `from`. It takes several if cards
// lead different ways, and each of the later ones branches from an earlier one.
pub fn trace_chains(played: Game, from: Int) -> List<List<Int>> {
  var named = Set.of([from])
  var chains: List<List<Int>> = [trace_chain(played, from, edit named)]
  while named.keys().first_where(at => not named.has_all(Set.of(played.forced_moves(at))))
      is some(fork) {
    chains.push(trace_chain(played, fork, edit named))
  }

  chains
}

// The spaces that a piece is pushed through from `from`, until it has to go to one that's been
// named.
fn trace_chain(played: Game, from: Int, edit named: Set<Int>) -> List<Int> {
  var chain: List<Int> = [from], moves = played.forced_moves(from)
  while moves.first_where(to => not named.has(to)) is some(to) {
    named.add(to)
    chain.push(to)
    moves = played.forced_moves(chain[chain.size - 1])
  }

  chain + moves.first_items(1)
}
