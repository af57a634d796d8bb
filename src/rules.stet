// The rules of play as a player would follow them, a space at a time. Only proofs use this file.
// It calls nothing of the program's, so that a slip there can't change what the claims mean.
import ./game { Dice, Ending, Event, Game }

pub spec fn can_roll(dice: Dice, roll: Int) -> Bool {
  match dice {
    :three_sided => 1 <= roll <= 3
    :four_sided => 1 <= roll <= 4
    :six_sided => 1 <= roll <= 6
    :eight_sided => 1 <= roll <= 8
    :two_dice => 1 + 1 <= roll <= 6 + 6
  }
}

// Where a piece ends up if it counts back from `at`. It can't go beyond Start.
pub spec fn counted_back(at: Int, count: Int) -> Int {
  if count <= 0 or at <= 0 { at } else { counted_back(at - 1, count - 1) }
}

// Where a piece ends up if it counts ahead from `at`, or none if it may not move.
pub spec fn counted_ahead(at: Int, count: Int, finish: Int, ending: Ending) -> Int? {
  if count <= 0 { return at }
  if at < finish { return counted_ahead(at + 1, count - 1, finish, ending) }
  match ending {
    :any_roll => at
    :exact_roll => none
    :bounce_back => counted_back(at, count)
  }
}

// Where a stamp or a card sends a piece that's on `from`, or none if the piece stays there.
// Whatever the ending, "go forward" stops on Finish.
pub spec fn sent_to(event: Event, from: Int, finish: Int) -> Int? {
  match event {
    :jump(to) => to
    :forward(steps) => counted_ahead(from, steps, finish, :any_roll)
    :back(steps) => counted_back(from, steps)
    :nothing | :miss_turn | :roll_again | :take_card => none
  }
}

// With an empty deck, a card space is a plain one.
pub spec fn draws_card(played: Game, at: Int) -> Bool {
  0 <= at < played.spaces.size and played.spaces[at].event is :take_card and played.deck.size > 0
}

// Whether a piece that lands on `from` can be sent straight to `to`, by its stamp or by some card.
pub spec fn can_send(played: Game, from: Int, to: Int) -> Bool {
  finish = played.spaces.size - 1
  0 <= from <= finish
    and if draws_card(played, from) {
      any card in played.deck { sent_to(card.event, from, finish) == to }
    } else {
      sent_to(played.spaces[from].event, from, finish) == to
    }
}

// Whether a piece that lands on `at` can be left there, by its stamp or by some card.
pub spec fn can_stay(played: Game, at: Int) -> Bool {
  finish = played.spaces.size - 1
  0 <= at <= finish
    and if draws_card(played, at) {
      any card in played.deck { sent_to(card.event, at, finish) is none }
    } else {
      sent_to(played.spaces[at].event, at, finish) is none
    }
}

pub proof fn counting_back_subtracts(at: Int, count: Int) {
  about counted_back
  claim if at >= 0 and count >= 0 { counted_back(at, count) == max(at - count, 0) }
}

pub proof fn counting_ahead_adds(at: Int, count: Int, finish: Int, ending: Ending) {
  about counted_ahead
  claim if 0 <= at <= finish and count >= 0 {
    counted = counted_ahead(at, count, finish, ending)
    if at + count <= finish {
      counted == at + count
    } else {
      match ending {
        :any_roll => counted == finish
        :exact_roll => counted is none
        :bounce_back => counted == max(2 * finish - at - count, 0)
      }
    }
  }
}
