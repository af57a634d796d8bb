// The rules of play as a player would follow them, a space at a time. Only proofs use this file.
// It calls nothing of the program's, so that a slip there can't change what the claims mean.
import ./game { Dice, Ending, Space }

pub spec fn can_roll(dice: Dice, roll: Int) -> Bool {
  match dice {
    :three_sided => 1 <= roll <= 3
    :four_sided => 1 <= roll <= 4
    :six_sided => 1 <= roll <= 6
    :eight_sided => 1 <= roll <= 8
    :two_dice => 1 + 1 <= roll <= 6 + 6
  }
}

// Where a piece ends up if it counts back from `at`. It can't go beyond Start.
pub spec fn counted_back(at: Int, count: Int) -> Int {
  if count <= 0 or at <= 0 { at } else { counted_back(at - 1, count - 1) }
}

// Where a piece ends up if it counts ahead from `at`, or none if it may not move.
pub spec fn counted_ahead(at: Int, count: Int, finish: Int, ending: Ending) -> Int? {
  if count <= 0 { return at }
  if at < finish { return counted_ahead(at + 1, count - 1, finish, ending) }
  match ending {
    :any_roll => at
    :exact_roll => none
    :bounce_back => counted_back(at, count)
  }
}

// Where the stamp on `from` sends a piece, or none if the piece stays there. Whatever the ending,
// "go forward" stops on Finish.
pub spec fn sent_to(spaces: [Space], from: Int) -> Int? {
  if not 0 <= from < spaces.size { return none }
  match spaces[from].event {
    :jump(to) => to
    :forward(steps) => counted_ahead(from, steps, spaces.size - 1, :any_roll)
    :back(steps) => counted_back(from, steps)
    :nothing | :miss_turn | :roll_again => none
  }
}

pub proof fn counting_back_subtracts(at: Int, count: Int) {
  about counted_back
  claim if at >= 0 and count >= 0 { counted_back(at, count) == max(at - count, 0) }
}

pub proof fn counting_ahead_adds(at: Int, count: Int, finish: Int, ending: Ending) {
  about counted_ahead
  claim if 0 <= at <= finish and count >= 0 {
    counted = counted_ahead(at, count, finish, ending)
    if at + count <= finish {
      counted == at + count
    } else {
      match ending {
        :any_roll => counted == finish
        :exact_roll => counted is none
        :bounce_back => counted == max(2 * finish - at - count, 0)
      }
    }
  }
}
