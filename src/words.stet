// The wording that the screen and the printout share.
import ./board { Refusal }
import ./game { Game }

// "Start", "Finish" or the number.
pub fn space_name(played: Game, number: Int) -> Text {
  if number == 0 { "Start" } else if number == played.finish() { "Finish" } else { "{number}" }
}

// What a player has to do on this space, or none if it has no event.
pub fn instruction(played: Game, number: Int) -> Text? {
  match played.spaces[number].event {
    :nothing => none
    :jump(to) if to > number => "Shortcut to {space_name(played, to)}"
    :jump(to) => "Slide back to {space_name(played, to)}"
    :forward(steps) => "Go forward {steps}"
    :back(steps) => "Go back {steps}"
    :miss_turn => "Miss a turn"
    :roll_again => "Roll again"
  }
}

pub fn explain(refusal: Refusal) -> Text {
  match refusal {
    :endless(chain) =>
      "A piece would be pushed around forever: {chain.map(at => "{at}").join(" → ")}."
    :trap(0) => "Not ready: there's no way to get from Start to Finish."
    :trap(number) =>
      "Not ready: a piece can reach space {number}, and could never finish from there."
    :start_or_finish => "Start and Finish can't be stamped or removed."
    :crossing => "The track can't cross itself."
    :boxed_in => "Start and Finish are both boxed in, so the track has no room to grow."
  }
}
