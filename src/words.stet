// The wording that the screen and the printout share.
import ./board { Refusal }
import ./forecast { Forecast, YoungestLength, Turns, max_turns }
import ./game { Card, Event, Game, max_card_characters, max_cards }

// "Start", "Finish" or the number.
pub fn space_name(played: Game, number: Int) -> Text {
  if number == 0 { "Start" } else if number == played.finish() { "Finish" } else { "{number}" }
}

// What a player has to do on this space, or none if it has no event.
pub fn instruction(played: Game, number: Int) -> Text? {
  match played.spaces[number].event {
    :jump(to) if to > number => "Shortcut to {space_name(played, to)}"
    :jump(to) => "Slide to {space_name(played, to)}"
    else => plain_instruction(played.spaces[number].event)
  }
}

// What a player has to do with this card. Start and Finish have printed numbers too.
pub fn effect(played: Game, card: Card) -> Text {
  match card.event {
    :jump(to) if played.is_inner(to) => "Go to {to}"
    :jump(to) => "Go to {space_name(played, to)} ({to})"
    else => plain_instruction(card.event) else "Stay where you are"
  }
}

// The events that are worded alike on a space and on a card.
table plain_instruction(event: Event) -> Text? {
  :nothing or :jump(_) => none
  :forward(steps)      => "Go forward {steps}"
  :back(steps)         => "Go back {steps}"
  :miss_turn           => "Miss a turn"
  :roll_again          => "Roll again"
  :take_card           => "Take a card"
}

pub const no_cards = "The deck is empty. Press a to add a card."

pub fn explain(refusal: Refusal) -> Text {
  match refusal {
    :endless(chains) => {
      ways = chains.map(chain => chain.map(at => "{at}").join(" → "))
      "A piece would be pushed around forever: {ways.join(", or ")}."
    }
    :trap(0) => "Not ready: there's no way to get from Start to Finish."
    :trap(number) =>
      "Not ready: a piece can reach space {number}, and could never finish from there."
    :empty_deck => "Not ready: there's a card space, but the deck is empty. Press k to add cards."
    :start_or_finish => "Start and Finish can't be stamped or removed."
    :head_start_at_end => "Start and Finish can't have the head start. Choose a space between them."
    :crossing => "The track can't cross itself."
    :boxed_in => "Start and Finish are both boxed in, so the track has no room to grow."
    :deck_full => "The deck is full: it can't have more than {max_cards} cards."
    :card_full => "That's too long: a card has room for {max_card_characters} characters."
  }
}

// A number with as many digits as a family would care about.
pub fn amount(value: F64) -> Text {
  if value == 0.0 { return "0" }
  if value < 0.05 { return "almost 0" }
  if value < 99.95 { return value.to_fixed(1) }
  if value.round().to_int(0, 1_000_000) is some(whole) {
    whole.with_commas()
  } else {
    "over a million"
  }
}

// How many turns a lone piece needs.
pub fn length(outlook: Forecast) -> Text {
  match outlook.length {
    :trapped => "A piece can get trapped, so a game may never end."
    :uncountable => "A game would take more turns than can be counted."
    :turns(turns) => "A lone piece needs {amount(turns.average)} turns on average. Half of its games are over {within(turns.needed(0.5))}, and 9 in 10 {within(turns.needed(0.9))}."
  }
}

// It goes before the usual figures, on a board that has a head start.
pub const usual_figures =
  "The usual average, playing times and landings are for pieces that begin on Start."

pub table youngest_length(outlook: YoungestLength) -> Text {
  :average(turns) => "With her head start, the youngest needs {amount(turns)} turns on average."
  :trapped        => "With her head start, the youngest can get trapped, and may never finish."
  :uncountable    => "With her head start, the youngest would need more turns than can be counted."
}

fn within(turns: Int?) -> Text {
  count = turns else return "only after more than {max_turns.with_commas()} turns"
  "within {count.with_noun("turn", "turns")}"
}

pub fn playing_time(turns: Turns, players: Int) -> Text {
  minutes = turns.minutes(players) else return "{players} players: many hours"
  "{players} players: {minutes} min"
}

test "amounts are rounded for reading" {
  expect [0.0, 0.01, 2.25001, 99.96, 1234.5, 1e300].map(value => amount(value))
    == ["0", "almost 0", "2.3", "100", "1,235", "over a million"]
}
