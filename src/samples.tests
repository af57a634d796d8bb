// Games and boards for the other tests.
import ./board { Board }
import ./game { Card, Dice, Ending, Event, Game, Steps }
import ./track { Direction, Track }

pub fn game_with(
  finish: Int,
  events: [(Int, Event)],
  dice: Dice = :six_sided,
  ending: Ending = :any_roll,
) -> Game {
  var made = Game.new()
  made.dice = dice
  made.ending = ending
  for number in 1..finish { made.insert(number) }
  for (number, event) in events { made.stamp(number, event) }
  made
}

// A board whose track winds down the page, in rows of this many spaces.
pub fn board_with(finish: Int, events: [(Int, Event)], columns: Int = 8) -> Board {
  var path = Track.new(:right)
  for number in 2..=finish {
    is_outward = number / columns % 2 == 0
    expect path.extend(
      if number % columns == 0 { :down } else if is_outward { :right } else { :left }
    )
  }

  Board.of(path, game_with(finish, events))
}

// Cards with these events, and no words.
pub fn cards(events: [Event]) -> List<Card> { events.map(event => Card { event }) }

// A board whose spaces are all in one row.
pub fn straight_track(events: [(Int, Event)] = [], finish: Int = 12) -> Board {
  board_with(finish, events, columns: finish + 1)
}

// The straight track whose Finish is 12, with a deck, and "take a card" on these spaces.
pub fn card_board(card_spaces: [Int], deck: [Event], others: [(Int, Event)] = []) -> Board {
  var made = straight_track(others)
  made.set_deck(cards(deck))
  for number in card_spaces { made.stamp(number, :take_card) }
  made
}

// What a generated game has between Start and Finish.
pub type Stamp =
  | blank
  | jump(u8)
  | forward(Steps)
  | back(Steps)
  | miss_turn
  | roll_again
  | take_card

pub type Stamps = List<Stamp> where it.size <= 24
pub type Deck = List<Stamp> where it.size <= 10

pub fn generated_game(stamps: Stamps, deck: Deck, dice: Dice, ending: Ending) -> Game {
  var made = game_with(stamps.size + 1, [], dice, ending)
  for index, stamp in stamps { made.stamp(index + 1, event_for(stamp, made)) }
  made.set_deck(cards(deck.map(stamp => if stamp is :take_card {
    :nothing
  } else {
    event_for(stamp, made)
  })))

  made
}

pub fn event_for(stamp: Stamp, played: Game) -> Event {
  match stamp {
    :blank => :nothing
    :jump(to) => :jump(Int(to) % played.spaces.size)
    :forward(steps) => :forward(steps)
    :back(steps) => :back(steps)
    :miss_turn => :miss_turn
    :roll_again => :roll_again
    :take_card => :take_card
  }
}

// A board that's drawn in straight strokes, each of which stops short if the track is in its way.
pub fn drawn(strokes: [(Direction, u8)]) -> Board {
  var made = Board.new()
  for (direction, length) in strokes {
    for _ in 0..length % 16 {
      made.extend(direction) catch _ { break }
    }
  }

  made
}

pub type Strokes = List<(Direction, u8)> where it.size <= 16

// A drawn board, with those of the stamps that it accepts.
pub fn generated_board(strokes: Strokes, stamps: [(u8, Stamp)]) -> Board {
  var made = drawn(strokes)
  for (number, stamp) in stamps {
    made.stamp(Int(number) % made.game.spaces.size, event_for(stamp, made.game)) catch _ {}
  }

  made
}

// Words with many of the widest letters in them.
pub fn wide_words(choices: [u8]) -> Text {
  others = "WWWWMm@      é龍Щ🐉".char_list()
  choices
    .map(choice => if choice % 3 == 0 {
      "{Char(32 + choice / 3 + choice % 11)}"
    } else {
      "{others[choice % others.size]}"
    })
    .join("")
}
