import ./chains { find_endless }
import ./game { Card, Event, Space, Steps }
import ./model { average_from, finishes_on }
import ./page { Element, printed }
import ./paper { PrintedCard, cut_cards }
import ./samples {
  Deck, Stamps, board_with, card_board, cards, game_with, generated_game, straight_track,
}

test "the rule card has the board's own rules, and every special space" {
  var shown = board_with(47, [(3, :jump(47)), (9, :miss_turn), (20, :jump(0))])
  shown.set_rules(:four_sided, :exact_roll)
  shown.write_note(9, "Stuck in the swamp, up to your knees in mud and <frogs>")
  shown.write_note(10, "Sing!")
  text = rule_card(shown, Layout.of(shown)).into_text()
  expect text.contains("roll a 4-sided die and move") and text.contains("You need an exact roll.")
  expect text.contains("<b>3:</b> Shortcut to Finish.")
    and text.contains("<b>20:</b> Slide to Start.")
  expect text.contains(
    "Miss a turn. <i>Stuck in the swamp, up to your knees in mud and &lt;frogs&gt;</i>"
  )
  expect text.contains("<b>10:</b> <i>Sing!</i>") and text.count("<li><b>") == 4
  expect text.contains(words.length(Forecast.of(shown.game))) and text.contains("the 4 sheets")
}

test "the printout has the rule card and every sheet" {
  printout = Printout.of(board_with(47, []))
  expect printout.sheet_count == 4 and printout.html.count(`class="sheet"`) == 4
  expect printout.html.count(`class="card"`) == 1
}

test "a draft with a trap says so on its rule card" {
  var shown = board_with(9, [])
  shown.set_rules(:two_dice, :exact_roll)
  html = Printout.of(shown).html
  expect html.contains("been marked ready") and html.contains("may never end")
}

// The game that a family would play if all they had was this rule card, this deck and a track of
// this length.
fn game_as_printed(rules: Element, deck: [PrintedCard], finish: Int) -> Game {
  [begin, roll, obey, win] = rules.only("ol").all("li").map(rule => rule.text)[..] else {
    panic("the rule card has other rules")
  }

  expect obey
    == "Do what the space that you land on says. If it sends you to another, do what that one says too. No move goes beyond Start or Finish."

  var played = game_with(finish, [], dice_in(roll), ending_in(win))
  played.set_head_start(head_start_in(begin))
  expect rules.all("p").any(rule => rule.text == whose_figures) == (played.head_start is not none)
  for item in rules.all("ul").flat_map(list => list.all("li")) {
    (name, note) = (item.only("b").text, item.only("i").text)
    number = number_of(name.trim_suffix(":"), finish)
    instruction = item.text.trim_prefix("{name} ").trim_suffix(note)
    expect played.spaces[number] == Space {}  // No space is listed twice.
    played.write_note(number, note)
    if instruction.is_empty() { continue }
    played.stamp(number, event_in(instruction.trim_suffix(". "), number, finish))
  }

  played.set_deck(deck.map(face => Card {
    event: effect_in(face.effect, finish),
    note: face.lines.join(" "),
  }))

  expect rules.all("p").any(rule => rule.text == how_cards_work)
    == played.spaces.any(space => space.event is :take_card)
  played
}

const how_cards_work = "When you land on a “Take a card” space, draw a card at random, do what it says, and shuffle it back into the deck at once. If you're sent to a card space, even the same one, draw again. Don't draw for staying where you are."

const whose_figures =
  "The usual average, playing times and landings are for pieces that begin on Start."

fn head_start_in(rule: Str) -> Int? {
  if rule == "Everyone begins on Start. Pieces may share a space." { return none }
  (number, rest) = rule.trim_prefix("The youngest begins on space ").cut(',')
  expect rest
    == " marked HEAD START. She doesn't obey that space then, and just rolls on her first turn. After that she plays like the others, who begin on Start. Pieces may share a space."
  number.to_int() else panic("where does she begin? {rule}")
}

fn effect_in(effect: Str, finish: Int) -> Event {
  match effect.words().list()[..] {
    ["Stay", "where", "you", "are"] => :nothing
    ["Go", "to", number] if number.to_int() is some(to) => :jump(to)
    ["Go", "to", name, number] if number == "({number_of(name, finish)})" =>
      :jump(number_of(name, finish))
    else => event_in(effect, 0, finish)
  }
}

fn dice_in(rule: Str) -> Dice {
  match rule.trim_prefix("On your turn, ").trim_suffix(" and move that many spaces.") {
    "roll one die" => :six_sided
    "roll two dice, add them up," => :two_dice
    "roll a 1-2-3 die (on an ordinary die, 4 counts as 1, 5 as 2, and 6 as 3)" => :three_sided
    "roll a 4-sided die" => :four_sided
    "roll an 8-sided die" => :eight_sided
    else => panic("what's rolled? {rule}")
  }
}

fn ending_in(rule: Str) -> Ending {
  match rule.trim_prefix("The first to land on Finish wins. ") {
    "You don't need an exact roll." => :any_roll
    "You need an exact roll. If yours is too high, stay where you are, and your turn is over." =>
      :exact_roll
    "If your roll is too high, count up to Finish and then backward." => :bounce_back
    else => panic("how does it end? {rule}")
  }
}

fn event_in(instruction: Str, from: Int, finish: Int) -> Event {
  match instruction.words().list()[..] {
    ["Shortcut", "to", to] if number_of(to, finish) > from => :jump(number_of(to, finish))
    ["Slide", "to", to] if number_of(to, finish) < from => :jump(number_of(to, finish))
    ["Go", "forward", count] if count.to_int() is some(steps) => :forward(steps)
    ["Go", "back", count] if count.to_int() is some(steps) => :back(steps)
    ["Miss", "a", "turn"] => :miss_turn
    ["Roll", "again"] => :roll_again
    ["Take", "a", "card"] => :take_card
    else => panic("what happens on {from}? {instruction}")
  }
}

fn number_of(name: Str, finish: Int) -> Int {
  match name {
    "Start" => 0
    "Finish" => finish
    else => name.to_int() else panic("which space is {name}?")
  }
}

test "the rule card and the deck describe the board's game, whatever its stamps and cards" (
  stamps: Stamps,
  deck: Deck,
  dice: Dice,
  ending: Ending,
  noted: u8,
  head_start: u8?,
) {
  played = generated_game(stamps, deck, dice, ending)
  if find_endless(played) is not none { return }  // A board never holds such a game.
  var shown = Board.of(board_with(played.finish(), []).track, played)
  shown.write_note(Int(noted) % played.spaces.size, "Roar & <hop>")
  shown.set_deck(played.deck.map(card => Card { ..card, note: "Go to 1 & <hop>" }))
  if head_start is some(choice) {
    shown.toggle_head_start(Int(choice) % played.spaces.size) catch :head_start_at_end {}
  }

  expect game_as_printed(printed(shown).only("section"), cut_cards(shown), played.finish())
    == shown.game
}

// The fewest turns in which one of the players has this chance to finish.
fn turns_for(finishes: [F64], chance: F64, players: Int) -> Int {
  turns = List.filled_by(finishes.size, turn => turn)
  turns.find_where(turn => 1.0 - (1.0 - finishes[..turn + 1].sum()).powi(players) >= chance)
    else panic("the model didn't play long enough")
}

test "the rule card's forecast is the model's, for the game that's read from the printout" {
  // Two dice couldn't finish exactly from space 18, so it has a stamp.
  var shown = board_with(19, [
    (2, :jump(11)),
    (4, :miss_turn),
    (7, :roll_again),
    (9, :forward(4)),
    (15, :jump(3)),
    (18, :back(2)),
  ])
  if each(false, true) {
    shown.set_deck(cards([
      :back(2),
      :back(2),
      :nothing,
      :miss_turn,
      :roll_again,
      :jump(0),
      :jump(13),
      :forward(9),
    ]))
    for number in [6, 8, 13] { shown.stamp(number, :take_card) }
  }

  shown.set_rules(each(Dice.all), each(Ending.all))
  if each(false, true) { shown.toggle_head_start(15) }
  rules = printed(shown).only("section")
  played = game_as_printed(rules, cut_cards(shown), 19)
  expect played == shown.game

  finishes = finishes_on(played, 1000)
  expect finishes.sum() > 1.0 - 1e-9
  average = List.filled_by(finishes.size, turn => F64(turn) * finishes[turn]).sum()
  (half, most) = (turns_for(finishes, 0.5, 1), turns_for(finishes, 0.9, 1))
  times = [2, 3, 4].map(players => {
    seconds = turns_for(finishes, 0.5, players) * players * 15
    "{players} players: {seconds.ceil_div(60)} min"
  })

  paragraphs = rules.all("p").map(paragraph => paragraph.text)
  expect paragraphs.has(
    "A lone piece needs {average.to_fixed(1)} turns on average. Half of its games are over within {half} turns, and 9 in 10 within {most} turns."
  )
  expect paragraphs.has("A typical game, at 15 seconds a turn, for {times.join(", ")}.")
  expect paragraphs.filter(paragraph => paragraph.contains("youngest"))
    == if played.head_start is some(begin) {
      [
        "With her head start, the youngest needs {average_from(played, begin).to_fixed(1)} turns on average.",
      ]
    } else {
      List<Text>()
    }
}

test "the rule card doesn't make up a length for a game that's too long to work out" {
  slides = List.filled_by(60, at => (at, Event.jump(0))).filter(((at, _)) => at % 3 != 0)
  var shown = board_with(60, slides)
  shown.set_rules(:three_sided, :any_roll)
  rules = printed(shown).only("section").text
  expect rules.contains("needs over a million turns on average")
  expect rules.contains("over only after more than 1,000 turns")
    and rules.contains("2 players: many hours")
}

test "the rule card says how many cards there are, or that there are none" {
  expect Printout.of(card_board([4], [:nothing, :nothing])).html.contains("The deck has 2 cards")
  expect Printout.of(card_board([4], [])).html.contains("no cards yet, so for now nothing happens")
}

test "the rule card gives no average for a youngest who can be trapped" {
  var shown = straight_track([(11, :back(2))])
  shown.set_rules(:two_dice, :exact_roll)
  shown.toggle_head_start(11)
  rules = printed(shown).only("section").text
  expect rules.contains("the youngest can get trapped") and rules.contains("A lone piece needs")
  expect not rules.contains("youngest needs") and not rules.contains("veryone")
}
