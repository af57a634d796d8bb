import ./game { Dice, Event }
import ./samples { cards, game_with }

fn turns_of(played: Game) -> Turns {
  :turns(turns) = Forecast.of(played).length else panic("it has no average")
  turns
}

fn is_near(actual: F64?, expected: F64) -> Bool {
  actual is some(value) and (value - expected).abs() < 1e-9
}

// Althoen, King and Schilling, "How long is a game of snakes and ladders?" (1993), give 39.2 turns.
test "Chutes and Ladders takes as long as the books say" {
  jumps = [
    (1, 38),
    (4, 14),
    (9, 31),
    (21, 42),
    (28, 84),
    (36, 44),
    (51, 67),
    (71, 91),
    (80, 100),
    (16, 6),
    (47, 26),
    (49, 11),
    (56, 53),
    (62, 19),
    (64, 60),
    (87, 24),
    (93, 73),
    (95, 75),
    (98, 78),
  ]
  turns =
    turns_of(game_with(100, jumps.map(((from, to)) => (from, Event.jump(to))), ending: :exact_roll))
  expect turns.average.to_fixed(1) == "39.2"
  expect turns.finished_by.find_where(chance => chance > 0.0) == 7
}

test "a missed turn counts, and another roll doesn't" {
  expect is_near(turns_of(game_with(2, [])).average, 7.0 / 6.0)
  expect is_near(turns_of(game_with(2, [(1, :miss_turn)])).average, 8.0 / 6.0)
  expect is_near(turns_of(game_with(2, [(1, :roll_again)])).average, 1.0)
}

test "rolling again takes no playing time, even if one turn takes thousands of rolls" {
  events = List.filled_by(29, index => {
    at = index + 1
    (at, if at <= 2 or at % 3 == 0 { Event.roll_again } else { :jump(1) })
  })

  expect turns_of(game_with(30, events, :three_sided)).minutes(players: 4) == 1
}

test "waiting for an exact roll takes turns, but isn't a landing" {
  forecast = Forecast.of(game_with(1, [], ending: :exact_roll))
  expect is_near(forecast.spaces[0].turns_left, 6.0) and is_near(forecast.spaces[0].landings, 0.0)
}

test "more players finish in fewer rounds" {
  turns = turns_of(game_with(1, [], ending: :exact_roll))
  expect turns.needed(0.5) == 4 and turns.needed(0.5, players: 2) == 2 and turns.needed(0.9) == 13
  expect turns.minutes(players: 3) == 2
}

test "traps and spaces that are never reached are pointed out" {
  events: List<(Int, Event)> = [(1, :jump(8)), (4, :jump(2)), (5, :jump(2)), (6, :jump(2))]
  forecast = Forecast.of(game_with(9, events, :three_sided))
  expect forecast.length is :trapped and is_near(forecast.spaces[9].landings, 1.0 / 3.0)
  expect forecast.spaces_that_are(:trap) == [2, 3, 4, 5, 6]
  expect forecast.spaces_that_are(:unreachable) == [7]
}

test "rare and sticky spaces are pointed out" {
  expect Forecast.of(game_with(20, [], :two_dice)).spaces_that_are(:rare) == [2]
  forecast = Forecast.of(game_with(6, [(3, :jump(2)), (4, :jump(2))], :three_sided))
  expect forecast.spaces_that_are(:sticky) == [2]
}

// Two spaces in every three slide back to Start.
fn gauntlet(finish: Int) -> Game {
  slides = List.filled_by(finish, at => (at, Event.jump(0))).filter(((at, _)) => at % 3 != 0)
  game_with(finish, slides, :three_sided)
}

test "a very long game has an average, though its turns aren't listed" {
  turns = turns_of(gauntlet(60))
  expect turns.average > 1e8 and turns.needed(0.5) is none
}

test "a game that's too long for a float says so" {
  forecast = Forecast.of(gauntlet(2100))
  expect forecast.length is :uncountable and forecast.spaces.all(space => space.landings is none)
}

test "Start has no landings at all unless something leads back to it" {
  expect Forecast.of(game_with(20, [], each(Dice.all))).spaces[0].landings == 0.0
}

test "a space with exactly 2 landings is sticky, however the sum is rounded" {
  forecast = Forecast.of(game_with(5, [(3, :jump(0)), (4, :jump(3))], ending: :exact_roll))
  expect is_near(forecast.spaces[3].landings, 2.0) and forecast.spaces[3].standing is :sticky
}

test standing {
  true, false, 0.0499       => :rare
  true, false, 0.05 - 1e-15 => :usual
  true, false, 1.9999       => :usual
  true, false, 2.0 - 1e-15  => :sticky
}

test "chances are worked out for the first 1,000 turns" {
  expect turns_of(gauntlet(60)).finished_by.size == 1001
}

test "a piece that's sent to its own card space lands and draws again, but one that stays doesn't" {
  var played = game_with(2, [(1, :take_card)], ending: :exact_roll)
  played.set_deck(cards([:jump(1), :nothing]))
  forecast = Forecast.of(played)
  expect is_near(forecast.spaces[1].landings, 1.0) and is_near(forecast.spaces[0].turns_left, 6.0)
}

test "a card that strands a piece makes a trap, and the pieces that it sends on still finish" {
  var played = game_with(3, [(2, :take_card)], :two_dice, :exact_roll)
  played.set_deck(cards([:forward(1), each(Event.nothing, :miss_turn, :roll_again)]))
  forecast = Forecast.of(played)
  expect forecast.length is :trapped and forecast.spaces_that_are(:trap) == [2]
  expect is_near(forecast.spaces[3].landings, 5.0 / 6.0)
}

fn with_head_start(take played: Game, number: Int) -> Forecast {
  played.set_head_start(number)
  Forecast.of(played)
}

test "the youngest doesn't obey her space at first, even after a wasted roll" {
  event = each(Event.miss_turn, :roll_again, :jump(0), :forward(1))
  forecast = with_head_start(game_with(2, [(1, event)], ending: :exact_roll), 1)
  expect forecast.youngest_length is some(:average(turns)) and is_near(turns, 6.0)
}

test "a space that only the youngest can land on has no landings, but isn't never reached" {
  forecast =
    with_head_start(game_with(9, [1, 2, 3].map(at => (at, Event.jump(9))), :three_sided), 6)
  expect forecast.spaces_that_are(:unreachable) == [4, 5, 6]
  expect forecast.spaces_that_are(:rare) == [7, 8] and forecast.spaces[7].landings == 0.0
}

test "the youngest's game may be too long for a float, or short while the others' is too long" {
  var played = gauntlet(2100)
  expect with_head_start(played, 3).youngest_length is some(:uncountable)
  played.stamp(2099, :nothing)
  forecast = with_head_start(played, 2099)
  expect forecast.length is :uncountable
  expect forecast.youngest_length is some(:average(turns)) and is_near(turns, 1.0)
}
