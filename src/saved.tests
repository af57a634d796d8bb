import ./chains { find_endless }
import ./samples { Deck, Stamps, board_with, drawn, generated_game }

test "a board reads back as it was saved" (
  stamps: Stamps,
  deck: Deck,
  dice: Dice,
  ending: Ending,
  title: Text,
  note: Text,
  head_start: u8,
) {
  played = generated_game(stamps, deck, dice, ending)
  if find_endless(played) is not none { return }
  var ours = Board.of(board_with(played.finish(), [], columns: 3).track, played)
  ours.title = title
  ours.write_note(1, note)
  ours.set_deck(played.deck.map(card => Card { ..card, note })) catch :card_full {}
  ours.toggle_head_start(Int(head_start) % played.spaces.size) catch :head_start_at_end {}
  ours.mark_ready() catch :trap(_) | :empty_deck {}
  expect decode(encode(ours).bytes) == ours
}

fn file_with(steps: Str, spaces: Str) -> Text {
  `{"title":"T","dice":"two_dice","ending":"exact_roll","is_ready":true,"steps":[`
    + steps
    + `],"spaces":[`
    + spaces
    + "]}"
}

test "a file that breaks a rule is refused" {
  (steps, spaces, reason) = each(
    ("", "\{}", "at least one step"),
    (`"up"`, `{},{},{}`, "one more space"),
    (`"up","down"`, `{},{},{}`, "cross itself"),
    (`"up"`, `{"event":"miss_turn"},{}`, "Start or Finish"),
    (`"up"`, `{},{"event":{"back":1}}`, "Start or Finish"),
    (`"up","up"`, `{},{"event":{"jump":3}},{}`, "off the track"),
    (`"up","up"`, `{},{"event":{"jump":-1}},{}`, "off the track"),
    (`"up","up"`, `{},{"event":{"jump":1}},{}`, "forever"),
    (`"up","up"`, `{},{"event":{"back":0}},{}`, "must be 1 to 9"),
    (`"up"`, `{},{"color":"red"}`, "isn't known"),
  )
  _ = decode(file_with(steps, spaces).bytes) catch damage {
    expect damage.reason.contains(reason)
    return
  }

  panic("it was accepted")
}

fn file_with_deck(deck: Str) -> Text {
  file_with(`"up","up"`, `{},{},{}`).trim_suffix("}") + `,"deck":[` + deck + "]}"
}

test "a file whose deck breaks a rule is refused" {
  deck = each(
    `{"event":{"jump":3}}`,
    `{"event":{"jump":-1}}`,
    `{"event":"take_card"}`,
    `{"note":"` + "W".repeat(121) + `"}`,
    `{},`.repeat(48) + `{}`,
  )
  expect decode(file_with_deck(deck).bytes) fails Damaged { .. }
  expect decode(file_with_deck(`{},`.repeat(47) + `{"event":{"jump":2}}`).bytes).game.deck.size
    == 48
}

test "a file from before there were cards has an empty deck" {
  expect decode(file_with(`"up"`, `{},{}`).bytes).game.deck.is_empty()
}

fn file_with_head_start(number: Int) -> Text {
  file_with(`"up","up"`, `{},{},{}`).trim_suffix("}") + `,"head_start":` + "{number}}"
}

test "a file whose head start isn't between Start and Finish is refused" {
  expect decode(file_with_head_start(each(-1, 0, 2, 3)).bytes) fails Damaged { .. }
  expect decode(file_with_head_start(1).bytes).game.head_start == 1
}

test "a board without a head start has the same file as before there were any" {
  opened = decode(file_with(`"up"`, `{},{}`).bytes)
  expect opened.game.head_start is none and not encode(opened).contains("head_start")
}

test "a file can't make a board with a trap ready" {
  expect not decode(file_with(`"up"`, `{},{}`).bytes).is_ready
  expect decode(file_with(`"up","up"`, `{},{},{}`).bytes).is_ready
}

test "nor one with a card space and no cards" {
  expect not decode(file_with(`"up","up"`, `{},{"event":"take_card"},{}`).bytes).is_ready
}

test "nor one that would trap the youngest" {
  file = file_with(`"up","up","up"`, `{},{},{"event":{"forward":1}},{}`)
  expect decode(file.bytes).is_ready
  expect not decode((file.trim_suffix("}") + `,"head_start":2}`).bytes).is_ready
}

test "a track that grew before Start reads back in the same shape" {
  var ours = drawn([(:right, 1), (:down, 2), (:left, 2), (:up, 1), (:right, 1)])
  ours.insert(3)
  expect ours.track.cells[0] != Board.new().track.cells[0]
  opened = decode(encode(ours).bytes)
  expect opened.track.steps() == ours.track.steps() and opened.game == ours.game
}
