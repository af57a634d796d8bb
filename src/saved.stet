// The JSON file that a board is kept in. It's checked as it's read, since anyone can edit it.
import json { Json }
import ./board { Board }
import ./game { Dice, Ending, Game, Space }
import ./track { Direction, Track }
import ./words

// `steps[n]` leads from `spaces[n]` to the next.
data SavedBoard {
  title: Text,
  dice: Dice,
  ending: Ending,
  is_ready: Bool,
  steps: List<Direction>,
  spaces: List<Space>,
}

SavedBoard is Json { is_saved = true }

pub data Damaged { reason: Text }

pub fn encode(kept: Board) -> Text {
  json.pretty(json.encode(SavedBoard {
    title: kept.title,
    dice: kept.game.dice,
    ending: kept.game.ending,
    is_ready: kept.is_ready,
    steps: kept.track.steps(),
    spaces: kept.game.spaces,
  })) + "\n"
}

pub fn decode(bytes: [u8]) -> Board {
  file = json.decode_saved<SavedBoard>(bytes) catch e { fail Damaged { reason: "{e}" } }
  if file.steps.is_empty() or file.spaces.size != file.steps.size + 1 {
    fail Damaged { reason: "It needs at least one step, and one more space than steps." }
  }

  var path = Track.new(file.steps[0])
  for step in file.steps[1..] {
    if not path.extend(step) { fail Damaged { reason: words.explain(:crossing) } }
  }

  played = Game.of(file.spaces, file.dice, file.ending)
    else fail Damaged { reason: "Start or Finish has an event, or a jump leads off the track." }
  var opened = Board.of(path, played) catch refusal {
    fail Damaged { reason: words.explain(refusal) }
  }

  opened.title = file.title

  // A file that claims to be ready despite a trap opens as a draft, so that it can be mended.
  if file.is_ready {
    opened.mark_ready() catch _ {}
  }

  opened
}
