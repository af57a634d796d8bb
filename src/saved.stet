// The JSON file that a board is saved in. It's checked as it's read, since anyone can edit it.
import json { Json }
import ./board { Board }
import ./game { Card, Dice, Ending, Game, Space }
import ./track { Direction, Track, has_steps, is_same_shape }
import ./words

// `steps[n]` leads from `spaces[n]` to the next.
data SavedBoard {
  title: Text,
  dice: Dice,
  ending: Ending,
  is_ready: Bool,
  steps: List<Direction>,
  spaces: List<Space>,
  deck: List<Card> = [],
  head_start: Int? = none,
}

SavedBoard is Json { is_saved = true }

pub data Damaged { reason: Text }

pub fn encode(ours: Board) -> Text { json.pretty(json.encode(SavedBoard.of(ours))) + "\n" }

pub fn decode(bytes: [u8]) -> Board {
  file = json.decode_saved<SavedBoard>(bytes) catch e { fail Damaged { reason: "{e}" } }
  file.open()
}

// Whether the file has all of this board.
spec fn holds(file: SavedBoard, ours: Board) -> Bool {
  file.title == ours.title
    and file.dice == ours.game.dice
    and file.ending == ours.game.ending
    and file.is_ready == ours.is_ready
    and has_steps(ours.track.cells, file.steps)
    and file.spaces == ours.game.spaces
    and file.deck == ours.game.deck
    and file.head_start == ours.game.head_start
}

fn SavedBoard.of(ours: Board) -> SavedBoard {
  claim holds(result, ours)

  SavedBoard {
    title: ours.title,
    dice: ours.game.dice,
    ending: ours.game.ending,
    is_ready: ours.is_ready,
    steps: ours.track.steps(),
    spaces: ours.game.spaces,
    deck: ours.game.deck,
    head_start: ours.game.head_start,
  }
}

fn SavedBoard.open(self) -> Board {
  // Whatever board was saved, it's never taken for damaged, and opens as it was.
  claim every ours: Board {
    if holds(self, ours) {
      succeeds
        and result.title == ours.title
        and result.game == ours.game
        and result.is_ready == ours.is_ready
        and is_same_shape(result.track.cells, ours.track.cells)
    }
  }

  if @steps.is_empty() or @spaces.size != @steps.size + 1 {
    fail Damaged { reason: "It needs at least one step, and one more space than steps." }
  }

  path = Track.of(@steps) else fail Damaged { reason: words.explain(:crossing) }
  played = Game.of(@spaces, @deck, @head_start, @dice, @ending) else fail Damaged {
    reason: "Start or Finish has an event, a jump leads off the track, the deck breaks a rule, or the head start isn't between Start and Finish.",
  }

  var opened = Board.of(path, played) catch refusal {
    fail Damaged { reason: words.explain(refusal) }
  }

  opened.title = @title

  // A file that claims to be ready, and isn't, opens as a draft, so that it can be mended.
  if @is_ready {
    opened.mark_ready() catch _ {}
  }

  opened
}
