// A whole board, and the only ways to change one. A change that's refused leaves it as it was.
import ./chains {
  drawing_adds_no_chain, find_endless, has_no_endless_chain, same_events_add_no_chain, trace_chains,
}
import ./game {
  Card, Dice, Ending, Event, Game, fits_on_card, has_inserted, has_removed, has_stamped,
  has_written, is_playable, max_cards,
}
import ./routes { find_trap, has_no_trap, is_trap }
import ./track { Direction, Track, has_extended, has_grown, has_room, would_cross }

pub type Refusal =
  | endless(chains: List<List<Int>>)
  | trap(number: Int)
  | empty_deck
  | start_or_finish
  | head_start_at_end
  | crossing
  | boxed_in
  | deck_full
  | card_full

pub type Board {
  pub title: Text = "Our Race",
  pub readonly track: Track,
  pub readonly game: Game,
  pub readonly is_ready: Bool = false,
}
  // Every space has its own place on the track.
  claim @track.cells.size == @game.spaces.size
  // A piece is never pushed around forever.
  claim has_no_endless_chain(@game)
  // A ready board can be finished from wherever a piece can get to, whatever it has drawn, and
  // wherever it began.
  claim if @is_ready { has_no_trap(@game) and not lacks_cards(@game) }

spec fn lacks_cards(game: Game) -> Bool {
  game.deck.size == 0 and any space in game.spaces { space.event is :take_card }
}

pub fn Board.new() -> Board {
  Board.of(Track.new(:right), Game.new()) catch _ { panic("an empty board has no forced moves") }
}

// A draft with this track and game.
pub fn Board.of(take track: Track, take game: Game) -> Board {
  require track.cells.size == game.spaces.size
  claim if has_no_endless_chain(game) { succeeds } else { fails :endless(_) }
  claim if succeeds {
    result.track == track and result.game == game and not result.is_ready
  }

  if find_endless(game) is some(from) { fail Refusal.endless(trace_chains(game, from)) }
  Board { track, game }
}

pub fn Board.mark_ready(edit self) {
  claim succeeds == (has_no_trap(@game) and not lacks_cards(@game))
  claim if fails refusal {
    if lacks_cards(@game) {
      refusal is :empty_deck
    } else {
      refusal is :trap(number) and is_trap(@game, number)
    }
  }

  claim if succeeds { self == Board { ..old self, is_ready: true } } else { self == old self }

  if @game.has_card_space() and @game.deck.is_empty() { fail Refusal.empty_deck }
  if find_trap(@game) is some(number) { fail Refusal.trap(number) }
  @is_ready = true
}

spec fn keeps_name_and_rules(before: Board, after: Board) -> Bool {
  after.title == before.title
    and after.game.dice == before.game.dice
    and after.game.ending == before.game.ending
}

// A board stays ready just if it's the same as it was.
spec fn is_draft_if_changed(before: Board, after: Board) -> Bool {
  after.is_ready == (before.is_ready and after.track == before.track and after.game == before.game)
}

// Every change to the track or the game comes through here, and makes it a draft again.
fn Board.replace(edit self, take track: Track, take game: Game) {
  require track.cells.size == game.spaces.size
  claim if has_no_endless_chain(game) { succeeds } else { fails :endless(_) }
  claim if succeeds { @track == track and @game == game } else { self == old self }
  claim @title == old @title and is_draft_if_changed(old self, self)

  if track == @track and game == @game { return }
  self = Board { ..Board.of(track, game), title: @title }
}

// Moves Finish on by one cell, and leaves a blank space where it was.
pub fn Board.extend(edit self, direction: Direction) {
  claim if would_cross(old @track.cells, direction) { fails :crossing } else { succeeds }
  claim if fails { self == old self }
  claim if succeeds {
    has_inserted(old @game, @game, old @game.spaces.size - 1)
      and has_extended(old @track.cells, @track.cells, direction)
  }

  claim keeps_name_and_rules(old self, self) and is_draft_if_changed(old self, self)

  var track = @track, game = @game
  if not track.extend(direction) { fail Refusal.crossing }
  game.insert(game.finish())
  proof drawing_adds_no_chain(@game, game)
  @replace(track, game)
}

// Inserts a blank space, which takes this number. The later spaces move along the track.
pub fn Board.insert(edit self, number: Int) {
  require 0 < number <= @game.finish()
  claim if not has_room(old @track.cells) {
    fails :boxed_in
  } else if fails {
    fails :endless(_) and any after: Game {
      has_inserted(old @game, after, number) and not has_no_endless_chain(after)
    }
  }

  claim if fails { self == old self }
  claim if succeeds { has_inserted(old @game, @game, number) }
  claim if succeeds { has_grown(old @track.cells, @track.cells) }
  claim keeps_name_and_rules(old self, self) and is_draft_if_changed(old self, self)

  var track = @track, game = @game
  if not track.grow() { fail Refusal.boxed_in }
  game.insert(number)
  @replace(track, game)
}

// Removes a space. The later spaces move back along the track.
pub fn Board.remove(edit self, number: Int) {
  claim if not 0 < number < old @game.spaces.size - 1 {
    fails :start_or_finish
  } else if fails {
    fails :endless(_) and any after: Game {
      has_removed(old @game, after, number) and not has_no_endless_chain(after)
    }
  }

  claim if fails { self == old self }
  claim if succeeds { has_removed(old @game, @game, number) }
  claim if succeeds {
    @track.cells == (old @track.cells)[..old @track.cells.size - 1]
  }

  claim keeps_name_and_rules(old self, self) and is_draft_if_changed(old self, self)

  if not @game.is_inner(number) { fail Refusal.start_or_finish }
  var track = @track, game = @game
  track.shorten()
  game.remove(number)
  @replace(track, game)
}

pub fn Board.stamp(edit self, number: Int, event: Event) {
  require if event is :jump(to) { @game.has(to) }
  claim if not 0 < number < old @game.spaces.size - 1 {
    fails :start_or_finish
  } else if fails {
    fails :endless(_) and any after: Game {
      has_stamped(old @game, after, number, event) and not has_no_endless_chain(after)
    }
  }

  claim if fails { self == old self }
  claim if succeeds { has_stamped(old @game, @game, number, event) }
  claim @track == old @track
  claim keeps_name_and_rules(old self, self) and is_draft_if_changed(old self, self)

  if not @game.is_inner(number) { fail Refusal.start_or_finish }
  var game = @game
  game.stamp(number, event)
  @replace(@track, game)
}

pub fn Board.set_rules(edit self, dice: Dice, ending: Ending) {
  claim succeeds and @game.dice == dice and @game.ending == ending
  claim @track == old @track and @game.spaces == old @game.spaces and @game.deck == old @game.deck
  claim @game.head_start == old @game.head_start
  claim @title == old @title and is_draft_if_changed(old self, self)

  var game = @game
  game.dice = dice
  game.ending = ending
  proof same_events_add_no_chain(@game, game)
  @replace(@track, game)
}

pub fn Board.write_note(edit self, number: Int, note: Str) {
  require @game.has(number)
  claim succeeds and has_written(old @game, @game, number, note)
  claim @track == old @track
  claim keeps_name_and_rules(old self, self) and is_draft_if_changed(old self, self)

  var game = @game
  game.write_note(number, note)
  proof same_events_add_no_chain(@game, game)
  @replace(@track, game)
}

pub fn Board.set_deck(edit self, take deck: List<Card>) {
  require every card in deck { is_playable(card, @game.spaces.size) }
  claim if deck.size > 48 {
    fails :deck_full
  } else if any card in deck { not fits_on_card(card.note) } {
    fails :card_full
  } else if fails {
    fails :endless(_) and any after: Game {
      after.spaces == old @game.spaces and after.deck == deck and not has_no_endless_chain(after)
    }
  }

  claim if fails { self == old self }
  claim if succeeds { @game.deck == deck }
  claim @track == old @track and @game.spaces == old @game.spaces
  claim @game.head_start == old @game.head_start
  claim keeps_name_and_rules(old self, self) and is_draft_if_changed(old self, self)

  if deck.size > max_cards { fail Refusal.deck_full }
  if not deck.all(card => fits_on_card(card.note)) { fail Refusal.card_full }
  var game = @game

  // allow(slow-guard): a deck is short
  game.set_deck(deck)
  @replace(@track, game)
}

// Gives this space the head start, or takes it off if it's there already.
pub fn Board.toggle_head_start(edit self, number: Int) {
  claim if 0 < number < old @game.spaces.size - 1 { succeeds } else { fails :head_start_at_end }
  claim if fails {
    self == old self
  } else if old @game.head_start == number {
    @game.head_start is none
  } else {
    @game.head_start == number
  }

  claim @track == old @track and @game.spaces == old @game.spaces and @game.deck == old @game.deck
  claim keeps_name_and_rules(old self, self) and is_draft_if_changed(old self, self)

  if not @game.is_inner(number) { fail Refusal.head_start_at_end }
  var game = @game
  game.set_head_start(if @game.head_start == number { none } else { number })
  proof same_events_add_no_chain(@game, game)
  @replace(@track, game)
}
