# Notes

## Open questions
None.

## Rules that must always hold
1. The spaces are numbered in track order, with no gaps, and no two are in the same place.
2. When I insert or remove a space, my shortcuts, slides, "go to" cards and head start keep their spaces.
3. No board has a chain of moves that no run of cards can end. A change that would make one is refused.
4. On a board that's marked ready, a piece can always still finish, whichever cards it has drawn, and
   whether it began on Start or on the head start.
5. The forecast is for the game that the rule card describes.
6. The printed sheets have every space exactly once, and fit together.
7. Our board is never lost: not by a refused change, a crash, or a second copy of the program. Once the
   editor has ended, short of being killed, the board that I changed is in its folder or on standard output.
8. Saving never destroys a board that something else put in our folder, even if the save fails or the
   power goes halfway through. README.md gives the one limit to that.
9. The mouse joins only the two spaces that I pressed the left button on and let it go on, as they were
   shown, whatever I press in between.
10. The printed cards are exactly the deck that the forecast counts, each once, and a "go to" card names
    its space's printed number.
11. The screen, the sheet and the rule card all give the head start to the space that I chose.
12. A board without a head start has the same forecast as before there were any.

## Other rules
Playing
- Start is space 0. Start and Finish can have words, but no stamp. Any other space has one stamp at
  most, and a shortcut or slide counts as one.
- A piece that's sent to a space obeys that space too. No move goes beyond Start or Finish.
- "Go forward" and "go back" count spaces, so an insertion can change where they lead.
- The dice are one die, two dice, or a die of 3, 4 or 8 sides. A roll that would pass Finish either
  finishes, is wasted, or bounces back. A wasted roll ends the turn, and isn't a landing.
- "Roll again" isn't a forced move, so a ring of them is allowed. One with no way out is a trap.
- The words on a space or a card never affect the forecast.

Cards
- A board has one deck of up to 48 cards, which may be alike. A card has up to 120 characters, counted
  as a person sees them, and any one stamp but "take a card". Longer words are refused, and stay in the
  dialog to be shortened.
- A piece that lands on a card space, by a roll, a bounce or being sent, draws at random from the whole
  deck. If it's sent to a card space, even the same one, that's a landing, and it draws again. Staying
  put isn't, and a wasted roll draws nothing.
- With an empty deck, a card space is a plain one, and the board can't be marked ready, even if no piece
  could reach that space. A deck with no card space does no harm, and is still printed.
- A ring of moves is allowed if some run of cards lets the piece out. Otherwise the refusal names every
  space that the piece could be pushed to.
- A "go to" card follows Finish as the track is drawn. If its space is removed or rubbed out, it keeps its
  words and loses its effect, and the screen says so until the next key or click.
- A card with no effect is headed "Stay where you are".
- While the deck is shown, the keys that are about the whole board still work. The mouse, `d`, `i`, `t`,
  `g` and `h` do nothing, but a click can pick a card's space.

The head start
- A board has one at most, on any space but Start and Finish. That space keeps its stamp and words.
- Beginning there isn't a landing, and nor is staying there after a wasted roll. The youngest obeys that
  space only if she lands on it later, and "go to Start" means Start for her too.
- If its space is removed or rubbed out, it goes too, and the screen says so until the next key or click.
- The usual average, the playing times, the landings and a space's turns to go are for pieces that begin
  on Start. So a head start changes none of them, even if she can be trapped.
- A trap that only she can reach is still a trap, and so is her own space if she could never finish from
  there. Such a head start is allowed, but the board can't be marked ready.
- She has an average if she can't be trapped, even if the others can.
- A space is "never reached" if neither she nor the others can land on it, even if she begins there. One
  that only she can land on is marked as rare, with 0 landings.

Editing
- A new board's first step goes to the right, and can't be rubbed out.
- An endless chain is refused even if no piece could reach it, and whatever change would make it.
- Inserting a space moves the later ones along the track, which grows beyond Finish. If Finish is
  boxed in, it grows before Start, and if both are, the insertion is refused.
- A shortcut to Finish follows Finish as the track is drawn.
- For the mouse, the gap just under a space, or just to its right, is part of it.
- The mouse rubs spaces out only when it's straight behind Finish, in the same row or column.
- Dragging over any edge of the picture scrolls it. The screen's first column is a margin for that.
  A shortcut or slide scrolls it as far as the track goes, and is canceled if it's let go anywhere but
  on a space that's on the screen.
- A click only selects, and leaves the picture where it is, even on a space that's cut off. But a click
  does end a shortcut or slide that's being dragged with the keys.
- Any key that's pressed with the button down cancels the shortcut, the slide or the picking of a card's
  space, even if `s` began it. The key then does its usual job, with the space that was pressed on chosen,
  and moving on and letting go do nothing. In drawing, a key ends the drag and keeps what's drawn.
- The other buttons have no effect on a drag, in drawing too. If a terminal doesn't say which button was
  let go, it's taken for the left only when no other is down.
- Any change but a new name makes a ready board a draft again, even one to a card's words. Undo brings
  the mark back.
- Undo reaches back to when the editor was opened.
- Ctrl-Z undoes while choosing a space or a card, or drawing, as `u` does. Anywhere else it does nothing,
  and it never suspends the editor.

The forecast
- A missed turn counts as a turn, and rolling again doesn't. So rolling again takes no playing time.
- A space is rare with under 0.05 landings a game, and sticky with 2 or more, but Start and Finish
  are never either. A trap is a space that a piece can reach and never finish from, or where a card can
  leave a piece that could then never finish. A piece that can reach one has no average length.
- Start says "Everyone begins here", in place of its landings, if no piece that begins there can return.
  With a head start, it says "The others begin here".
- Playing times are for the median game, at 15 seconds a turn. Chances are worked out for the first
  1,000 turns, and averages for any length.

Files
- A change is saved within about a quarter of a second. A failed save is shown and tried again, even if
  the change has been undone since. If it still fails at the end, the board is written to standard
  output.
- A save keeps whatever board.json holds, even if it's damaged, unless that's the bytes that this editor
  last opened or wrote there. A missing file is written again.
- If the board was changed, even if that was undone, the editor looks at board.json once more as it
  ends. It saves again if the file is missing, can't be read, or isn't those bytes. An editor in which
  nothing was changed writes nothing.
- A signal, even one that comes after `q`, leaves 5 seconds for that. Running out of them counts as being
  killed, and so does a second SIGINT.
- So a restored backup is kept even if this editor opened or wrote the same board earlier, once it has
  saved something else since.
- A file that can't be read or kept is left alone, and the save fails. That includes one that another
  program is still writing, where the system can tell. Trying again makes no second copy, unless the
  first has been changed or removed.
- Anything named kept-1 takes that name, even a file or an empty folder. A copy is made in the hidden
  folder .keeping, which a crash may leave behind until the next copy.
- A kept folder is named on the screen once the save has succeeded, and on standard error however the
  editor ends, short of being killed. That doesn't change the exit code.
- On opening, a damaged board.json is refused and left alone. One that says it's ready, but couldn't be
  marked so, opens as a draft. One from before there were cards opens with an empty deck, and one from
  before there were head starts has none.
- Only one editor can have a folder open. If the folder is renamed or moved on its disk, the editor
  goes on saving in it, though its messages give the old name.
- The folder may be reached through a link, but board.json and print.html can't be links.

Printing
- A draft can be printed, with DRAFT on every sheet and every page of cards.
- print.html changes only when `p` is pressed.
- A word that's too wide for its space is printed smaller, with the rest of its note, down to two thirds of
  the usual size. If it's still too wide, it's broken over lines, with no hyphen.
- A space has five lines, for its stamp and its note. A note is cut short only when there's no line left,
  and is whole on the rule card.
- Words that are too many for their card are printed smaller.
- The head start's space has a double outline, and says HEAD START. That takes no room from its words,
  which are printed smaller if they need to be.
- A shortcut or slide along a row or a column runs along the edge of the spaces that it passes. A
  slanting one, or one between neighbors, goes straight across.
- It runs below them or to their right. If another is there, it takes the opposite edge, and is a little
  narrower, to keep off the numbers. Two that only meet end to end don't share a stretch.
- The cards follow the sheets, in order, eight to a page, all one size. The rule card explains them just
  if there's a card space.
