# Notes

## Open questions
None.

## Rules that must always hold
1. The spaces are numbered in track order, with no gaps, and no two are in the same place.
2. When I insert or remove a space, my shortcuts, slides, "go to" cards and head start keep their spaces.
3. No board has a chain of moves that no run of cards can end. A change that would make one is refused.
4. On a board that's marked ready, a piece can always still finish, whichever cards it has drawn, and
   whether it began on Start or on the head start.
5. The forecast is for the game that the rule card describes.
6. The printed sheets have every space exactly once, and fit together.
7. Our board is never lost: not by a refused change, a crash, or a second copy of the program. Once the
   editor has ended, short of being killed, the board that I changed is in its folder or on standard output.
8. Saving never destroys a board that something else put in our folder, even if the save fails or the
   power goes halfway through. README.md gives the one limit to that.
9. The mouse joins only the two spaces that I pressed the left button on and let it go on, as they were
   shown, whatever I press in between.
10. The printed cards are exactly the deck that the forecast counts, each once, and a "go to" card names
    its space's printed number.
11. The screen, the sheet and the rule card all give the head start to the space that I chose.

## Other rules
These are the ones that neither SPEC.md nor README.md gives.

### Playing
- Start is space 0. A space has one stamp at most, and a shortcut or slide counts as one. The words on a
  space or a card never affect the forecast.
- A piece that's sent to a space obeys that space too. No move goes beyond Start or Finish.
- "Go forward" and "go back" count spaces, so an insertion can change where they lead.
- The dice are one die, two dice, or a die of 3, 4 or 8 sides. A roll that would pass Finish either
  finishes, is wasted, or bounces back. A wasted roll ends the turn.
- A piece lands on a space by a roll, a bounce or being sent, even to the space that it's on, and a card
  space then makes it draw from the whole deck. Beginning on a space isn't a landing, and nor is staying
  put, as after a wasted roll.
- "Roll again" isn't a forced move, so a ring of them is allowed. One with no way out is a trap.

### The deck
- Cards may be alike, and each has any one stamp but "take a card". One with no effect is headed "Stay
  where you are".
- A card's characters are counted as a person sees them. Words that are too long stay in the dialog to be
  shortened.
- With an empty deck, a card space is a plain one, and keeps the board from being ready even if no piece
  could reach it. A deck with no card space does no harm, and is still printed.
- While the deck is shown, the keys that are about the whole board still work. The mouse, `d`, `i`, `t`,
  `g` and `h` do nothing, but a click can pick a card's space.

### The head start
- Its space keeps its stamp and words, which the youngest obeys if she lands there later. "Go to Start"
  means Start for her too.
- A trap that only she can reach is still a trap, and so is her own space if she could never finish from
  there. Such a head start is allowed, but keeps the board from being ready.
- She has an average if she can't be trapped, even if the others can. A head start changes none of their
  figures, such as a space's turns to go, even if she can be trapped.

### Editing
- A new board's first step goes to the right, and can't be rubbed out.
- An endless chain is refused even if no piece could reach it. The refusal names every space that the
  piece could be pushed to.
- Inserting a space moves the later ones along the track, which grows beyond Finish, or before Start if
  Finish is boxed in.
- A shortcut to Finish follows Finish as the track is drawn.
- When a card or the head start loses its space, the screen says so until the next key or click.
- A new name is the only change that leaves a board ready. Undo brings the ready mark back, and reaches
  back to when the editor was opened.
- Ctrl-Z undoes only while choosing a space or a card, or drawing. It never suspends the editor.

### The mouse
- The gap just under a space, or just to its right, is part of it.
- The mouse rubs spaces out only when it's straight behind Finish, in the same row or column.
- The screen's first column is a margin, so that the picture can be scrolled to the left. A shortcut or
  slide scrolls it as far as the track goes, and is canceled if it's let go anywhere but on a space that's
  on the screen.
- A click only selects, and leaves the picture where it is, even on a space that's cut off. But a click
  does end a shortcut or slide that's being dragged with the keys.
- A key that's pressed with the button down also cancels a drag that `s` began, even the picking of a
  card's space. In drawing, it ends the drag and keeps what's drawn. The key then does its usual job, with
  the space that was pressed on chosen, or Finish in drawing. Moving on and letting go do nothing.
- If a terminal doesn't say which button was let go, it's taken for the left only when no other is down.

### The forecast
- A missed turn counts as a turn, and rolling again doesn't. So rolling again takes no playing time.
- A space is rare with under 0.05 landings a game, and sticky with 2 or more, but Start and Finish
  are never either.
- A space is "never reached" if neither the youngest nor the others can land on it, even if she begins
  there. One that only she can land on is rare, with 0 landings.
- A trap is a space that a piece can reach and never finish from, or where a card can leave a piece that
  could then never finish. A piece that can reach one has no average length.
- Start says "Everyone begins here", in place of its landings, if no piece that begins there can return.
  With a head start, it says "The others begin here".
- Playing times are for the median game, at 15 seconds a turn. Chances are worked out for the first
  1,000 turns, and averages for any length.

### Files
- **Opening.** A damaged board.json is refused and left alone. One that says it's ready, but couldn't be
  marked so, opens as a draft. One that names no deck or no head start has none.
- **The folder.** Only one editor can have it open. If it's renamed or moved on its disk, the editor goes
  on saving in it, though its messages give the old name. It may be reached through a link, but board.json
  and print.html can't be links.
- **Saving.** A change is saved within about a quarter of a second, even if board.json has gone. A failed
  save is shown and tried again, even if the change has been undone since.
- **The last save.** A change that was undone still calls for the last look at board.json, and a file that
  can't be read then counts as replaced. An editor in which nothing was changed writes nothing. A signal,
  even one that comes after `q`, leaves 5 seconds for the last save. Running out of them counts as being
  killed, and so does a second SIGINT.
- **Which files are kept.** Anything in board.json but the bytes that this editor last opened or wrote
  there is kept, even a damaged file or an earlier board of its own. If the file can't be read or kept,
  or the system can tell that it's still being written, it's left alone and the save fails. Trying again
  makes no second copy, unless the first has been changed or removed.
- **Where they're kept.** Anything named kept-1 takes that name, even a file or an empty folder. A copy is
  made in the hidden folder .keeping, which a crash may leave behind until the next copy. The kept folder
  is named on the screen once the save has succeeded, and on standard error however the editor ends, short
  of being killed. That doesn't change the exit code.

### Printing
- A draft can be printed, with DRAFT on every sheet and every page of cards.
- print.html changes only when `p` is pressed.
- A space has five lines, for its stamp and its note. A word that's too wide is printed smaller, with the
  rest of its note, and at the smallest size it's broken over lines, with no hyphen. A note that's cut
  short is whole on the rule card.
- The head start's space has a double outline, and says HEAD START. That takes no room from its words,
  which are printed smaller if they need to be.
- A shortcut or slide along a row or a column runs below the spaces that it passes, or to their right. One
  that has to take the opposite edge is a little narrower, to keep off the numbers. Two that only meet end
  to end don't share a stretch. A slanting one, or one between neighbors, goes straight across.
- The deck follows the sheets, in order, with eight cards to a page, all one size. Words that are too many
  for their card are printed smaller. The rule card explains the deck just if there's a card space.
