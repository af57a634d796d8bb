# Notes

## Open questions
- **Should a restored backup be kept if this editor opened or wrote the same board earlier?** Here it
  is, once the editor has saved something else since, because rule 8 says that it mustn't be destroyed.

## Rules that must always hold
1. The spaces are numbered in track order, with no gaps, and no two are in the same place.
2. When I insert or remove a space, my shortcuts and slides still join the same spaces.
3. A piece is never pushed around forever. A change that would allow that is refused.
4. A board that's marked ready can be finished from every space that a piece can reach.
5. The forecast is for the game that the rule card describes.
6. The printed sheets have every space exactly once, and fit together.
7. Our board is never lost: not by a refused change, a crash, or a second copy of the program.
8. Saving never destroys a board that something else put in our folder, even if the save fails or the
   power goes halfway through. README.md gives the one limit to that.
9. The mouse joins only the two spaces that I pressed on and let go on, as they were shown.

## Other rules
Playing
- Start is space 0. Start and Finish can have words, but no stamp. Any other space has one stamp at
  most, and a shortcut or slide counts as one.
- A piece that's sent to a space obeys that space too. No move goes beyond Start or Finish.
- "Go forward" and "go back" count spaces, so an insertion can change where they lead.
- The dice are one die, two dice, or a die of 3, 4 or 8 sides. A roll that would pass Finish either
  finishes, is wasted, or bounces back. A wasted roll ends the turn, and isn't a landing.
- "Roll again" isn't a forced move, so a ring of them is allowed. One with no way out is a trap.
- The words on a space never affect the forecast.

Editing
- A new board's first step goes to the right, and can't be rubbed out.
- An endless chain is refused even if no piece could reach it, and whatever change would make it.
- Inserting a space moves the later ones along the track, which grows beyond Finish. If Finish is
  boxed in, it grows before Start, and if both are, the insertion is refused.
- A shortcut to Finish follows Finish as the track is drawn.
- The mouse rubs spaces out only when it's straight behind Finish, in the same row or column.
- Dragging over any edge of the picture scrolls it. The screen's first column is a margin for that.
  A shortcut or slide scrolls it as far as the track goes, and is canceled if it's let go anywhere but
  on a space that's on the screen.
- A click only selects, and leaves the picture where it is, even on a space that's cut off. But a click
  does end a shortcut or slide that's being dragged with the keys.
- Any change but a new name makes a ready board a draft again. Undo brings the mark back.
- Undo reaches back to when the editor was opened.
- Ctrl-Z undoes while choosing a space or drawing, as `u` does. Anywhere else it does nothing, and it
  never suspends the editor.

The forecast
- A missed turn counts as a turn, and rolling again doesn't.
- A space is rare with under 0.05 landings a game, and sticky with 2 or more, but Start and Finish
  are never either. A trap is a space that a piece can reach and never finish from, and a board with
  one has no average length.
- Playing times are for the median game, at 15 seconds a turn. Chances are worked out for the first
  1,000 turns, and averages for any length.

Files
- A change is saved within about a quarter of a second. A failed save is shown and tried again, even if
  the change has been undone since. If it still fails at the end, the board is written to standard
  output.
- A save keeps whatever board.json holds, even if it's damaged, unless that's the bytes that this editor
  last opened or wrote there. A missing file is written again, and an editor with nothing to save
  writes nothing.
- A file that can't be read or kept is left alone, and the save fails. That includes one that another
  program is still writing, where the system can tell. Trying again makes no second copy, unless the
  first has been changed or removed.
- Anything named kept-1 takes that name, even a file or an empty folder. A copy is made in the hidden
  folder .keeping, which a crash may leave behind until the next copy.
- A kept folder is named on the screen once the save has succeeded, and on standard error however the
  editor ends, short of being killed. That doesn't change the exit code.
- On opening, a damaged board.json is refused and left alone. One that says it's ready, but has a
  trap, opens as a draft.
- Only one editor can have a folder open. If the folder is renamed or moved on its disk, the editor
  goes on saving in it, though its messages give the old name.
- The folder may be reached through a link, but board.json and print.html can't be links.
- A draft can be printed, with DRAFT on every sheet.
- print.html changes only when `p` is pressed. A long note is cut short on its space, and is whole on
  the rule card.
