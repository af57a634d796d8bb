# Notes

## Open questions
- **Is "roll again" a forced move?** Here it isn't, because the dice decide where it goes. A ring of
  "roll again" spaces that can be left is allowed. One that can't be left is a trap, so the board
  can't be marked ready.
- **Should a board that isn't ready be printable?** Here it is, with DRAFT on every sheet.

## Rules that must always hold
1. The spaces are numbered in track order, with no gaps, and no two are in the same place.
2. When I insert or remove a space, my shortcuts and slides still join the same spaces.
3. A piece is never pushed around forever. A change that would allow that is refused.
4. A board that's marked ready can be finished from every space that a piece can reach.
5. The forecast is for the game that the rule card describes.
6. The printed sheets have every space exactly once, and fit together.
7. Our board is never lost: not by a refused change, a crash, or a second copy of the program.
