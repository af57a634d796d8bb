# Family Race Board Maker

Draw a winding dice-race board in the terminal, drag shortcuts and slides between its spaces, and
stamp events on them. As you work, it calculates how many turns a lone piece needs, where it lands,
and which spaces are traps or rarely visited. Then print the board, to color in, with its rule card.

    stet build
    tmp/main our-race                    # a new board, kept in the folder our-race
    tmp/main examples/dragon-mountain    # a finished one

A new board opens with the pen down. Draw with the arrows, press Enter, and then:

| Key | What it does |
|-|-|
| arrows, `,` `.`, Home, End | Choose a space |
| `d` | Draw more track. Going back rubs it out |
| `i`, `x` | Insert a space after this one, or remove this one |
| `s` | Drag a shortcut or slide from here: move to its other end, and press Enter |
| `m`, `r` | Stamp "miss a turn" or "roll again" |
| `f`, `b`, then 1 to 9 | Stamp "go forward" or "go back" |
| `c`, `w` | Clear the stamp, or write your own words on the space |
| `n`, `o`, `e` | Name the board, change the dice, or change how to finish |
| `h`, `l` | Show the heat map of landings, or the report on how long it takes |
| `y` | Mark the board ready |
| `p` | Write print.html in the folder. Print it from a browser, sideways, on A4 or Letter |
| `u`, `U`, `?`, `q` | Undo, redo, list the keys, quit |

With a mouse, click to choose a space, drag from Finish to draw, and drag from another space to make
a shortcut or slide. Spaces are marked `!` if they're traps, `*` if sticky, `?` if rarely visited and
`x` if never reached. Changes are saved as you go, in the folder's board.json.

## What's proved
For every board that the program holds, whether it was drawn or read from a file:
- Each space is next to the one numbered before it, and no two are in the same place.
- Inserting or removing a space keeps the others in order, with their stamps and words. Shortcuts and
  slides still join the same spaces, except that those to a removed space go with it.
- No chain of forced moves is endless. The check for them finds one only if there is one.
- A ready board can be finished from every space that a piece can reach, and any board for which
  that's so can be marked ready.
- A change that's refused leaves the board as it was.

The proofs about chains and finishing take the program's word for where a single roll or stamp sends
a piece. That part is only tested, against a separate model that counts out each move.

## What's only tested
- The forecast: against that model on generated boards, and against the published length of Chutes
  and Ladders.
- The screen, the keys, the mouse and undo, and which change each key asks for.
- Saving and reading, including a full disk, a power loss, a damaged file and a second editor.
- The printout's contents and the sheets' layout. How a browser splits it into pages isn't tested.
