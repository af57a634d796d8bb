# Family Race Board Maker

This program helps a family invent a dice-race board for game night. You draw a winding track in the
terminal, join its spaces with shortcuts and slides, and stamp events on them, such as missing a turn.
You can also write a deck of surprise cards, and give the youngest player a head start.

As you work, the program calculates how many turns a lone piece needs, where it lands, and which spaces
are traps or are rarely visited. So you know how long the game will take before anyone colors it in.
When you're happy with it, you print the board, its rule card and its deck.

## Make your first board
Build the program in this project's folder, and then give it a folder for your board. That folder can be
empty, or not exist yet.

    stet build
    tmp/main our-race

A new board has only Start and Finish, and opens with the pen down.

1. **Draw a track.** Press → five times, ↓ once and ← five times, and then press Enter. Finish is now
   space 12.
2. **Add a shortcut.** Press Home to choose Start, and `.` four times to choose space 4. Press `s`, then ↓,
   and then Enter. Space 4 now has a shortcut to space 9.
3. **Add a stamp.** Press `.` to choose space 5, and `m` to stamp "miss a turn" on it.
4. **Read the average.** The sidebar says that a lone piece needs 3.8 turns:

       DRAFT  Our Race                              one die (o), any roll finishes (e)
                                                                How long?
                                                                Average: 3.8 turns
                                                                2 players: 2 min
              START › 1    › 2    › 3    › 4    › 5    › 6      4 players: 3 min
               0    ›      ›      ›      › ▲9   › miss ›
                                              •           ↓↓    Space 5
                     FINISH‹ 11   ‹ 10   ‹ 9    ‹ 8    ‹ 7      Miss a turn
                      12   ‹      ‹      ‹      ‹      ‹        Landed on 26.5 times

5. **Mark it ready.** Press `y`. The screen says "Ready! Every piece can finish.", and DRAFT becomes READY.
6. **Print it.** Press `p`. Open our-race/print.html in a browser, and print the rule card and the one
   sheet sideways, on A4 or Letter paper.
7. **Quit.** Press `q`. Your board is already saved, and `tmp/main our-race` opens it again.

To look at a finished board, run `tmp/main examples/dragon-mountain`.

## Using the editor

### The keys
| Key | What it does |
|-|-|
| arrows, `,` `.`, Home, End | Choose a space |
| `d` | Draw more track. Going back rubs it out |
| `i`, `x` | Insert a space after this one, or remove this one |
| `s` | Drag a shortcut or slide from here: move to its other end, and press Enter |
| `m`, `r` | Stamp "miss a turn" or "roll again" |
| `f`, `b`, then 1 to 9 | Stamp "go forward" or "go back" |
| `t`, `k` | Stamp "take a card", or show the deck |
| `c`, `w` | Clear the stamp, or write your own words on the space |
| `g` | Give this space the head start, or take it off |
| `n`, `o`, `e` | Name the board, change the dice, or change how to finish |
| `h`, `l` | Show the heat map of landings, or the report on how long it takes |
| `y` | Mark the board ready |
| `p` | Write print.html in the folder. Print it from a browser, sideways, on A4 or Letter |
| `u` or Ctrl-Z, `U` | Undo, redo |
| `?`, `q` | List the keys, quit |

### The mouse
Click a space to choose it. Drag from Finish to draw, or from another space to make a shortcut or slide.
To scroll as you drag, keep the mouse moving just outside the picture, on any side. A key cancels a
shortcut or slide that the mouse is dragging, and only the left button counts.

### The marks on spaces
A space is marked `!` if it's a trap, from which a piece may never be able to finish. It's marked `*` if
it's sticky, which means that it's landed on very often, `?` if it's rarely visited, and `x` if it's never
reached.

### The deck
A piece that lands on a card space draws a card at random, obeys it, and shuffles it back. The deck has
room for 48 cards, with 120 characters on each.

Press `k` to see the deck. There the arrows choose a card, `a` adds a blank one and `x` removes one. The keys
`f`, `b`, `m`, `r`, `c` and `w` work as they do on a space, and `s` shows the board, so that you can pick a
space for the card to go to. Esc goes back.

### The head start
The youngest begins on the head start, which is marked `★`, and just rolls on her first turn, whatever
that space says. Her average is shown under the usual one. The usual average, the playing times and the
landings are for pieces that begin on Start.

### Printing
The page to print has the rule card, the sheets that make up the board, and then any cards. On the sheets,
two shortcuts or slides that share a stretch of a row or a column are printed apart, along opposite edges
of the spaces. Where three or more share a stretch, they may overlap. So may slanting ones.

### Saving
Changes are saved as you go, in the folder's board.json.

Something else may replace board.json while the editor is open, as a restored backup or a synced folder
can. The next save then first keeps that file as kept-1/board.json in the board's folder, or in the first of
kept-2, kept-3 and so on that's free. The editor says so, and you can open that folder like any other.
There's one limit to the keeping: a save takes a last look at board.json and then replaces it at once, and
a file that arrives in the instant between the two is lost.

If you've changed the board, the editor also looks at board.json as it ends, and saves again if the file has
been replaced or deleted. If it can't, it writes the board to standard output, though that's no help if the
terminal has been closed.

## What's proved
Some of the program's promises are proved, which means that a computer has checked them for every possible
board, and not just for some examples. On a board that's marked ready, no piece can ever get stuck for good,
though the game may still be a long one. No board can push a piece around in a circle with no way out. The
spaces are always numbered in order, and your shortcuts and slides stay on their spaces when you insert
a space.

The figures for how long a game takes, and what you see on the screen and on paper, are only tested. That
means that they've been checked on many examples. The rest of this page gives the details.

### Every board
These are true of every board that the program holds, whether it was drawn or read from a file.
- Each space is next to the one numbered before it, and no two are in the same place.
- The deck has at most 48 cards, and each "go to" card leads to a space on the track.
- There's one head start at most, and it's between Start and Finish.
- A roll, a stamp or a card sends a piece where a player would end up by counting it out, for every die
  and every way to finish. src/rules.stet has that counting, and the proofs about chains and traps use it.
- No chain of forced moves is endless: the piece comes to rest, or some run of cards would let it. A board
  is refused for an endless chain only if it has one.
- On a ready board, a piece can always still finish, wherever it has got to and whichever cards it has
  drawn. So can the youngest's, which rolls from the head start without obeying it. That says nothing of
  how long it takes: a ready board may need a million turns.
- A board can't be marked ready if it has a trap, or if it has a card space and no cards. Any other board
  can. A trap that this check finds really is one.

### Every change
These are true of drawing, inserting, removing, stamping, writing on a space, and changing the deck, the
head start, the dice or the ending.
- The change does what was asked, and leaves the name and the rest of the game as they were. The track
  only gains or loses a cell at one end. A ready board becomes a draft, unless nothing changed.
- Inserting or removing a space keeps the others in order, with their stamps and words. Shortcuts and
  slides still join the same spaces, except that those to a removed space go with it.
- When the track changes, the cards keep their order and their words. A "go to" card keeps its space, and
  follows Finish as the track is drawn. If its space is removed, the card loses its effect.
- The head start stays on its space when the track changes, and goes if that space is removed.
- A change that's refused leaves the board as it was, and these are the only reasons:
  - Drawing on is refused if the track would cross itself. Rubbing out counts as removing.
  - Inserting is refused if both ends are boxed in, or if it would make an endless chain.
  - Removing or stamping is refused on Start or Finish, or if it would make an endless chain.
  - The head start is refused on Start or Finish.
  - A deck is refused if it would have over 48 cards, or words that are too long, or would make an endless
    chain. Counting the characters is only tested.
  - The dice, the ending and the words on a space are never refused.

### The editor and its files
- The forecast is never out of date. That its figures are right is only tested.
- Undo goes back one board and redo goes forward one, and neither drops any.
- The record that's made for saving has the whole board, and opens as that board, with the same shape and
  ready mark. Turning the record into JSON and back is only tested.
- No file is written until the folder has been locked, and board.json has either been accepted or found
  to be missing. Every file is read and written inside that folder, even if it's renamed. That the lock is
  then kept, and that a damaged file isn't accepted, is only tested.
- A save replaces board.json only if, when it last looked, the file was missing, was one that the editor
  remembers as its own, or had been copied. That it remembers rightly, and that the copy is in the right
  folder and outlasts a power loss, is only tested.

### Where the proofs stop
- They don't cover the keys, the mouse, the screen or the printout. It's only tested that the editor makes
  the change that you meant, on the space or card that you chose, and then keeps, shows, saves and prints
  that board. That goes for the `!` marks on traps, too.
- They don't rule out a panic or a hang, in the forecast or anywhere else. That a change names a space or
  a card that exists is checked on every call.

## What's only tested

### The forecast
The forecast and the chance of each roll are compared with a separate model that counts out each move, on
generated boards, and with the published length of Chutes and Ladders. The youngest's average is compared
with the model's, with the head start on each space in turn, and it has to change none of the usual figures.

### The screen
Tests work the keys and the mouse, and check what the screen shows, which change each key asks for, and
the chains that a refusal lists. They check that the screen, the sheet and the rule card all give the head
start to the space that was chosen. One test follows the example at the top of this page.

### The printout
- A test reads the game, its head start and its deck back from the words of the rule card and the printed
  cards, for every die and ending. It compares the rule card's turns and minutes with the model's for that
  game.
- A test lays the sheets out as the rule card shows. Every space has to be there once, in the shape that
  was drawn, and every road, ladder and slide has to join the right spaces, point the right way, and be on
  each sheet that it crosses. One along a row or a column has to keep off the spaces' middles and numbers,
  and clear of any other along that line, except where three or more share a stretch.
- A note has to be whole unless its space has no line left, and at least two thirds of the usual size.
- Printed words have to stay inside their space or card, by the widths of one wide font, DejaVu Sans. A rare
  symbol that's much wider than an emoji could still stick out.

How a browser splits the printout into pages isn't tested, and nor are the little pictures on stamps.

### The files
- Saving and reading are tested with each way of stopping, a full or failing disk, a power loss, a damaged
  or unreadable file, a renamed folder, links, and editors that start at the same time.
- Keeping a board that something else put in the folder is tested with a fault, a signal or another such
  board at each step of the save.
- A changed board has to be in its folder or on standard output, however the editor ends.
