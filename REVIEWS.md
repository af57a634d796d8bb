# Reviews

## 2027-01-08, at a8396ad
Two small bugs, and none in the forecast, the head start or saving. Everything here was seen in the built
program, on a terminal. The printout was read as text, since there was no browser.

### What I tried
- 600 random boards, with every die and ending, cards and head starts, and about 3,500 edits, undos and
  redos, against a model of my own. They agreed on the saved file, endless chains, the ready mark, traps,
  spaces never reached, landings, both averages, the playing times, and where the head start is printed.
- Files: cut short, doubled, linked, replaced or deleted while open, a second editor, a renamed or removed
  folder, five signals, and a closed terminal. I didn't try a full disk or a power loss.
- The mouse on and off the picture, pastes, markup, emoji and control characters in words, and screens down
  to 1 by 1. Nothing panicked.
- 3,000 changes, undone and redone, took 2 seconds in all. A change to 2,000 spaces with 48 cards took 0.3.

### Bugs, worst first
**1. Another mouse button ends a drag, and joins the wrong spaces.**
- Input: on a straight track whose Finish is 12, press the left button on 2, and drag to 4. With it still
  held, click the right or the middle button. Drag on to 6, and let go there.
- Right answer: a shortcut from 2 to 6, or else none. Rule 9 in NOTES.md says that the mouse joins only the
  two spaces that I pressed on and let go on.
- What it did: saved a shortcut from 2 to 4, with no message. It does the same if the left button is then
  let go on blank paper, which should cancel. Undo takes it back.

**2. A long word is cut off on its printed space, though the note is short and there's room.**
- Input: on Finish, press `w`, type `Congratulations!`, and press Enter and then `p`.
- Right answer: the whole word. NOTES.md says that words too wide for their space are printed smaller, and
  that it's a long note that's cut short.
- What it did: the sheet says `Congratulatio…`, above three empty lines. `Cock-a-doodle-doo!` becomes
  `Cock-a-doodle…`, and `カエルのようにジャンプしてね`, which has no spaces, becomes `カエルのよう…`. The rule
  card has a note whole. A test in artwork.tests expects `Supercalifrag…`, so it disagrees with NOTES.md too.

### For the owner to decide
These may be deliberate, but could hurt.
1. **Should quitting rescue a board whose file has gone?** Make a change, let it save, and then delete or
   overwrite board.json from outside, as a sync might. Press `q`. The editor ends with code 0 and says
   nothing, and the board that was on the screen is nowhere. NOTES.md says that an editor with nothing to
   save writes nothing, but it could warn, or keep a copy.
2. **Should the editor say when its folder has been swapped?** Rename the open folder, and put a copy under
   the old name, as restoring a backup might. Later changes go to the renamed folder without a word, and `p`
   says to open print.html under the old name, where it's missing or out of date. NOTES.md allows both.
3. **Is the blank row under a space part of it?** Drag from 2, and let go on the blank row just under 4. That
   makes a shortcut to 4, in place of any stamp on 2, though NOTES.md says that letting go anywhere but on a
   space cancels. The row just above 4 does cancel.
4. **Should a trap say when it's only the youngest's?** With two dice, an exact roll and Finish at 11, put
   "go forward 1" and the head start on 10. `y` is rightly refused, but says that a piece could never finish
   from 10, beside "Turns to go: 0". The refusal doesn't mention the head start.
5. **May two shortcuts along one row share a line?** They're printed on top of each other, so 1 to 4 with 2
   to 5 looks like 1 to 5 with 2 to 4. Only the words on the spaces tell them apart.
6. **Should the forecast keep its room in the sidebar?** At 80 by 24, a note of 160 characters on the chosen
   space cut its landings to "Landed on 465 times i…".

I couldn't try the gaps that README.md names for a file that arrives in the instant of a save, for very wide
symbols, or for a browser's page breaks. A print preview is still worth a look.
