# Reviews
All three bugs below have been fixed, and the owner has answered every question. Quitting now rescues a board
whose file has gone, and two shortcuts along one row are printed apart. The rest stay as built.

## 2027-01-08, at a8396ad
Two small bugs, and none in the forecast, the head start or saving. Everything here was seen in the built
program, on a terminal. The printout was read as text, since there was no browser.

### What I tried
- 600 random boards, with every die and ending, cards and head starts, and about 3,500 edits, undos and
  redos, against a model of my own. They agreed on the saved file, endless chains, the ready mark, traps,
  spaces never reached, landings, both averages, the playing times, and where the head start is printed.
- Files: cut short, doubled, linked, replaced or deleted while open, a second editor, a renamed or removed
  folder, five signals, and a closed terminal. I didn't try a full disk or a power loss.
- The mouse on and off the picture, pastes, markup, emoji and control characters in words, and screens down
  to 1 by 1. Nothing panicked.
- 3,000 changes, undone and redone, took 2 seconds in all. A change to 2,000 spaces with 48 cards took 0.3.

### Bugs, worst first
**1. Another mouse button ends a drag, and joins the wrong spaces.**
- Input: on a straight track whose Finish is 12, press the left button on 2, and drag to 4. With it still
  held, click the right or the middle button. Drag on to 6, and let go there.
- Right answer: a shortcut from 2 to 6, or else none. Rule 9 in NOTES.md says that the mouse joins only the
  two spaces that I pressed on and let go on.
- What it did: saved a shortcut from 2 to 4, with no message. It does the same if the left button is then
  let go on blank paper, which should cancel. Undo takes it back.

**2. A long word is cut off on its printed space, though the note is short and there's room.**
- Input: on Finish, press `w`, type `Congratulations!`, and press Enter and then `p`.
- Right answer: the whole word. NOTES.md says that words too wide for their space are printed smaller, and
  that it's a long note that's cut short.
- What it did: the sheet says `Congratulatio…`, above three empty lines. `Cock-a-doodle-doo!` becomes
  `Cock-a-doodle…`, and `カエルのようにジャンプしてね`, which has no spaces, becomes `カエルのよう…`. The rule
  card has a note whole. A test in artwork.tests expects `Supercalifrag…`, so it disagrees with NOTES.md too.

### For the owner to decide
These may be deliberate, but could hurt.
1. **Should quitting rescue a board whose file has gone?** Make a change, let it save, and then delete or
   overwrite board.json from outside, as a sync might. Press `q`. The editor ends with code 0 and says
   nothing, and the board that was on the screen is nowhere. NOTES.md says that an editor with nothing to
   save writes nothing, but it could warn, or keep a copy.
2. **Should the editor say when its folder has been swapped?** Rename the open folder, and put a copy under
   the old name, as restoring a backup might. Later changes go to the renamed folder without a word, and `p`
   says to open print.html under the old name, where it's missing or out of date. NOTES.md allows both.
3. **Is the blank row under a space part of it?** Drag from 2, and let go on the blank row just under 4. That
   makes a shortcut to 4, in place of any stamp on 2, though NOTES.md says that letting go anywhere but on a
   space cancels. The row just above 4 does cancel.
4. **Should a trap say when it's only the youngest's?** With two dice, an exact roll and Finish at 11, put
   "go forward 1" and the head start on 10. `y` is rightly refused, but says that a piece could never finish
   from 10, beside "Turns to go: 0". The refusal doesn't mention the head start.
5. **May two shortcuts along one row share a line?** They're printed on top of each other, so 1 to 4 with 2
   to 5 looks like 1 to 5 with 2 to 4. Only the words on the spaces tell them apart.
6. **Should the forecast keep its room in the sidebar?** At 80 by 24, a note of 160 characters on the chosen
   space cut its landings to "Landed on 465 times i…".

I couldn't try the gaps that README.md names for a file that arrives in the instant of a save, for very wide
symbols, or for a browser's page breaks. A print preview is still worth a look.

## 2027-01-08, at 734069d
A second look, where the first review didn't go. One small bug, with the mouse, and none in saving. The code
hasn't changed, so the two bugs above are still open. Everything here was seen in the built program.

### What I tried
- About 100 faults or kills, injected into the system calls of opening, and of a save that has to keep
  another board: a full disk, a failing disk, and a slow one. The other board always survived, board.json was
  always whole, and the change was saved or printed unless the editor was killed. After a limit on file
  size was lifted, the save went through. Saving keeps board.json's permissions.
- Sheets and cards drawn as pictures, by librsvg: a crowded sheet, joins, the head start, the stamps'
  pictures, the widest words, Russian and Hebrew. No words stuck out. A ladder can hide a stamp's picture.
- Keys while a mouse button is down, the mouse over a dialog, undo inside a dialog, typing ahead into `p`
  and `q`, other terminals' key codes, scrolling the report and the help, pipes, and bad arguments.
- 80 sessions of 1,000 random keys, drags and resizes. None panicked, and each printed every space once.
- Boards of 1,000 to 3,000 spaces, full of slides, "go forward" or "roll again". Each opened and printed in
  under a second.
- Not tried: a real power loss, or a browser, so the rule card's layout and the page breaks are still unseen.

### Bug
**1. After a key is pressed with the mouse button down, the next click makes a shortcut.**
- Input: on a straight track whose Finish is 12, stamp "roll again" on 2. Click on 2 to choose it, and press
  `m` just before the button comes up. Then click on 6.
- Right answer: 6 is chosen, and there's no shortcut. Rule 9 in NOTES.md says that the mouse joins only the
  two spaces that I pressed on and let go on, and each click here began and ended on one space. A click may
  end a drag that was begun with the keys, but `s` was never pressed.
- What it did: ignored `m`, and saved a shortcut from 2 to 6 in place of the stamp, with no message. The only
  signs between the clicks are in the two lines of hints. Undo takes it back. A key in a real drag does the
  same: drag from 2, press `h` on the way, and let go on 6. That makes nothing, and a click on 7 then joins
  2 to 7.

### For the owner to decide
1. **Should rolling again count toward the playing time?** Take a 1-2-3 die and Finish at 30. Put "roll again"
   on 1, 2 and every multiple of 3, and a slide to 1 on the rest. The board can be marked ready, and the screen
   and the rule card say 1 minute, but that one turn takes about 88,600 rolls. NOTES.md counts only turns.
   The only warning is "Sticky: 27" on the screen.
2. **Should rubbing out with the mouse say that a shortcut went?** With Finish at 7 and a shortcut from 2 to 6,
   drag Finish back two spaces. The shortcut is gone, and the screen says only "Removed space 5." Rubbing out
   6 alone does mention it, and a lost card or head start is mentioned however far the drag goes.
3. **Should a card space say that it only may be a trap?** Take two dice, an exact roll and Finish at 12. Put
   "take a card" on 11, with one blank card and one "go forward 1". It's rightly a trap, but the screen says
   "a piece here can never finish", though half of those that land there finish at once. Neither that nor
   the refusal of `y` points to the card that's to blame.
