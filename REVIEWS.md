# Reviews

## 2027-01-07, at ea9ab02
No bug found.

### What I tried
All of it was on the built program, through a pseudo-terminal.
- Whole games in houses 0 to 599, checked against a separate model of the rules: lots, picks,
  stickers, worths, answers, offers left, the notebook's stickers and answers, envy and the score.
  They went back about 8,500 times and made about 4,900 offers, aimed at the next room's pairs. A
  sibling divided again 214 times, and picked again 55 times. Every check agreed.
- Repeating a refused offer after `m` and `u`, marked in another order. 5,000 rounds of `u` and `m`.
  180,000 random keys, capitals, pasted text, broken UTF-8 and stray escapes.
- Shrinking the window during a game, down to 1 by 1. Signals, a terminal that hangs up, no terminal,
  bad house numbers, and `r` after house 4294967295.

### For the owner to decide
These look deliberate, but could hurt a player. To reach the Study as they do, divide your own rooms
by `11223344`, take lot 1 in the Kitchen, and make no offers.
1. **A swap after `u` can change a sibling's room, though the ticket says that it stays.** This is the
   open question in NOTES.md. In house 39's Study, show both stickers, choose lot 1, press `u`, give
   Bea the armchair for the chessboard, and press `m`. Bea moves from lot 3 to lot 1, and your choice
   is gone. In house 30, give Cal the armchair for the garden almanac instead, and the lots go from
   12213433 to 12133433. The screen says so both times, but only once the swap is made.
2. **A sticker that stays can be a false clue.** In house 19's Study, show Bea's sticker, which is on
   the chessmen. Press `u`, give her the box kite for the chessboard, and press `m`. The sticker stays
   for good, though the chessmen now add 1 for her, and the projector in the same lot adds 8. After
   the same swap without going back, it goes on the projector. NOTES.md allows this, but the rules
   page says "A sticker goes on what they want most in their pick", and no screen tells otherwise.
3. **A stray `m` after the Attic still loses your offers.** It ends the game at once, with no question,
   and `u` does nothing at the ending, as the ticket asks. In house 7, that goes straight from
   "2 offers left" to the score.
4. **The notebook doesn't name the things in a long offer.** In house 7 after the Parlor, offer Bea
   the family portrait, the playing cards and the pine table for the guest book. Her page records
   your side as `▣♞╥`, so you can't look up which things she refused. Neither README.md nor NOTES.md
   mentions this.

## 2027-01-07, a second review, at 87c7455
No bug found. The code is the same as above, and the four points there still stand.

### What I tried
I looked where the first review didn't, on the built program, in a pseudo-terminal and in tmux.
- Lopsided games in houses 1000 to 1199, each reached by `r` and checked against a separate model.
  They had lots of five, piles of up to 31, lists that run to a second page, whole piles offered at
  once, and twelve offers to one sibling. Of 2,255 offers, 214 were exact ties, and all of those were
  refused. Ties in envy didn't count as envy. The swap lists, the notebook's pages for siblings and
  rooms, and the owners on the ending's pages all agreed, with no name cut short.
- Changing the Study twice, by `u`, a swap and `m`, and then the same again. Of 478 such games in
  houses 0 to 389, the second swap changed the room again in 158, often back to how it began. The
  lots and stickers agreed with the model each time.
- Ctrl-Z and `fg`, with a resize or `bg` in between. Ctrl-L. Keypad, function and modified keys as
  several terminals send them, and arrows that arrive in two parts. Other values of TERM and LANG,
  windows of 0 by 0 and 1,000 by 1,000, and a pipe for input or output.

### For the owner to decide
1. **An offer can give away a marked thing that isn't on the screen.** A list of more than 14 things
   has pages, and nothing names or counts the marks on another page. In house 21, divide your own
   rooms by `11223344`, take lot 1 in the other three, and make no offers. After the Attic, press `↑`,
   Space, `↓`, Space, `→` and Space. The screen shows just the pine table marked, for Bea's fiddle.
   Enter gives her the wash jug as well, for good. The only sign is the forecast, "from 67 to 57",
   where the marks in view would make it 59.
2. **"Any key" leaves out keys with Ctrl, and Shift with Tab or an arrow.** NOTES.md says that any key
   but `q` closes the rules, and the question before quitting says "any other key to stay". Ctrl-A,
   Shift-Tab and Shift-`↑` leave both open. Nothing is lost, and a plain key still works.
3. **On a slow link, an arrow can change the sibling and clear their marks.** If its bytes arrive
   80 ms apart (40 ms is fine), `↓` is read as the capital `B`. In house 7 after the Hall, press `c`,
   `→` and Space, and then send Esc, a pause and `[B`. Bea's pile replaces Cal's, and the box kite is
   no longer marked. No offer is used.
