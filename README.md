# Stickers on the Furniture

A dividing game for the terminal. You and three siblings are clearing the family house. Room by
room, one of you sorts the things into four lots, the other three each pick one, and the divider
keeps what's left. Your siblings' values are secret, so watch where their stickers go and what lots
they make, bait your own lots, and offer swaps. The ending shows what everyone treasured, and who
envies whose pile.

    ╭ Lot 1: Dot       ╮╭ Lot 2: Bea       ╮╭ Lot 3: You       ╮╭ Lot 4: Cal       ╮
    │╥ hall clock     ●││♪ brass bell      ││▣ family portrait ││♞ box kite        │
    │╥ coat stand      ││¶ guest book     ●││▣ harbor print    ││∪ left spaniel   ●│
    ╰─────── +7 to you ╯╰─────── +4 to you ╯╰─────── +3 to you ╯╰────── +12 to you ╯
     Bea gets lost in the guest book, and takes lot 2.

## Playing
It needs a UTF-8 terminal of at least 80 by 24.

    stet build
    tmp/main        # a random deal
    tmp/main 7      # house 7, which is always the same deal

You may take any free lot. After each room, the last included, you may make two offers, and a
refused one counts. Nothing is saved, so `q` asks first during a game.

| Room | Divides | Pick in this order |
|-|-|-|
| Hall | You | Bea, Cal, Dot |
| Kitchen | Bea | You, Cal, Dot |
| Parlor | You | Dot, Bea, Cal |
| Study | Cal | Bea, Dot, You |
| Bedroom | Dot | Cal, You, Bea |
| Attic | You | Dot, Cal, Bea |

A sibling who divides knows that they'll get the leftovers, so they play safe. They make the poorest
lot add as much as it can to their own pile, then the second poorest, the third and the best. So a
thing that's alone in a lot is often one that they treasure.

| When | Keys |
|-|-|
| Dividing | `1` to `4` put an object in a lot. `↑` `↓` choose an object, and `←` `→` change its lot. `Enter` calls the others in |
| Picking | `Enter` or `Space` shows the next sticker. At your turn, `1` to `4` or `←` `→` choose a free lot, and `Enter` takes it |
| Swapping | Arrows move, `Space` marks an object, and `b` `c` `d` choose a sibling. `Enter` makes the offer, and `m` moves on |
| After moving on | `u` goes back to the swaps that you just left, until you call the others in or take a lot. `m` then returns to the room as you left it |
| After the Attic | With an offer left, `m` asks first. `y` brings the ending, and any other key stays |
| Dividing, swapping or at your turn | `n` opens the notebook, and `←` `→` turn its pages. It has your own tastes, each sibling's picks, every offer that they've answered, and each finished room in full |
| The ending | `←` `→` turn the pages, and `r` deals the next house |
| Except at a question | `?` shows the rules, and `q` quits |

Going back gives you just the offers that you had left, and swaps stand. A new swap can change what
the next room's things are worth to a sibling, by giving or taking half of a pair. If their lots are
then no longer the safest, or their pick no longer adds most, they divide or pick again. If
they'd now miss another thing in their lot more, their sticker moves to it. The screen says so.

A long pile is listed a page at a time. Beside its page count, it says how many things you've marked
on its other pages, since those are part of your offer too.

A capital does what its small letter does, and the game doesn't need color. An initial (Y, B, C or
D) beside a keepsake or half of a pair says who has it now. Beside a sticker, as in `● D`, it says
who put the sticker on.

A key with Ctrl, or a shifted Tab or arrow, only closes the rules or a question. The exceptions are
Ctrl-C, which quits at once, Ctrl-L, which redraws, and Ctrl-Z, which suspends.

On a slow link, an arrow whose bytes arrive more than about 50 ms apart can be read as a capital,
from `A` to `D`. Nothing can tell that from typing. At the swaps it can choose another sibling,
which clears your marks on their side, but uses no offer.

Your score is what your pile is worth to you, less 10 each time that one of the four, you included,
envies another's pile. On average, dividing and picking at random scores 24 to 29 with two objects
in each of your lots, and 5 to 10 with lots of random sizes. Baiting each lot with what its sibling
seems to love, and picking the lot that adds most, scores about 65. Swaps that follow the stickers
add about 20 to that.

## What's proved
These hold for any values, any division and any offer. Here "a sibling" means Bea, Cal or Dot.

Objects and values
- A pile is worth the values of its objects, plus the bonus of each pair that's there in full.
- An object has no owner until its room is shared out, and exactly one from then on. At the ending
  every object has one.
- No move or key changes anyone's values while a game is under way.
- No move makes a sibling's pile worth less to them.

Dividing and picking, with each pile as it stands after all the swaps so far
- A sibling who divides leaves no lot empty, and makes the poorest lot add as much to their own pile
  as it can. Those are the lots that are shared out.
- Each sibling in turn picks a free lot that adds most to their pile, and gets exactly that lot. The
  divider gets the one that's left.
- Between lots that tie, a sibling picks the lowest number. Their sticker goes on the object in that
  lot that they would miss most, or the first listed in a tie. A pick that you saw before going
  back can be an exception to those two rules on ties.
- However you've gone back and swapped, a sibling's sticker on the room that's being picked from is
  on a thing in their lot, and they would miss nothing else in that lot more.
- At your turn, `Enter` adds exactly the lot that you've chosen to your pile, and it gets no
  sticker. While no lot is chosen, no key takes one.
- Once a room is shared out, no move changes the record of its lots and stickers.

Swapping
- A sibling accepts a swap exactly when it makes their pile worth more to them. Then the objects
  that were named change hands, and no others. A refused swap moves nothing.
- Each room starts with two offers. Every offer that a sibling answers uses one, accepted or
  refused, and no move changes or drops that answer.

Going back
- `u` leads to the swaps after the room before, from any room but the Hall, until you call the
  others in or take a lot. On any other screen it changes nothing.
- Neither `u` nor `m` moves an object, or changes the record of offers.
- Going back with `u` and then straight on with `m` leaves the game and the screen exactly as they
  were. So does `m` and then `u`, except after the Attic.
- If you swap in between, a sibling's lots stay unless they could now make the poorest lot add more.
  If the lots stay, so does each pick that you've seen, as long as its lot is still free at that
  sibling's turn, and still adds most. Its sticker then stays, unless they would miss another thing
  in that lot more. If so, it moves to the one that they'd miss most, or the first listed in a tie.

Secrets and the ending
- Until the ending, a page gives away nothing of the siblings' values beyond the lots that they
  make, their stickers and their answers. Take two houses that deal you the same values, and press
  the same keys in both. For as long as the lots, stickers and answers agree, so does every
  character and color (src/secrecy.stet).
- The ending comes exactly when you move on from the last room, and has this game's values and
  piles.
- While you have an offer left, the ending comes only if you answer `y`. `m` asks just then, and
  only after the Attic. `y` does bring the ending, and any other answer closes the question and
  changes nothing else.
- Someone counts as envying a pile exactly when it's worth more to them than their own, and the
  score is your pile less 10 for each such case.

Keys
- Only these change the game: `Enter` when dividing, swapping or at your turn, `m` when swapping,
  `u` where it goes back, `y` at the question before the ending, and `r` at the ending.
- While the notebook, the rules or the question before quitting is open, no key changes the game or
  your unfinished lots, choice or offer.
- From every screen and from the notebook, unless a question is open, `?` opens the rules, and `q`
  quits or, during a game, asks first. No answer but `y` gives the game up. That `y` does quit is
  only tested.
- A capital from `A` to `Z` does exactly what its small letter does, everywhere.

### Where the proofs stop
- They don't rule out a crash. That play never crashes is only tested, with random keys.
- They take the tables as given: which room an object is in, the pairs, who divides and the
  picking orders.
- They don't say that a screen shows the right things, or that a key makes the move that you meant.
  For instance, it's only tested that your lots are handed in as you sorted them, and your offer as
  you marked it.
- They leave out the code that reads the keyboard, puts the page on the terminal and closes the
  program. So they don't cover keys with Ctrl or another modifier, or a window that's too small.
- The proof of secrecy counts a sticker as known as soon as it's decided, so showing them one at a
  time is only tested. It says nothing of how long a key takes. Your own values are a clue too,
  since nobody else loves the kind that you do.

### Checked on every call
A move that broke one of these rules would panic. The terminal library then undoes that key, and
says so in the last row. The screens turn such moves down first, but that's only tested.
- A move comes at the right time.
- None of your lots is empty.
- You never take a lot that somebody has already taken.
- No room has more than two offers, however often you go back.
- An offer names something from each side, and only what that side has. So no swap empties a pile.

### Only tested
- Whole games, stickers included, agree with a plain model (src/model.tests).
- How a sibling chooses among ways whose poorest lots tie, and numbers the lots
  (src/safe_division.tests).
- Your turn starts with no lot chosen, the keys choose only free lots, and hurrying through the
  stickers chooses none (src/choosing_screen.tests, src/turns.tests).
- Repeating an offer in the same room is turned down, and doesn't use one up (src/view.tests).
- After more swaps, your unfinished lots, cursor and choice are kept, and the screen says who has
  divided again, picked again or moved their sticker. The hints show `u back` just where it works
  (src/going_back.tests, src/choosing_screen.tests).
- Everything in an offer is marked on the screen or counted there (src/swapping_screen.tests).
- The notebook names everything in every offer, oldest first, however many pages that takes
  (src/notebook_screen.tests).
- The question before the ending says how many offers are left (src/last_swaps.tests).
- A key with a modifier closes the rules or a question, and does nothing more. Ctrl-C, Ctrl-L and
  Ctrl-Z close nothing (src/closing_keys.tests).
- What the screens say agrees with that model: the picking order, the trails, each lot's worth to
  you, the stickers, the swaps and the notebook (src/screens.tests), and the ending's envy, score,
  secrets and values (src/ending_screen.tests).
- Two houses with different secrets look the same on a simulated terminal (src/app.tests).
- The initials name the right owners and stickers, and any two pairs fit side by side in full
  (src/screens.tests, src/ending_screen.tests). The built program shows the same characters on those
  pages with NO_COLOR set and Caps Lock on (test/run.stet).
- In a window that's too small, the game waits, `q` still asks first, and a capital still acts as
  its small letter (src/view.tests).
- Ctrl-C quits a game without asking (src/main.tests).
- The deal, including that a sibling can love any kind but yours, and shares your pairs and
  keepsakes no more than by chance. The proof of secrecy says nothing about that.
- The tables, the keys, and the average scores above.

## The code
src/game.stet has the rules, with house, family, taste, lots, safe_division, swaps and ending beside
it. src/app.stet leads from one `*_screen` module to the next, and src/view.stet draws them. Until
the ending, a screen is given only what the player has seen (src/seen.stet), and never the game
itself.
