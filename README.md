# Stickers on the Furniture

This is a dividing game for the terminal. You and your siblings Bea, Cal and Dot are clearing the
family house. Each of you secretly treasures different things, and some pairs are worth more
together. You want to leave with a pile that you love, and with nobody envying anybody else's.

## Build it and try it
You need the Stet toolchain, and a UTF-8 terminal of at least 80 by 24.

    stet build
    tmp/main 7

That starts house 7, which is always the same deal. Leave out the number to get a random one.

Press `Enter` to go into the Hall. Type `11223344` to sort its eight things into four lots, and
press `Enter` to call the others in. Bea picks at once. Press `Space` twice to see Cal and Dot pick,
and the screen shows this:

      Hall  Kitchen  Parlor  Study  Bedroom  Attic             Your pile is worth 0
      Nobody has wound the clock since the funeral.

      Lot  Object             Kind       To you          Goes with
       1 ● ╥ hall clock       furniture   4 ■■■■
       1   ╥ coat stand       furniture   3 ■■■
       2   ♪ brass bell       music       2 ■■
       2 ● ¶ guest book       books       2 ■■
       3   ▣ family portrait  pictures    1 ■
       3   ▣ harbor print     pictures    2 ■■
       4   ♞ box kite         games       8 ■■■■■■■■
       4 ● ∪ left spaniel     china       4 ■■■■         right spaniel (Bedroom)
    ╭ Lot 1: Dot       ╮╭ Lot 2: Bea       ╮╭ Lot 3: You       ╮╭ Lot 4: Cal       ╮
    │╥ hall clock     ●││♪ brass bell      ││▣ family portrait ││♞ box kite        │
    │╥ coat stand      ││¶ guest book     ●││▣ harbor print    ││∪ left spaniel   ●│
    │                  ││                  ││                  ││                  │
    │                  ││                  ││                  ││                  │
    │                  ││                  ││                  ││                  │
    ╰─────── +7 to you ╯╰─────── +4 to you ╯╰─────── +3 to you ╯╰────── +12 to you ╯
     Bea gets lost in the guest book, and takes lot 2.
     Cal very carefully dusts the left spaniel, and takes lot 4.
     Dot runs a hand over the hall clock, and takes lot 1.
     You keep lot 3.
     Enter go on  q quit

Each `●` is a sticker, so you've learned that Bea may care for books, and Cal for china. Press
`Enter` to go on to the swaps. You can press `?` to read the rules, or `q` and then `y` to quit.

## How to play
In each room, one of you sorts the things into four lots, with none empty. The other three each pick
a lot, and the divider keeps the one that's left.

| Room | Who divides | Who picks, in order |
|-|-|-|
| Hall | You | Bea, Cal, Dot |
| Kitchen | Bea | You, Cal, Dot |
| Parlor | You | Dot, Bea, Cal |
| Study | Cal | Bea, Dot, You |
| Bedroom | Dot | Cal, You, Bea |
| Attic | You | Dot, Cal, Bea |

You may take any free lot. A sibling takes the one that adds most to their pile, and puts a sticker
on the thing in it that they'd miss most. Use those clues to bait the lots that you make.

A sibling who divides knows that they'll get the leftovers, so they play safe. They make the poorest
lot add as much as it can to their own pile, then the second poorest, the third and the best. So a
thing that's alone in a lot is often one that they treasure.

After each room, the last included, you may offer two swaps. A sibling accepts only if they come out
ahead, and a refused offer counts as one of your two.

### The score
The ending shows what everyone treasured, and who envies whose pile. Your score is what your pile is
worth to you, less 10 each time that one of the four, you included, envies another's pile.

On average, dividing and picking at random scores 24 to 29 with two objects in each of your lots,
and 5 to 10 with lots of random sizes. Baiting each lot with what its sibling seems to love, and
picking the lot that adds most, scores about 65. Swaps that follow the stickers add about 20 more.

### The keys
| When | What the keys do |
|-|-|
| Dividing | `1` to `4` put an object in a lot. `↑` and `↓` choose an object, and `←` and `→` change its lot. `Enter` calls the others in. |
| Watching the picks | `Enter` or `Space` shows the next sticker. |
| At your turn to pick | `1` to `4`, or `←` and `→`, choose a free lot. `Enter` takes it. |
| Swapping | The arrows move, `Space` marks an object, and `b`, `c` and `d` choose a sibling. `Enter` makes the offer, and `m` moves on. |
| After moving on | `u` goes back to the swaps that you just left, until you call the others in or take a lot. `m` then returns to the room as you left it. |
| After the Attic | If you have an offer left, `m` asks first. `y` brings the ending, and any other key stays. |
| Dividing, swapping or at your turn | `n` opens the notebook, and `←` and `→` turn its pages. It has your own tastes, each sibling's picks, every offer that they've answered, and each finished room in full. |
| At the ending | `←` and `→` turn the pages, and `r` deals the next house. |
| Anywhere but at a question | `?` shows the rules, and `q` quits. Nothing is saved, so `q` asks first during a game. |

### Fine points
Going back gives you just the offers that you had left, and swaps stand. A new swap can change what
the next room's things are worth to a sibling, by giving or taking half of a pair. They may then
divide again, pick again or move their sticker, and the screen says so.

A long pile is listed a page at a time. Beside its page count, it says how many things you've marked
on its other pages, since those are part of your offer too.

The game doesn't need color. An initial (Y, B, C or D) beside a keepsake or half of a pair says who
has it now. Beside a sticker, as in `● D`, it says who put the sticker on.

A capital does what its small letter does. A key with a modifier, such as Ctrl-A or a shifted Tab or
arrow, only closes the rules or a question. The exceptions are Ctrl-C, which quits at once without
asking, Ctrl-L, which redraws, and Ctrl-Z, which suspends.

On a slow link, an arrow whose bytes arrive more than about 50 ms apart can be read as a capital,
from `A` to `D`. Nothing can tell that from typing. At the swaps it can choose another sibling,
which clears your marks on their side, but uses no offer.

NOTES.md has the remaining rules, such as how ties are broken.

## What's proved
These promises hold for any values, any division and any offer. "A sibling" is Bea, Cal or Dot.

- **Nothing is lost or changed behind your back.** Every object ends with exactly one owner, and
  nobody's values change during a game. At your turn, `Enter` gives you exactly the lot that you've
  chosen.
- **Your siblings play by their values.** A sibling who divides makes the poorest lot add as much to
  their pile as it can. One who picks gets a free lot that adds most, and their sticker is on a
  thing in it that they'd miss most. That stays true however you go back and swap before the room is
  shared out.
- **Swaps are honest.** A sibling accepts exactly when the swap leaves them better off. Then just
  the things in the offer change hands, and a refused offer moves nothing.
- **Secrets stay secret.** Until the ending, a page gives away nothing of the siblings' values
  beyond the lots that they make, their stickers and their answers.
- **Going back is safe.** Going back with `u` and straight on with `m` leaves the game and the
  screen as they were. So does `m` and then `u`, except after the Attic. Neither key undoes a swap
  or gives an offer back.
- **The game asks first.** Ctrl-C aside, only answering `y` gives up a game. While you have an offer
  left, only answering `y` brings the ending.
- **The score is right.** Someone envies a pile exactly when it's worth more to them than their own,
  pairs included, and each such case costs you 10.

`stet prove --list-claims` lists these and the smaller claims, such as those on ties and capitals.

### Where the proofs stop
- They don't rule out a crash. That play never crashes is only tested, with random keys.
- They take the tables as given: which room an object is in, the pairs, who divides and the picking
  orders. They say nothing about the deal.
- They don't say that a screen shows the right things, or that a key makes the move that you meant.
  For instance, it's only tested that your lots are handed in as you sorted them, your offer as you
  marked it, and that `y` does quit.
- They leave out the code that reads the keyboard, puts the page on the terminal and closes the
  program. They don't cover keys with Ctrl or another modifier, or a window that's too small.
- They cover only the poorest of a sibling's lots. How a sibling chooses among ways whose poorest
  lots tie, and numbers the lots, is only tested.
- The proof of secrecy counts a sticker as known as soon as it's decided, so showing them one at a
  time is only tested. It says nothing of how long a key takes. Your own values are a clue too,
  since nobody else loves the kind that you do.

Five rules are checked on every call instead. A move comes at the right time, none of your lots is
empty, you never take a lot that's already taken, and no room has more than two offers. An offer
names something from each side, and only what that side has, so no swap empties a pile. A move that
broke one of these would panic, and the terminal library would undo that key and say so in the last
row. The screens turn such moves down first, but that's only tested.

### What's only tested
Whole games are played against a plain model of the rules, and what each screen says is compared
with that model. Other tests cover the deal, the tables, the keys, the example and the average
scores above. They also cover what going back keeps after a new swap, the marks in long lists, the
notebook's record of offers, and playing without color. One checks that a sibling can love any kind
but yours, and shares your pairs and keepsakes no more than by chance.

## The code
The rules know nothing about the screen. src/game.stet has the moves in the order that they're
played, and draws on house, family, taste, lots, safe_division, picking, rounds, swaps and ending.

src/app.stet takes every key, and leads from one `*_screen` module to the next. src/view.stet draws
them. Until the ending, a screen is given only what the player has seen (src/seen.stet), and never
the game itself. src/secrecy.stet proves that this gives nothing away. src/claims/ spells out what's
claimed of a key, and src/proofs/ has the longer proofs.

A module's tests are beside it, so those of src/swapping_screen.stet are in
src/swapping_screen.tests. The tests that span several modules are these:

| File | What it has |
|-|-|
| src/model.tests | It has the plain model, and plays whole games against it. |
| src/screens.tests | It reads every screen of a whole game back, and compares it with the model. |
| src/going_back.tests | It tries `u` and `m`, with and without swaps in between. |
| src/balance.tests | It has the computer players behind the average scores. |
| src/helpers.tests | It has what the other tests share. |
| test/run.stet | It plays the built program on a real terminal. |

To check a change, run `stet prove --thorough`, and then `stet test --thorough --scripts`.
