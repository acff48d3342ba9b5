# Stickers on the Furniture

A dividing game for the terminal. You and three siblings are clearing the family house. Room by
room you sort the things into four lots, they each put a sticker on one, and you keep what's left.
Their values are secret, so watch what they pick, bait the next room's lots, and offer swaps. The
ending shows what everyone treasured, and who envies whose pile.

    ╭ Lot 1: Dot       ╮╭ Lot 2: Bea       ╮╭ Lot 3: You       ╮╭ Lot 4: Cal       ╮
    │╥ hall clock     ●││♪ brass bell      ││▣ family portrait ││♞ box kite        │
    │╥ coat stand      ││¶ guest book     ●││▣ harbor print    ││∪ left spaniel   ●│
    ╰─────── +7 to you ╯╰─────── +4 to you ╯╰─────── +3 to you ╯╰────── +12 to you ╯
     Bea gets lost in the guest book, and takes lot 2.

## Playing
It needs a UTF-8 terminal of at least 80 by 24.

    stet build
    tmp/main        # a random deal
    tmp/main 7      # house 7, which is always the same deal

| When | Keys |
|-|-|
| Dividing | `1` to `4` put an object in a lot. `↑` `↓` choose an object, and `←` `→` change its lot. `Enter` calls the others in |
| Swapping | Arrows move, `Space` marks an object, and `b` `c` `d` choose a sibling. `Enter` makes the offer, and `m` moves on |
| Either | `n` opens the notebook, which has every pick and answer so far, and your own tastes |
| The ending | `←` `→` turn the pages, and `r` deals the next house |
| Always | `?` shows the rules, and `q` quits |

Your score is what your pile is worth to you, less 10 each time that one of the four, you included,
envies another's pile. On average, dividing at random scores 40 to 45 with two objects in each lot,
and 0 to 5 with lots of random sizes. Baiting each lot with what its sibling seems to love scores
about 70. Good swaps add to that.

## What's proved
These hold for any values, any division and any offer.
- Once its room is divided, an object has exactly one owner, and at the ending every object has one.
- No move changes anyone's values, and the game hands them to the ending only after the last room.
- Each sibling in turn picks a free lot that adds at least as much to their pile as any other free
  lot would, and gets exactly that lot. You get the one that's left.
- A sibling accepts a swap exactly when it makes their pile worth more to them. Then the objects
  that were named change hands, and no others. A refused swap moves nothing.
- No move makes Bea's, Cal's or Dot's pile worth less to its owner.
- Someone counts as envying a pile exactly when it's worth more to them than their own.

Those rules rest on the sum that says what a pile is worth, pairs included, and that sum is only
tested: whole games are compared with a plain model. Also only tested are the deal, the score, which
object a sticker lands on, the screens and keys, and that play never panics. That a move comes at
the right time, and that an offer names only what each side has, is checked on every call.

## The code
src/game.stet has the rules, with house, family, taste, lots, swaps and ending beside it. src/app.stet
leads from one `*_screen` module to the next, and src/view.stet draws them.
