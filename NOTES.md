# Notes

## Open questions
None.

## Rules that must always hold
"I" and "you" are the player. "A sibling" is Bea, Cal or Dot, so the rules on dividing, picking and
accepting don't bind the player.

1. Every object ends with exactly one owner.
2. Nobody's private values change after the deal.
3. A sibling always picks the lot that adds most to their own pile, pairs included.
4. A sibling accepts a swap only if it leaves them better off, and a refused swap moves nothing.
5. I can't see a sibling's values until the ending. Before it, a screen depends on them only through
   the lots that they make, their stickers and their answers.
6. The ending says that someone envies a pile exactly when they value it above their own.
7. Wherever color tells me who has a thing, or whose sticker it bears, the characters alone tell me
   too.
8. A game played with Caps Lock on goes exactly as it does with it off.
9. A sibling who divides could not have made their poorest lot add more to their pile by dividing
   another way.
10. I get exactly the lot that I took, and never one that somebody had already taken.
11. Going back never gives me an extra offer, and never undoes a swap.
12. `u` and then `m`, with nothing between, leaves the game and the screen's lots, stickers and
    choice exactly as they were.
13. Everything in an offer is either marked on the screen or counted there, and once it's answered
    the notebook names it.
14. When a sibling's sticker is on the room that we're picking from, it's on a thing in their lot
    that they'd miss most, however I've gone back and swapped.
15. While I have an offer left, the ending comes only if I answer `y`.

## Other rules
These are the rules that neither SPEC.md nor README.md gives.

### The deal
- The house has the same six rooms of eight objects in every game, and the same twelve pairs, which
  everyone can see. Only the values are dealt.
- Each of the four loves a different kind (8 to 10 an object) and likes two more (3 to 5). The rest
  are worth 1 or 2. Two keepsakes, never of the loved kind, add 6 each, and four pairs add 8 each
  when both halves are in one pile. So the whole house is worth the same to everyone.

### Dividing and picking
- A sibling divides with no noticeable wait, by their pile on entering the room, after any swaps.
  Each lot counts for what it alone would add, pairs included. Lots are numbered in the order of
  their first objects, and of ways that tie, the one whose eight lot numbers read smallest wins.
- Between lots that would add the same, a sibling takes the one with the lowest number. Between
  objects that they'd miss as much, pairs included, the sticker goes on the first in the room's
  list. The divider places no sticker, and your own lot gets just your name.
- A sibling's room first opens with no stickers on, and shows who divided, the picking order, each
  lot's worth to you and the trails of stickers from earlier rooms. Your turn begins as soon as the
  picks before it are shown, so the Kitchen opens at your turn.
- Your turn starts with no lot chosen. The arrows skip taken lots, and wrap around. A taken lot's
  number, or Enter with nothing chosen, changes nothing and says why. Space does nothing.
- A room's things join the piles together, once every lot has its taker. In a sibling's room, your
  pile's worth changes on the screen with the last pick. In yours, it changes when the swaps begin.

### Swapping
- An offer has at least one object from each side, from any room so far. Siblings never make offers.
- Unused offers don't carry over. Repeating an offer in the same room is turned down without using
  one up.
- A page of a list holds 14 things. On either side, the count of marks on other pages is in bold
  red, and is left out if there are none.
- A sticker keeps the initial of the sibling who put it on, whoever holds the object now.
- The question before the ending says how many offers you have left. Even `m`, `q` and `?` only
  close it.

### Going back
- The hints show `u back` just where it works. On any other screen `u` changes nothing, not even a
  message. The notebook, the rules and the questions treat it as any other letter.
- The swaps come back with their sibling, marks, cursor and message. The room comes back with your
  lots and cursor, or a sibling's lots, the stickers shown so far and your choice. Worths to you,
  and who has what, are up to date.
- After more swaps, rules 3, 9 and 14 win over the room staying as you left it, and its staying wins
  over the rules on ties. So a sibling's lots stay unless another way has a better poorest lot. A
  pick that you've seen stays while its lot is free at that sibling's turn, and no free lot would
  add more. Its sticker stays with it while they'd miss nothing else in that lot more. What can't
  stay, and any pick that you haven't seen, is decided by the usual rules from the pile as it is.
- If a sibling divides again, the room starts over. A new pick or a moved sticker is shown at once,
  and your choice is kept unless that lot is now taken. A line above the room says who did what, for
  the latest such change, until you take a lot.

### The notebook
- At your turn it opens at the divider's page, and your choice is kept. Opening the rules, or asking
  to quit, closes it.
- A sibling's page names them above their stickers. A row for a pick gives just the kinds of the
  lot's other things, if their names don't fit. The row for their own room says that they divided
  it, and names what they were left. A leftover never looks like a pick, and adds nothing to a
  trail.
- Offers are listed oldest first, and one may take several rows. They run on to further pages, which
  are numbered, say whose they are, and come before the next sibling's. The notebook opens at a
  sibling's first page. An offer that doesn't fit below the others starts a page, and is split only
  if it overflows that.
- After Dot's pages, there's one for each finished room: who divided it, each lot's objects by name,
  who got the lots in what order, and the stickers.

### Pages and keys
- Every page fits 80 by 24, with no name cut short or run into another. Key hints are in small
  letters.
- On the Secrets page and your own page of the notebook, a line below the keepsakes and pairs
  explains the owners' initials. A thing whose room isn't divided yet has none.
- While the notebook, the rules or the question before quitting is open, no key changes the game or
  your unfinished lots, choice or offer.
- Any key but `q` closes the rules. A key with any modifier, even Alt, never counts as `y` or `q`.
  Ctrl-L and Ctrl-Z close nothing.
- In a window that's too small the game waits, and takes only `q` and the answer to it. The question
  before the ending isn't shown or answered there, and `q` replaces it with the one before quitting.
