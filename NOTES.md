# Notes

## Open questions
None.

The owner has settled these:
- The player is one of the four, and divides three of the rooms. Bea, Cal and Dot divide one each.
  The rules on picking and accepting bind those three, and the player may take any free lot.
- The score is your pile's worth to you, less 10 for each case of envy, your own included.
- Ctrl-C quits at once without asking, and nothing is saved.
- After `u` and a swap, rules 3 and 9 win over a room staying as you left it. A sibling divides or
  picks again in just those cases, and the screen says so.

## Rules that must always hold
1. Every object ends with exactly one owner.
2. Nobody's private values change after the deal.
3. A sibling always picks the lot that adds most to their own pile, pairs included.
4. A sibling accepts a swap only if it leaves them better off, and a refused swap moves nothing.
5. I can't see a sibling's values until the ending. Before it, a screen depends on them only through
   the lots that they make, their stickers and their answers.
6. The ending says that someone envies a pile exactly when they value it above their own.
7. Wherever color tells me who has a thing, or whose sticker it bears, the characters alone tell me
   too.
8. A game played with Caps Lock on goes exactly as it does with it off.
9. A sibling who divides could not have made their poorest lot add more to their pile by dividing
   another way.
10. I get exactly the lot that I took, and never one that somebody had already taken.
11. Going back never gives me an extra offer, and never undoes a swap.
12. `u` and then `m`, with nothing between, leaves the game and the screen's lots, stickers and
    choice exactly as they were.
13. Everything in an offer is either marked on the screen or counted there, and once it's answered
    the notebook names it.
14. When a sibling's sticker is on the room that we're picking from, it's on a thing in their lot
    that they'd miss most, however I've gone back and swapped.
15. While I have an offer left, the ending comes only if I answer `y`.

## Other rules
- The house has the same six rooms of eight objects in every game, and the same twelve pairs, which
  everyone can see. Only the values are dealt.
- Each of the four loves a different kind (8 to 10 an object) and likes two more (3 to 5). The rest
  are worth 1 or 2. Two keepsakes, never of the loved kind, add 6 each, and four pairs add 8 each
  when both halves are in one pile. So the whole house is worth the same to everyone.
- Every lot needs at least one object.
- Who divides and who picks, in order: Hall, you (Bea, Cal, Dot). Kitchen, Bea (you, Cal, Dot).
  Parlor, you (Dot, Bea, Cal). Study, Cal (Bea, Dot, you). Bedroom, Dot (Cal, you, Bea). Attic, you
  (Dot, Cal, Bea). Whoever divides keeps the lot that's left, and places no sticker.
- A sibling divides by their own values and their pile on entering the room, after any swaps. Each
  lot counts for what it alone would add, pairs included. They make the poorest add as much as
  possible, then the second poorest, the third and the best. Lots are numbered in the order of their
  first objects, and of ways that still tie, the one whose eight lot numbers read smallest wins.
  There is no noticeable wait.
- A sibling's room first opens with no stickers on, and shows who divided, the picking order, each
  lot's worth to you and the trails of stickers from earlier rooms. Your turn begins as soon as the
  picks before it are shown, so the Kitchen opens at your turn.
- Your turn starts with no lot chosen. The arrows skip taken lots, and wrap around. A taken lot's
  number, or Enter with nothing chosen, changes nothing and says why. Space does nothing. Your lot
  gets your name, and no sticker.
- A room's things join the piles together, once every lot has its taker. In a sibling's room, your
  pile's worth changes on the screen with the last pick. In yours, it changes when the swaps begin.
- The notebook opens at your turn, at the divider's page, and your choice is kept. It stays shut
  while the stickers go on.
- A sibling's page of the notebook names every thing on both sides of each offer, oldest offer
  first. An offer may take several rows. Offers run on to further pages, which are numbered, say
  whose they are, and come before the next sibling's. The notebook opens at a sibling's first page.
  An offer that doesn't fit below the others starts a page, and is split only if it overflows that.
- A row for a pick gives just the kinds of the lot's other things, if their names don't fit.
- After Dot's pages, the notebook has one for each finished room: who divided it, each lot's objects
  by name, who got the lots in what order, and the stickers. A sibling's row for their own room says
  that they divided it, and names what they were left. A leftover never looks like a pick, and adds
  nothing to a trail.
- Between lots that would add the same, a sibling takes the one with the lowest number.
- A sticker goes on the object in the lot that its sibling would miss most, pairs included. A tie
  goes to the one that's listed first in the room.
- You may make two offers after each room, the last included. A refused one counts, and unused ones
  don't carry over. Repeating an offer in the same room is turned down without using one up.
- `u` goes back to the swaps that you just left, from when `m` brings you into a room until you call
  the others in or take a lot. Just there, the hints show `u back`. On any other screen it changes
  nothing, not even a message. The notebook, the rules and the questions treat it as any other
  letter.
- The swaps are as you left them: the sibling, the marks, the cursor, the message and the offers
  that were left. `m` then returns to the room as you left it: your lots and cursor, or a sibling's
  lots, the stickers shown so far and your choice. Worths to you, and who has what, are up to date.
- After more swaps, a sibling's lots stay as long as no other way has a poorest lot that would add
  more to their pile. A pick that you've seen stays as long as its lot is free at that sibling's
  turn, and no free lot would add more. Its sticker stays with it as long as they'd miss nothing
  else in that lot more. That outranks the rules above on ties. A pick that you haven't seen is made
  by those rules, from the pile as it is now.
- If the lots can't stay, the sibling divides again, and the room starts over. If a pick can't, its
  sibling picks again. If just the sticker can't, it moves within its lot, by the usual rule. Both
  are shown at once, and your choice is kept unless that lot is now taken. A line above the room
  says who did what, for the latest such change, until you take a lot.
- After the Attic, with an offer left, `m` asks first and says how many you have. `y` brings the
  ending. Any other key, even `m`, `q` or `?`, only closes the question.
- An offer has at least one object from each side, from any room so far. Siblings never make offers.
- A list of more than 14 things has pages. Beside its page count, on either side, it says in bold
  red how many things are marked on its other pages, if any are.
- On the Secrets page and your own page of the notebook, each keepsake and each half of a pair has
  its present owner's initial, which the line below explains. A thing whose room isn't divided yet
  has none.
- On the swapping screen, a sticker has the initial of the sibling who put it on, whoever holds the
  object now. A sibling's page of the notebook names them above their stickers.
- Every page fits 80 by 24, with no name cut short or run into another.
- A capital from A to Z does what its small letter does, everywhere. Key hints are in small letters.
- Any key but `q` closes the rules. Opening them, or asking to quit, closes the notebook.
- A key with Ctrl, a shifted Tab or arrow, or any other key that arrives with a modifier, closes the
  rules or either question, and does nothing more. It never counts as `y` or `q`, and elsewhere it
  does nothing. Ctrl-C quits, Ctrl-L redraws and Ctrl-Z suspends, and those close nothing.
- Nothing is saved, so `q` asks first during a game. In a window that's too small the game waits,
  and takes only `q` and the answer to it. The question before the ending isn't shown or answered
  there, and `q` replaces it with the one before quitting.
