# Notes

## Open questions
None. The owner has settled these:
- The player is one of the four and divides every room, which is a fair reading of the spec. So the
  player never picks, and gets the lot that's left. The rules on picking and accepting bind the
  other three.
- The score is your pile's worth to you, less 10 for each case of envy, your own included.
- Ctrl-C quits at once without asking, and nothing is saved.

## Rules that must always hold
1. Every object ends with exactly one owner.
2. Nobody's private values change after the deal.
3. A sibling always picks the lot that adds most to their own pile, pairs included.
4. A sibling accepts a swap only if it leaves them better off, and a refused swap moves nothing.
5. I can't see a sibling's values until the ending. Before it, a screen depends on them only through
   their stickers and answers.
6. The ending says that someone envies a pile exactly when they value it above their own.
7. Wherever color tells me who has a thing, or whose sticker it bears, the characters alone tell me
   too.
8. A game played with Caps Lock on goes exactly as it does with it off.

## Other rules
- The house has the same six rooms of eight objects in every game, and the same twelve pairs, which
  everyone can see. Only the values are dealt.
- Each of the four loves a different kind (8 to 10 an object) and likes two more (3 to 5). The rest
  are worth 1 or 2. Two keepsakes, never of the loved kind, add 6 each, and four pairs add 8 each
  when both halves are in one pile. So the whole house is worth the same to everyone.
- Every lot needs at least one object.
- Bea, Cal and Dot pick in a different order in each room, which is shown before you divide.
- Between lots that would add the same, a sibling takes the one with the lowest number.
- A sticker goes on the object in the lot that its sibling would miss most, pairs included. A tie
  goes to the one that's listed first in the room.
- You may make two offers after each room, the last included. A refused one counts, and unused ones
  don't carry over. Repeating an offer in the same room is turned down without using one up.
- An offer has at least one object from each side, from any room so far. Siblings never make offers.
- On the Secrets page and your own page of the notebook, each keepsake and each half of a pair has
  its present owner's initial, which the line below explains. A thing whose room isn't divided yet
  has none.
- On the swapping screen, a sticker has the initial of the sibling who put it on, whoever holds the
  object now. A sibling's page of the notebook names them above their stickers.
- Every page fits 80 by 24, with no name cut short or run into another.
- A capital from A to Z does what its small letter does, everywhere. Key hints are in small letters.
- Any key but `q` closes the rules. Opening them, or asking to quit, closes the notebook.
- Nothing is saved, so `q` asks first during a game. In a window that's too small the game waits,
  and takes only `q` and the answer to it.
