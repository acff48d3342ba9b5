# Notes

## Open questions
- **Who divides?** The spec says that "one sibling" groups each room, and also that "you bundle the
  contents". Here the player is one of the four and divides every room. So the player never picks,
  and gets the lot that's left. The rules on picking and accepting bind the other three.
- **What is winning?** The spec has no goal. Here it's a score: your pile as you value it, less a
  penalty for each case of envy, your own included.
- **Should it work without color?** The Secrets page and your own page of the notebook show who has a
  thing by color alone, as the swapping screen does for whose sticker it bears. With NO_COLOR set,
  that's lost. The alternative is an initial beside each.
- **Should capitals count as keys?** Here they don't, so with Caps Lock on, `Q` and `M` do nothing,
  and `Y` stays in the game.
- **Should Ctrl-C ask first, or a game be saved?** Here it quits at once, and the game is lost.

## Rules that must always hold
1. Every object ends with exactly one owner.
2. Nobody's private values change after the deal.
3. A sibling always picks the lot that adds most to their own pile, pairs included.
4. A sibling accepts a swap only if it leaves them better off, and a refused swap moves nothing.
5. I can't see a sibling's values until the ending. Before it, a screen depends on them only through
   their stickers and answers.
6. The ending says that someone envies a pile exactly when they value it above their own.

## Other rules
- The house has the same six rooms of eight objects in every game, and the same twelve pairs, which
  everyone can see. Only the values are dealt.
- Each of the four loves a different kind (8 to 10 an object) and likes two more (3 to 5). The rest
  are worth 1 or 2. Two keepsakes, never of the loved kind, add 6 each, and four pairs add 8 each
  when both halves are in one pile. So the whole house is worth the same to everyone.
- Every lot needs at least one object.
- Bea, Cal and Dot pick in a different order in each room, which is shown before you divide.
- Between lots that would add the same, a sibling takes the one with the lowest number.
- A sticker goes on the object in the lot that its sibling would miss most, pairs included. A tie
  goes to the one that's listed first in the room.
- You may make two offers after each room, the last included. A refused one counts, and unused ones
  don't carry over. Repeating an offer in the same room is turned down without using one up.
- An offer has at least one object from each side, from any room so far. Siblings never make offers.
- Any key but `q` closes the rules. Opening them, or asking to quit, closes the notebook.
- Nothing is saved, so `q` asks first during a game. In a window that's too small the game waits,
  and takes only `q` and the answer to it.
