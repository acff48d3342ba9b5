# Notes

## Open questions
- **Who divides?** The spec says that "one sibling" groups each room, and also that "you bundle the
  contents". Here the player is one of the four and divides every room. So the player never picks,
  and gets the lot that's left. The rules on picking and accepting bind the other three.
- **What is winning?** The spec has no goal. Here it's a score: your pile as you value it, less a
  penalty for each case of envy, your own included.

## Rules that must always hold
1. Every object ends with exactly one owner.
2. Nobody's private values change after the deal.
3. A sibling always picks the lot that adds most to their own pile, pairs included.
4. A sibling accepts a swap only if it leaves them better off, and a refused swap moves nothing.
5. I can't see a sibling's values until the ending.
6. The ending says that someone envies a pile exactly when they value it above their own.
