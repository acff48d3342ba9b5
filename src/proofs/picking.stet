// Lemmas that the same stakes bring the same picks, however many of them had been shown.
part of picking

// A room waits for the player after two picks at most.
pub proof fn picks_are_made_the_same(stakes: Stakes, was: [Pick], now: [Pick], shown_count: Size) {
  require shown_count <= was.size and was.size == now.size and was.size <= 2
  require every pick in was { pick.sibling != :you }
  require stakes.are_allowed(was) and stakes.are_fresh(was, shown_count)
  require stakes.are_allowed(now) and stakes.are_kept_or_fresh(now, 0, was[..shown_count])

  claim now == was

  shown_picks = was[..shown_count]
  if was.size > 0 {
    a_pick_is_made_the_same(stakes, was[0], now[0], shown_picks.get(0), [])
  }

  if was.size > 1 {
    a_pick_is_made_the_same(stakes, was[1], now[1], shown_picks.get(1), [was[0].lot])
  }
}

proof fn a_pick_is_made_the_same(
  stakes: Stakes,
  was: Pick,
  now: Pick,
  shown_pick: Pick?,
  taken: [Lot],
) {
  require was.sibling == now.sibling and stakes.is_kept_or_fresh(now, shown_pick, taken)
  require stakes.adds_most(was, taken) and stakes.is_true_clue(was)
  require shown_pick == was or (shown_pick is none and stakes.is_fresh(was, taken))

  claim now == was by {
    unfold stakes.is_kept_or_fresh(now, shown_pick, taken)
    unfold stakes.is_fresh(was, taken)
    unfold stakes.is_fresh(now, taken)
  }
}
