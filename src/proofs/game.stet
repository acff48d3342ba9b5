// Lemmas that going back and on again leaves a sibling's room as it was.
part of game

// If no pile has changed, then the picks that weren't shown come out the same again too.
pub proof fn a_room_reopens_the_same(
  before: Game,
  after: Game,
  left: OpenRound,
  shown_count: Size,
) {
  require before.phase is :choosing(open)
    and identical(open, left)
    and shown_count <= left.picks.size
  require is_fresh_from(shown_count, before)
    and has_reopened(left.division, left.picks[..shown_count], after)
  require has_same_tastes(before, after) and identical(before.piles, after.piles)
  require before.room == after.room

  claim identical(before.phase, after.phase)

  (tastes, piles, division) = (before.tastes, before.piles, left.division)
  prove identical(after.tastes, tastes)
  prove is_safest(division, tastes[Int(divider(after.room))], piles[Int(divider(after.room))])
  :choosing(round) = after.phase else return
  (was, now, seen) = (left.picks, round.picks, left.picks[..shown_count])
  prove round.division == division by { unfold has_reopened(division, seen, after) }
  prove are_made_from(0, now, seen, division, after.tastes, after.piles) by {
    unfold has_reopened(division, seen, after)
  }

  prove are_made_from(shown_count, was, [], division, tastes, piles) by {
    unfold is_fresh_from(shown_count, before)
  }

  prove now.size == was.size and was.size <= 2
  if was.size > 0 {
    a_pick_is_made_the_same(was[0], now[0], seen.get(0), division, [], tastes, piles)
  }

  if was.size > 1 {
    a_pick_is_made_the_same(was[1], now[1], seen.get(1), division, [was[0].lot], tastes, piles)
  }

  prove now == was
}

proof fn a_pick_is_made_the_same(
  was: Pick,
  now: Pick,
  shown_pick: Pick?,
  division: Division,
  taken: [Lot],
  tastes: Tastes,
  piles: Piles,
) {
  require was.sibling == now.sibling and is_made(now, shown_pick, division, taken, tastes, piles)
  require adds_most(was, division, taken, tastes, piles)
  require is_true_clue(was, division, tastes, piles)
  require shown_pick == was or (shown_pick is none and is_best(was, division, taken, tastes, piles))

  claim now == was by {
    unfold is_made(now, shown_pick, division, taken, tastes, piles)
    unfold is_best(was, division, taken, tastes, piles)
    unfold is_best(now, division, taken, tastes, piles)
  }
}
