// A lemma that going back and on again leaves a sibling's room as it was.
part of game

// If no pile has changed, then the picks that weren't shown come out the same again too.
pub proof fn a_room_reopens_the_same(
  before: Game,
  after: Game,
  left: OpenRound,
  shown_count: Size,
) {
  require before.phase is :choosing(open)
    and identical(open, left)
    and shown_count <= left.picks.size
  require has_fresh_picks_from(shown_count, before)
  require has_reopened(left.division, left.picks[..shown_count], after)
  require has_same_tastes(before, after) and identical(before.piles, after.piles)
  require before.room == after.room

  claim identical(before.phase, after.phase)

  prove identical(after.tastes, before.tastes)

  :choosing(round) = after.phase else return
  (division, was, now) = (left.division, left.picks, round.picks)
  prove round.division == division
  prove after.stakes(division).are_kept_or_fresh(now, 0, was[..shown_count])
  prove before.stakes(division).are_fresh(was, shown_count)
  prove now.size == was.size and was.size <= 2
  picking.picks_are_made_the_same(before.stakes(division), was, now, shown_count)
}
