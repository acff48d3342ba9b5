// How Bea, Cal and Dot pick from a room's lots. The code comes first, and then the rules that it's
// proved to follow.
part proofs/picking

import ./family { Piles, Sibling, picking_order }
import ./lots { Division, Lot, Pick, is_among_most_missed, is_missed_most }
import ./rounds { OpenRound, begins_with }
import ./taste { Tastes }

// A room's lots, and the tastes and piles that decide what each would add for each sibling.
pub data Stakes { division: Division, tastes: read Tastes, piles: read Piles }

// Goes on from the picks that are `made` until it's the player's turn, or only one lot is left. The
// player saw the `shown_picks` before going back, so their siblings stand by them if they can.
pub fn Stakes.let_siblings_pick(self, made: [Pick], shown_picks: [Pick]) -> OpenRound {
  proved require @are_allowed(made) and are_in_turn_with_stickers(shown_picks, @division)

  claim result.division == @division and begins_with(result.picks, made)
  claim @are_allowed(result.picks)
  claim @are_kept_or_fresh(result.picks, made.size, shown_picks)
  claim result.next_to_pick() is none | some(:you)
  claim every turn in made.size..result.picks.size { result.picks[turn].sibling != :you }

  var round = OpenRound { division: @division, picks: made }
  while round.next_to_pick() is some(sibling) and sibling != :you {
    invariant round.division == @division and begins_with(round.picks, made)
    invariant @are_allowed(round.picks)
    invariant @are_kept_or_fresh(round.picks, made.size, shown_picks)
    invariant every turn in made.size..round.picks.size { round.picks[turn].sibling != :you }

    round.picks.push(@pick_for(sibling, shown_picks.get(round.picks.size), round.taken()))
  }

  round
}

fn Stakes.pick_for(self, sibling: Sibling, shown_pick: Pick?, taken: [Lot]) -> Pick {
  proved require if shown_pick is some(pick) {
    pick.sibling == sibling and has_sticker(pick, @division)
  }

  claim result.sibling == sibling and @is_kept_or_fresh(result, shown_pick, taken)
  claim @adds_most(result, taken) and has_sticker(result, @division) and @is_true_clue(result)

  if shown_pick is some(pick) and @can_stay(pick, taken) { return @stand_by(pick) }
  @pick_afresh(sibling, taken)
}

fn Stakes.pick_afresh(self, sibling: Sibling, taken: [Lot]) -> Pick {
  claim result.sibling == sibling and @is_fresh(result, taken)
  claim @adds_most(result, taken) and has_sticker(result, @division) and @is_true_clue(result)

  (theirs, pile) = (@tastes[Int(sibling)], @piles[Int(sibling)])
  lot = @division.best_lot(taken, theirs, pile)
  Pick { sibling, lot, sticker: @division.favorite(lot, theirs, pile) }
}

// Whether the lot is still free, and no other free lot would add more to that sibling's pile.
fn Stakes.can_stay(self, pick: Pick, taken: [Lot]) -> Bool {
  claim result == @adds_most(pick, taken)

  (theirs, pile) = (@tastes[Int(pick.sibling)], @piles[Int(pick.sibling)])
  best = @division.best_lot(taken, theirs, pile)
  not taken.has(pick.lot)
    and theirs.gain(pile, @division.contents(pick.lot))
      == theirs.gain(pile, @division.contents(best))
}

// The sibling keeps their lot, but a swap may have changed what they'd miss most in it.
fn Stakes.stand_by(self, pick: Pick) -> Pick {
  proved require has_sticker(pick, @division)

  claim @is_kept(result, pick) and has_sticker(result, @division) and @is_true_clue(result)

  (theirs, pile) = (@tastes[Int(pick.sibling)], @piles[Int(pick.sibling)])
  sticker = pick.sticker else panic("a sibling's pick has a sticker")
  Pick { ..pick, sticker: @division.restick(sticker, pick.lot, theirs, pile) }
}

// The rules come in two layers. A pick is "allowed" if it keeps the rules that always hold. Where
// ties allow several, "kept" and "fresh" say exactly which one a sibling makes.

// The picks so far are in the room's order, and each is allowed after those before it.
pub spec fn Stakes.are_allowed(self, picks: [Pick]) -> Bool {
  picks.size <= 3 and every turn, pick in picks {
    pick.sibling == picking_order(@division.room)[turn]
      and @is_allowed(pick, picks[..turn].map(each => each.lot))
  }
}

// The player may take any free lot, and places no sticker.
spec fn Stakes.is_allowed(self, pick: Pick, taken: [Lot]) -> Bool {
  not taken.has(pick.lot)
    and if pick.sibling == :you {
      pick.sticker is none
    } else {
      @adds_most(pick, taken) and has_sticker(pick, @division) and @is_true_clue(pick)
    }
}

// The pick is of a free lot, and no other free lot would add more to that sibling's pile.
spec fn Stakes.adds_most(self, pick: Pick, taken: [Lot]) -> Bool {
  theirs = @tastes[Int(pick.sibling)]
  pile = @piles[Int(pick.sibling)]
  chosen = theirs.worth(pile.union(@division.contents(pick.lot)))
  not taken.has(pick.lot) and every lot: Lot {
    taken.has(lot) or theirs.worth(pile.union(@division.contents(lot))) <= chosen
  }
}

// The sticker is on a thing in the sibling's lot, and they'd miss nothing else in that lot more.
spec fn Stakes.is_true_clue(self, pick: Pick) -> Bool {
  opaque
  at = Int(pick.sibling)
  pick.sticker is some(object)
    and is_among_most_missed(object, @division.contents(pick.lot), @tastes[at], @piles[at])
}

spec fn has_sticker(pick: Pick, division: Division) -> Bool {
  pick.sticker is some(object)
    and object.room() == division.room
    and division.places[object.slot()] == pick.lot
}

// The picks are the first of the room's, and each has a sticker in its own lot. Unlike being
// allowed, no swap can change that.
pub spec fn are_in_turn_with_stickers(picks: [Pick], division: Division) -> Bool {
  picks.size <= 3 and every turn, pick in picks {
    pick.sibling == picking_order(division.room)[turn] and has_sticker(pick, division)
  }
}

// From this turn on, the picks owe nothing to an earlier visit.
pub spec fn Stakes.are_fresh(self, picks: [Pick], from_turn: Int) -> Bool {
  @are_kept_or_fresh(picks, from_turn, [])
}

pub spec fn Stakes.are_kept_or_fresh(
  self,
  picks: [Pick],
  from_turn: Int,
  shown_picks: [Pick],
) -> Bool {
  every turn, pick in picks {
    turn < from_turn
      or @is_kept_or_fresh(pick, shown_picks.get(turn), picks[..turn].map(each => each.lot))
  }
}

// A sibling keeps a pick that the player has seen if it still adds most, and else picks afresh.
spec fn Stakes.is_kept_or_fresh(self, pick: Pick, shown_pick: Pick?, taken: [Lot]) -> Bool {
  opaque
  if shown_pick is some(earlier) and @adds_most(earlier, taken) {
    @is_kept(pick, earlier)
  } else {
    @is_fresh(pick, taken)
  }
}

// The lot is the same. So is the sticker if it's still a true clue, and else it's placed afresh.
spec fn Stakes.is_kept(self, pick: Pick, earlier: Pick) -> Bool {
  at = Int(pick.sibling)
  (pick.sibling, pick.lot) == (earlier.sibling, earlier.lot)
    and if @is_true_clue(earlier) {
      pick.sticker == earlier.sticker
    } else {
      pick.sticker is some(object)
        and is_missed_most(object, @division.contents(pick.lot), @tastes[at], @piles[at])
    }
}

// The pick is of a free lot, and no other free lot would have added more to that sibling's pile.
// A tie goes to the lowest. The sticker is on the object in that lot that they would miss most.
spec fn Stakes.is_fresh(self, pick: Pick, taken: [Lot]) -> Bool {
  opaque
  theirs = @tastes[Int(pick.sibling)]
  pile = @piles[Int(pick.sibling)]
  chosen = theirs.worth(pile.union(@division.contents(pick.lot)))
  not taken.has(pick.lot)
    and pick.sticker is some(object)
    and is_missed_most(object, @division.contents(pick.lot), theirs, pile)
    and every lot: Lot {
      instead = theirs.worth(pile.union(@division.contents(lot)))
      taken.has(lot) or instead < chosen or (instead == chosen and pick.lot <= lot)
    }
}
