// The record of one room's lots and picks, and how its things then join the piles.
import ./family { Piles, Sibling, divider, owner_count, picking_order, sibling_count }
import ./house { Object, Pile }
import ./lots { Division, Lot, Pick }

// A room that has been shared out. The picks are in the order that they were made.
pub data Round { division: Division, picks: [Pick; 3], left_over: Lot }

pub fn Round.lot_of(self, sibling: Sibling) -> Lot {
  @picks.first_where(pick => pick.sibling == sibling)?.lot else @left_over
}

// A room whose lots are still being picked. None of its things is in a pile yet.
pub data OpenRound { division: Division, picks: List<Pick> }

pub fn OpenRound.taken(self) -> List<Lot> { @picks.map(pick => pick.lot) }

pub fn OpenRound.next_to_pick(self) -> Sibling? { picking_order(@division.room).get(@picks.size) }

pub fn OpenRound.close(self) -> Round {
  proved require every turn, pick in @picks {
    picking_order(@division.room).get(turn) == pick.sibling
      and every earlier in 0..turn { @picks[earlier].lot != pick.lot }
  }

  claim result.division == @division and result.picks[..] == @picks[..]
  claim gives_each_lot_once(result) and gives_what_was_picked(result)

  [first, second, third] = @picks else panic("three have picked")
  [left_over, ..] = lots.free_lots([first.lot, second.lot, third.lot]) else panic("no lot is left")
  Round { division: @division, picks: [first, second, third], left_over }
}

// Even the order of a pile follows from the round alone, so it can't give a secret away.
pub fn Round.piles_after(self, piles: Piles) -> Piles {
  var after = copy piles
  hand_out(edit after, self)
  after
}

fn hand_out(edit piles: Piles, round: Round) {
  claim is_handed_out(round, old piles, piles)
  claim if gives_each_lot_once(round) {
    every object: Object {
      if object.room() != round.division.room {
        owner_count(piles, object) == owner_count(old piles, object)
      } else if owner_count(old piles, object) == 0 {
        owner_count(piles, object) == 1
      }
    }
  }

  for at in 0..sibling_count {
    invariant every later in at..sibling_count { identical(piles[later], (old piles)[later]) }
    invariant every done in 0..at {
      has_gained(round, Sibling.all[done], (old piles)[done], piles[done])
    }

    piles[at].add_all(round.division.contents(round.lot_of(Sibling.all[at])))
  }
}

pub spec fn begins_with(picks: [Pick], first: [Pick]) -> Bool {
  first.size <= picks.size and every turn, pick in first { picks[turn] == pick }
}

// Each of the three is down for the lot that they picked, and the divider for the fourth.
pub spec fn gives_what_was_picked(round: Round) -> Bool {
  [first, second, third] = round.picks
  not [first.lot, second.lot, third.lot].has(round.left_over)
    and round.lot_of(divider(round.division.room)) == round.left_over
    and every pick in round.picks { round.lot_of(pick.sibling) == pick.lot }
}

spec fn gives_each_lot_once(round: Round) -> Bool {
  every lot: Lot {
    [round.lot_of(:you), round.lot_of(:bea), round.lot_of(:cal), round.lot_of(:dot)].count(
      each => each == lot
    ) == 1
  }
}

pub spec fn is_handed_out(round: Round, before: Piles, after: Piles) -> Bool {
  every sibling: Sibling {
    has_gained(round, sibling, before[Int(sibling)], after[Int(sibling)])
  }
}

// The sibling keeps what they had, and gets their own lot and nothing else.
spec fn has_gained(round: Round, sibling: Sibling, before: Pile, after: Pile) -> Bool {
  every object: Object {
    is_in_lot = object.room() == round.division.room
      and round.division.places[object.slot()] == round.lot_of(sibling)
    after.has(object) == (before.has(object) or is_in_lot)
  }
}
