// How Bea, Cal and Dot divide a room. They know that they'll get the leftovers, so they play safe.
part proofs/safe_division

import ./house { Object, Pair, Pile, Room, Slot, objects_per_room }
import ./lots { Division, Lot, lot_count }
import ./taste { Taste }

type Places = [Lot; objects_per_room]

// Some of a room's objects, with a bit for each slot.
type Bundle = u8

// What each bundle alone would add to the divider's pile.
type Gains = [Int; 256]

// What the four lots would add, poorest first. The larger of two standings is the safer.
type Standing = (Int, Int, Int, Int)

const way_count = lot_count.pow(objects_per_room)

pub fn divide(room: Room, taste: Taste, pile: Pile) -> Division {
  claim result.room == room and is_safest(result, taste, pile)

  gains = gains_of(room, taste, pile)
  prove every places: Places {
    standing(gains, bundles_of(places)).0 == poorest(Division { room, places }, taste, pile)
  } by {
    poorest_comes_first(Division { room, places }, taste, pile, gains)
  }

  Division { room, places: safest_way(gains) }
}

// Whether a sibling can stand by lots that they made before their pile changed. Only the poorest
// lot counts, so `divide` might now break the tie another way.
pub fn is_still_safest(division: Division, taste: Taste, pile: Pile) -> Bool {
  claim result == is_safest(division, taste, pile)

  gains = gains_of(division.room, taste, pile)
  prove every places: Places {
    standing(gains, bundles_of(places)).0 == poorest(Division { ..division, places }, taste, pile)
  } by {
    poorest_comes_first(Division { ..division, places }, taste, pile, gains)
  }

  best = standing(gains, bundles_of(safest_way(gains)))
  not division.has_empty_lot() and standing(gains, bundles_of(division.places)).0 == best.0
}

// No lot is empty, and no other way to divide the room has a poorest lot that would add more.
pub spec fn is_safest(division: Division, taste: Taste, pile: Pile) -> Bool {
  not division.has_empty_lot() and every places: Places {
    other = Division { room: division.room, places }
    other.has_empty_lot() or poorest(other, taste, pile) <= poorest(division, taste, pile)
  }
}

spec fn poorest(division: Division, taste: Taste, pile: Pile) -> Int {
  min(
    min(added_by(division, 0, taste, pile), added_by(division, 1, taste, pile)),
    min(added_by(division, 2, taste, pile), added_by(division, 3, taste, pile)),
  )
}

spec fn added_by(division: Division, lot: Lot, taste: Taste, pile: Pile) -> Int {
  worth_with(division.room, slots_in(division.places, lot), taste, pile) - taste.worth(pile)
}

// Whether each of a room's objects is among those in question.
type Slots = [Bool; objects_per_room]

spec fn slots_in(places: Places, lot: Lot) -> Slots {
  [a, b, c, d, e, f, g, h] = places
  [a == lot, b == lot, c == lot, d == lot, e == lot, f == lot, g == lot, h == lot]
}

spec fn slots_of(bundle: Bundle) -> Slots {
  [
    has_slot(bundle, 0),
    has_slot(bundle, 1),
    has_slot(bundle, 2),
    has_slot(bundle, 3),
    has_slot(bundle, 4),
    has_slot(bundle, 5),
    has_slot(bundle, 6),
    has_slot(bundle, 7),
  ]
}

// What the pile would be worth with these of the room's objects, pairs included.
spec fn worth_with(room: Room, slots: Slots, taste: Taste, pile: Pile) -> Int {
  opaque
  things = Object.all.filter(object => would_have(object, room, slots, pile))
  pairs = Pair.all.filter(
    pair => would_have(pair.first, room, slots, pile) and would_have(pair.second, room, slots, pile)
  )
  things.sum(object => taste.values[Int(object)]) + pairs.sum(pair => taste.bonuses[Int(pair)])
}

spec fn would_have(object: Object, room: Room, slots: Slots, pile: Pile) -> Bool {
  pile.has(object) or (object.room() == room and slots[object.slot()])
}

fn gains_of(room: Room, taste: Taste, pile: Pile) -> Gains {
  claim are_gains(result, room, taste, pile)

  var gains: Gains = [0; 256]
  for bundle in 0..256 { gains[bundle] = gain_of(room, u8(bundle), taste, pile) }

  gains
}

fn gain_of(room: Room, bundle: Bundle, taste: Taste, pile: Pile) -> Int {
  claim result == worth_with(room, slots_of(bundle), taste, pile) - taste.worth(pile)

  whole = pile.union(objects_in(room, bundle))

  proof worth_goes_by_contents(whole, room, slots_of(bundle), taste, pile)
  taste.worth(whole) - taste.worth(pile)
}

spec fn are_gains(gains: Gains, room: Room, taste: Taste, pile: Pile) -> Bool {
  every bundle: Bundle {
    gains[bundle] == worth_with(room, slots_of(bundle), taste, pile) - taste.worth(pile)
  }
}

spec fn fills_every_lot(places: Places) -> Bool {
  places.has(0) and places.has(1) and places.has(2) and places.has(3)
}

// Tries every way, from the smallest number up, and keeps the first of any that tie. That also
// numbers the lots in the order of their first objects, since any other numbering reads larger.
fn safest_way(gains: Gains) -> Places {
  claim fills_every_lot(result)
  claim every other: Places {
    if fills_every_lot(other) {
      standing(gains, bundles_of(other)).0 <= standing(gains, bundles_of(result)).0
    }
  } by {
    every_way_has_a_number(other)
  }

  var best: Places = [0, 0, 0, 0, 0, 1, 2, 3]
  var to_beat = standing(gains, bundles_of(best))
  for number in 0..way_count {
    invariant fills_every_lot(best) and to_beat == standing(gains, bundles_of(best))
    invariant every tried in 0..number {
      if fills_every_lot(way(tried)) { standing(gains, bundles_of(way(tried))).0 <= to_beat.0 }
    }

    places = way(number)
    bundles = bundles_of(places)
    if bundles.has(0) { continue }

    reached = standing(gains, bundles)
    if reached > to_beat { (best, to_beat) = (places, reached) }
  }

  best
}

// The places are the digits of the number, in base four.
fn way(number: Int) -> Places {
  var places: Places = [0; objects_per_room]
  for slot in 0..objects_per_room { places[slot] = (number >> (14 - 2 * slot)) & 3 }
  places
}

fn bundles_of(places: Places) -> [Bundle; lot_count] {
  claim every lot in 0..4 {
    every slot in 0..8 { has_slot(result[lot], slot) == (places[slot] == lot) }
  }

  claim result.has(0) == not fills_every_lot(places)

  var bundles: [Bundle; lot_count] = [0; lot_count]
  for slot in 0..objects_per_room {
    invariant every lot in 0..4 {
      every bit in 0..8 {
        has_slot(bundles[lot], bit) == (bit < slot and places[bit] == lot)
      }
    }

    bundles[places[slot]] |= u8(1) << slot
  }

  bundles
}

fn has_slot(bundle: Bundle, slot: Slot) -> Bool { ((bundle >> slot) & 1) == 1 }

fn objects_in(room: Room, bundle: Bundle) -> Pile {
  claim every object: Object {
    result.has(object) == (object.room() == room and has_slot(bundle, object.slot()))
  }

  Set.of(Object.all.filter(object => object.room() == room and has_slot(bundle, object.slot())))
}

fn standing(gains: Gains, bundles: [Bundle; lot_count]) -> Standing {
  claim result.0
    == min(min(gains[bundles[0]], gains[bundles[1]]), min(gains[bundles[2]], gains[bundles[3]]))

  (a, b) = in_order(gains[bundles[0]], gains[bundles[1]])
  (c, d) = in_order(gains[bundles[2]], gains[bundles[3]])
  (second, third) = in_order(max(a, c), min(b, d))
  (min(a, c), second, third, max(b, d))
}

fn in_order(a: Int, b: Int) -> (Int, Int) { (min(a, b), max(a, b)) }
