// How Bea, Cal and Dot divide a room. They know that they'll get the leftovers, so they play safe.
import ./house { Object, Pile, Room, objects_per_room }
import ./lots { Division, Lot, lot_count }
import ./taste { Taste }

type Places = [Lot; objects_per_room]

// Some of a room's objects, with a bit for each slot.
type Bundle = u8

// What each bundle alone would add to the divider's pile.
type Gains = [Int; 256]

// What the four lots would add, poorest first. The larger of two standings is the safer.
type Standing = (Int, Int, Int, Int)

const way_count = lot_count.pow(objects_per_room)

pub fn divide(room: Room, taste: Taste, pile: Pile) -> Division {
  var gains: Gains = [0; 256]
  for bundle in 0..256 {
    gains[bundle] = taste.gain(pile, objects_in(room, u8(bundle)))
  }

  Division { room, places: safest_way(gains) }
}

// Tries every way, from the smallest number up, and keeps the first of any that tie. That also
// numbers the lots in the order of their first objects, since any other numbering reads larger.
fn safest_way(gains: Gains) -> Places {
  var best: Places = [0, 0, 0, 0, 0, 1, 2, 3]
  var to_beat = standing(gains, bundles_of(best))
  for number in 0..way_count {
    places = way(number)
    bundles = bundles_of(places)
    if bundles.has(0) { continue }

    reached = standing(gains, bundles)
    if reached > to_beat { (best, to_beat) = (places, reached) }
  }

  best
}

// The places are the digits of the number, in base four.
fn way(number: Int) -> Places {
  var places: Places = [0; objects_per_room]
  for slot in 0..objects_per_room { places[slot] = (number >> (14 - 2 * slot)) & 3 }
  places
}

fn bundles_of(places: Places) -> [Bundle; lot_count] {
  var bundles: [Bundle; lot_count] = [0; lot_count]
  for slot in 0..objects_per_room { bundles[places[slot]] |= u8(1) << slot }
  bundles
}

fn objects_in(room: Room, bundle: Bundle) -> Pile {
  Set.of(
    Object.all.filter(object => object.room() == room and ((bundle >> object.slot()) & 1) == 1)
  )
}

fn standing(gains: Gains, bundles: [Bundle; lot_count]) -> Standing {
  (a, b) = in_order(gains[bundles[0]], gains[bundles[1]])
  (c, d) = in_order(gains[bundles[2]], gains[bundles[3]])
  (second, third) = in_order(max(a, c), min(b, d))
  (min(a, c), second, third, max(b, d))
}

fn in_order(a: Int, b: Int) -> (Int, Int) { (min(a, b), max(a, b)) }
