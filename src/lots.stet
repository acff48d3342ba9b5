// How a room is divided into lots, and which lot a sibling picks.
import ./family { Sibling, sibling_count }
import ./house { Object, Pile, Room, objects_per_room }
import ./taste { Taste }

pub const lot_count = sibling_count

pub type Lot = Int where 0 <= it < lot_count

pub const all_lots: [Lot; lot_count] = [0, 1, 2, 3]

// The lot that this digit names. The player knows them as 1 to 4.
pub fn named_by(digit: Char) -> Lot? {
  number = try digit.to_digit(10)
  Lot.of(Int(number) - 1)
}

// `places` has the lot for each slot of the room, so no object can be left out or put in two.
pub data Division { room: Room, places: [Lot; objects_per_room] }

// The lot that someone picked. Bea, Cal and Dot put a sticker on the object in it that they want
// most, and the player doesn't.
pub data Pick { sibling: Sibling, lot: Lot, sticker: Object? }

pub fn Division.contents(self, lot: Lot) -> Pile {
  claim every object: Object {
    result.has(object) == (object.room() == @room and @places[object.slot()] == lot)
  }

  Set.of(Object.all.filter(object => object.room() == @room and @places[object.slot()] == lot))
}

pub fn Division.has_empty_lot(self) -> Bool { all_lots.any(lot => not @places.has(lot)) }

pub fn free_lots(taken: [Lot]) -> List<Lot> {
  claim every lot: Lot { result.has(lot) == not taken.has(lot) }

  all_lots.filter(lot => not taken.has(lot))
}

// Returns the free lot that adds most to the pile. A tie goes to the lowest.
pub fn Division.best_lot(self, taken: [Lot], taste: Taste, pile: Pile) -> Lot {
  require taken.size < lot_count

  claim not taken.has(result)
  claim every lot: Lot {
    taken.has(lot) or taste.gain(pile, @contents(lot)) <= taste.gain(pile, @contents(result))
  }

  claim every lot in 0..result {
    taken.has(lot) or taste.gain(pile, @contents(lot)) < taste.gain(pile, @contents(result))
  }

  free = free_lots(taken)
  free.max_by(lot => taste.gain(pile, @contents(lot))) else panic("no lot is free")
}

// Returns the object in the lot that would be missed most, counting any pair that it completes.
pub fn Division.favorite(self, lot: Lot, taste: Taste, pile: Pile) -> Object {
  claim is_missed_most(result, @contents(lot), taste, pile)

  contents = @contents(lot)
  whole = pile.union(contents)
  objects = contents.keys()
  objects.min_by(object => (worth_without(object, whole, taste), Int(object)))
    else panic("a lot is never empty")
}

// Returns the object that has the sticker, unless another in its lot would now be missed more.
pub fn Division.restick(self, sticker: Object, lot: Lot, taste: Taste, pile: Pile) -> Object {
  proved require sticker.room() == @room and @places[sticker.slot()] == lot

  claim if is_among_most_missed(sticker, @contents(lot), taste, pile) {
    result == sticker
  } else {
    is_missed_most(result, @contents(lot), taste, pile)
  }

  (favorite, whole) = (@favorite(lot, taste, pile), pile.union(@contents(lot)))
  is_outdone = worth_without(favorite, whole, taste) < worth_without(sticker, whole, taste)
  if is_outdone { favorite } else { sticker }
}

fn worth_without(object: Object, pile: Pile, taste: Taste) -> Int {
  claim result == taste.worth(pile.difference(Set.of([object])))

  taste.worth(pile.difference(Set.of([object])))
}

// The object is in the lot, and losing any other one from it would leave the pile worth no less.
// A tie goes to the one that's listed first.
pub spec fn is_missed_most(chosen: Object, lot: Pile, taste: Taste, pile: Pile) -> Bool {
  whole = pile.union(lot)
  lot.has(chosen) and every other in lot.keys() {
    (rest, instead) = (worth_without(chosen, whole, taste), worth_without(other, whole, taste))
    instead > rest or (instead == rest and Int(chosen) <= Int(other))
  }
}

// As above, but any of the objects that tie will do.
pub spec fn is_among_most_missed(chosen: Object, lot: Pile, taste: Taste, pile: Pile) -> Bool {
  whole = pile.union(lot)
  lot.has(chosen) and every other in lot.keys() {
    worth_without(other, whole, taste) >= worth_without(chosen, whole, taste)
  }
}
