// Lemmas that the search's bundles stand for real lots, and that it leaves no way out.
part of safe_division

proof fn worth_goes_by_contents(whole: Pile, room: Room, slots: Slots, taste: Taste, pile: Pile) {
  require every object: Object { whole.has(object) == would_have(object, room, slots, pile) }

  claim taste.worth(whole) == worth_with(room, slots, taste, pile)
}

proof fn poorest_comes_first(division: Division, taste: Taste, pile: Pile, gains: Gains) {
  require are_gains(gains, division.room, taste, pile)

  claim standing(gains, bundles_of(division.places)).0 == poorest(division, taste, pile)

  bundles = bundles_of(division.places)
  prove every lot in 0..4 { gains[bundles[lot]] == added_by(division, lot, taste, pile) }
}

spec fn number_of(places: Places) -> Int {
  [a, b, c, d, e, f, g, h] = places
  16384 * a + 4096 * b + 1024 * c + 256 * d + 64 * e + 16 * f + 4 * g + h
}

proof fn every_way_has_a_number(places: Places) {
  claim 0 <= number_of(places) < way_count and way(number_of(places)) == places
}
