import ./house { Object, Pair, object_count, pair_count }
import ./taste { Interest, Taste }

// A taste by which everything is worth 1, except what's listed.
pub fn taste_for(values: [(Object, u8)], bonuses: [(Pair, u8)] = []) -> Taste {
  var made = Taste {
    values: [1; object_count],
    bonuses: [0; pair_count],
    interests: [Interest.neutral; 6],
    keepsakes: [],
  }

  for (object, value) in values { made.values[Int(object)] = value }
  for (pair, bonus) in bonuses { made.bonuses[Int(pair)] = bonus }
  made
}
