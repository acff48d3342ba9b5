// What things are worth to one sibling, and how that's dealt.
import random { Rng }
import ./family { sibling_count }
import ./house { Kind, Object, Pair, Pile, object_count, pair_count }

pub const keepsake_points = 6
pub const pair_points = 8
const keepsakes_each = 2
const pairs_each = 4

// `values` are shuffled among the eight objects of a kind.
pub table Interest | values: [u8; 8] {
  loves            | [8, 8, 8, 9, 9, 9, 10, 10]
  likes            | [3, 3, 4, 4, 4, 4, 5, 5]
  neutral          | [1, 1, 1, 1, 1, 2, 2, 2]
}

// Only `values` and `bonuses` decide what a pile is worth. The rest says how they came about.
pub data Taste {
  values: [u8; object_count],
  bonuses: [u8; pair_count],
  interests: [Interest; 6],
  keepsakes: List<Object>,
}

// One for each of the four, in the order of their piles.
pub type Tastes = [Taste; sibling_count]

pub fn Taste.value(self, object: Object) -> Int { @values[Int(object)] }

// What having both halves adds to their own values.
pub fn Taste.bonus(self, pair: Pair) -> Int { @bonuses[Int(pair)] }

pub fn Taste.interest(self, kind: Kind) -> Interest { @interests[Int(kind)] }

pub fn Taste.worth(self, pile: Pile) -> Int {
  // It's the value of each thing in the pile, and the bonus of each pair that's there in full.
  spec things = Object.all.filter(object => pile.has(object))
  spec pairs = Pair.all.filter(pair => pile.has(pair.first) and pile.has(pair.second))
  claim result
    == things.sum(object => @values[Int(object)]) + pairs.sum(pair => @bonuses[Int(pair)])

  Object.all.sum(object => @value_in(pile, object)) + Pair.all.sum(pair => @bonus_in(pile, pair))
}

fn Taste.value_in(self, pile: Pile, object: Object) -> Int {
  if pile.has(object) { @value(object) } else { 0 }
}

fn Taste.bonus_in(self, pile: Pile, pair: Pair) -> Int {
  if pair.is_in(pile) { @bonus(pair) } else { 0 }
}

// What `more` would add to a pile, with any pairs that it completes.
pub fn Taste.gain(self, pile: Pile, more: Pile) -> Int { @worth(pile.union(more)) - @worth(pile) }

// These two say what every pile is worth a second way, by building it up one thing at a time.
pub proof fn nothing_is_worth_nothing(taste: Taste, pile: Pile) {
  require pile.is_empty()

  claim taste.worth(pile) == 0
}

pub proof fn one_more_adds_its_value(taste: Taste, less: Pile, added: Object, more: Pile) {
  require not less.has(added)
  require every object: Object { more.has(object) == (less.has(object) or object == added) }

  claim taste.worth(more) - taste.worth(less)
    == taste.values[Int(added)] + Pair.all.sum(pair => bonus_won(taste, less, added, pair))

  prove every at, object in Object.all { Int(object) == at }

  sum_differs_at(
    Object.all,
    Int(added),
    object => taste.value_in(less, object),
    object => taste.value_in(more, object),
  )
  prove every pair in Pair.all {
    taste.bonus_in(more, pair) == taste.bonus_in(less, pair) + bonus_won(taste, less, added, pair)
  }

  prove Pair.all.sum(pair => taste.bonus_in(more, pair))
    == Pair.all.sum(pair => taste.bonus_in(less, pair))
      + Pair.all.sum(pair => bonus_won(taste, less, added, pair))
}

// The pair's bonus, if `added` is one half and the pile has the other.
spec fn bonus_won(taste: Taste, pile: Pile, added: Object, pair: Pair) -> Int {
  completes = (added == pair.first and pile.has(pair.second))
    or (added == pair.second and pile.has(pair.first))
  if completes { taste.bonuses[Int(pair)] } else { 0 }
}

pub proof fn more_is_never_worse(taste: Taste, less: Pile, more: Pile) {
  require every object: Object {
    if less.has(object) { more.has(object) }
  }

  claim taste.worth(less) <= taste.worth(more)

  sum_le(Object.all, object => taste.value_in(less, object), object => taste.value_in(more, object))
  sum_le(Pair.all, pair => taste.bonus_in(less, pair), pair => taste.bonus_in(more, pair))
}

// Everyone is dealt the same numbers in different places, so the whole house is worth the same to
// each, and one game's score can be compared with another's.
pub fn deal(edit rng: Rng, loved: Kind) -> Taste {
  var interests = [Interest.neutral; 6]
  interests[Int(loved)] = :loves
  for kind in rng.sample(Kind.all.filter(kind => kind != loved), 2) {
    interests[Int(kind)] = :likes
  }

  var values = [u8(0); object_count]
  for kind in Kind.all {
    var numbers = interests[Int(kind)].values
    rng.shuffle(edit numbers)
    for i, object in Object.all.filter(each => each.kind == kind) {
      values[Int(object)] = numbers[i]
    }
  }

  // A keepsake is never of the loved kind, so it's always a surprise.
  keepsakes = rng.sample(Object.all.filter(object => object.kind != loved), keepsakes_each)
  for object in keepsakes { values[Int(object)] += keepsake_points }

  var bonuses = [u8(0); pair_count]
  for pair in rng.sample(Pair.all, pairs_each) { bonuses[Int(pair)] = pair_points }

  Taste { values, bonuses, interests, keepsakes }
}
