// The four siblings, who divides each room, and the order in which the rest pick.
import ./house { Object, Pile, Room }

pub const sibling_count = 4

pub table Sibling | title: Str | initial: Str {
  you             | "You"      | "Y"
  bea             | "Bea"      | "B"
  cal             | "Cal"      | "C"
  dot             | "Dot"      | "D"
}

pub const others: [Sibling; 3] = [:bea, :cal, :dot]

// One pile for each sibling, in the order above.
pub type Piles = [Pile; sibling_count]

pub fn owner(piles: Piles, object: Object) -> Sibling? {
  Sibling.all.first_where(sibling => piles[Int(sibling)].has(object))
}

pub spec fn owner_count(piles: Piles, object: Object) -> Int {
  copies(piles[0], object)
    + copies(piles[1], object)
    + copies(piles[2], object)
    + copies(piles[3], object)
}

spec fn copies(pile: Pile, object: Object) -> Int {
  if pile.has(object) { 1 } else { 0 }
}

pub table divider(room: Room) -> Sibling {
  :hall    => :you
  :kitchen => :bea
  :parlor  => :you
  :study   => :cal
  :bedroom => :dot
  :attic   => :you
}

// Whoever divided comes after these, and keeps the lot that's left.
pub table picking_order(room: Room) -> [Sibling; 3] {
  :hall    => [:bea, :cal, :dot]
  :kitchen => [:you, :cal, :dot]
  :parlor  => [:dot, :bea, :cal]
  :study   => [:bea, :dot, :you]
  :bedroom => [:cal, :you, :bea]
  :attic   => [:dot, :cal, :bea]
}
