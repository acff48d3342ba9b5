// The four siblings, and the order in which they pick.
import ./house { Room }

pub const sibling_count = 4

pub table Sibling | title: Str {
  you             | "You"
  bea             | "Bea"
  cal             | "Cal"
  dot             | "Dot"
}

pub const others: [Sibling; 3] = [:bea, :cal, :dot]

// Each of the six orders is used once, so nobody is favored. The player always comes after these.
pub table picking_order(room: Room) -> [Sibling; 3] {
  :hall    => [:bea, :cal, :dot]
  :kitchen => [:cal, :dot, :bea]
  :parlor  => [:dot, :bea, :cal]
  :study   => [:bea, :dot, :cal]
  :bedroom => [:cal, :bea, :dot]
  :attic   => [:dot, :cal, :bea]
}
