// Where the player picks from a sibling's lots, after watching those who pick first.
import extra/tui { Key }
import ./game { OpenRound }
import ./lots { Lot }

// `shown` counts the picks that are on the screen. It's the player's turn once they all are.
pub type Choice {
  pub readonly round: OpenRound,
  shown: Size = 0,
  pub readonly chosen: Lot? = none,
  complaint: Text = "",
}

pub fn Choice.new(take round: OpenRound) -> Choice { Choice { round } }

pub fn Choice.is_your_turn(self) -> Bool { @shown == @round.picks.size }

// Returns the lot once the player takes it.
pub fn Choice.press(edit self, key: Key) -> Lot? {
  if not @is_your_turn() {
    if key is :enter | :char(' ') { @shown += 1 }
    return none
  }

  match key {
    :left => @choose(@next_free(-1))
    :right => @choose(@next_free(1))
    :char(digit) if digit.to_digit(10) is some(number) and Lot.of(Int(number) - 1) is some(lot) => {
      @choose(lot)
    }
    :enter if @chosen is none => @complaint = "Choose a lot first, by its number or the arrows."
    :enter => return @chosen
    else => {}
  }

  none
}

// With nothing chosen, a step to the right reaches the first free lot, and one to the left the
// last.
fn Choice.next_free(self, step: Int) -> Lot {
  free = lots.free_lots(@round.taken())
  from = free.find_where(lot => lot == @chosen) else if step > 0 { -1 } else { 0 }
  free[(from + step).floor_mod(free.size)]
}

fn Choice.choose(edit self, lot: Lot) {
  if @round.picks.first_where(each => each.lot == lot) is some(pick) {
    @complaint = "{pick.sibling.title} has already taken lot {lot + 1}."
  } else {
    (@chosen, @complaint) = (lot, "")
  }
}
