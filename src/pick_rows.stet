// Lays out the notebook's record of what one sibling got from each room. Their offers go below it.
import extra/tui { Frame }
import ./family { Sibling, divider }
import ./house { Pile, Room }
import ./ink { faint, plain }
import ./lots
import ./rounds { Round }
import ./seen { Seen }

const first_row = 3

// The first row that's always free. Each room takes one, and the one that they divide may take two.
pub const end_row = first_row + Room.all.size + 1

pub fn put(edit page: Frame, seen: Seen, sibling: Sibling) {
  whose = "{sibling.title}'s sticker on"
  headings = "Room     {whose}   In a lot with                   Passed over"
  page.put(1, first_row - 1, headings, faint)
  if seen.rounds.is_empty() { page.put(1, first_row, "Nothing yet.", plain) }

  var row = first_row
  for round in seen.rounds {
    page.put(1, row, round.division.room.title, plain)
    if divider(round.division.room) == sibling {
      put_leftover(edit page, edit row, round)
    } else {
      put_pick(edit page, row, round, sibling)
      row += 1
    }
  }
}

// Three names fit in a row, and a lot has at most five things, so this takes one row or two.
fn put_leftover(edit page: Frame, edit row: Int, round: Round) {
  page.put(10, row, "Divided it, and was left", faint)
  names = round.division.contents(round.left_over).map(object => object.title)
  for line in names.chunks(3) {
    page.put(35, row, line.join(", "), plain)
    row += 1
  }
}

fn put_pick(edit page: Frame, row: Int, round: Round, sibling: Sibling) {
  turn =
    round.picks.find_where(each => each.sibling == sibling) else panic("all but the divider pick")
  (pick, division) = (round.picks[turn], round.division)
  sticker = pick.sticker else panic("only the player picks without a sticker")
  others = division.contents(pick.lot).filter(object => object != sticker)
  passed = lots.free_lots(round.picks[..=turn].map(each => each.lot))

  page.put(10, row, ink.label(sticker), ink.style_of(sibling))
  page.put(29, row, describe(others, 31), plain)
  page.put(61, row, passed.map(lot => "[{symbols(division.contents(lot))}]").join(" "), plain)
}

// Names the objects if there's room, and otherwise gives just their kinds.
fn describe(pile: Pile, width: Size) -> Text {
  ink.names_in_one_row(pile, width) else symbols(pile)
}

fn symbols(pile: Pile) -> Text { pile.map(object => object.kind.symbol).join("") }
