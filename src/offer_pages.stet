// Lays out the notebook's record of the offers to one sibling. It begins below their picks, and
// runs on to as many pages as it takes to name everything.
import extra/tui { Frame }
import ./family { Sibling }
import ./game { Answer }
import ./house { Pile, Room }
import ./ink { faint, plain }
import ./pick_rows
import ./seen { Seen }

const side_width = 30

// An offer takes one row or several, and just the first has the answer.
type Row { room: Room, is_accepted: Bool?, give: Text, get: Text }

// The headings are in the row above this. On the first page, that's just below the picks.
fn first_row(page_index: Size) -> Int {
  if page_index == 0 { pick_rows.end_row + 1 } else { 4 }
}

// The last row of a page has the keys.
fn height(page_index: Size) -> Int { ink.page_rows - 1 - first_row(page_index) }

pub fn count(seen: Seen, sibling: Sibling) -> Size { pages(seen, sibling).size }

// An offer that doesn't fit below the others starts a page. It's split only if it overflows that.
fn pages(seen: Seen, sibling: Sibling) -> List<List<Row>> {
  var full = List<List<Row>>(), open = List<Row>()
  for answer in seen.answers.filter(each => each.offer.to == sibling) {
    rows = rows_for(answer)
    for i, row in rows {
      needed = if i == 0 { rows.size } else { 1 }
      if not open.is_empty() and open.size + needed > height(full.size) {
        full.push(replace(edit open, []))
      }

      open.push(row)
    }
  }

  full + [open]
}

fn rows_for(answer: Answer) -> List<Row> {
  (give, get) = (names(answer.offer.give), names(answer.offer.get))
  List.filled_by(max(give.size, get.size), i => Row {
    room: answer.room,
    is_accepted: if i == 0 { answer.is_accepted } else { none },
    give: give.get(i) else "",
    get: get.get(i) else "",
  })
}

// A row that goes on ends in a comma, and stops short so that it isn't read on into the other side.
fn names(pile: Pile) -> List<Text> {
  if ink.names_in_one_row(pile, side_width) is some(row) { return [row] }

  var rows = List<Text>(), row = ""
  for i, object in pile.keys() {
    name = if i < pile.size - 1 { "{object.title}," } else { "{object.title}" }
    if row.size + 1 + name.size >= side_width { rows.push(replace(edit row, "")) }
    row += if row.is_empty() { name } else { " {name}" }
  }

  rows + [row]
}

pub fn put(edit page: Frame, seen: Seen, sibling: Sibling, page_index: Size) {
  (all, top) = (pages(seen, sibling), first_row(page_index))
  if all.size > 1 {
    ink.put_right(edit page, ink.page_columns, 1, "Page {page_index + 1} of {all.size}", ink.bold)
  }

  if page_index > 0 {
    page.put(1, 2, "Your offers to {sibling.title}, continued", plain)
  }

  page.put(1, top - 1, "Room     Answer   You offered                    For", faint)
  if all[page_index].is_empty() { page.put(1, top, "No offers yet.", plain) }
  for i, row in all[page_index] {
    if row.is_accepted is some(is_accepted) {
      page.put(1, top + i, row.room.title, plain)
      page.put_row(10, top + i, [ink.verdict(is_accepted)])
    } else if i == 0 {
      page.put(1, top, "(the same offer)", faint)
    }

    page.put(19, top + i, row.give, plain)
    page.put(50, top + i, row.get, plain)
  }
}
