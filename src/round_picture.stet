// Draws a room while its lots are being picked, both before the player's turn and after it.
import extra/tui { Frame, Run }
import ./family { Sibling, divider, picking_order }
import ./house { Kind, Room }
import ./ink { faint, run }
import ./lots { Division, Pick, all_lots }
import ./room_picture
import ./seen { Seen }

// The row below those of the three picks.
pub const last_row = room_picture.end_row + 3

// Draws the room with these picks made, and tells of each in a row of its own.
pub fn put(edit page: Frame, seen: Seen, division: Division, picks: [Pick]) {
  room_picture.put_objects(edit page, seen, division.places.map(lot => some(lot)), none)
  for lot in all_lots {
    room_picture.put_lot(edit page, seen, lot, division.contents(lot).keys())
  }

  for turn, pick in picks {
    room_picture.put_taker(edit page, pick.lot, pick.sibling)
    room_picture.put_sticker(edit page, division, pick)
    page.put_row(1, room_picture.end_row + turn, narration(pick))
  }

  // In their own rooms, the player saw the order and the trails while dividing.
  if divider(division.room) != :you {
    page.put_row(57, 1, [ink.name(divider(division.room)), run(" divided this room.")])
    if picks.size < 3 {
      page.put_row(1, last_row, order_with_trails(seen, division.room))
    }
  }
}

pub fn put_still_looking(edit page: Frame, picks: [Pick], turn: Size) {
  page.put(1, room_picture.end_row + turn, "{picks[turn].sibling.title} is still looking…", faint)
}

fn order_with_trails(seen: Seen, room: Room) -> List<Run> {
  pickers = picking_order(room).map(sibling => with_trail(seen, sibling))
  [run("Picking order: ", faint)]
    + pickers.join([run(", ", faint)])
    + [run(".  ", faint)]
    + with_trail(seen, divider(room))
    + [run(" gets the last.", faint)]
}

fn with_trail(seen: Seen, sibling: Sibling) -> List<Run> {
  if sibling == :you { return [ink.name(:you)] }
  [ink.name(sibling), run(" ({ink.sticker_trail(seen, sibling)})")]
}

// What a sibling does only depends on the object's kind, so it gives nothing more away.
table gesture(kind: Kind) -> Str {
  :furniture => "runs a hand over"
  :music     => "starts humming at the sight of"
  :books     => "gets lost in"
  :pictures  => "looks for a long time at"
  :games     => "can't help playing with"
  :china     => "very carefully dusts"
}

fn narration(pick: Pick) -> List<Run> {
  object = pick.sticker else return [ink.name(pick.sibling), run(" take lot {pick.lot + 1}.")]
  [
    ink.name(pick.sibling),
    run(" {gesture(object.kind)} the "),
    run(object.title, ink.style_of(pick.sibling)),
    run(", and takes lot {pick.lot + 1}."),
  ]
}
