// Where the player sorts a room into lots.
import extra/tui { Frame, Key }
import ./family { picking_order }
import ./house { Room, Slot, objects_per_room }
import ./ink { faint, run }
import ./lots { Division, Lot, all_lots, lot_count }
import ./room_picture
import ./seen { Seen }

// A division that's still being made.
pub type Draft {
  places: [Lot?; objects_per_room] = [none; objects_per_room],
  cursor: Slot = 0,
  complaint: Text = "",
}

pub fn Draft.new() -> Draft { Draft {} }

// Returns the division once the player has handed in one that's complete.
pub fn Draft.press(edit self, key: Key, room: Room) -> Division? {
  @complaint.clear()
  match key {
    :up => @move_cursor(-1)
    :down => @move_cursor(1)
    :left => @places[@cursor] = ((@places[@cursor] else 0) - 1).floor_mod(lot_count)
    :right => @places[@cursor] = ((@places[@cursor] else -1) + 1) % lot_count
    :char(digit) if lots.named_by(digit) is some(lot) => {
      @places[@cursor] = lot
      @move_cursor(1)
    }
    :enter => return @hand_in(room)
    else => {}
  }

  none
}

fn Draft.move_cursor(edit self, step: Int) {
  @cursor = (@cursor + step).floor_mod(objects_per_room)
}

fn Draft.hand_in(edit self, room: Room) -> Division? {
  var division = Division { room, places: [0; objects_per_room] }
  for slot in 0..objects_per_room {
    division.places[slot] = @places[slot] else {
      (@cursor, @complaint) = (slot, "Choose a lot for the {room.object(slot).title} first.")
      return none
    }
  }

  if division.has_empty_lot() {
    @complaint = "Every lot needs something in it."
    return none
  }

  division
}

pub fn Draft.draw(self, edit page: Frame, seen: Seen) {
  room_picture.put_objects(edit page, seen, @places, @cursor)
  for lot in all_lots {
    objects = seen.room.objects().filter(each => @places[each.slot()] == lot)
    room_picture.put_lot(edit page, seen, lot, objects)
  }

  row = room_picture.end_row
  page.put(1, row + 1, "They pick in this order. Their stickers so far went on:", faint)
  for turn, sibling in picking_order(seen.room) {
    page.put_row(1 + 20 * turn, row + 2, [
      ink.name(sibling),
      run(" {ink.sticker_trail(seen, sibling)}"),
    ])
  }

  page.put_row(61, row + 2, [ink.name(:you), run(" get the last", faint)])
  page.put(1, row + 3, @complaint, ink.warning)
  var keys: List<(Str, Str)> = [("1-4", "lot"), ("↑↓←→", "move"), ("Enter", "call them in")]
  if seen.room != :hall { keys.push(("u", "back")) }
  ink.put_keys(edit page, keys + [("n", "notebook"), ("?", "rules"), ("q", "quit")])
}
