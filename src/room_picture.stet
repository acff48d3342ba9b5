// Draws a room's objects, and the four lots that they're sorted into.
import extra/tui { Frame, Run, Style }
import ./family { Sibling }
import ./house { Object, Slot, objects_per_room }
import ./ink { faint, plain, run }
import ./lots { Division, Lot, Pick, lot_count }
import ./seen { Seen }

const table_row = 3
const lots_row = 12
const lot_width = 20

// The most that one lot can hold once each of the others has something.
const lot_height = objects_per_room - (lot_count - 1)

// The first row below the picture.
pub const end_row = lots_row + lot_height + 2

pub fn put_objects(edit page: Frame, seen: Seen, places: [Lot?], cursor: Slot?) {
  ink.put_progress(edit page, seen)
  page.put(2, 1, seen.room.mood, Style { dim: true, italic: true })
  page.put(2, table_row, "Lot  Object             Kind       To you          Goes with", faint)
  for slot, place in places {
    object = seen.room.object(slot)
    value = seen.your_taste.value(object)
    row = table_row + 1 + slot
    is_selected = cursor == slot
    if is_selected { page.put(1, row, "▸", ink.bold) }
    page.put(3, row, if place is some(lot) { "{lot + 1}" } else { "·" }, ink.bold)
    page.put(6, row, " {ink.label(object)} ", if is_selected { ink.selected } else { plain })
    page.put(26, row, object.kind.name, faint)
    page.put(37, row, "{value}".pad_start(2) + " " + "■".repeat(value), ink.style_of(:you))
    page.put_row(53, row, other_half(seen, object))
  }
}

// Says where the other half of an object's pair is, and what the pair would add for the player.
pub fn other_half(seen: Seen, object: Object) -> List<Run> {
  pair = object.pair() else return []
  other = pair.other_half(object)
  place = if seen.owner(other) is some(owner) {
    ink.name(owner)
  } else {
    run(if other.room() == seen.room { "here" } else { other.room().title }, faint)
  }

  bonus = seen.your_taste.bonus(pair)
  bonus_text = if bonus > 0 { " +{bonus}" } else { "" }
  [run("{other.title} ("), place, run(")"), run(bonus_text, ink.style_of(:you))]
}

pub fn put_lot(edit page: Frame, seen: Seen, lot: Lot, objects: [Object]) {
  (left, bottom) = (lot * lot_width, lots_row + lot_height + 1)
  edge = "─".repeat(lot_width - 2)
  page.put(left, lots_row, "╭{edge}╮", faint)
  for row in lots_row + 1..bottom {
    page.put(left, row, "│" + " ".repeat(lot_width - 2) + "│", faint)
  }

  page.put(left, bottom, "╰{edge}╯", faint)
  page.put(left + 1, lots_row, " Lot {lot + 1} ", ink.bold)

  listed = if objects.size > lot_height { objects[..lot_height - 1] } else { objects }
  for i, object in listed {
    page.put(left + 1, lots_row + 1 + i, ink.label(object), plain)
  }

  if listed.size < objects.size {
    page.put(left + 3, bottom - 1, "and {objects.size - listed.size} more", faint)
  }

  gain = seen.your_taste.gain(seen.pile(:you), Set.of(objects))
  ink.put_right(edit page, left + lot_width - 1, bottom, " +{gain} to you ", ink.style_of(:you))
}

// Labels a lot that's already drawn with the name of whoever gets it.
pub fn put_taker(edit page: Frame, lot: Lot, taker: Sibling) {
  style = Style { ..ink.style_of(taker), bold: true, reverse: true }
  page.put(
    lot * lot_width + 1,
    lots_row,
    " Lot {lot + 1}: {taker.title}".pad_end(lot_width - 2),
    style,
  )
}

// Points at a lot that's already drawn, which the player has chosen but not yet taken.
pub fn put_chosen(edit page: Frame, lot: Lot) {
  page.put(lot * lot_width + 1, lots_row, " ▸ Lot {lot + 1} ◂ ", ink.heading)
}

// Marks the object that has the pick's sticker, both in the table and in its lot.
pub fn put_sticker(edit page: Frame, division: Division, pick: Pick) {
  object = pick.sticker else return
  style = Style { ..ink.style_of(pick.sibling), bold: true }
  row = table_row + 1 + object.slot()
  page.put(5, row, "● {ink.label(object)}", style)

  position = division.contents(pick.lot).position(object) else panic("it's in its lot")
  text = ink.label(object).pad_end(lot_width - 3) + "●"
  page.put(pick.lot * lot_width + 1, lots_row + 1 + position, text, style)
}
