// The styles and small drawing tools that the screens share.
import extra/tui { Color, Frame, Run, Style }
import ./family { Sibling }
import ./house { Object, Pile, Room }
import ./seen { Seen }

// Every screen is laid out for a page of this size.
pub const page_columns = 80
pub const page_rows = 24

pub const plain = Style {}
pub const bold = Style { bold: true }
pub const faint = Style { dim: true }
pub const selected = Style { reverse: true }
pub const heading = Style { bold: true, reverse: true }
pub const warning = Style { color: :red, bold: true }

table color(sibling: Sibling) -> Color {
  :you => :yellow
  :bea => :magenta
  :cal => :cyan
  :dot => :green
}

pub fn style_of(sibling: Sibling) -> Style { Style { color: color(sibling) } }

pub fn run(text: Str, style: Style = plain) -> Run { Run { text, style } }

pub fn name(sibling: Sibling) -> Run {
  run(sibling.title, Style { ..style_of(sibling), bold: true })
}

pub fn tab(title: Str, is_open: Bool) -> Run {
  run(" {title} ", if is_open { heading } else { faint })
}

pub fn verdict(is_accepted: Bool) -> Run {
  if is_accepted { run("Accepted", bold) } else { run("Refused", warning) }
}

pub fn label(object: Object) -> Text { "{object.kind.symbol} {object.title}" }

// Names the objects, with their kinds if those fit too. It's none if even the names don't.
pub fn names_in_one_row(pile: Pile, width: Size) -> Text? {
  labels = pile.map(object => label(object)).join(" ")
  if labels.char_count() <= width { return labels }
  names = pile.map(object => object.title).join(", ")
  if names.char_count() <= width { names } else { none }
}

// The kind of each object that this sibling's sticker has gone on.
pub fn sticker_trail(seen: Seen, sibling: Sibling) -> Text {
  stickers = seen.stickers(sibling)
  if stickers.is_empty() { "?" } else { stickers.map(object => object.kind.symbol).join(" ") }
}

// Writes text so that it ends just before the column `end`.
pub fn put_right(edit page: Frame, end: Int, row: Int, text: Str, style: Style) {
  page.put(end - text.char_count(), row, text, style)
}

// The first row shows the way through the house, and what the player has so far.
pub fn put_progress(edit page: Frame, seen: Seen) {
  page.put_row(1, 0, Room.all.map(room => tab(room.title, is_open: room == seen.room)))
  worth = seen.your_taste.worth(seen.pile(:you))
  put_right(edit page, page_columns - 1, 0, "Your pile is worth {worth}", style_of(:you))
}

// Lists the keys that work on this screen, each with what it does, in the last row.
pub fn put_keys(edit page: Frame, keys: [(Str, Str)]) {
  runs = keys.flat_map(((key, action)) => [run(key, bold), run(" {action}  ", faint)])
  page.put_row(1, page_rows - 1, runs)
}
