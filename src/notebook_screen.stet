// The player's own tastes, what they've seen each sibling choose, and each finished room in full.
import extra/tui { Frame, Key, Run }
import ./family { Sibling, divider }
import ./house { Kind }
import ./ink { faint, plain, run }
import ./lots { Division, Lot, Pick }
import ./offer_pages
import ./pick_rows
import ./rounds { Round }
import ./seen { Seen }
import ./taste_picture

type Topic = person(Sibling) | room(Round)

// What each tab is about, in order.
fn topics(seen: Seen) -> List<Topic> {
  Sibling.all.map(sibling => Topic.person(sibling)) + seen.rounds.map(round => Topic.room(round))
}

// Only a sibling's offers can run on to further pages.
fn page_count(topic: Topic, seen: Seen) -> Size {
  if topic is :person(sibling) { offer_pages.count(seen, sibling) } else { 1 }
}

// Which topic is open, and which of that topic's pages.
pub type Notebook { topic_index: Size, page_index: Size = 0 }

pub fn Notebook.new(sibling: Sibling) -> Notebook { Notebook { topic_index: Int(sibling) } }

// Returns true when the player closes it.
pub fn Notebook.press(edit self, key: Key, seen: Seen) -> Bool {
  match key {
    :left => @turn_page(seen, -1)
    :right | :tab => @turn_page(seen, 1)
    :char('n' | ' ') | :enter | :escape => return true
    else => {}
  }

  false
}

fn Notebook.turn_page(edit self, seen: Seen, step: Int) {
  all = topics(seen)
  if 0 <= @page_index + step < page_count(all[@topic_index], seen) {
    @page_index += step
  } else {
    @topic_index = (@topic_index + step).floor_mod(all.size)
    @page_index = if step > 0 { 0 } else { page_count(all[@topic_index], seen) - 1 }
  }
}

pub fn Notebook.draw(self, edit page: Frame, seen: Seen) {
  @put_tabs(edit page, topics(seen))
  legend = Kind.all.map(kind => "{kind.symbol} {kind.name}").join(" ")
  ink.put_right(edit page, ink.page_columns, 0, legend, faint)
  match topics(seen)[@topic_index] {
    :person(:you) => {
      taste_picture.put_taste(edit page, 2, :you, seen.your_taste, seen.piles)
      taste_picture.put_legend(edit page, 7, "A thing that's been taken")
    }
    :person(sibling) => {
      if @page_index == 0 { pick_rows.put(edit page, seen, sibling) }
      offer_pages.put(edit page, seen, sibling, @page_index)
    }
    :room(round) => put_room(edit page, round)
  }

  ink.put_keys(edit page, [("←→", "turn the page"), ("n", "close"), ("?", "rules"), ("q", "quit")])
}

// The people are in the first row, and the rooms are below them.
fn Notebook.put_tabs(self, edit page: Frame, all: [Topic]) {
  var people = List<Run>(), rooms = List<Run>()
  for at, topic in all {
    match topic {
      :person(sibling) => people.push(ink.tab(sibling.title, is_open: at == @topic_index))
      :room(round) => rooms.push(ink.tab(round.division.room.title, is_open: at == @topic_index))
    }
  }

  page.put_row(1, 0, people)
  page.put_row(1, 1, rooms)
}

const ordinals: [Str] = ["first", "second", "third"]

// Lists the lots in the order that they went.
fn put_room(edit page: Frame, round: Round) {
  (division, keeper) = (round.division, divider(round.division.room))
  page.put_row(1, 3, [ink.name(keeper), run(" divided the {division.room.title}.")])

  var row = 5
  for turn, pick in round.picks {
    page.put_row(1, row, [ink.name(pick.sibling), run(" picked {ordinals[turn]}")])
    put_lot(edit page, edit row, division, pick.lot, pick)
  }

  page.put_row(1, row, [ink.name(keeper), run(" got what was left")])
  put_lot(edit page, edit row, division, round.left_over, none)
}

// Names each object in the lot, and moves `row` past them. A leftover has no pick.
fn put_lot(edit page: Frame, edit row: Int, division: Division, lot: Lot, pick: Pick?) {
  page.put(26, row, "Lot {lot + 1}", ink.bold)
  for object in division.contents(lot) {
    page.put(34, row, ink.label(object), plain)
    if pick is some(made) and made.sticker == object {
      page.put(53, row, "● {made.sibling.title}'s sticker", ink.style_of(made.sibling))
    }

    row += 1
  }

  row += 1
}
