// Everything that the player has seen each sibling choose, and the player's own tastes.
import extra/tui { Frame, Key }
import ./family { Sibling }
import ./game { Answer, Round }
import ./house { Kind, Pile }
import ./ink { faint, plain, run }
import ./lots
import ./seen { Seen }
import ./taste_picture

const answers_row = 11

pub type Notebook { open_at: Sibling }

pub fn Notebook.new(open_at: Sibling) -> Notebook { Notebook { open_at } }

// Returns true when the player closes it.
pub fn Notebook.press(edit self, key: Key) -> Bool {
  match key {
    :left => @turn_page(-1)
    :right | :tab => @turn_page(1)
    :char('n' | ' ') | :enter | :escape => return true
    else => {}
  }

  false
}

fn Notebook.turn_page(edit self, step: Int) {
  @open_at = Sibling.all[(Int(@open_at) + step).floor_mod(Sibling.all.size)]
}

pub fn Notebook.draw(self, edit page: Frame, seen: Seen) {
  page.put_row(1, 0, Sibling.all.map(each => ink.tab(each.title, is_open: each == @open_at)))
  legend = Kind.all.map(kind => "{kind.symbol} {kind.name}").join(" ")
  ink.put_right(edit page, ink.page_columns, 0, legend, faint)
  if @open_at == :you {
    taste_picture.put_taste(edit page, 2, :you, seen.your_taste, seen.piles)
    taste_picture.put_legend(edit page, 7, "A thing that's been taken")
  } else {
    put_picks(edit page, seen, @open_at)
    put_answers(edit page, seen.answers.filter(answer => answer.offer.to == @open_at))
  }

  ink.put_keys(edit page, [("←→", "turn the page"), ("n", "close"), ("?", "rules"), ("q", "quit")])
}

fn put_picks(edit page: Frame, seen: Seen, sibling: Sibling) {
  whose = "{sibling.title}'s sticker on"
  page.put(1, 2, "Room     {whose}   In a lot with                   Passed over", faint)
  if seen.rounds.is_empty() { page.put(1, 3, "Nothing yet.", plain) }
  for i, round in seen.rounds { put_pick(edit page, 3 + i, round, sibling) }
}

fn put_pick(edit page: Frame, row: Int, round: Round, sibling: Sibling) {
  turn = round.picks.find_where(each => each.sibling == sibling) else panic("everyone picks")
  (pick, division) = (round.picks[turn], round.division)
  sticker = pick.sticker else panic("only the player picks without a sticker")
  others = division.contents(pick.lot).filter(object => object != sticker)
  passed = lots.free_lots(round.picks[..=turn].map(each => each.lot))

  page.put(1, row, division.room.title, plain)
  page.put(10, row, ink.label(sticker), ink.style_of(sibling))
  page.put(29, row, describe(others, 31), plain)
  page.put(61, row, passed.map(lot => "[{symbols(division.contents(lot))}]").join(" "), plain)
}

fn put_answers(edit page: Frame, answers: [Answer]) {
  page.put(1, answers_row - 1, "Room     Answer   You offered                    For", faint)
  if answers.is_empty() { page.put(1, answers_row, "No offers yet.", plain) }
  for i, answer in answers {
    row = answers_row + i
    page.put(1, row, answer.room.title, plain)
    page.put_row(10, row, [ink.verdict(answer.is_accepted)])
    page.put(19, row, describe(answer.offer.give, 30), plain)
    page.put(50, row, describe(answer.offer.get, 30), plain)
  }
}

// Names the objects if there's room, and otherwise gives just their kinds.
fn describe(pile: Pile, width: Size) -> Text {
  labels = pile.map(object => ink.label(object)).join(" ")
  if labels.char_count() <= width { return labels }
  names = pile.map(object => object.title).join(", ")
  if names.char_count() <= width { names } else { tui.truncate(symbols(pile), width) }
}

fn symbols(pile: Pile) -> Text { pile.map(object => object.kind.symbol).join("") }

test "a pile that's too long to name is shown by its kinds" {
  pile = Set.of([house.Object.piano, :atlas, :teapot])
  expect describe(pile, 24) == "♪ piano ¶ atlas ∪ teapot"
  expect describe(pile, 23) == "piano, atlas, teapot"
  expect describe(pile, 19) == "♪¶∪"
  expect describe(pile, 2) == "♪…"
}
