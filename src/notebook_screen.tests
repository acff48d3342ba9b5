import random
import extra/term_ui as ui
import ./app { App }
import ./game { Answer, Game }
import ./helpers {
  bargaining, down, first_rooms, frame_after, house_after, left, line_with, offer, offers_on, right,
  room_keys, rows, screen_after, text_after, to_swaps_after, up, words_at,
}
import ./house { Object, Room }
import ./swaps { Offer }

test "the notebook opens at whoever picks first, and the usual keys close it" {
  parlor = "\r{first_rooms(2)}"
  expect screen_after("{parlor}n").contains("Dot's sticker on")
  expect line_with(screen_after("{parlor}n"), "clock").starts_with("Hall ╥ hall clock")
  close = each("n", " ", "\r", "\x1b")
  expect screen_after("{parlor}n{close}") == screen_after(parlor)
}

test "Tab turns through every page, and asking to quit shuts the notebook" {
  var app = house_after(7, to_swaps_after(:hall))
  swaps = frame_after(edit app, "")
  expect ui.highlighted_text(frame_after(edit app, "n")).trim() == "Bea"
  for tab in ["Cal", "Dot", "Hall", "You", "Bea"] {
    expect ui.highlighted_text(frame_after(edit app, "\t")).trim() == tab
  }

  asking = frame_after(edit app, "q")
  expect words_at(asking, 23).starts_with("Walk out?") and asking.runs()[..23] == swaps.runs()[..23]
  expect frame_after(edit app, "n").runs() == swaps.runs()
}

test "the notebook has what a sibling picked, passed over and answered" {
  screen = bargaining("c {right}{down} \r{down} {up} {left}{down} \rn")
  expect line_with(screen, "left spaniel") == "Hall ∪ left spaniel ♞ box kite [╥╥] [▣▣]"
  expect line_with(screen, "Refused") == "Hall Refused ▣ family portrait ∪ left spaniel"
  expect line_with(screen, "Accepted") == "Hall Accepted family portrait, harbor print ♞ box kite"
  expect bargaining("c {right}{down} \rn{right}").contains("No offers yet.")
}

test "the notebook has a page for each finished room, and for no other" {
  expect not screen_after("\rn").contains("Hall")
  expect screen_after("\rn{right.repeat(4)}") == screen_after("\rn")

  hall = bargaining("n{right.repeat(3)}")
  expect hall == bargaining("n{left.repeat(2)}") and not hall.contains("Kitchen")
  expect line_with(hall, "divided") == "You divided the Hall."
  expect line_with(hall, "first") == "Bea picked first Lot 2 ♪ brass bell"
  expect line_with(hall, "guest book") == "¶ guest book ● Bea's sticker"
  expect line_with(hall, "portrait") == "You got what was left Lot 3 ▣ family portrait"
}

test "the notebook has the kitchen in full, and doesn't count Bea's leftover as a pick" {
  var app = house_after(7, to_swaps_after(:attic))
  beas = frame_after(edit app, "n")
  expect words_at(beas, 4) == "Kitchen Divided it, and was left garden almanac"
  expect app.game.seen().stickers(:bea).size == 5

  expect rows(frame_after(edit app, right.repeat(4)), 3, 20).filter(row => row != "") == [
    "Bea divided the Kitchen.",
    "You picked first Lot 1 ╥ pine table",
    "♪ old radio",
    "▣ crayon horse",
    "♞ playing cards",
    "Cal picked second Lot 4 ∪ teapot ● Cal's sticker",
    "∪ mixing bowl",
    "Dot picked third Lot 2 ¶ recipe book ● Dot's sticker",
    "Bea got what was left Lot 3 ¶ garden almanac",
  ]
}

test "the notebook has the player's own tastes, and closes without losing the lots" {
  expect screen_after("\rn{left}").contains("loves ♞ games")
  expect screen_after("\r12n34n") == screen_after("\r12")
  expect screen_after("\r11223344\rn") == screen_after("\r11223344\r")
}

test "on the player's own page, only a thing that's been taken has an initial" {
  var app = App.new(7)
  frame = frame_after(edit app, "\r{to_swaps_after(:parlor)}n{left}")
  things = frame.text().lines()[2..6].join(" ")
  expect things.contains("armchair Y") and things.contains("wedding photo C")
  expect things.words().filter(word => word is "Y" | "B" | "C" | "D").size == 2
  expect words_at(frame, 7)
    == "A thing that's been taken has its owner's initial: Y You, B Bea, C Cal, D Dot."
}

test "the notebook has room for every offer in a game" {
  offer_twice = " {right} \r{left}{down} \r"
  keys = "\r" + Room.all.map(room => room_keys(room) + offer_twice).join("m") + "n"
  screen = screen_after(keys)
  expect screen.count("Accepted") + screen.count("Refused") == 12
}

test "an offer of three things names them all" {
  var app = house_after(7, to_swaps_after(:parlor))
  give = [Object.portrait, :playing_cards, :pine_table]
  expect offer(edit app, :bea, give, [:guest_book]).ends_with("Refused")
  expect rows(frame_after(edit app, "n"), 11, 3)
    == ["Parlor Refused family portrait, ¶ guest book", "playing cards, pine table", ""]
}

test "twelve long offers run on to further pages, which come before the next sibling's" {
  var app = house_after(7, "")
  for room in Room.all {
    _ = frame_after(edit app, if room == :hall { room_keys(room) } else { "m" + room_keys(room) })
    (yours, beas) = (app.game.piles[0].size, app.game.piles[1].size)
    (all_yours, all_beas) = (" {down}".repeat(yours), " {down}".repeat(beas))
    _ = frame_after(edit app, "{all_yours}{right}{all_beas}\r{left}{all_yours} \r")
  }

  answers = app.game.answers
  expect answers.size == 12 and answers.all(answer => not answer.is_accepted)
  expect (answers[10].offer.give.size, answers[10].offer.get.size) == (13, 12)

  var pages: List<Frame> = [frame_after(edit app, "n")]
  while not pages[pages.size - 1].text().contains("divided the Attic") {
    pages.push(frame_after(edit app, right))
  }

  beas = pages[..pages.size - 8]
  expect offers_on(beas, :bea) == answers
  expect beas[1..].all(page => words_at(page, 2) == "Your offers to Bea, continued")
  expect pages.map(page => Text(ui.highlighted_text(page).trim()))
    == beas.map(_ => Text("Bea")) + ["Cal", "Dot"] + Room.all.map(room => Text(room.title))

  for page in reverse pages[..pages.size - 1] {
    expect frame_after(edit app, left).runs() == page.runs()
  }

  expect text_after(edit app, "nm").contains("Score 32")
}

// Up to twelve offers. Two piles can have 46 things between them, and so can an offer.
fn any_answers(edit rng: random.Rng) -> List<Answer> {
  var answers = List<Answer>()
  (siblings, most) = (rng.between(1, 3), [4, 16, 46][rng.below(3)])
  for at in 0..rng.between(0, 12) {
    things = rng.sample(Object.all, rng.between(2, most))
    yours = rng.between(1, things.size - 1)
    (give, get) = (Set.of(things[..yours]), Set.of(things[yours..]))
    made = Offer { to: family.others[rng.below(siblings)], give, get }
    answers.push(Answer { room: Room.all[at / 2], offer: made, is_accepted: rng.chance(0.5) })
  }

  answers
}

fn page_of(notebook: Notebook, seen: Seen) -> Frame {
  var page = Frame.new((80, 24))
  notebook.draw(edit page, seen)
  page
}

// Turns right from where the notebook opens for this sibling, until it's at someone else.
fn pages_for(sibling: Sibling, seen: Seen) -> List<Frame> {
  var notebook = Notebook.new(sibling), pages = List<Frame>()
  while ui.highlighted_text(page_of(notebook, seen)).trim() == sibling.title {
    pages.push(page_of(notebook, seen))
    _ = notebook.press(:right, seen)
  }

  pages
}

test "every offer can be read back from the notebook, in full and in order" (seed: u32) {
  set_time_limit(120s)
  var rng = random.new(seed)
  seen = Seen { ..Game.deal(7).seen(), answers: any_answers(edit rng) }
  for sibling in family.others {
    expect offers_on(pages_for(sibling, seen), sibling)
      == seen.answers.filter(answer => answer.offer.to == sibling)
  }
}

test "an offer is split only if it overflows a page, and a further page says so" {
  longest = Offer {
    to: :cal,
    give: Set.of([:piano]),
    get: Set.of(Object.all[..17] + Object.all[20..]),
  }

  answer = Answer { room: :attic, offer: longest, is_accepted: false }
  seen = Seen { ..Game.deal(7).seen(), answers: [answer, answer] }
  pages = pages_for(:cal, seen)
  expect offers_on(pages, :cal) == seen.answers
  expect pages.map(page => words_at(page, 1))
    == ["Page 1 of 4", "Page 2 of 4", "Page 3 of 4", "Page 4 of 4"]
  expect pages[1..].map(page => words_at(page, 4, 0, 19))
    == ["(the same offer)", "Attic Refused", "(the same offer)"]
  expect pages.all(page => words_at(page, 23) == "←→ turn the page n close ? rules q quit")
}
