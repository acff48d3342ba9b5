import random
import ./helpers {
  color_of, down, first_rooms, frame_after, house_after, left, line_with, offer, right, room_keys,
  screen_after, to_swaps_after, type_into, up, whole_game, words_at,
}
import ./house

test "the first screen has the rules" {
  expect screen_after("").contains("The divider keeps the lot that's left.")
  expect screen_after("").contains("less 10 each time anyone envies a pile.")
  expect screen_after("").contains("The other three pick in turn. A sibling takes")
}

test "a small window asks to be enlarged, and a large one centers the page" {
  expect screen_after("", each((79, 24), (80, 23))).contains("Enlarge the window")
  expect screen_after("", (100, 30)).lines()[4].starts_with(" ".repeat(12) + "STICKERS")
}

test "a digit puts an object in a lot and moves down, and arrows change it" {
  expect line_with(screen_after("\r31"), "hall clock").starts_with("3 ╥ hall clock")
  expect line_with(screen_after("\r31"), "▸").starts_with("▸ · ♪ brass bell")
  expect line_with(screen_after("\r31{up}{left}"), "▸").starts_with("▸ 4 ╥ coat stand")
  expect line_with(screen_after("\r{up}{right}{right}"), "▸").starts_with("▸ 2 ∪ left spaniel")
  expect screen_after("\r{down}059x") == screen_after("\r{down}")
}

test "a room can't be handed in with an object left out or a lot empty" {
  expect screen_after("\r1234{down}123\r").contains("Choose a lot for the family portrait first.")
  expect screen_after("\r11223311\r").contains("Every lot needs something in it.")
  expect screen_after("\r11111111").contains("and 4 more")
}

test "the next room shows who has the other half of a pair" {
  screen = screen_after("\r{first_rooms(2)}")
  expect screen.contains("only ever allowed in here")
  expect line_with(screen, "teacups").ends_with("teapot (Cal)")
}

test "the stickers go on one at a time, and the player's pile isn't counted early" {
  first = screen_after("\r11223344\r")
  expect first.contains("Lot 2: Bea") and first.contains("Cal is still looking")
  expect not first.contains(": Cal") and first.contains("Your pile is worth 0")

  last = screen_after("\r11223344\r  ")
  expect last.contains("Bea gets lost in the guest book, and takes lot 2.")
  expect last.contains("Lot 3: You") and last.contains("You keep lot 3.")
}

test "the ending shows who envies whom, and the score" {
  screen = screen_after(whole_game())
  expect line_with(screen, "You envy") == "You envy Cal Bea envies nobody"
  expect line_with(screen, "envied").starts_with("Cal 72 ") and screen.count("envied") == 2
  expect line_with(screen, "Score") == "Score 32 52 for your pile - 10 × 2 for envy"
}

test "its other pages show the secrets, and every object's values and owner" {
  secrets = screen_after("{whole_game()}{right}")
  expect line_with(secrets, "Bea") == "Bea Kinds loves ¶ books likes ♞ games and ∪ china"

  values = screen_after("{whole_game()}{right}{right}") + screen_after("{whole_game()}{left}")
  expect house.Object.all.all(object => values.contains(ink.label(object)))
  expect line_with(values, "guest book").starts_with("¶ guest book 2 8● 1 2")
}

test "the secrets say who has each thing by an initial, which the line below explains" {
  var app = App.new(7)
  frame = frame_after(edit app, "{whole_game()}{right}")
  expect words_at(frame, 17).starts_with("Dot")
  expect words_at(frame, 18) == "Keepsakes +6 inkwell Y hall clock D"
  expect words_at(frame, 19)
    == "Pairs +8 left spaniel C & right spaniel B pine table Y & pine chairs D"
  expect words_at(frame, 20) == "teapot C & teacups B piano Y & sheet music D"
  expect words_at(frame, 22) == "Each thing has its owner's initial: Y You, B Bea, C Cal, D Dot."
}

test "the longest names among the secrets are there in full" {
  var app = App.new(4)
  frame = frame_after(edit app, "{whole_game()}{right}")
  expect words_at(frame, 12).starts_with("Cal")
  expect words_at(frame, 14)
    == "Pairs +8 left spaniel B & right spaniel Y record player Y & jazz records D"
  expect words_at(frame, 15) == "wedding photo C & photo album C projector Y & holiday slides C"
}

test "r starts the next house from nothing" {
  expect screen_after("{whole_game()}r").contains("Your pile is worth 0")
  expect screen_after("{whole_game()}r{first_rooms(6)}").contains("House 8")
}

// In this house, the player has the portrait and the print after the hall. Cal has the kite, which
// the player loves, and the spaniel, which Cal loves.
fn bargaining(keys: Str) -> Text { screen_after("\r{to_swaps_after(:hall)}{keys}") }

test "a swap that suits a sibling is made" {
  marks = "c {down} {right} "
  expect bargaining(marks).contains("This would take your pile from 3 to 8.")
  done = bargaining("{marks}\r")
  expect line_with(done, "Accepted") == `Cal: "Done. No take-backs." Accepted`
  expect done.contains("Your pile is worth 8") and done.contains("1 offer left")
  expect not done.contains("[x]")
}

test "a refused offer moves nothing, and a third isn't heard" {
  refused = bargaining("c {right}{down} \r")
  expect refused.contains("Refused") and refused.contains("Your pile is worth 3")
  expect refused.count("[x]") == 2
  expect bargaining("c {right}{down} \r{up} \r{down} \r").contains("heard enough offers")
}

test "pressing Enter twice doesn't waste an offer" {
  screen = bargaining("c {right}{down} \r\r")
  expect screen.contains("already made that offer") and screen.contains("1 offer left")
}

test "an offer needs something from each side, and marks don't carry over to another sibling" {
  screen = bargaining(each("\r", " \r", "{right} \r", " {right} c\r"))
  expect screen.contains("Mark something on each side") and screen.contains("2 offers left")
}

test "choosing the same sibling again keeps the marks" {
  expect bargaining("c {right} c") == bargaining("c {right} ")
}

test "a sticker in a pile has the color of the sibling who put it on" {
  var app = App.new(7)
  expect color_of(frame_after(edit app, "\r{to_swaps_after(:hall)}c"), 5, "●")
    == ink.style_of(:cal).color
}

test "a sticker keeps the initial of the sibling who put it on, whoever holds it" {
  var app = house_after(7, to_swaps_after(:hall))
  expect offer(edit app, :dot, [:portrait, :harbor_print], [:hall_clock]).ends_with("Accepted")
  yours = frame_after(edit app, "")
  expect words_at(yours, 4, 6, 34).starts_with("╥ hall clock")
  expect words_at(yours, 4, 6, 34).ends_with("● D")

  beas = frame_after(edit app, "b {left} \r")
  expect words_at(beas, 21).ends_with("Accepted") and words_at(beas, 3, 40) == "Bea would give"
  expect words_at(beas, 4, 46).starts_with("╥ hall clock") and words_at(beas, 4).ends_with("● D")
  expect words_at(beas, 5, 46) == "¶ guest book 2 ● B"
  expect words_at(beas, 4, 6, 34) == "♪ brass bell 2"
}

test "a long pile is shown a page at a time" {
  keys = "\r" + first_rooms(5, "11111234") + room_keys(:attic) + right
  expect screen_after(keys).contains("1 to 14 of 15")
  expect screen_after(keys + up + left).contains("15 to 15 of 15")
}

test "the whole pile can be swapped for one thing on a sibling's second page" {
  keys = "\r"
    + first_rooms(5, "11111234")
    + room_keys(:attic)
    + " {down}".repeat(11)
    + "{up}{right}{up} "
  expect line_with(screen_after(keys), "▸").contains("▸[x] ♞ chessmen")

  done = screen_after("{keys}{left}\r")
  expect done.contains("Accepted") and done.contains("Your pile is worth 9")
  expect line_with(done, "▸").starts_with("▸[ ] ♞ chessmen") and done.contains("1 to 14 of 25")
}

test "the notebook has what a sibling picked, passed over and answered" {
  screen = bargaining("c {right}{down} \r{down} {up} {left}{down} \rn")
  expect line_with(screen, "left spaniel") == "Hall ∪ left spaniel ♞ box kite [╥╥] [▣▣]"
  expect line_with(screen, "Refused") == "Hall Refused ▣ family portrait ∪ left spaniel"
  expect line_with(screen, "Accepted") == "Hall Accepted family portrait, harbor print ♞ box kite"
  expect bargaining("c {right}{down} \rn{right}").contains("No offers yet.")
}

test "the notebook has a page for each finished room, and for no other" {
  expect not screen_after("\rn").contains("Hall")
  expect screen_after("\rn{right.repeat(4)}") == screen_after("\rn")

  hall = bargaining("n{right.repeat(3)}")
  expect hall == bargaining("n{left.repeat(2)}") and not hall.contains("Kitchen")
  expect line_with(hall, "divided") == "You divided the Hall."
  expect line_with(hall, "first") == "Bea picked first Lot 2 ♪ brass bell"
  expect line_with(hall, "guest book") == "¶ guest book ● Bea's sticker"
  expect line_with(hall, "portrait") == "You got what was left Lot 3 ▣ family portrait"
}

test "the notebook has the player's own tastes, and closes without losing the lots" {
  expect screen_after("\rn{left}").contains("loves ♞ games")
  expect screen_after("\r12n34n") == screen_after("\r12")
  expect screen_after("\r11223344\rn") == screen_after("\r11223344\r")
}

test "on the player's own page, only a thing that's been taken has an initial" {
  var app = App.new(7)
  frame = frame_after(edit app, "\r{to_swaps_after(:parlor)}n{left}")
  things = frame.text().lines()[2..6].join(" ")
  expect things.contains("armchair Y") and things.contains("wedding photo C")
  expect things.words().filter(word => word is "Y" | "B" | "C" | "D").size == 2
  expect words_at(frame, 7)
    == "A thing that's been taken has its owner's initial: Y You, B Bea, C Cal, D Dot."
}

test "the notebook opens at whoever picks first, and the usual keys close it" {
  parlor = "\r{first_rooms(2)}"
  expect screen_after("{parlor}n").contains("Dot's sticker on")
  expect line_with(screen_after("{parlor}n"), "clock").starts_with("Hall ╥ hall clock")
  close = each("n", " ", "\r", "\x1b")
  expect screen_after("{parlor}n{close}") == screen_after(parlor)
}

test "the rules can be read again in the middle of a room" {
  expect screen_after("\r12?").contains("The divider keeps the lot that's left.")
  expect screen_after("\r12?3") == screen_after("\r12")
}

test "the rules can be read from the notebook" {
  expect screen_after("\r12n?").contains("The divider keeps the lot that's left.")
  expect screen_after("\r12n?\r") == screen_after("\r12")
}

fn quits(keys: Str, size: (Int, Int) = (80, 24)) -> Bool {
  var app = App.new(7), session = ui.Session.new(size)
  _ = type_into(edit session, edit app, keys)
  session.has_quit()
}

test "q asks first, but only while a game is under way" {
  expect quits("q") and quits("{whole_game()}q") and quits("q", (20, 5))
  expect screen_after("\rq").contains("Walk out?")
  expect not quits(each("\rq", "\rnq", "\rqny")) and quits("\rqy")
}

test "keys do nothing while the window is too small, and the game goes on once it's enlarged" {
  var app = App.new(7), session = ui.Session.new((80, 24)), shown = ""
  for (size, keys) in [((80, 24), "\r12"), ((1, 1), "34"), ((79, 40), "\r"), ((80, 24), "")] {
    session.resize(size)
    shown = type_into(edit session, edit app, keys).text()
  }

  expect shown == screen_after("\r12")
}

test "q asks first when the window has shrunk during a game" {
  var app = App.new(7), session = ui.Session.new((80, 23))
  _ = frame_after(edit app, "\r{first_rooms(1)}")
  frame = type_into(edit session, edit app, "q")
  expect not session.has_quit() and frame.text().contains("Walk out?")
}

test "the notebook has room for every offer in a game" {
  offer_twice = " {right} \r{left}{down} \r"
  keys = "\r" + house.Room.all.map(room => room_keys(room) + offer_twice).join("m") + "n"
  screen = screen_after(keys)
  expect screen.count("Accepted") + screen.count("Refused") == 12
}

test "a whole game can be played in capitals" {
  expect bargaining("C").contains("Cal would give")
  expect bargaining("CD").contains("Dot would give")
  expect bargaining("CDB").contains("Bea would give")
  expect bargaining("CDBN").contains("Passed over")
  expect bargaining("CDBNN") == bargaining("")
  expect bargaining("CDBNNM").contains(house.Room.kitchen.mood)

  to_the_end = "CDBNNM" + house.Room.all[1..].map(room => "{room_keys(room)}M").join("") + "Y"
  expect bargaining(to_the_end).contains("Score 32")
  expect bargaining("{to_the_end}R{first_rooms(6)}").contains("House 8")
}

test "Q asks first, N stays and Y quits, in a small window too" {
  var app = App.new(7), session = ui.Session.new(each((80, 24), (60, 20)))
  _ = frame_after(edit app, each("\r12", "\r11223344\r", "\r{to_swaps_after(:hall)}"))
  before = type_into(edit session, edit app, "").text()
  expect type_into(edit session, edit app, "Q").text().contains("Walk out?")
  expect type_into(edit session, edit app, "N").text() == before
  expect app.overlay is none and not session.has_quit()

  _ = type_into(edit session, edit app, "QY")
  expect session.has_quit()
}

test "every capital acts as its small letter, on every screen and in a small window" {
  set_time_limit(120s)
  places: List<Text> = [
    "",
    "\r12",
    "\r11223344\r",
    "\r{to_swaps_after(:hall)}c",
    "\r{first_rooms(1)}2",
    "\r{first_rooms(3)}",
    whole_game(),
    "\r{to_swaps_after(:attic)}m",
    "\rn",
    "\r?",
    "\rq",
  ]
  var start = App.new(7)
  _ = frame_after(edit start, places[each(0..places.size)])
  size = each((80, 24), (60, 20))
  for letter in "abcdefghijklmnopqrstuvwxyz".chars {
    var app = copy start, session = ui.Session.new(size)
    var twin = copy start, twin_session = ui.Session.new(size)
    expect type_into(edit session, edit app, "{letter}").runs()
      == type_into(edit twin_session, edit twin, "{letter}".upper_ascii()).runs()
    expect page_for(app).runs() == page_for(twin).runs()
    expect session.has_quit() == twin_session.has_quit()
  }
}

// Single keys seldom get past the first room, so some of these are several.
table Move    | keys: Str {
  one         | "1"
  four        | "4"
  even_lots   | "11223344\r"
  uneven_lots | "41111123\r"
  enter       | "\r"
  space       | " "
  up          | "\x1b[A"
  down        | "\x1b[B"
  right       | "\x1b[C"
  left        | "\x1b[D"
  offer       | "\x1b[D \x1b[C \r"
  bea         | "b"
  cal         | "c"
  dot         | "d"
  move_on     | "m"
  finish      | "my"
  back        | "u"
  notebook    | "n"
  rules       | "?"
  again       | "r"
  quit        | "q"
}

test "no keys break a screen, or lose or double an object" (house_number: u32, seed: u32) {
  set_time_limit(120s)
  var app = App.new(house_number), session = ui.Session.new((80, 24)), rng = random.new(seed)
  for _ in 0..700 {
    _ = type_into(edit session, edit app, Move.all[rng.below(Move.all.size)].keys)
    expect app.game.piles.sum(pile => pile.size) == 8 * app.game.rounds.size
    expect (app.screen is :ending(_)) == (app.game.phase == :over)
  }
}

test "in a window of any size, a game is given up exactly at q and then y" (seed: u32) {
  sizes = [(80, 24), (120, 40), (79, 24), (80, 23), (20, 5), (1, 1)]
  keys = ["q", "y", "n", "Q", "Y", "N", "?", "1", "\r", " ", "\t", down]
  var app = App.new(7), session = ui.Session.new((80, 24)), rng = random.new(seed)
  to_last_swaps = "\r{to_swaps_after(:attic)}"
  _ = frame_after(edit app, to_last_swaps[..rng.between(1, to_last_swaps.size)])

  var is_asking = false
  for _ in 0..60 {
    key = keys[rng.below(keys.size)]
    session.resize(sizes[rng.below(sizes.size)])
    _ = type_into(edit session, edit app, key)
    expect session.has_quit() == (is_asking and key is "y" | "Y")
    if session.has_quit() { return }
    is_asking = not is_asking and key is "q" | "Q"
  }
}
