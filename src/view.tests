import random
import ./helpers {
  bargaining, down, first_rooms, frame_after, room_keys, screen_after, to_swaps_after, type_into,
  whole_game,
}
import ./house

test "a small window asks to be enlarged, and a large one centers the page" {
  expect screen_after("", each((79, 24), (80, 23))).contains("Enlarge the window")
  expect screen_after("", (100, 30)).lines()[4].starts_with(" ".repeat(12) + "STICKERS")
}

test "the rules can be read again in the middle of a room" {
  expect screen_after("\r12?").contains("The divider keeps the lot that's left.")
  expect screen_after("\r12?3") == screen_after("\r12")
}

test "the rules can be read from the notebook" {
  expect screen_after("\r12n?").contains("The divider keeps the lot that's left.")
  expect screen_after("\r12n?\r") == screen_after("\r12")
}

fn quits(keys: Str, size: (Int, Int) = (80, 24)) -> Bool {
  var app = App.new(7), session = ui.Session.new(size)
  _ = type_into(edit session, edit app, keys)
  session.has_quit()
}

test "q asks first, but only while a game is under way" {
  expect quits("q") and quits("{whole_game()}q") and quits("q", (20, 5))
  expect screen_after("\rq").contains("Walk out?")
  expect not quits(each("\rq", "\rnq", "\rqny")) and quits("\rqy")
}

test "keys do nothing while the window is too small, and the game goes on once it's enlarged" {
  var app = App.new(7), session = ui.Session.new((80, 24)), shown = ""
  for (size, keys) in [((80, 24), "\r12"), ((1, 1), "34"), ((79, 40), "\r"), ((80, 24), "")] {
    session.resize(size)
    shown = type_into(edit session, edit app, keys).text()
  }

  expect shown == screen_after("\r12")
}

test "q asks first when the window has shrunk during a game" {
  var app = App.new(7), session = ui.Session.new((80, 23))
  _ = frame_after(edit app, "\r{first_rooms(1)}")
  frame = type_into(edit session, edit app, "q")
  expect not session.has_quit() and frame.text().contains("Walk out?")
}

test "a whole game can be played in capitals" {
  expect bargaining("C").contains("Cal would give")
  expect bargaining("CD").contains("Dot would give")
  expect bargaining("CDB").contains("Bea would give")
  expect bargaining("CDBN").contains("Passed over")
  expect bargaining("CDBNN") == bargaining("")
  expect bargaining("CDBNNM").contains(house.Room.kitchen.mood)

  to_the_end = "CDBNNM" + house.Room.all[1..].map(room => "{room_keys(room)}M").join("") + "Y"
  expect bargaining(to_the_end).contains("Score 32")
  expect bargaining("{to_the_end}R{first_rooms(6)}").contains("House 8")
}

test "Q asks first, N stays and Y quits, in a small window too" {
  var app = App.new(7), session = ui.Session.new(each((80, 24), (60, 20)))
  _ = frame_after(edit app, each("\r12", "\r11223344\r", "\r{to_swaps_after(:hall)}"))
  before = type_into(edit session, edit app, "").text()
  expect type_into(edit session, edit app, "Q").text().contains("Walk out?")
  expect type_into(edit session, edit app, "N").text() == before
  expect app.overlay is none and not session.has_quit()

  _ = type_into(edit session, edit app, "QY")
  expect session.has_quit()
}

test "every capital acts as its small letter, on every screen and in a small window" {
  set_time_limit(120s)
  places: List<Text> = [
    "",
    "\r12",
    "\r11223344\r",
    "\r{to_swaps_after(:hall)}c",
    "\r{first_rooms(1)}2",
    "\r{first_rooms(3)}",
    whole_game(),
    "\r{to_swaps_after(:attic)}m",
    "\rn",
    "\r?",
    "\rq",
  ]
  var start = App.new(7)
  _ = frame_after(edit start, places[each(0..places.size)])
  size = each((80, 24), (60, 20))
  for letter in "abcdefghijklmnopqrstuvwxyz".chars {
    var app = copy start, session = ui.Session.new(size)
    var twin = copy start, twin_session = ui.Session.new(size)
    expect type_into(edit session, edit app, "{letter}").runs()
      == type_into(edit twin_session, edit twin, "{letter}".upper_ascii()).runs()
    expect page_for(app).runs() == page_for(twin).runs()
    expect session.has_quit() == twin_session.has_quit()
  }
}

// Single keys seldom get past the first room, so some of these are several.
table Move    | keys: Str {
  one         | "1"
  four        | "4"
  even_lots   | "11223344\r"
  uneven_lots | "41111123\r"
  enter       | "\r"
  space       | " "
  up          | "\x1b[A"
  down        | "\x1b[B"
  right       | "\x1b[C"
  left        | "\x1b[D"
  offer       | "\x1b[D \x1b[C \r"
  bea         | "b"
  cal         | "c"
  dot         | "d"
  move_on     | "m"
  finish      | "my"
  back        | "u"
  notebook    | "n"
  rules       | "?"
  again       | "r"
  quit        | "q"
}

test "no keys break a screen, or lose or double an object" (house_number: u32, seed: u32) {
  set_time_limit(120s)
  var app = App.new(house_number), session = ui.Session.new((80, 24)), rng = random.new(seed)
  for _ in 0..700 {
    _ = type_into(edit session, edit app, Move.all[rng.below(Move.all.size)].keys)
    expect app.game.piles.sum(pile => pile.size) == 8 * app.game.rounds.size
    expect (app.screen is :ending(_)) == (app.game.phase == :over)
  }
}

test "in a window of any size, a game is given up exactly at q and then y" (seed: u32) {
  sizes = [(80, 24), (120, 40), (79, 24), (80, 23), (20, 5), (1, 1)]
  keys = ["q", "y", "n", "Q", "Y", "N", "?", "1", "\r", " ", "\t", down]
  var app = App.new(7), session = ui.Session.new((80, 24)), rng = random.new(seed)
  to_last_swaps = "\r{to_swaps_after(:attic)}"
  _ = frame_after(edit app, to_last_swaps[..rng.between(1, to_last_swaps.size)])

  var is_asking = false
  for _ in 0..60 {
    key = keys[rng.below(keys.size)]
    session.resize(sizes[rng.below(sizes.size)])
    _ = type_into(edit session, edit app, key)
    expect session.has_quit() == (is_asking and key is "y" | "Y")
    if session.has_quit() { return }
    is_asking = not is_asking and key is "q" | "Q"
  }
}
