// What belongs to no one screen: the rules, the two questions, capitals and keys with a modifier.
// Going back is in going_back.tests, and a window that's too small is in view.tests.
import random
import extra/term_ui as ui
import ./helpers {
  bargaining, down, first_rooms, frame_after, house_after, render, right, room_keys, screen_after,
  text_after, to_swaps_after, type_into, whole_game, words_at,
}
import ./house { Room }
import ./view { page_for }

// For secrecy.tests, which chooses the tastes itself. Only this module can build an App.
pub fn with_game(house_number: u32, take game: Game) -> App { App { house_number, game } }

const ctrl_a = "\x01"
const ctrl_l = "\x0c"
const ctrl_q = "\x11"
const ctrl_y = "\x19"
const shift_tab = "\x1b[Z"
const shift_up = "\x1b[1;2A"

test "the rules can be read again in the middle of a room" {
  expect screen_after("\r12?").contains("The divider keeps the lot that's left.")
  expect screen_after("\r12?3") == screen_after("\r12")
}

test "the rules can be read from the notebook" {
  expect screen_after("\r12n?").contains("The divider keeps the lot that's left.")
  expect screen_after("\r12n?\r") == screen_after("\r12")
}

fn quits(keys: Str, size: (Int, Int) = (80, 24)) -> Bool {
  var app = App.new(7), session = ui.Session.new(size)
  _ = type_into(edit session, edit app, keys)
  session.has_quit()
}

test "q asks first, but only while a game is under way" {
  expect quits("q") and quits("{whole_game()}q") and quits("q", (20, 5))
  expect screen_after("\rq").contains("Walk out?")
  expect not quits(each("\rq", "\rnq", "\rqny")) and quits("\rqy")
}

test "m asks before the ending, and any key but y leaves the swaps as they were" {
  var app = house_after(7, to_swaps_after(:attic))
  swaps = frame_after(edit app, " ")
  expect swaps.text().contains("[x] ╥ pine table")

  asking = frame_after(edit app, "m")
  expect words_at(asking, 23)
    == "You have 2 offers left. Press y for the ending, or any other key to stay."
  expect asking.runs()[..23] == swaps.runs()[..23]
  for keys in ["m", "m\r", "mq", "m?", "mn", "mu", "m ", "mc"] {
    expect frame_after(edit app, keys).runs() == swaps.runs()
  }

  ending = text_after(edit app, "MY")
  expect ending.contains("Score 32") and text_after(edit app, "u") == ending
}

test "the question counts the offers that are left, and isn't asked once there are none" {
  var app = house_after(7, to_swaps_after(:attic))
  refused = frame_after(edit app, " {right} \r")
  expect words_at(refused, 21).ends_with("Refused")
  expect words_at(frame_after(edit app, "m"), 23).starts_with("You have 1 offer left. Press y")
  expect frame_after(edit app, "n").runs() == refused.runs()

  expect text_after(edit app, "{down} \r").contains("0 offers left")
  expect text_after(edit app, "m").contains("Score 32")
}

test "a whole game can be played in capitals" {
  expect bargaining("C").contains("Cal would give")
  expect bargaining("CD").contains("Dot would give")
  expect bargaining("CDB").contains("Bea would give")
  expect bargaining("CDBN").contains("Passed over")
  expect bargaining("CDBNN") == bargaining("")
  expect bargaining("CDBNNM").contains(Room.kitchen.mood)

  to_the_end = "CDBNNM" + Room.all[1..].map(room => "{room_keys(room)}M").join("") + "Y"
  expect bargaining(to_the_end).contains("Score 32")
  expect bargaining("{to_the_end}R{first_rooms(6)}").contains("House 8")
}

test "Q asks first, N stays and Y quits, in a small window too" {
  var app = App.new(7), session = ui.Session.new(each((80, 24), (60, 20)))
  _ = frame_after(edit app, each("\r12", "\r11223344\r", "\r{to_swaps_after(:hall)}"))
  before = type_into(edit session, edit app, "").text()
  expect type_into(edit session, edit app, "Q").text().contains("Walk out?")
  expect type_into(edit session, edit app, "N").text() == before
  expect app.overlay is none and not session.has_quit()

  _ = type_into(edit session, edit app, "QY")
  expect session.has_quit()
}

test "every capital acts as its small letter, on every screen and in a small window" {
  set_time_limit(120s)
  places: List<Text> = [
    "",
    "\r12",
    "\r11223344\r",
    "\r{to_swaps_after(:hall)}c",
    "\r{first_rooms(1)}2",
    "\r{first_rooms(3)}",
    whole_game(),
    "\r{to_swaps_after(:attic)}m",
    "\rn",
    "\r?",
    "\rq",
  ]
  var start = App.new(7)
  _ = frame_after(edit start, places[each(0..places.size)])
  size = each((80, 24), (60, 20))
  for letter in "abcdefghijklmnopqrstuvwxyz".chars {
    var app = copy start, session = ui.Session.new(size)
    var twin = copy start, twin_session = ui.Session.new(size)
    expect type_into(edit session, edit app, "{letter}").runs()
      == type_into(edit twin_session, edit twin, "{letter}".upper_ascii()).runs()
    expect page_for(app).runs() == page_for(twin).runs()
    expect session.has_quit() == twin_session.has_quit()
  }
}

test "Ctrl and shifted keys close the rules and the question before quitting, but Ctrl-L doesn't" {
  var app = house_after(7, "")
  hall = frame_after(edit app, "1")
  expect words_at(hall, 4).starts_with("1 ╥ hall clock")
  expect words_at(hall, 5).starts_with("▸ · ╥ coat stand")

  for key in [ctrl_a, shift_tab, shift_up, ctrl_q] {
    expect frame_after(edit app, "?{key}").runs() == hall.runs()
  }

  expect frame_after(edit app, "q{ctrl_y}").runs() == hall.runs() and not app.has_quit
  for key in [ctrl_a, shift_tab, shift_up, ctrl_q, ctrl_y] {
    expect frame_after(edit app, key).runs() == hall.runs()
  }

  expect text_after(edit app, "?{ctrl_l}").contains("STICKERS ON THE FURNITURE")
}

test "Ctrl-Y only closes the question before the ending" {
  var app = house_after(7, to_swaps_after(:attic))
  swaps = frame_after(edit app, " ")
  expect frame_after(edit app, "m{ctrl_y}").runs() == swaps.runs()
}

fn every_key() -> List<Key> {
  others: List<Key> = [
    :enter,
    :tab,
    :backspace,
    :escape,
    :up,
    :down,
    :left,
    :right,
    :home,
    :end,
    :page_up,
    :page_down,
    :insert,
    :delete,
    :function(1),
  ]
  others + "abcdefghijklmnopqrstuvwxyzQY1? ".char_list().map(letter => Key.char(letter))
}

fn after_key(start: App, size: (Int, Int), key: Key, mods: Mods) -> App {
  var app = copy start, session = ui.Session.new(size)
  session.send_event(:key(key, mods))
  _ = render(edit session, edit app)
  app
}

test "a key with a modifier closes the rules or a question in view, and does nothing more" {
  set_time_limit(120s)
  last_swaps = "\r{to_swaps_after(:attic)} "

  // The keys that lead to a screen, and then those that open something over it.
  (place, opening) = each(
    ("", ""),
    ("", "?"),
    ("\r12", ""),
    ("\r12", "?"),
    ("\r12", "q"),
    ("\r12n", ""),
    ("\r11223344\r", ""),
    ("\r{first_rooms(1)}2", ""),
    (last_swaps, ""),
    (last_swaps, "m"),
    (whole_game(), ""),
    (whole_game(), "?"),
  )
  var closed = App.new(7)
  _ = frame_after(edit closed, place)
  var open = copy closed
  _ = frame_after(edit open, opening)

  // A window that's too small shows only the question before quitting.
  (size, is_in_view) = each(((80, 24), true), ((60, 20), opening == "q"))
  for mods in [Mods.ctrl, :shift, :ctrl_shift, :alt] {
    for key in every_key() {
      has_a_job = mods == :ctrl and key is :char('c' | 'l' | 'z')
      expected = if is_in_view and not has_a_job { closed } else { open }
      expect after_key(open, size, key, mods) == expected
    }
  }
}

// Single keys seldom get past the first room, so some of these are several.
table Move    | keys: Str {
  one         | "1"
  four        | "4"
  even_lots   | "11223344\r"
  uneven_lots | "41111123\r"
  enter       | "\r"
  space       | " "
  up          | "\x1b[A"
  down        | "\x1b[B"
  right       | "\x1b[C"
  left        | "\x1b[D"
  offer       | "\x1b[D \x1b[C \r"
  bea         | "b"
  cal         | "c"
  dot         | "d"
  move_on     | "m"
  finish      | "my"
  back        | "u"
  notebook    | "n"
  rules       | "?"
  again       | "r"
  quit        | "q"
}

test "no keys break a screen, or lose or double an object" (house_number: u32, seed: u32) {
  set_time_limit(120s)
  var app = App.new(house_number), session = ui.Session.new((80, 24)), rng = random.new(seed)
  for _ in 0..700 {
    _ = type_into(edit session, edit app, Move.all[rng.below(Move.all.size)].keys)
    expect app.game.piles.sum(pile => pile.size) == 8 * app.game.rounds.size
    expect (app.screen is :ending(_)) == (app.game.phase == :over)
  }
}
