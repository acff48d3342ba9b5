// The window's size: where the page goes, and what keys do while it's too small.
import random
import ./helpers {
  down, first_rooms, frame_after, house_after, screen_after, text_after, to_swaps_after, type_into,
}

test "a small window asks to be enlarged, and a large one centers the page" {
  expect screen_after("", each((79, 24), (80, 23))).contains("Enlarge the window")
  expect screen_after("", (100, 30)).lines()[4].starts_with(" ".repeat(12) + "STICKERS")
}

test "keys do nothing while the window is too small, and the game goes on once it's enlarged" {
  var app = App.new(7), session = ui.Session.new((80, 24)), shown = ""
  for (size, keys) in [((80, 24), "\r12"), ((1, 1), "34"), ((79, 40), "\r"), ((80, 24), "")] {
    session.resize(size)
    shown = type_into(edit session, edit app, keys).text()
  }

  expect shown == screen_after("\r12")
}

test "q asks first when the window has shrunk during a game" {
  var app = App.new(7), session = ui.Session.new((80, 23))
  _ = frame_after(edit app, "\r{first_rooms(1)}")
  frame = type_into(edit session, edit app, "q")
  expect not session.has_quit() and frame.text().contains("Walk out?")
}

test "in a window that's too small the question waits, and q still asks before quitting" {
  var app = house_after(7, to_swaps_after(:attic) + "m")
  for (keys, shown, overlay) in [
    ("ym\r", "Enlarge the window", Overlay.ending_question),
    ("q", "Walk out?", Overlay.quit_question),
  ] {
    frame = frame_after(edit app, keys, (60, 20))
    expect frame.text().contains(shown) and app.overlay == overlay
  }

  expect text_after(edit app, "n").contains("m move on")
}

test "in a window of any size, a game is given up exactly at q and then y" (seed: u32) {
  sizes = [(80, 24), (120, 40), (79, 24), (80, 23), (20, 5), (1, 1)]
  keys = ["q", "y", "n", "Q", "Y", "N", "?", "1", "\r", " ", "\t", down]
  var app = App.new(7), session = ui.Session.new((80, 24)), rng = random.new(seed)
  to_last_swaps = "\r{to_swaps_after(:attic)}"
  _ = frame_after(edit app, to_last_swaps[..rng.between(1, to_last_swaps.size)])

  var is_asking = false
  for _ in 0..60 {
    key = keys[rng.below(keys.size)]
    session.resize(sizes[rng.below(sizes.size)])
    _ = type_into(edit session, edit app, key)
    expect session.has_quit() == (is_asking and key is "y" | "Y")
    if session.has_quit() { return }
    is_asking = not is_asking and key is "q" | "Q"
  }
}
