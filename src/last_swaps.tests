// The question that comes between the attic's swaps and the ending.
import ./app { Overlay }
import ./helpers { down, frame_after, house_after, right, text_after, to_swaps_after, words_at }

test "m asks before the ending, and any key but y leaves the swaps as they were" {
  var app = house_after(7, to_swaps_after(:attic))
  swaps = frame_after(edit app, " ")
  expect swaps.text().contains("[x] ╥ pine table")

  asking = frame_after(edit app, "m")
  expect words_at(asking, 23)
    == "You have 2 offers left. Press y for the ending, or any other key to stay."
  expect asking.runs()[..23] == swaps.runs()[..23]
  for keys in ["m", "m\r", "mq", "m?", "mn", "mu", "m ", "mc"] {
    expect frame_after(edit app, keys).runs() == swaps.runs()
  }

  ending = text_after(edit app, "MY")
  expect ending.contains("Score 32") and text_after(edit app, "u") == ending
}

test "the question counts the offers that are left, and isn't asked once there are none" {
  var app = house_after(7, to_swaps_after(:attic))
  refused = frame_after(edit app, " {right} \r")
  expect words_at(refused, 21).ends_with("Refused")
  expect words_at(frame_after(edit app, "m"), 23).starts_with("You have 1 offer left. Press y")
  expect frame_after(edit app, "n").runs() == refused.runs()

  expect text_after(edit app, "{down} \r").contains("0 offers left")
  expect text_after(edit app, "m").contains("Score 32")
}

test "in a window that's too small the question waits, and q still asks before quitting" {
  var app = house_after(7, to_swaps_after(:attic) + "m")
  for (keys, shown, overlay) in [
    ("ym\r", "Enlarge the window", Overlay.finishing),
    ("q", "Walk out?", Overlay.leaving),
  ] {
    frame = frame_after(edit app, keys, (60, 20))
    expect frame.text().contains(shown) and app.overlay == overlay
  }

  expect text_after(edit app, "n").contains("m move on")
}
