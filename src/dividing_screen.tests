import ./helpers {
  down, first_rooms, frame_after, house_after, left, line_with, right, screen_after, up, words_at,
}

test "a digit puts an object in a lot and moves down, and arrows change it" {
  expect line_with(screen_after("\r31"), "hall clock").starts_with("3 ╥ hall clock")
  expect line_with(screen_after("\r31"), "▸").starts_with("▸ · ♪ brass bell")
  expect line_with(screen_after("\r31{up}{left}"), "▸").starts_with("▸ 4 ╥ coat stand")
  expect line_with(screen_after("\r{up}{right}{right}"), "▸").starts_with("▸ 2 ∪ left spaniel")
  expect screen_after("\r{down}059x") == screen_after("\r{down}")
}

test "a room can't be handed in with an object left out or a lot empty" {
  expect screen_after("\r1234{down}123\r").contains("Choose a lot for the family portrait first.")
  expect screen_after("\r11223311\r").contains("Every lot needs something in it.")
  expect screen_after("\r11111111").contains("and 4 more")
}

test "Enter goes to the first object with no lot, and the next key clears what it says" {
  var app = house_after(7, "")
  expect words_at(frame_after(edit app, left), 4).starts_with("▸ 4 ╥ hall clock")

  refused = frame_after(edit app, "\r")
  expect words_at(refused, 5).starts_with("▸ · ╥ coat stand")
  expect words_at(refused, 22) == "Choose a lot for the coat stand first."

  cleared = frame_after(edit app, "x")
  expect words_at(cleared, 22) == "" and cleared.runs()[23] == refused.runs()[23]
  expect cleared.runs()[..22] == refused.runs()[..22]
}

test "the next room shows who has the other half of a pair" {
  screen = screen_after("\r{first_rooms(2)}")
  expect screen.contains("only ever allowed in here")
  expect line_with(screen, "teacups").ends_with("teapot (Cal)")
}
