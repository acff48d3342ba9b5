import ./helpers { down, first_rooms, left, line_with, right, screen_after, up }

test "a digit puts an object in a lot and moves down, and arrows change it" {
  expect line_with(screen_after("\r31"), "hall clock").starts_with("3 ╥ hall clock")
  expect line_with(screen_after("\r31"), "▸").starts_with("▸ · ♪ brass bell")
  expect line_with(screen_after("\r31{up}{left}"), "▸").starts_with("▸ 4 ╥ coat stand")
  expect line_with(screen_after("\r{up}{right}{right}"), "▸").starts_with("▸ 2 ∪ left spaniel")
  expect screen_after("\r{down}059x") == screen_after("\r{down}")
}

test "a room can't be handed in with an object left out or a lot empty" {
  expect screen_after("\r1234{down}123\r").contains("Choose a lot for the family portrait first.")
  expect screen_after("\r11223311\r").contains("Every lot needs something in it.")
  expect screen_after("\r11111111").contains("and 4 more")
}

test "the next room shows who has the other half of a pair" {
  screen = screen_after("\r{first_rooms(2)}")
  expect screen.contains("only ever allowed in here")
  expect line_with(screen, "teacups").ends_with("teapot (Cal)")
}
