import ./helpers {
  down, first_rooms, frame_after, house_after, left, right, room_keys, up, words_at,
}

test "a list says how many things are marked on its other pages" {
  var app = house_after(21, first_rooms(3) + "  1\r m 1\r  m" + room_keys(:attic))
  both = frame_after(edit app, "{up} {down} {right} ")
  expect both.text().count("[x]") == 2
  expect both.text().contains("[x] ╥ pine table") and both.text().contains("[x] ♪ fiddle")
  expect words_at(both, 18) == "1 to 14 of 15, 1 mark on another page"
  expect words_at(both, 21) == "This would take your pile from 67 to 57."

  expect words_at(frame_after(edit app, "{left}{up} "), 18)
    == "15 to 15 of 15, 1 mark on another page"

  table_only = frame_after(edit app, down)
  expect table_only.text().lines()[18].trim_end() == "      1 to 14 of 15"
  expect words_at(table_only, 21) == "This would take your pile from 67 to 59."
}
