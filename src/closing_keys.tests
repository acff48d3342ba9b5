// Keys with Ctrl or Shift, which close the rules or a question, and do nothing else.
import ./helpers { first_rooms, frame_after, house_after, room_keys, text_after, words_at }

const ctrl_a = "\x01"
const ctrl_l = "\x0c"
const ctrl_q = "\x11"
const ctrl_y = "\x19"
const shift_tab = "\x1b[Z"
const shift_up = "\x1b[1;2A"

test "Ctrl and shifted keys close the rules and the question before quitting, but Ctrl-L doesn't" {
  var app = house_after(7, "")
  hall = frame_after(edit app, "1")
  expect words_at(hall, 4).starts_with("1 ╥ hall clock")
  expect words_at(hall, 5).starts_with("▸ · ╥ coat stand")

  for key in [ctrl_a, shift_tab, shift_up, ctrl_q] {
    expect frame_after(edit app, "?{key}").runs() == hall.runs()
  }

  expect frame_after(edit app, "q{ctrl_y}").runs() == hall.runs() and not app.has_quit
  for key in [ctrl_a, shift_tab, shift_up, ctrl_q, ctrl_y] {
    expect frame_after(edit app, key).runs() == hall.runs()
  }

  expect text_after(edit app, "?{ctrl_l}").contains("STICKERS ON THE FURNITURE")
}

test "Ctrl-Y only closes the question before the ending" {
  var app = house_after(7, first_rooms(5) + room_keys(:attic))
  swaps = frame_after(edit app, " ")
  expect frame_after(edit app, "m{ctrl_y}").runs() == swaps.runs()
}
