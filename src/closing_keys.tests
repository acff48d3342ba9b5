// Keys with Ctrl or Shift, which close the rules or a question, and do nothing else.
import extra/term_ui as ui
import extra/tui { Key, Mods }
import ./app { App }
import ./helpers {
  first_rooms, frame_after, house_after, render, text_after, to_swaps_after, whole_game, words_at,
}

const ctrl_a = "\x01"
const ctrl_l = "\x0c"
const ctrl_q = "\x11"
const ctrl_y = "\x19"
const shift_tab = "\x1b[Z"
const shift_up = "\x1b[1;2A"

test "Ctrl and shifted keys close the rules and the question before quitting, but Ctrl-L doesn't" {
  var app = house_after(7, "")
  hall = frame_after(edit app, "1")
  expect words_at(hall, 4).starts_with("1 ╥ hall clock")
  expect words_at(hall, 5).starts_with("▸ · ╥ coat stand")

  for key in [ctrl_a, shift_tab, shift_up, ctrl_q] {
    expect frame_after(edit app, "?{key}").runs() == hall.runs()
  }

  expect frame_after(edit app, "q{ctrl_y}").runs() == hall.runs() and not app.has_quit
  for key in [ctrl_a, shift_tab, shift_up, ctrl_q, ctrl_y] {
    expect frame_after(edit app, key).runs() == hall.runs()
  }

  expect text_after(edit app, "?{ctrl_l}").contains("STICKERS ON THE FURNITURE")
}

test "Ctrl-Y only closes the question before the ending" {
  var app = house_after(7, to_swaps_after(:attic))
  swaps = frame_after(edit app, " ")
  expect frame_after(edit app, "m{ctrl_y}").runs() == swaps.runs()
}

fn every_key() -> List<Key> {
  others: List<Key> = [
    :enter,
    :tab,
    :backspace,
    :escape,
    :up,
    :down,
    :left,
    :right,
    :home,
    :end,
    :page_up,
    :page_down,
    :insert,
    :delete,
    :function(1),
  ]
  others + "abcdefghijklmnopqrstuvwxyzQY1? ".char_list().map(letter => Key.char(letter))
}

fn after_key(start: App, size: (Int, Int), key: Key, mods: Mods) -> App {
  var app = copy start, session = ui.Session.new(size)
  session.send_event(:key(key, mods))
  _ = render(edit session, edit app)
  app
}

test "a key with a modifier closes the rules or a question in view, and does nothing more" {
  set_time_limit(120s)
  last_swaps = "\r{to_swaps_after(:attic)} "

  // The keys that lead to a screen, and then those that open something over it.
  (place, opening) = each(
    ("", ""),
    ("", "?"),
    ("\r12", ""),
    ("\r12", "?"),
    ("\r12", "q"),
    ("\r12n", ""),
    ("\r11223344\r", ""),
    ("\r{first_rooms(1)}2", ""),
    (last_swaps, ""),
    (last_swaps, "m"),
    (whole_game(), ""),
    (whole_game(), "?"),
  )
  var closed = App.new(7)
  _ = frame_after(edit closed, place)
  var open = copy closed
  _ = frame_after(edit open, opening)

  // A window that's too small shows only the question before quitting.
  (size, is_in_view) = each(((80, 24), true), ((60, 20), opening == "q"))
  for mods in [Mods.ctrl, :shift, :ctrl_shift, :alt] {
    for key in every_key() {
      has_a_job = mods == :ctrl and key is :char('c' | 'l' | 'z')
      expected = if is_in_view and not has_a_job { closed } else { open }
      expect after_key(open, size, key, mods) == expected
    }
  }
}
