// Returns the text on a terminal of this size after these keys are typed.
fn screen_after(keys: Str, size: (Int, Int) = (80, 24)) -> Text {
  var app = App.new(), session = ui.Session.new(size)
  session.send_keys(keys)
  frame = session.render((edit provider) => with ui.View = edit provider { show(edit app) })
  frame.text()
}

test "the first screen has the rules" {
  expect screen_after("").contains("You keep the lot that's left.")
}

test "a small window asks to be enlarged, and a large one centers the page" {
  expect screen_after("", each((79, 24), (80, 23))).contains("Enlarge the window")
  expect screen_after("", (100, 30)).lines()[4].starts_with(" ".repeat(12) + "STICKERS")
}
