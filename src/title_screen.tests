import ./app { App }
import ./helpers { frame_after, screen_after, text_after, words_at }

test "the first screen has the rules" {
  expect screen_after("").contains("The divider keeps the lot that's left.")
  expect screen_after("").contains("less 10 each time anyone envies a pile.")
  expect screen_after("").contains("The other three pick in turn. A sibling takes")
}

test "other keys do nothing at the title, the rules return to it, and Space goes in" {
  var app = App.new(7)
  title = frame_after(edit app, "")
  expect words_at(title, 23) == "Enter go in q quit"
  for key in ["1", "n", "m", "r", "y"] { expect frame_after(edit app, key).runs() == title.runs() }

  expect words_at(frame_after(edit app, "?"), 23) == "Enter go back q quit"
  expect frame_after(edit app, "\r").runs() == title.runs()
  expect text_after(edit app, " ") == screen_after("\r") and app.screen is :dividing(_)
}
