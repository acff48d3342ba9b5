import ./helpers { first_rooms, house_after, screen_after, text_after }

test "the stickers go on one at a time, and the player's pile isn't counted early" {
  first = screen_after("\r11223344\r")
  expect first.contains("Lot 2: Bea") and first.contains("Cal is still looking")
  expect not first.contains(": Cal") and first.contains("Your pile is worth 0")

  last = screen_after("\r11223344\r  ")
  expect last.contains("Bea gets lost in the guest book, and takes lot 2.")
  expect last.contains("Lot 3: You") and last.contains("You keep lot 3.")
}

test "while the stickers go on, the rules and quitting work, and the notebook stays shut" {
  var app = house_after(7, first_rooms(4) + each("", " 4\r"))
  before = text_after(edit app, "")
  expect text_after(edit app, "n") == before
  expect text_after(edit app, "?").contains("STICKERS ON THE FURNITURE")
  expect text_after(edit app, " q").contains("Walk out?")
  expect text_after(edit app, " ") == before
}
