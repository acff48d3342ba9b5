import ./helpers { first_rooms, house_after, screen_after, text_after }

test "the stickers go on one at a time, and the player's pile isn't counted early" {
  first = screen_after("\r11223344\r")
  expect first.contains("Lot 2: Bea") and first.contains("Cal is still looking")
  expect not first.contains(": Cal") and first.contains("Your pile is worth 0")

  last = screen_after("\r11223344\r  ")
  expect last.contains("Bea gets lost in the guest book, and takes lot 2.")
  expect last.contains("Lot 3: You") and last.contains("You keep lot 3.")
}

test "while the stickers go on, the rules and quitting work, and the notebook stays shut" {
  var app = house_after(7, first_rooms(4) + each("", " 4\r"))
  before = text_after(edit app, "")
  expect text_after(edit app, "n") == before
  expect text_after(edit app, "?").contains("STICKERS ON THE FURNITURE")
  expect text_after(edit app, " q").contains("Walk out?")
  expect text_after(edit app, " ") == before
}

test "the example in README.md is what its keys show" {
  expect screen_after("\r11223344\r  ").lines().map(line => Text(line.trim_end())) == [
    "  Hall  Kitchen  Parlor  Study  Bedroom  Attic             Your pile is worth 0",
    "  Nobody has wound the clock since the funeral.",
    "",
    "  Lot  Object             Kind       To you          Goes with",
    "   1 ● ╥ hall clock       furniture   4 ■■■■",
    "   1   ╥ coat stand       furniture   3 ■■■",
    "   2   ♪ brass bell       music       2 ■■",
    "   2 ● ¶ guest book       books       2 ■■",
    "   3   ▣ family portrait  pictures    1 ■",
    "   3   ▣ harbor print     pictures    2 ■■",
    "   4   ♞ box kite         games       8 ■■■■■■■■",
    "   4 ● ∪ left spaniel     china       4 ■■■■         right spaniel (Bedroom)",
    "╭ Lot 1: Dot       ╮╭ Lot 2: Bea       ╮╭ Lot 3: You       ╮╭ Lot 4: Cal       ╮",
    "│╥ hall clock     ●││♪ brass bell      ││▣ family portrait ││♞ box kite        │",
    "│╥ coat stand      ││¶ guest book     ●││▣ harbor print    ││∪ left spaniel   ●│",
    "│                  ││                  ││                  ││                  │",
    "│                  ││                  ││                  ││                  │",
    "│                  ││                  ││                  ││                  │",
    "╰─────── +7 to you ╯╰─────── +4 to you ╯╰─────── +3 to you ╯╰────── +12 to you ╯",
    " Bea gets lost in the guest book, and takes lot 2.",
    " Cal very carefully dusts the left spaniel, and takes lot 4.",
    " Dot runs a hand over the hall clock, and takes lot 1.",
    " You keep lot 3.",
    " Enter go on  q quit",
  ]
}
