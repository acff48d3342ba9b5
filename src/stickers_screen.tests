import ./helpers { screen_after }

test "the stickers go on one at a time, and the player's pile isn't counted early" {
  first = screen_after("\r11223344\r")
  expect first.contains("Lot 2: Bea") and first.contains("Cal is still looking")
  expect not first.contains(": Cal") and first.contains("Your pile is worth 0")

  last = screen_after("\r11223344\r  ")
  expect last.contains("Bea gets lost in the guest book, and takes lot 2.")
  expect last.contains("Lot 3: You") and last.contains("You keep lot 3.")
}
