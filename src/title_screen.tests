import ./helpers { screen_after }

test "the first screen has the rules" {
  expect screen_after("").contains("The divider keeps the lot that's left.")
  expect screen_after("").contains("less 10 each time anyone envies a pile.")
  expect screen_after("").contains("The other three pick in turn. A sibling takes")
}
