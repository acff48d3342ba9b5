// The owner's cases for taking turns at dividing, played by their keys.
import ./app { App }
import ./family { Sibling }
import ./helpers {
  dealt_tastes, first_rooms, frame_after, house_after, left, lot_numbers, lots_on_offer, offer,
  right, room_keys, rows, text_after, to_swaps_after, words_at,
}
import ./lots { Division, all_lots }

// What each lot would add to a sibling's pile.
fn gains(app: App, division: Division, sibling: Sibling) -> List<Int> {
  taste = dealt_tastes(app.house_number)[Int(sibling)]
  all_lots.map(lot => taste.gain(app.game.piles[Int(sibling)], division.contents(lot)))
}

test "Bea divides the kitchen, and the player picks first" {
  var app = house_after(7, first_rooms(1))
  expect lot_numbers(lots_on_offer(app)) == "11231144"
  expect gains(app, lots_on_offer(app), :bea) == [9, 9, 9, 8]

  opened = frame_after(edit app, "")
  expect words_at(opened, 18).words().filter(word => word.starts_with("+")).join(" ")
    == "+15 +1 +1 +8"
  expect text_after(edit app, "1\r").contains("Your pile is worth 3")

  done = frame_after(edit app, "\r ")
  expect rows(done, 19, 4) == [
    "You take lot 1.",
    "Cal very carefully dusts the teapot, and takes lot 4.",
    "Dot gets lost in the recipe book, and takes lot 2.",
    "Bea keeps lot 3.",
  ]
  expect done.text().contains("Your pile is worth 18")

  swaps = text_after(edit app, "\r")
  expect swaps.contains("Your pile is worth 18") and swaps.contains("2 offers left")
}

test "the player may take a poor lot" {
  var app = house_after(7, first_rooms(1))
  done = frame_after(edit app, "2\r  ")
  expect rows(done, 19, 4) == [
    "You take lot 2.",
    "Cal very carefully dusts the teapot, and takes lot 4.",
    "Dot starts humming at the sight of the old radio, and takes lot 1.",
    "Bea keeps lot 3.",
  ]
  expect words_at(done, 0).ends_with("Your pile is worth 4")
}

test "in the study the player picks last, and only a lot that's free" {
  var app = house_after(7, first_rooms(3))
  expect lot_numbers(lots_on_offer(app)) == "11122324"
  expect rows(frame_after(edit app, "\r "), 19, 3) == [
    "Bea gets lost in the war diaries, and takes lot 2.",
    "Dot starts humming at the sight of the sheet music, and takes lot 1.",
    "It's your turn. Choose a free lot.",
  ]

  for (key, reason) in [
    ("\r", "Choose a lot first"),
    (" ", "Choose a lot first"),
    ("1", "Dot has already taken lot 1."),
    ("2", "Bea has already taken lot 2."),
    ("\r", "Choose a lot first"),
  ] {
    screen = text_after(edit app, key)
    expect screen.contains("It's your turn. {reason}") and not screen.contains("▸")
  }

  for (key, lot) in [(right, 3), (right, 4), (right, 3), (left, 4), (left, 3)] {
    expect text_after(edit app, key).contains("▸ Lot {lot} ◂")
  }

  expect text_after(edit app, "4n").contains("Cal's sticker on")
  expect text_after(edit app, "n?").contains("STICKERS ON THE FURNITURE")
  expect text_after(edit app, "\r").contains("▸ Lot 4 ◂")
  expect text_after(edit app, "\r").contains("Your pile is worth 28")
  expect app.game.seen().owner(:inkwell) == :you and app.game.seen().owner(:projector) == :cal
}

test "while the stickers go on, the rules and quitting work, and the notebook stays shut" {
  var app = house_after(7, first_rooms(4) + each("", " 4\r"))
  before = text_after(edit app, "")
  expect text_after(edit app, "n") == before
  expect text_after(edit app, "?").contains("STICKERS ON THE FURNITURE")
  expect text_after(edit app, " q").contains("Walk out?")
  expect text_after(edit app, " ") == before
}

test "Dot divides the bedroom, and the game ends with a score of 32" {
  var app = house_after(7, first_rooms(4))
  expect lot_numbers(lots_on_offer(app)) == "12113443"
  expect rows(frame_after(edit app, " 4\r "), 19, 4) == [
    "Cal looks for a long time at the photo album, and takes lot 1.",
    "You take lot 4.",
    "Bea very carefully dusts the right spaniel, and takes lot 3.",
    "Dot keeps lot 2.",
  ]

  ending = frame_after(edit app, " m{room_keys(:attic)}my")
  expect words_at(ending, 4) == "You envy Cal Bea envies nobody"
  expect words_at(ending, 11) == "Cal envies nobody Dot envies You"
  expect words_at(ending, 18) == "Score 32 52 for your pile - 10 × 2 for envy"
}

test "the notebook has the kitchen in full, and doesn't count Bea's leftover as a pick" {
  var app = house_after(7, to_swaps_after(:attic))
  beas = frame_after(edit app, "n")
  expect words_at(beas, 4) == "Kitchen Divided it, and was left garden almanac"
  expect app.game.seen().stickers(:bea).size == 5

  expect rows(frame_after(edit app, right.repeat(4)), 3, 20).filter(row => row != "") == [
    "Bea divided the Kitchen.",
    "You picked first Lot 1 ╥ pine table",
    "♪ old radio",
    "▣ crayon horse",
    "♞ playing cards",
    "Cal picked second Lot 4 ∪ teapot ● Cal's sticker",
    "∪ mixing bowl",
    "Dot picked third Lot 2 ¶ recipe book ● Dot's sticker",
    "Bea got what was left Lot 3 ¶ garden almanac",
  ]
}

test "the second poorest lot decides between ways whose poorest lots tie" {
  var app = house_after(4, first_rooms(1) + "2\r   m" + room_keys(:parlor) + "m  3\r m")
  expect lot_numbers(lots_on_offer(app)) == "12322244"
  expect gains(app, lots_on_offer(app), :dot) == [9, 8, 7, 8]

  smaller = Division { room: :bedroom, places: [0, 1, 2, 0, 1, 1, 3, 3] }
  expect gains(app, smaller, :dot).sorted()[..2] == [7, 7]
}

test "a sibling divides by their pile as it stands after the swaps" {
  var app = house_after(3, first_rooms(1) + "2\r   m" + room_keys(:parlor))
  var unswapped = copy app
  _ = frame_after(edit unswapped, "m")
  expect lot_numbers(lots_on_offer(unswapped)) == "11123244"

  expect offer(edit app, :cal, [:chessboard], [:brass_bell]).ends_with("Accepted")
  _ = frame_after(edit app, "m")
  expect lot_numbers(lots_on_offer(app)) == "11213142"
  expect gains(app, lots_on_offer(app), :cal) == [11, 12, 10, 12]
}
