import ./family { Sibling }
import ./helpers {
  first_rooms, frame_after, gains, house_after, left, lot_numbers, lots_on_offer, right, room_keys,
  rows, text_after, words_at,
}
import ./house { Object }
import ./lots { Division }

// Bea has taken lot 3 of the study, and Dot lot 1.
fn in_the_study() -> Choice {
  Choice.new(OpenRound {
    division: Division { room: :study, places: [0, 0, 1, 1, 2, 2, 3, 3] },
    picks: [
      Pick { sibling: :bea, lot: 2, sticker: :encyclopedia },
      Pick { sibling: :dot, lot: 0, sticker: :desk },
    ],
  })
}

// None of these keys may take a lot.
fn after(keys: [Key]) -> Choice {
  var choice = in_the_study()
  for key in keys { expect choice.press(key) is none }
  choice
}

fn at_your_turn(keys: [Key]) -> Choice { after([Key.enter, :enter] + keys) }

test "Enter or Space shows a sticker, and nothing can be chosen before the last" {
  go_on = each(Key.enter, :char(' '))
  expect not after([go_on, :char('2'), :right]).is_your_turn()

  choice = after([:char('4'), go_on, :char('2'), :right, go_on])
  expect choice.is_your_turn() and choice.chosen is none
}

test "hurrying through the stickers can't pick for the player" (presses: List<Bool>) {
  keys = presses.map(is_enter => if is_enter { Key.enter } else { :char(' ') })
  expect after(keys).chosen is none
}

test "the arrows move among the free lots, and wrap around" {
  expect at_your_turn([:right]).chosen == 1 and at_your_turn([:left]).chosen == 3
  expect at_your_turn([:right, :right]).chosen == 3 and at_your_turn([:left, :left]).chosen == 1
  expect at_your_turn([:char('4'), :right]).chosen == 1
  expect at_your_turn([:char('2'), :left]).chosen == 3
}

test "a taken lot's number, or Enter with nothing chosen, only says why" {
  refused = at_your_turn([:char('2'), :char('3')])
  expect refused.chosen == 1 and refused.complaint == "Bea has already taken lot 3."
  expect at_your_turn([:char('1')]).chosen is none
  expect at_your_turn([:enter]).complaint.starts_with("Choose a lot first")
  expect at_your_turn([:enter, :char('2')]) == at_your_turn([:char('2')])
}

test "Space and other keys do nothing at the player's turn" {
  first = each(Key.enter, :char('1'), :char('2'))
  idle = each(Key.char(' '), :char('0'), :char('5'), :char('m'), :up)
  expect at_your_turn([first, idle]) == at_your_turn([first])
}

test "Enter takes the lot that was chosen last" {
  var choice = at_your_turn([:char('2'), :char('4'), :char('1')])
  expect choice.press(:enter) == 3
}

test "the news tells a moved sticker from a new pick, and fits above the room" {
  (bea, dot, news) = each(
    (Object.projector, Object.desk, "Bea has moved their sticker"),
    (:encyclopedia, :footstool, "Dot has moved their sticker"),
    (:projector, :footstool, "Bea and Dot have moved their stickers"),
    (:inkwell, :footstool, "Bea has picked again, and Dot has moved their sticker"),
    (:projector, :inkwell, "Dot has picked again, and Bea has moved their sticker"),
    (:desk, :encyclopedia, "Bea and Dot have picked again"),
  )
  earlier = at_your_turn([:char('2')])
  division = earlier.round.division
  picks = [(Sibling.bea, bea), (Sibling.dot, dot)].map(((sibling, sticker)) => Pick {
    sibling,
    lot: division.places[sticker.slot()],
    sticker,
  })

  resumed = earlier.resumed(OpenRound { division, picks })
  expect resumed.news == "Since you swapped, {news}." and resumed.news.size <= 78
  expect resumed.chosen == 1
}

// The rest play the siblings' rooms in house 7 by their keys.

test "Bea divides the kitchen, and the player picks first" {
  var app = house_after(7, first_rooms(1))
  expect lot_numbers(lots_on_offer(app)) == "11231144"
  expect gains(app, lots_on_offer(app), :bea) == [9, 9, 9, 8]

  opened = frame_after(edit app, "")
  expect words_at(opened, 18).words().filter(word => word.starts_with("+")).join(" ")
    == "+15 +1 +1 +8"
  expect text_after(edit app, "1\r").contains("Your pile is worth 3")

  done = frame_after(edit app, "\r ")
  expect rows(done, 19, 4) == [
    "You take lot 1.",
    "Cal very carefully dusts the teapot, and takes lot 4.",
    "Dot gets lost in the recipe book, and takes lot 2.",
    "Bea keeps lot 3.",
  ]
  expect done.text().contains("Your pile is worth 18")

  swaps = text_after(edit app, "\r")
  expect swaps.contains("Your pile is worth 18") and swaps.contains("2 offers left")
}

test "the player may take a poor lot" {
  var app = house_after(7, first_rooms(1))
  done = frame_after(edit app, "2\r  ")
  expect rows(done, 19, 4) == [
    "You take lot 2.",
    "Cal very carefully dusts the teapot, and takes lot 4.",
    "Dot starts humming at the sight of the old radio, and takes lot 1.",
    "Bea keeps lot 3.",
  ]
  expect words_at(done, 0).ends_with("Your pile is worth 4")
}

test "in the study the player picks last, and only a lot that's free" {
  var app = house_after(7, first_rooms(3))
  expect lot_numbers(lots_on_offer(app)) == "11122324"
  expect rows(frame_after(edit app, "\r "), 19, 3) == [
    "Bea gets lost in the war diaries, and takes lot 2.",
    "Dot starts humming at the sight of the sheet music, and takes lot 1.",
    "It's your turn. Choose a free lot.",
  ]

  for (key, reason) in [
    ("\r", "Choose a lot first"),
    (" ", "Choose a lot first"),
    ("1", "Dot has already taken lot 1."),
    ("2", "Bea has already taken lot 2."),
    ("\r", "Choose a lot first"),
  ] {
    screen = text_after(edit app, key)
    expect screen.contains("It's your turn. {reason}") and not screen.contains("▸")
  }

  for (key, lot) in [(right, 3), (right, 4), (right, 3), (left, 4), (left, 3)] {
    expect text_after(edit app, key).contains("▸ Lot {lot} ◂")
  }

  expect text_after(edit app, "4n").contains("Cal's sticker on")
  expect text_after(edit app, "n?").contains("STICKERS ON THE FURNITURE")
  expect text_after(edit app, "\r").contains("▸ Lot 4 ◂")
  expect text_after(edit app, "\r").contains("Your pile is worth 28")
  expect app.game.seen().owner(:inkwell) == :you and app.game.seen().owner(:projector) == :cal
}

test "Dot divides the bedroom, and the game ends with a score of 32" {
  var app = house_after(7, first_rooms(4))
  expect lot_numbers(lots_on_offer(app)) == "12113443"
  expect rows(frame_after(edit app, " 4\r "), 19, 4) == [
    "Cal looks for a long time at the photo album, and takes lot 1.",
    "You take lot 4.",
    "Bea very carefully dusts the right spaniel, and takes lot 3.",
    "Dot keeps lot 2.",
  ]

  ending = frame_after(edit app, " m{room_keys(:attic)}my")
  expect words_at(ending, 4) == "You envy Cal Bea envies nobody"
  expect words_at(ending, 11) == "Cal envies nobody Dot envies You"
  expect words_at(ending, 18) == "Score 32 52 for your pile - 10 × 2 for envy"
}
