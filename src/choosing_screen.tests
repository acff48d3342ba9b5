import ./family { Sibling }
import ./house { Object }
import ./lots { Division }

// Bea has taken lot 3 of the study, and Dot lot 1.
fn in_the_study() -> Choice {
  Choice.new(OpenRound {
    division: Division { room: :study, places: [0, 0, 1, 1, 2, 2, 3, 3] },
    picks: [
      Pick { sibling: :bea, lot: 2, sticker: :encyclopedia },
      Pick { sibling: :dot, lot: 0, sticker: :desk },
    ],
  })
}

// None of these keys may take a lot.
fn after(keys: [Key]) -> Choice {
  var choice = in_the_study()
  for key in keys { expect choice.press(key) is none }
  choice
}

fn at_your_turn(keys: [Key]) -> Choice { after([Key.enter, :enter] + keys) }

test "Enter or Space shows a sticker, and nothing can be chosen before the last" {
  go_on = each(Key.enter, :char(' '))
  expect not after([go_on, :char('2'), :right]).is_your_turn()

  choice = after([:char('4'), go_on, :char('2'), :right, go_on])
  expect choice.is_your_turn() and choice.chosen is none
}

test "hurrying through the stickers can't pick for the player" (presses: List<Bool>) {
  keys = presses.map(is_enter => if is_enter { Key.enter } else { :char(' ') })
  expect after(keys).chosen is none
}

test "the arrows move among the free lots, and wrap around" {
  expect at_your_turn([:right]).chosen == 1 and at_your_turn([:left]).chosen == 3
  expect at_your_turn([:right, :right]).chosen == 3 and at_your_turn([:left, :left]).chosen == 1
  expect at_your_turn([:char('4'), :right]).chosen == 1
  expect at_your_turn([:char('2'), :left]).chosen == 3
}

test "a taken lot's number, or Enter with nothing chosen, only says why" {
  refused = at_your_turn([:char('2'), :char('3')])
  expect refused.chosen == 1 and refused.complaint == "Bea has already taken lot 3."
  expect at_your_turn([:char('1')]).chosen is none
  expect at_your_turn([:enter]).complaint.starts_with("Choose a lot first")
  expect at_your_turn([:enter, :char('2')]) == at_your_turn([:char('2')])
}

test "Space and other keys do nothing at the player's turn" {
  first = each(Key.enter, :char('1'), :char('2'))
  idle = each(Key.char(' '), :char('0'), :char('5'), :char('m'), :up)
  expect at_your_turn([first, idle]) == at_your_turn([first])
}

test "Enter takes the lot that was chosen last" {
  var choice = at_your_turn([:char('2'), :char('4'), :char('1')])
  expect choice.press(:enter) == 3
}

test "the news tells a moved sticker from a new pick, and fits above the room" {
  (bea, dot, news) = each(
    (Object.projector, Object.desk, "Bea has moved their sticker"),
    (:encyclopedia, :footstool, "Dot has moved their sticker"),
    (:projector, :footstool, "Bea and Dot have moved their stickers"),
    (:inkwell, :footstool, "Bea has picked again, and Dot has moved their sticker"),
    (:projector, :inkwell, "Dot has picked again, and Bea has moved their sticker"),
    (:desk, :encyclopedia, "Bea and Dot have picked again"),
  )
  left = at_your_turn([:char('2')])
  division = left.round.division
  picks = [(Sibling.bea, bea), (Sibling.dot, dot)].map(((sibling, sticker)) => Pick {
    sibling,
    lot: division.places[sticker.slot()],
    sticker,
  })

  resumed = left.resumed(OpenRound { division, picks })
  expect resumed.news == "Since you swapped, {news}." and resumed.news.size <= 78
  expect resumed.chosen == 1
}
