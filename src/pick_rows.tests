import ./house { Object }
import ./lots { Division, Pick }

test "a pile that's too long to name is shown by its kinds" {
  pile = Set.of([Object.piano, :atlas, :teapot])
  expect describe(pile, 24) == "♪ piano ¶ atlas ∪ teapot"
  expect describe(pile, 23) == "piano, atlas, teapot"
  expect describe(pile, 19) == "♪¶∪"
}

test "the longest leftover is named in full" {
  room = each(Room.kitchen, :study, :bedroom)
  objects = room.objects().sorted_by(object => object.title.size)
  var division = Division { room, places: [3; 8] }
  for lot in 0..3 { division.places[objects[lot].slot()] = lot }

  var page = Frame.new((80, 24)), row = 0
  first = Pick { sibling: :you, lot: 0, sticker: none }
  picks = [first, Pick { ..first, lot: 1 }, Pick { ..first, lot: 2 }]
  put_leftover(edit page, edit row, Round { division, picks, left_over: 3 })
  expect row == 2 and objects[3..].all(object => page.text().contains(object.title))
}
