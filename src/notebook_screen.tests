import arrays
import ./game { Game }
import ./house { Room }

test "the longest leftover is named in full" {
  room = each(Room.kitchen, :study, :bedroom)
  objects = room.objects().sorted_by(object => object.title.size)
  var division = Division { room, places: [3; 8] }
  for lot in 0..3 { division.places[objects[lot].slot()] = lot }

  var page = Frame.new((80, 24)), row = 0
  picks = arrays.map([0, 1, 2], lot => Pick { sibling: :you, lot, sticker: none })
  put_leftover(edit page, edit row, Round { division, picks, left_over: 3 })
  expect row == 2 and objects[3..].all(object => page.text().contains(object.title))
}
