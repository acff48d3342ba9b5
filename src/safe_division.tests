import ./helpers {
  dealt_tastes, first_rooms, frame_after, gains, house_after, lot_numbers, lots_on_offer, offer,
  room_keys, taste_for,
}
import ./model

test "equal things go two to a lot, in the order of the list" {
  expect lot_numbers(divide(:kitchen, taste_for([]), Set())) == "11223344"
}

test "no lot is empty, even if nothing is worth anything" {
  taste = Taste { ..taste_for([]), values: [0; 48] }
  expect lot_numbers(divide(:kitchen, taste, Set())) == "11111234"
}

test "a half counts with its pair if the other half is in the pile" {
  taste = taste_for([], [(:chess, 8)])
  expect lot_numbers(divide(:study, taste, Set())) == "11223344"
  expect lot_numbers(divide(:study, taste, Set.of([:chessboard]))) == "11122343"
}

test "a pair is kept in one lot if that lifts the poorest" {
  taste = taste_for([(:pine_table, 9), (:radio, 9), (:almanac, 9)], [(:baking, 8)])
  expect lot_numbers(divide(:kitchen, taste, Set())) == "12341243"
}

test "lots can stay after a swap, unless another way now has a better poorest lot" {
  in_twos = Division { room: :study, places: [0, 0, 1, 1, 2, 2, 3, 3] }
  chess = taste_for([], [(:chess, 8)])
  expect divide(:study, chess, Set.of([:chessboard])) != in_twos
  expect is_still_safest(in_twos, chess, Set.of([:chessboard]))

  // With two lots that need only one thing each, the other two can have three.
  more = taste_for([], [(:chess, 8), (:recital, 8)])
  expect is_still_safest(in_twos, more, Set())
  expect not is_still_safest(in_twos, more, Set.of([:chessboard, :piano]))
}

test "the second poorest lot decides between ways whose poorest lots tie" {
  var app = house_after(4, first_rooms(1) + "2\r   m" + room_keys(:parlor) + "m  3\r m")
  expect lot_numbers(lots_on_offer(app)) == "12322244"
  expect gains(app, lots_on_offer(app), :dot) == [9, 8, 7, 8]

  smaller = Division { room: :bedroom, places: [0, 1, 2, 0, 1, 1, 3, 3] }
  expect gains(app, smaller, :dot).sorted()[..2] == [7, 7]
}

test "a sibling divides by their pile as it stands after the swaps" {
  var app = house_after(3, first_rooms(1) + "2\r   m" + room_keys(:parlor))
  var unswapped = copy app
  _ = frame_after(edit unswapped, "m")
  expect lot_numbers(lots_on_offer(unswapped)) == "11123244"

  expect offer(edit app, :cal, [:chessboard], [:brass_bell]).ends_with("Accepted")
  _ = frame_after(edit app, "m")
  expect lot_numbers(lots_on_offer(app)) == "11213142"
  expect gains(app, lots_on_offer(app), :cal) == [11, 12, 10, 12]
}

// Any numbers at all, so that ties and things that are worth nothing come up.
test "a division agrees with the model" (room: Room, taste: Taste, held: List<Object>) {
  check_division(room, taste, held)
}

test "a division by a dealt taste agrees with the model" (
  room: Room,
  house_number: u32,
  held: List<Object>,
) {
  check_division(room, dealt_tastes(house_number)[1], held)
}

fn check_division(room: Room, taste: Taste, held: [Object]) {
  pile = held.filter(object => object.room() != room)
  owners = model.given(Map(), pile, :bea)
  expect divide(room, taste, Set.of(pile)) == model.safest_division(owners, room, :bea, taste)
}
