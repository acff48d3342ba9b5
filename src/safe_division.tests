import ./helpers { dealt_tastes, lot_numbers, taste_for }
import ./model

test "equal things go two to a lot, in the order of the list" {
  expect lot_numbers(divide(:kitchen, taste_for([]), Set())) == "11223344"
}

test "no lot is empty, even if nothing is worth anything" {
  taste = Taste { ..taste_for([]), values: [0; 48] }
  expect lot_numbers(divide(:kitchen, taste, Set())) == "11111234"
}

test "a half counts with its pair if the other half is in the pile" {
  taste = taste_for([], [(:chess, 8)])
  expect lot_numbers(divide(:study, taste, Set())) == "11223344"
  expect lot_numbers(divide(:study, taste, Set.of([:chessboard]))) == "11122343"
}

test "a pair is kept in one lot if that lifts the poorest" {
  taste = taste_for([(:pine_table, 9), (:radio, 9), (:almanac, 9)], [(:baking, 8)])
  expect lot_numbers(divide(:kitchen, taste, Set())) == "12341243"
}

test "lots can stay after a swap, unless another way now has a better poorest lot" {
  in_twos = Division { room: :study, places: [0, 0, 1, 1, 2, 2, 3, 3] }
  chess = taste_for([], [(:chess, 8)])
  expect divide(:study, chess, Set.of([:chessboard])) != in_twos
  expect is_still_safest(in_twos, chess, Set.of([:chessboard]))

  // With two lots that need only one thing each, the other two can have three.
  more = taste_for([], [(:chess, 8), (:recital, 8)])
  expect is_still_safest(in_twos, more, Set())
  expect not is_still_safest(in_twos, more, Set.of([:chessboard, :piano]))
}

// Any numbers at all, so that ties and things that are worth nothing come up.
test "a division agrees with the model" (room: Room, taste: Taste, held: List<Object>) {
  check_division(room, taste, held)
}

test "a division by a dealt taste agrees with the model" (
  room: Room,
  house_number: u32,
  held: List<Object>,
) {
  check_division(room, dealt_tastes(house_number)[1], held)
}

fn check_division(room: Room, taste: Taste, held: [Object]) {
  pile = held.filter(object => object.room() != room)
  owners = model.given(Map(), pile, :bea)
  expect divide(room, taste, Set.of(pile)) == model.safest_division(owners, room, :bea, taste)
}
