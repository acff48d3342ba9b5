test "the counts match the tables" {
  expect Object.all.size == object_count and Pair.all.size == pair_count
  expect Room.all.size * objects_per_room == object_count
}

test "an object is found in its own room and slot" {
  object = each(Object.all)
  expect object.room().object(object.slot()) == object
}

test "each kind has eight objects, and is in every room" {
  kind = each(Kind.all)
  expect Object.all.count(object => object.kind == kind) == 8
  expect Room.all.all(
    room => Object.all.any(object => object.room() == room and object.kind == kind)
  )
}

test "no object is in two pairs" {
  pair = each(Pair.all)
  expect pair.first != pair.second
  expect pair.first.pair() == pair and pair.second.pair() == pair
  expect pair.other_half(pair.first) == pair.second and pair.other_half(pair.second) == pair.first
}

expect Room.hall.next() == :kitchen
expect Room.attic.next() is none
