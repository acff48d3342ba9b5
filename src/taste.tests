import ./helpers { taste_for }

test "a pair is worth more only when both halves are in the pile" {
  taste = taste_for([(:teapot, 3), (:teacups, 4)], [(:tea, 8)])
  expect taste.worth(Set()) == 0
  expect taste.worth(Set.of([:teapot, :piano])) == 4
  expect taste.worth(Set.of([:teapot, :teacups])) == 15
  expect taste.gain(Set.of([:teapot]), Set.of([:teacups])) == 12
  expect taste.gain(Set.of([:piano]), Set.of([:teacups])) == 4
}

test "every deal has the shape that the title screen describes" (seed: u32, loved: Kind) {
  var rng = random.new(seed)
  taste = deal(edit rng, loved)
  expect Kind.all.filter(kind => taste.interest(kind) == :loves) == [loved]
  expect Kind.all.count(kind => taste.interest(kind) == :likes) == 2
  expect Set.of(taste.keepsakes).size == 2 and taste.keepsakes.all(each => each.kind != loved)
  expect Pair.all.map(pair => taste.bonus(pair)).filter(bonus => bonus > 0) == [8, 8, 8, 8]
  expect taste.worth(Set.of(Object.all)) == 212

  for object in Object.all {
    usual = taste.value(object) - if taste.keepsakes.has(object) { 6 } else { 0 }
    match taste.interest(object.kind) {
      :loves => expect 8 <= usual <= 10
      :likes => expect 3 <= usual <= 5
      :neutral => expect 1 <= usual <= 2
    }
  }
}
