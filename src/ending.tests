import ./helpers { taste_for }

test "envy is by one's own values, counts pairs, and needs more than a tie" {
  ending = Ending {
    tastes: [
      taste_for([(:piano, 30)]),
      taste_for([(:piano, 2), (:atlas, 2)]),
      taste_for([(:piano, 3), (:atlas, 3)]),
      taste_for([(:radio, 5)], [(:tea, 8)]),
    ],
    piles: [Set.of([:piano]), Set.of([:atlas]), Set.of([:teapot, :teacups]), Set.of([:radio])],
  }

  expect ending.envied_by(:you) == [] and ending.envied_by(:bea) == []
  expect ending.envied_by(:cal) == [:you, :bea]
  expect ending.envied_by(:dot) == [:cal]
  expect ending.envy_count() == 3 and ending.score() == 0
}

test "a pile that three people envy costs three times" {
  musical = taste_for([(:piano, 50)])
  ending = Ending {
    tastes: [musical, musical, musical, musical],
    piles: [Set.of([:piano]), Set.of([:atlas]), Set.of([:teapot]), Set.of([:radio])],
  }

  expect ending.score() == 20
}
