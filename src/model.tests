// Plays whole games against a plain model, which is written from SPEC.md and only takes the dealt
// numbers from the real code.
import random { Rng }
import ./family { Sibling, picking_order }
import ./game { Game }
import ./house { Object, Pair, Room }
import ./lots { Division }
import ./swaps { Offer }
import ./taste { Taste }

type Owners = Map<Object, Sibling>

fn worth_of(owners: Owners, owner: Sibling, taste: Taste) -> Int {
  var total = 0
  for object, holder in owners {
    if holder == owner { total += taste.values[Int(object)] }
  }

  for at, pair in Pair.all {
    if owners.get(pair.first) == owner and owners.get(pair.second) == owner {
      total += taste.bonuses[at]
    }
  }

  total
}

fn given(owners: Owners, objects: [Object], owner: Sibling) -> Owners {
  var after = copy owners
  for object in objects { after[object] = owner }
  after
}

fn divided(owners: Owners, division: Division, tastes: [Taste]) -> Owners {
  var after = copy owners, left = List.filled(4, List<Object>())
  for slot, lot in division.places { left[lot].push(Object.all[8 * Int(division.room) + slot]) }
  for sibling in picking_order(division.room) {
    worths = left.map(lot => worth_of(given(after, lot, sibling), sibling, tastes[Int(sibling)]))
    best = worths.find_where(worth => worths.all(other => other <= worth)) else panic("no lots")
    after = given(after, left.remove(best), sibling)
  }

  given(after, left[0], :you)
}

fn any_division(room: Room, edit rng: Rng) -> Division {
  var division = Division { room, places: [0, 1, 2, 3, 0, 0, 0, 0] }
  for slot in 4..8 { division.places[slot] = rng.below(4) }
  rng.shuffle(edit division.places)
  division
}

fn some_of(owners: Owners, owner: Sibling, edit rng: Rng) -> List<Object> {
  count = rng.between(1, 3)
  rng.sample(owners.keys().filter(object => owners.get(object) == owner), count)
}

// Any numbers at all, so that ties and things that are worth nothing come up.
test "a whole game agrees with the model" (tastes: [Taste; 4], seed: u32) {
  check_game(tastes, seed)
}

test "a game with dealt tastes agrees with the model" (seed: u32) {
  var rng = random.stream(seed, 1)
  check_game(
    [
      taste.deal(edit rng, :music),
      taste.deal(edit rng, :books),
      taste.deal(edit rng, :games),
      taste.deal(edit rng, :china),
    ],
    seed,
  )
}

fn check_game(tastes: [Taste; 4], seed: u32) {
  var game = Game.new(tastes), owners: Owners = Map(), rng = random.new(seed)
  for room in Room.all {
    division = any_division(room, edit rng)
    game.divide(division)
    owners = divided(owners, division, tastes)

    for _ in 0..2 {
      to = family.others[rng.below(3)]
      give = some_of(owners, :you, edit rng)
      get = some_of(owners, to, edit rng)
      swapped = given(given(owners, give, to), get, :you)
      is_better = worth_of(swapped, to, tastes[Int(to)]) > worth_of(owners, to, tastes[Int(to)])
      expect game.propose(Offer { to, give: Set.of(give), get: Set.of(get) }) == is_better
      if is_better { owners = swapped }
    }

    expect Object.all.all(object => game.owner(object) == owners.get(object))
    game.move_on()
  }

  ending = game.ending() else panic("the game didn't end")
  expect owners.size == 48 and ending.tastes == tastes
  var score = worth_of(owners, :you, tastes[0])
  for at, judge in Sibling.all {
    own = worth_of(owners, judge, tastes[at])
    envied = Sibling.all.filter(owner => worth_of(owners, owner, tastes[at]) > own)
    expect ending.envied_by(judge) == envied
    score -= 10 * envied.size
  }

  expect ending.score() == score
}
