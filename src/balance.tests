// Computer players, which check that the game rewards what it's meant to.
import random { Rng }
import ./ending { Ending }
import ./family { Sibling }
import ./game { Game }
import ./house { Kind, Room }
import ./lots { Division, Lot }
import ./rounds { OpenRound }
import ./seen { Seen }
import ./swaps { Offer }

const game_count = 200

// Only the last makes offers. It divides as the watching player does.
type Player = random_twos | random_sizes | guessing | watching | swapping

fn play(seed: Int, player: Player) -> Ending {
  var game = Game.deal(seed), rng = random.stream(seed, 1)
  for room in Room.all {
    if game.phase is :choosing(round) {
      game.take_lot(choose_lot(game.seen(), round, player, edit rng))
    } else {
      game.divide(match player {
        :random_twos => in_random_twos(room, edit rng)
        :random_sizes => in_random_lots(room, edit rng)
        :guessing | :watching | :swapping => bait_and_keep(game.seen(), room, player, edit rng)
      })
    }

    while player == :swapping and likely_swap(game.seen()) is some(offer) {
      _ = game.propose(offer)
    }

    game.move_on()
  }

  game.ending() else panic("the game didn't end")
}

// Those who divide at random pick at random too. The rest take the free lot that adds most.
fn choose_lot(seen: Seen, round: OpenRound, player: Player, edit rng: Rng) -> Lot {
  if player is :random_twos | :random_sizes {
    rng.choice(lots.free_lots(round.taken())) else panic("no lot is free")
  } else {
    round.division.best_lot(round.taken(), seen.your_taste, seen.pile(:you))
  }
}

fn in_random_twos(room: Room, edit rng: Rng) -> Division {
  var division = Division { room, places: [0, 0, 1, 1, 2, 2, 3, 3] }
  rng.shuffle(edit division.places)
  division
}

// Puts each object in any lot, and starts again if that leaves one empty.
fn in_random_lots(room: Room, edit rng: Rng) -> Division {
  var division = Division { room, places: [0; 8] }
  while division.has_empty_lot() {
    for edit place in division.places { place = rng.below(4) }
  }

  division
}

// Baits a lot for each sibling with what they seem to love, keeps the best two objects that are
// left, and spreads the rest over the baited lots.
fn bait_and_keep(seen: Seen, room: Room, player: Player, edit rng: Rng) -> Division {
  var left = room.objects()
  rng.shuffle(edit left)
  left.sort_by_int(object => seen.your_taste.value(object))

  var division = Division { room, places: [0; 8] }
  for lot, sibling in family.others {
    at = left.find_max_by(object => if player != :guessing {
      stickers_on(seen, sibling, object.kind)
    } else {
      0
    }) else panic("the room is empty")

    division.places[left.remove(at).slot()] = lot
  }

  for at, object in left { division.places[object.slot()] = min(at, 3) }
  division
}

// The one-for-one swap that gains most, of those that give a sibling a kind they seem to prefer.
fn likely_swap(seen: Seen) -> Offer? {
  if seen.offers_left == 0 { return none }

  var best: Offer? = none, most = 0
  for to in family.others {
    for give in seen.pile(:you) {
      for get in seen.pile(to) {
        gain = seen.your_taste.value(get) - seen.your_taste.value(give)
        if gain <= most { continue }
        if stickers_on(seen, to, give.kind) <= stickers_on(seen, to, get.kind) { continue }

        offer = Offer { to, give: Set.of([give]), get: Set.of([get]) }
        if seen.answers.all(answer => answer.offer != offer) { (best, most) = (offer, gain) }
      }
    }
  }

  best
}

fn stickers_on(seen: Seen, sibling: Sibling, kind: Kind) -> Int {
  seen.stickers(sibling).count(object => object.kind == kind)
}

test "a player who watches the stickers scores more, and causes less envy" {
  set_time_limit(120s)
  guessing = List.filled_by(game_count, seed => play(seed, :guessing))
  watching = List.filled_by(game_count, seed => play(seed, :watching))

  // That's 1.6 points in each of the two rooms that the player divides after seeing some stickers.
  margin = 32 * game_count / 10
  expect watching.sum(each => each.score()) >= guessing.sum(each => each.score()) + margin
  expect watching.sum(each => each.envy_count()) < guessing.sum(each => each.envy_count())
}

test "the average scores are those that README.md gives" {
  set_time_limit(120s)
  (player, low, high) =
    each((Player.random_twos, 24, 29), (Player.random_sizes, 5, 10), (Player.watching, 62, 68))
  total = List.filled_by(1000, seed => play(seed, player).score()).sum()
  expect low * 1000 <= total <= high * 1000
}

test "swaps that follow the stickers add to the score" {
  set_time_limit(120s)
  gains = List.filled_by(
    game_count,
    seed => play(seed, :swapping).score() - play(seed, :watching).score(),
  )
  expect 17 * game_count <= gains.sum() <= 24 * game_count
}
