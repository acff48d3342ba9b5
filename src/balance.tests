// Computer players, which check that the game rewards what it's meant to. They make no swaps.
import random { Rng }
import ./ending { Ending }
import ./family { Sibling }
import ./game { Game }
import ./house { Kind, Room }
import ./lots { Division }
import ./seen { Seen }

const game_count = 200

type Player = guessing | watching

fn play(seed: Int, player: Player) -> Ending {
  var game = Game.deal(seed), rng = random.stream(seed, 1)
  for room in Room.all {
    game.divide(bait_and_keep(game.seen(), room, player, edit rng))
    game.move_on()
  }

  game.ending() else panic("the game didn't end")
}

// Baits a lot for each sibling with what they seem to love, keeps the best two objects that are
// left, and spreads the rest over the baited lots.
fn bait_and_keep(seen: Seen, room: Room, player: Player, edit rng: Rng) -> Division {
  var left = room.objects()
  rng.shuffle(edit left)
  left.sort_by_int(object => seen.your_taste.value(object))

  var division = Division { room, places: [0; 8] }
  for lot, sibling in family.others {
    at = left.find_max_by(object => match player {
      :guessing => 0
      :watching => stickers_on(seen, sibling, object.kind)
    }) else panic("the room is empty")

    division.places[left.remove(at).slot()] = lot
  }

  for at, object in left { division.places[object.slot()] = min(at, 3) }
  division
}

fn stickers_on(seen: Seen, sibling: Sibling, kind: Kind) -> Int {
  seen.stickers().count(each => each.sibling == sibling and each.object.kind == kind)
}

test "a player who watches the stickers scores more, and causes less envy" {
  guessing = List.filled_by(game_count, seed => play(seed, :guessing))
  watching = List.filled_by(game_count, seed => play(seed, :watching))
  expect watching.sum(each => each.score()) >= guessing.sum(each => each.score()) + 8 * game_count
  expect watching.sum(each => each.envy_count()) < guessing.sum(each => each.envy_count())
}
