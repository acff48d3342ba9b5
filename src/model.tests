// Plays whole games against a plain model, which is written from SPEC.md and only takes the dealt
// numbers from the real code.
import random { Rng }
import ./family { Sibling }
import ./game { Game }
import ./helpers { any_division }
import ./house { Object, Pair, Room }
import ./lots { Division, Pick }
import ./rounds { OpenRound }
import ./swaps { Offer }
import ./taste { Taste }

pub type Owners = Map<Object, Sibling>

pub fn worth_of(owners: Owners, owner: Sibling, taste: Taste) -> Int {
  var total = 0
  for object, holder in owners {
    if holder == owner { total += taste.values[Int(object)] }
  }

  for at, pair in Pair.all {
    if owners.get(pair.first) == owner and owners.get(pair.second) == owner {
      total += taste.bonuses[at]
    }
  }

  total
}

pub fn given(owners: Owners, objects: [Object], owner: Sibling) -> Owners {
  var after = copy owners
  for object in objects { after[object] = owner }
  after
}

pub const dividers: [Sibling; 6] = [:you, :bea, :you, :cal, :dot, :you]

pub const orders: [[Sibling; 3]; 6] = [
  [:bea, :cal, :dot],
  [:you, :cal, :dot],
  [:dot, :bea, :cal],
  [:bea, :dot, :you],
  [:cal, :you, :bea],
  [:dot, :cal, :bea],
]

pub fn in_lot(division: Division, lot: Int) -> List<Object> {
  first = 8 * Int(division.room)
  Object.all[first..first + 8].filter(object => division.places[Int(object) - first] == lot)
}

// The position of the first of the largest numbers.
fn first_best(numbers: [Int]) -> Int {
  numbers.find_where(each => numbers.all(other => other <= each)) else panic("there are none")
}

// The same, except that an earlier choice stays if no number is larger.
fn still_best(numbers: [Int], earlier: Int?) -> Int {
  if earlier is some(at) and numbers[at] == numbers.max() { at } else { first_best(numbers) }
}

// Every way to make four lots that are numbered in the order of their first objects, smallest
// first.
fn all_ways() -> List<List<Int>> {
  var begun: List<List<Int>> = [[0]]
  for _ in 1..8 {
    begun = begun.flat_map(
      way => [0, 1, 2, 3].filter(lot => lot == 0 or way.has(lot - 1)).map(lot => way + [lot])
    )
  }

  begun.filter(way => way.has(3))
}

const ways = all_ways()

expect ways.size == 1701 and ways.is_sorted()

// What each lot alone would add to the divider's pile.
pub fn lot_gains(owners: Owners, division: Division, divider: Sibling, taste: Taste) -> List<Int> {
  had = worth_of(owners, divider, taste)
  [0, 1, 2, 3].map(
    lot => worth_of(given(owners, in_lot(division, lot), divider), divider, taste) - had
  )
}

pub fn safest_division(owners: Owners, room: Room, divider: Sibling, taste: Taste) -> Division {
  var best: Division? = none, best_gains = List<Int>()
  for way in ways {
    var division = Division { room, places: [0; 8] }
    for slot, lot in way { division.places[slot] = lot }
    gains = lot_gains(owners, division, divider, taste).sorted()
    if gains > best_gains { (best, best_gains) = (division, gains) }
  }

  best else panic("there are ways")
}

// The player divides at random.
pub fn divide(owners: Owners, room: Room, tastes: [Taste], edit rng: Rng) -> Division {
  divider = dividers[Int(room)]
  if divider == :you { return any_division(room, edit rng) }
  safest_division(owners, room, divider, tastes[Int(divider)])
}

// What's left of a sibling's room after more swaps. It starts over if there's now a safer way.
pub fn revisit(owners: Owners, shown: OpenRound, tastes: [Taste]) -> OpenRound {
  room = shown.division.room
  divider = dividers[Int(room)]
  taste = tastes[Int(divider)]
  safest = safest_division(owners, room, divider, taste)
  before = lot_gains(owners, shown.division, divider, taste).sorted()[0]
  is_beaten = lot_gains(owners, safest, divider, taste).all(gain => gain > before)
  if is_beaten { OpenRound { division: safest, picks: [] } } else { shown }
}

// Shares out a room, and returns the picks. At their turn, the player takes any free lot. A pick
// that was `shown` before they went back stays, if it's still as good as any. Its sticker stays
// with it, if nothing else in that lot would be missed more.
pub fn share_out(
  edit owners: Owners,
  division: Division,
  tastes: [Taste],
  edit rng: Rng,
  shown: [Pick] = [],
) -> List<Pick> {
  var left: List<Int> = [0, 1, 2, 3], picks = List<Pick>()
  for turn, sibling in orders[Int(division.room)] {
    if sibling == :you {
      yours = left.remove(rng.below(left.size))
      owners = given(owners, in_lot(division, yours), :you)
      picks.push(Pick { sibling, lot: yours, sticker: none })
      continue
    }

    taste = tastes[Int(sibling)]
    worths =
      left.map(lot => worth_of(given(owners, in_lot(division, lot), sibling), sibling, taste))
    lot = left.remove(still_best(worths, left.find_where(each => each == shown.get(turn)?.lot)))
    objects = in_lot(division, lot)
    owners = given(owners, objects, sibling)

    all = worth_of(owners, sibling, taste)
    losses = objects.map(object => all - worth_of(given(owners, [object], :you), sibling, taste))
    stuck = objects.find_where(each => each == shown.get(turn)?.sticker)
    picks.push(Pick { sibling, lot, sticker: objects[still_best(losses, stuck)] })
  }

  owners = given(owners, in_lot(division, left[0]), dividers[Int(division.room)])
  picks
}

pub fn some_of(owners: Owners, owner: Sibling, edit rng: Rng) -> List<Object> {
  count = rng.between(1, 3)
  rng.sample(owners.keys().filter(object => owners.get(object) == owner), count)
}

// Any numbers at all, so that ties and things that are worth nothing come up.
test "a whole game agrees with the model" (tastes: [Taste; 4], seed: u32) {
  check_game(tastes, seed)
}

test "a game with dealt tastes agrees with the model" (seed: u32) {
  var rng = random.stream(seed, 1)
  check_game(
    [
      taste.deal(edit rng, :music),
      taste.deal(edit rng, :books),
      taste.deal(edit rng, :games),
      taste.deal(edit rng, :china),
    ],
    seed,
  )
}

// Moves on, watches any number of the stickers, and goes back. Returns what was seen of a sibling's
// room.
fn look_ahead(edit game: Game, shown: OpenRound?, edit rng: Rng) -> OpenRound? {
  before = copy game
  game.move_on(shown)
  open = game.seen().open_round
  game.go_back()
  expect game == before

  round = try open
  OpenRound { ..round, picks: round.picks[..rng.below(round.picks.size + 1)] }
}

fn check_game(tastes: [Taste; 4], seed: u32) {
  var game = Game.new(tastes), owners: Owners = Map(), rng = random.new(seed)
  var shown: OpenRound? = none
  for room in Room.all {
    kept = shown.map(round => revisit(owners, round, tastes))
    division = kept?.division else divide(owners, room, tastes, edit rng)
    expect Object.all.all(object => game.seen().owner(object) == owners.get(object))
    picks = share_out(edit owners, division, tastes, edit rng, kept?.picks else [])
    if picks.find_where(pick => pick.sibling == :you) is some(turn) {
      expect game.phase == :choosing(OpenRound { division, picks: picks[..turn] })
      game.take_lot(picks[turn].lot)
    } else {
      game.divide(division)
    }

    expect game.rounds[Int(room)].division == division
    expect game.rounds[Int(room)].picks[..] == picks[..]

    shown = none
    for _ in 0..2 {
      if room != :attic and rng.below(3) == 0 { shown = look_ahead(edit game, shown, edit rng) }

      to = family.others[rng.below(3)]
      give = some_of(owners, :you, edit rng)
      get = some_of(owners, to, edit rng)
      swapped = given(given(owners, give, to), get, :you)
      is_better = worth_of(swapped, to, tastes[Int(to)]) > worth_of(owners, to, tastes[Int(to)])
      expect game.propose(Offer { to, give: Set.of(give), get: Set.of(get) }) == is_better
      if is_better { owners = swapped }
    }

    seen = game.seen()
    expect Object.all.all(object => seen.owner(object) == owners.get(object))
    game.move_on(shown)
  }

  ending = game.ending() else panic("the game didn't end")
  expect owners.size == 48 and ending.tastes == tastes
  var score = worth_of(owners, :you, tastes[0])
  for at, judge in Sibling.all {
    own = worth_of(owners, judge, tastes[at])
    envied = Sibling.all.filter(owner => worth_of(owners, owner, tastes[at]) > own)
    expect ending.envied_by(judge) == envied
    score -= 10 * envied.size
  }

  expect ending.score() == score
}
