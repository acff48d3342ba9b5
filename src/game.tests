import ./helpers { lot_numbers, share_plainly, taste_for }
import ./taste { Taste }

fn in_twos(room: Room) -> Division { Division { room, places: [0, 0, 1, 1, 2, 2, 3, 3] } }

fn Game.owner(self, object: Object) -> Sibling? { @seen().owner(object) }

fn lots_picked(game: Game) -> List<(Sibling, Int)> {
  round = game.rounds.last() else panic("no room has been divided")
  round.picks.map(pick => (pick.sibling, pick.lot))
}

test "each sibling picks the best lot that's left, and the player gets the last" {
  var game = Game.new([
    taste_for([(:portrait, 9)]),
    taste_for([(:portrait, 5)]),
    taste_for([(:portrait, 9), (:left_spaniel, 2)]),
    taste_for([(:guest_book, 3)]),
  ])
  game.divide(in_twos(:hall))
  expect lots_picked(game) == [(:bea, 2), (:cal, 3), (:dot, 1)]
  expect game.rounds[0].picks.filter_map(pick => pick.sticker)
    == [:portrait, :left_spaniel, :guest_book]
  expect game.pile(:you) == Set.of([:hall_clock, :coat_stand])
  expect game.owner(:portrait) == :bea and game.owner(:teapot) is none
}

test "a tie goes to the lowest lot" {
  flat = taste_for([])
  var game = Game.new([flat, flat, flat, flat])
  game.divide(in_twos(:hall))
  expect lots_picked(game) == [(:bea, 0), (:cal, 1), (:dot, 2)]
}

test "a lot that completes a pair beats one that's worth more alone" {
  flat = taste_for([])
  dot = taste_for([(:teapot, 2), (:piano, 7)], [(:tea, 8)])
  var game = Game.new([flat, flat, flat, dot])
  for _ in [Room.hall, :kitchen] {
    share_plainly(edit game)
    game.move_on()
  }

  expect game.owner(:teapot) == :dot
  game.divide(in_twos(:parlor))
  expect game.rounds[2].picks[0] == Pick { sibling: :dot, lot: 3, sticker: :teacups }
}

// Bea makes lot 2 of the radio, the recipe book and the mixing bowl, and the player takes lot 1.
fn after_the_kitchen(cal: Taste) -> Game {
  flat = taste_for([])
  bea = taste_for(
    [(:pine_table, 11), (:almanac, 5), (:crayon_horse, 6), (:playing_cards, 5), (:teapot, 6)],
    [(:baking, 8)],
  )
  var game = Game.new([flat, bea, cal, flat])
  game.divide(in_twos(:hall))
  game.move_on()
  game.take_lot(0)
  expect game.rounds[1].division.contents(1) == Set.of([:radio, :recipe_book, :mixing_bowl])
  game
}

test "a sticker goes on the half of a pair, though the lot has something that's worth more alone" {
  game = after_the_kitchen(cal: taste_for([(:radio, 7)], [(:baking, 8)]))
  expect game.rounds[1].picks[1] == Pick { sibling: :cal, lot: 1, sticker: :recipe_book }
}

test "a division needs something in every lot" {
  expect not in_twos(:hall).has_empty_lot()
  empty = each(0..4)
  var division = in_twos(:hall)
  for edit place in division.places {
    if place == empty { place = (empty + 1) % 4 }
  }

  expect division.has_empty_lot()
}

test "six rooms end the game, with every object owned" (seed: u32) {
  var game = Game.deal(seed)
  loved = game.tastes.map(each => Kind.all.filter(kind => each.interest(kind) == :loves))
  expect Set.of(loved).size == 4
  for room in Room.all {
    expect game.room == room
    expect if room is :hall | :parlor | :attic {
      game.phase == :dividing
    } else {
      game.phase is :choosing(_)
    }

    share_plainly(edit game)
    expect game.ending() is none
    game.move_on()
  }

  expect game.ending()?.tastes == Game.deal(seed).tastes
  expect Object.all.all(object => game.owner(object) is not none)
  for sibling in Sibling.all {
    expect game.pile(sibling).size
      == game.rounds.sum(round => round.division.places.count(lot => lot == round.lot_of(sibling)))
  }
}

// The proof of secrecy counts your own taste as known, so it can't see a deal that ties theirs to
// it.
test "your own taste doesn't give away a sibling's" {
  at = each(1..4)
  deals = List.filled_by(600, seed => Game.deal(seed).tastes)
  loves = deals.map(tastes => (tastes[0].interests.find(:loves), tastes[at].interests.find(:loves)))
  expect Set.of(loves).size == 6 * 5

  // By chance, they'd share a third of your four pairs, which is 800 in all, and about 50
  // keepsakes.
  pairs = deals.sum(
    tastes => house.Pair.all.count(pair => tastes[0].bonus(pair) > 0 and tastes[at].bonus(pair) > 0)
  )
  keepsakes =
    deals.sum(tastes => tastes[0].keepsakes.count(object => tastes[at].keepsakes.has(object)))
  expect 700 <= pairs <= 900 and 20 <= keepsakes <= 80
}

// After the hall, Bea has the clock and the coat stand, and the player has the kite and a spaniel.
fn game_where_bea_values(kite: u8) -> Game {
  flat = taste_for([])
  bea = taste_for([(:hall_clock, 9), (:coat_stand, 3), (:box_kite, kite)])
  var game = Game.new([flat, bea, flat, flat])
  game.divide(in_twos(:hall))
  game
}

test "a swap is accepted for a gain, and refused for a tie or a loss" {
  kite = each(u8(2), 3, 4)
  var game = game_where_bea_values(kite)
  offer = Offer { to: :bea, give: Set.of([:box_kite]), get: Set.of([:coat_stand]) }
  expect game.propose(offer) == (kite == 4)
  expect game.owner(:box_kite) == if kite == 4 { Sibling.bea } else { :you }
  expect game.owner(:coat_stand) == if kite == 4 { Sibling.you } else { :bea }
  expect game.answers == [Answer { room: :hall, offer, is_accepted: kite == 4 }]
}

test "a second object can sweeten an offer, and each room allows two offers" {
  var game = game_where_bea_values(kite: 3)
  get = Set.of([Object.coat_stand])
  expect not game.propose(Offer { to: :bea, give: Set.of([:box_kite]), get })
  expect game.offers_left() == 1
  expect game.propose(Offer { to: :bea, give: Set.of([:box_kite, :left_spaniel]), get })
  expect game.offers_left() == 0 and game.pile(:you) == get
  game.move_on()
  expect game.offers_left() == 2
}

test "an offer is to a sibling, and names something that each side has" {
  piles = game_where_bea_values(kite: 3).piles
  offer = Offer { to: :bea, give: Set.of([:box_kite]), get: Set.of([:coat_stand]) }
  expect offer.is_possible(piles)

  wrong = each(
    Offer { ..offer, give: Set() },
    Offer { ..offer, get: Set() },
    Offer { ..offer, give: Set.of([:hall_clock]) },
    Offer { ..offer, to: :cal },
    Offer { ..offer, to: :you, get: Set.of([:left_spaniel]) },
  )
  expect not wrong.is_possible(piles)
}

test "unused offers don't carry over" {
  var game = game_where_bea_values(kite: 3)
  game.move_on()
  game.take_lot(0)
  expect game.offers_left() == 2
}

test "a sibling won't break up a pair for something that beats only its half" {
  var game = after_the_kitchen(cal: taste_for([], [(:baking, 8)]))
  expect game.owner(:mixing_bowl) == :cal and game.owner(:recipe_book) == :cal
  three = Set.of(game.pile(:you).keys()[..3])
  expect not game.propose(Offer { to: :cal, give: three, get: Set.of([:mixing_bowl]) })
  expect game.propose(Offer { to: :cal, give: three, get: Set.of([:brass_bell]) })
}

test "going back brings back only the offers that were left, and the swaps stand" {
  var game = game_where_bea_values(kite: 4)
  expect game.propose(Offer { to: :bea, give: Set.of([:box_kite]), get: Set.of([:coat_stand]) })
  game.move_on()
  game.go_back()
  expect game.room == :hall and game.phase == :divided
  expect game.offers_left() == 1 and game.owner(:coat_stand) == :you
}

// The player has seen this many stickers in the study, where Bea and Dot pick first, and gone back.
// Then they give the piano to a sibling, and return. Its other half is the sheet music.
fn study_after_giving_the_piano(
  to: Sibling,
  taste: Taste,
  stickers: Size,
) -> (OpenRound, OpenRound) {
  var tastes = [taste_for([]), taste_for([]), taste_for([]), taste_for([])]
  tastes[Int(to)] = taste
  var game = Game.new(tastes)
  for _ in [Room.hall, :kitchen] {
    share_plainly(edit game)
    game.move_on()
  }

  game.divide(Division { room: :parlor, places: [0, 3, 0, 0, 1, 1, 2, 2] })
  game.move_on()
  before = game.seen().open_round else panic("Cal has divided the study")
  game.go_back()

  get = Set.of(game.pile(to).keys()[..1])
  expect game.propose(Offer { to, give: Set.of([:piano]), get })
  game.move_on(OpenRound { ..before, picks: before.picks[..stickers] })
  (before, game.seen().open_round else panic("Cal has divided the study"))
}

fn stickers_in(round: OpenRound) -> List<Object> { round.picks.filter_map(pick => pick.sticker) }

test "a sticker that was seen stays while its lot is as good as any, and an unseen one doesn't" {
  // The sheet music is in lot 2, which now ties with Bea's lot 3.
  bea = taste_for([(:piano, 2), (:projector, 9)], [(:recital, 8)])
  stickers = each(0..3)
  (before, after) = study_after_giving_the_piano(:bea, bea, stickers)
  expect stickers_in(before) == [:projector, :desk] and after.division == before.division
  expect stickers_in(after) == [if stickers > 0 { Object.projector } else { :sheet_music }, :desk]
}

test "a sticker that was seen moves within its lot only if another thing would be missed more" {
  // With the piano, the sheet music would be missed by 9, and it's listed before the diaries.
  (diaries, sticker) = each((u8(3), Object.sheet_music), (8, :sheet_music), (9, :diaries))
  bea = taste_for([(:piano, 2), (:diaries, diaries)], [(:recital, 8)])
  (before, after) = study_after_giving_the_piano(:bea, bea, stickers: 1)
  expect stickers_in(before) == [:diaries, :desk] and stickers_in(after) == [sticker, :desk]
  expect after.division == before.division and after.taken() == before.taken()
}

test "a sibling picks again if a swap has made another lot add more, and the next may stay" {
  bea = taste_for([(:piano, 2), (:projector, 8)], [(:recital, 8)])
  (before, after) = study_after_giving_the_piano(:bea, bea, stickers: 2)
  expect stickers_in(before) == [:projector, :desk] and after.division == before.division
  expect stickers_in(after) == [:sheet_music, :desk]
}

test "a sibling whose lot has gone to an earlier picker picks again" {
  bea = taste_for([(:piano, 2)], [(:recital, 8)])
  (before, after) = study_after_giving_the_piano(:bea, bea, stickers: 2)
  expect stickers_in(before) == [:desk, :sheet_music]
  expect stickers_in(after) == [:sheet_music, :desk]
}

test "a sibling divides again only if a swap has given them a better poorest lot" {
  (before, after) = study_after_giving_the_piano(:cal, taste_for([(:piano, 2)], [(:recital, 8)]), 2)
  expect after == before

  cal = taste_for([(:piano, 2), (:desk, 9)], [(:recital, 8)])
  (first, second) = study_after_giving_the_piano(:cal, cal, stickers: 2)
  expect lot_numbers(first.division) == "12223344" and lot_numbers(second.division) == "12322444"
}
