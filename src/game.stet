// One game, from the deal to the last room. Only this module moves objects or holds the tastes.
part proofs/game

import random
import ./ending { Ending }
import ./family { Piles, Sibling, divider, owner_count, picking_order, sibling_count }
import ./house { Kind, Object, Pile, Room }
import ./lots { Division, Lot, Pick, is_among_most_missed, is_missed_most }
import ./rounds { OpenRound, Round, carries_on, gives_what_was_picked, is_handed_out }
import ./safe_division { is_safest, is_still_safest }
import ./seen { Seen }
import ./swaps { Offer, is_swapped }
import ./taste { Taste }

pub const offers_per_room = 2

// A room begins with the player dividing it, or choosing among the lots that a sibling has made.
pub type Phase = dividing | choosing(OpenRound) | divided | over

pub data Answer { room: Room, offer: Offer, is_accepted: Bool }

type Tastes = [Taste; sibling_count]

pub type Game {
  tastes: [Taste; sibling_count],
  pub readonly piles: Piles,
  pub readonly room: Room = :hall,
  pub readonly phase: Phase = :dividing,
  pub readonly rounds: List<Round> = [],
  pub readonly answers: List<Answer> = [],
}
  // An object has exactly one owner once its room is divided, and none before that.
  claim every object: Object {
    owner_count(@piles, object) == if is_divided(object.room(), @room, @phase) { 1 } else { 0 }
  }
  // No room has more than two offers, and rooms that are still to come have none.
  claim every room: Room {
    made = @answers.count(answer => answer.room == room)
    made <= if is_divided(room, @room, @phase) { 2 } else { 0 }
  }
  // The player divides only their own rooms. Any other waits at the player's turn, with the lots
  // that its divider finds safest.
  claim if @phase is :dividing { divider(@room) == :you }
  claim if @phase is :choosing(round) { waits_for_you(round, @room, @tastes, @piles) }
  // Private values never change.
  claim every method { @tastes == old @tastes }
  // Whatever the player does, no other sibling's pile loses worth in their own eyes.
  claim every method {
    every sibling in family.others { own_worth(self, sibling) >= own_worth(old self, sibling) }
  }

spec fn own_worth(game: Game, sibling: Sibling) -> Int {
  game.tastes[Int(sibling)].worth(game.piles[Int(sibling)])
}

spec fn is_divided(room: Room, current: Room, phase: Phase) -> Bool {
  phase == :over or Int(room) < Int(current) or (room == current and phase == :divided)
}

pub fn Game.new(tastes: [Taste; sibling_count]) -> Game {
  claim result.tastes == tastes and result.room == :hall and result.phase == :dividing

  Game { tastes, piles: [Set(), Set(), Set(), Set()] }
}

// No two siblings love the same kind.
pub fn Game.deal(seed: Int) -> Game {
  var rng = random.new(seed)
  loved = rng.sample(Kind.all, sibling_count)
  Game.new([
    taste.deal(edit rng, loved[0]),
    taste.deal(edit rng, loved[1]),
    taste.deal(edit rng, loved[2]),
    taste.deal(edit rng, loved[3]),
  ])
}

fn Game.pile(self, sibling: Sibling) -> read Pile { @piles[Int(sibling)] }

pub fn Game.seen(self) -> Seen {
  Seen {
    your_taste: @tastes[Int(Sibling.you)],
    piles: @piles,
    room: @room,
    rounds: @rounds,
    open_round: if @phase is :choosing(round) { round } else { none },
    answers: @answers,
    offers_left: @offers_left(),
  }
}

pub spec fn has_same_tastes(a: Game, b: Game) -> Bool { a.tastes == b.tastes }

// Whether the games are the same, but for what Bea, Cal and Dot treasure.
pub spec fn differ_only_in_secrets(a: Game, b: Game) -> Bool {
  identical(a.tastes[Int(Sibling.you)], b.tastes[Int(Sibling.you)])
    and identical(a.piles, b.piles)
    and (a.room, a.phase) == (b.room, b.phase)
    and identical(a.rounds, b.rounds)
    and identical(a.answers, b.answers)
}

// The other three pick in turn, and the player gets the lot that's left.
pub fn Game.divide(edit self, division: Division) {
  require @phase == :dividing and division.room == @room
  require not division.has_empty_lot()

  claim @phase == :divided and @room == old @room
  claim @offers_left() == 2
  claim identical(@answers, old @answers) and adds_one(old @rounds, @rounds)
  claim @rounds.last() is some(round)
    and round.division == division
    and is_picked_fairly(round, @tastes, old @piles)
    and are_made_from(0, round.picks, [], division, @tastes, old @piles)
    and is_handed_out(round, old @piles, @piles)
    and identical(@piles, round.piles_after(old @piles))

  @finish_room(OpenRound { division, picks: [] })
}

// The player takes one of a sibling's lots. The rest pick in turn, and the divider gets the last.
pub fn Game.take_lot(edit self, lot: Lot) {
  require @phase is :choosing(waiting) and not waiting.taken().has(lot)

  claim @phase == :divided and @room == old @room
  claim @offers_left() == 2
  claim identical(@answers, old @answers) and adds_one(old @rounds, @rounds)
  claim old @phase is :choosing(begun)
    and @rounds.last() is some(finished)
    and carries_on(begun, finished.division, finished.picks)
    and finished.lot_of(:you) == lot
    and is_picked_fairly(finished, @tastes, old @piles)
    and are_made_from(begun.picks.size + 1, finished.picks, [], begun.division, @tastes, old @piles)
    and is_handed_out(finished, old @piles, @piles)
    and identical(@piles, finished.piles_after(old @piles))
  claim has_taken(lot, old self, self)

  :choosing(round) = @phase else panic("it's the player's turn")
  @finish_room(OpenRound {
    ..round,
    picks: round.picks + [Pick { sibling: :you, lot, sticker: none }],
  })
}

fn Game.finish_room(edit self, begun: OpenRound) {
  proved require @phase is :dividing | :choosing(_) and begun.division.room == @room
  proved require are_fair(begun.picks, begun.division, @tastes, @piles)

  claim @phase == :divided and @room == old @room
  claim @offers_left() == 2
  claim identical(@answers, old @answers) and adds_one(old @rounds, @rounds)
  claim @rounds.last() is some(round)
    and carries_on(begun, round.division, round.picks)
    and is_picked_fairly(round, @tastes, old @piles)
    and are_made_from(begun.picks.size, round.picks, [], begun.division, @tastes, old @piles)
    and is_handed_out(round, old @piles, @piles)
    and identical(@piles, round.piles_after(old @piles))

  round = @let_siblings_pick(begun, []).close()
  spec before = @piles
  @piles = round.piles_after(@piles)
  prove every at in 0..sibling_count {
    @tastes[at].worth(@piles[at]) >= @tastes[at].worth(before[at])
  } by {
    taste.more_is_never_worse(@tastes[at], before[at], @piles[at])
  }

  @rounds.push(round)
  @phase = :divided
}

// Goes on until it's the player's turn, or only one lot is left. `shown_picks` has the picks that
// the player saw before going back, which their siblings stand by if they can.
fn Game.let_siblings_pick(self, begun: OpenRound, shown_picks: [Pick]) -> OpenRound {
  proved require are_fair(begun.picks, begun.division, @tastes, @piles)
  proved require are_stickers(shown_picks, begun.division)

  claim carries_on(begun, result.division, result.picks)
  claim are_fair(result.picks, result.division, @tastes, @piles)
  claim are_made_from(begun.picks.size, result.picks, shown_picks, result.division, @tastes, @piles)
  claim result.next_to_pick() is none | some(:you)
  claim every turn in begun.picks.size..result.picks.size { result.picks[turn].sibling != :you }

  var round = copy begun
  while round.next_to_pick() is some(sibling) and sibling != :you {
    invariant carries_on(begun, round.division, round.picks)
    invariant are_fair(round.picks, round.division, @tastes, @piles)
    invariant are_made_from(
      begun.picks.size, round.picks, shown_picks, round.division, @tastes, @piles,
    )
    invariant every turn in begun.picks.size..round.picks.size { round.picks[turn].sibling != :you }

    round.picks.push(
      @pick_for(sibling, shown_picks.get(round.picks.size), round.division, round.taken())
    )
  }

  round
}

fn Game.pick_for(
  self,
  sibling: Sibling,
  shown_pick: Pick?,
  division: Division,
  taken: [Lot],
) -> Pick {
  proved require if shown_pick is some(pick) {
    pick.sibling == sibling and has_sticker(pick, division)
  }

  claim result.sibling == sibling and is_made(result, shown_pick, division, taken, @tastes, @piles)
  claim adds_most(result, division, taken, @tastes, @piles) and has_sticker(result, division)
  claim is_true_clue(result, division, @tastes, @piles)

  if shown_pick is some(pick) and @can_stay(pick, division, taken) {
    return @stand_by(pick, division)
  }

  @place_sticker(sibling, division, taken)
}

// The sibling keeps their lot, but a swap may have changed what they'd miss most in it.
fn Game.stand_by(self, pick: Pick, division: Division) -> Pick {
  proved require has_sticker(pick, division)

  claim stands_by(result, pick, division, @tastes, @piles) and has_sticker(result, division)
  claim is_true_clue(result, division, @tastes, @piles)

  (theirs, pile) = (@tastes[Int(pick.sibling)], @pile(pick.sibling))
  sticker = pick.sticker else panic("a sibling's pick has a sticker")
  Pick { ..pick, sticker: division.restick(sticker, pick.lot, theirs, pile) }
}

// Whether the lot is still free, and no other free lot would add more to that sibling's pile.
fn Game.can_stay(self, pick: Pick, division: Division, taken: [Lot]) -> Bool {
  claim result == adds_most(pick, division, taken, @tastes, @piles)

  (theirs, pile) = (@tastes[Int(pick.sibling)], @pile(pick.sibling))
  best = division.best_lot(taken, theirs, pile)
  not taken.has(pick.lot)
    and theirs.gain(pile, division.contents(pick.lot)) == theirs.gain(pile, division.contents(best))
}

fn Game.place_sticker(self, sibling: Sibling, division: Division, taken: [Lot]) -> Pick {
  claim result.sibling == sibling and is_best(result, division, taken, @tastes, @piles)
  claim adds_most(result, division, taken, @tastes, @piles) and has_sticker(result, division)
  claim is_true_clue(result, division, @tastes, @piles)

  theirs = @tastes[Int(sibling)]
  lot = division.best_lot(taken, theirs, @pile(sibling))
  Pick { sibling, lot, sticker: division.favorite(lot, theirs, @pile(sibling)) }
}

// The player's pile has gained the things in this lot and no others, and nobody had taken it.
pub spec fn has_taken(lot: Lot, before: Game, after: Game) -> Bool {
  before.phase is :choosing(round)
    and every pick in round.picks { pick.lot != lot }
    and every object: Object {
      is_in_lot = object.room() == before.room and round.division.places[object.slot()] == lot
      after.pile(:you).has(object) == (before.pile(:you).has(object) or is_in_lot)
    }
}

spec fn waits_for_you(round: OpenRound, room: Room, tastes: Tastes, piles: Piles) -> Bool {
  round.division.room == room
    and is_safest(round.division, tastes[Int(divider(room))], piles[Int(divider(room))])
    and are_fair(round.picks, round.division, tastes, piles)
    and round.next_to_pick() == :you
}

spec fn is_picked_fairly(round: Round, tastes: Tastes, piles: Piles) -> Bool {
  are_fair(round.picks, round.division, tastes, piles) and gives_what_was_picked(round)
}

// The picks so far are in the room's order, each from the lots that nobody has taken yet.
spec fn are_fair(picks: [Pick], division: Division, tastes: Tastes, piles: Piles) -> Bool {
  picks.size <= 3
    and every turn, pick in picks { pick.sibling == picking_order(division.room)[turn] }
    and (picks.size < 1 or is_fair(picks[0], division, [], tastes, piles))
    and (picks.size < 2 or is_fair(picks[1], division, [picks[0].lot], tastes, piles))
    and (picks.size < 3 or is_fair(picks[2], division, [picks[0].lot, picks[1].lot], tastes, piles))
}

// The player may take any free lot, and places no sticker.
spec fn is_fair(
  pick: Pick,
  division: Division,
  taken: [Lot],
  tastes: Tastes,
  piles: Piles,
) -> Bool {
  not taken.has(pick.lot)
    and if pick.sibling == :you {
      pick.sticker is none
    } else {
      adds_most(pick, division, taken, tastes, piles)
        and has_sticker(pick, division)
        and is_true_clue(pick, division, tastes, piles)
    }
}

// The pick is of a free lot, and no other free lot would add more to that sibling's pile.
spec fn adds_most(
  pick: Pick,
  division: Division,
  taken: [Lot],
  tastes: Tastes,
  piles: Piles,
) -> Bool {
  theirs = tastes[Int(pick.sibling)]
  pile = piles[Int(pick.sibling)]
  chosen = theirs.worth(pile.union(division.contents(pick.lot)))
  not taken.has(pick.lot) and every lot: Lot {
    taken.has(lot) or theirs.worth(pile.union(division.contents(lot))) <= chosen
  }
}

spec fn has_sticker(pick: Pick, division: Division) -> Bool {
  pick.sticker is some(object)
    and object.room() == division.room
    and division.places[object.slot()] == pick.lot
}

// The sticker is on a thing in the sibling's lot, and they'd miss nothing else in that lot more.
spec fn is_true_clue(pick: Pick, division: Division, tastes: Tastes, piles: Piles) -> Bool {
  opaque
  at = Int(pick.sibling)
  pick.sticker is some(object)
    and is_among_most_missed(object, division.contents(pick.lot), tastes[at], piles[at])
}

// The picks are the first of the room's, and each has a sticker in its own lot.
pub spec fn are_stickers(picks: [Pick], division: Division) -> Bool {
  picks.size <= 3 and every turn, pick in picks {
    pick.sibling == picking_order(division.room)[turn] and has_sticker(pick, division)
  }
}

// The picks from the turn `first` on are made as below, given those that had been `shown_picks`.
spec fn are_made_from(
  first: Int,
  picks: [Pick],
  shown_picks: [Pick],
  division: Division,
  tastes: Tastes,
  piles: Piles,
) -> Bool {
  (first > 0
      or picks.size < 1
      or is_made(picks[0], shown_picks.get(0), division, [], tastes, piles))
    and (first > 1
      or picks.size < 2
      or is_made(picks[1], shown_picks.get(1), division, [picks[0].lot], tastes, piles))
    and (first > 2
      or picks.size < 3
      or is_made(
        picks[2],
        shown_picks.get(2),
        division,
        [picks[0].lot, picks[1].lot],
        tastes,
        piles,
      ))
}

// A sibling stands by a pick that the player has seen if it still adds most, and else picks afresh.
spec fn is_made(
  pick: Pick,
  shown_pick: Pick?,
  division: Division,
  taken: [Lot],
  tastes: Tastes,
  piles: Piles,
) -> Bool {
  opaque
  if shown_pick is some(earlier) and adds_most(earlier, division, taken, tastes, piles) {
    stands_by(pick, earlier, division, tastes, piles)
  } else {
    is_best(pick, division, taken, tastes, piles)
  }
}

// The lot is the same. So is the sticker if it's still a true clue, and else it's placed afresh.
spec fn stands_by(
  pick: Pick,
  earlier: Pick,
  division: Division,
  tastes: Tastes,
  piles: Piles,
) -> Bool {
  at = Int(pick.sibling)
  (pick.sibling, pick.lot) == (earlier.sibling, earlier.lot)
    and if is_true_clue(earlier, division, tastes, piles) {
      pick.sticker == earlier.sticker
    } else {
      pick.sticker is some(object)
        and is_missed_most(object, division.contents(pick.lot), tastes[at], piles[at])
    }
}

// In a sibling's room, the picks from the turn `first` on owe nothing to an earlier visit.
pub spec fn is_fresh_from(first: Int, game: Game) -> Bool {
  opaque
  game.phase is :choosing(round)
    and are_made_from(first, round.picks, [], round.division, game.tastes, game.piles)
}

// These lots and picks are still there, except where the rules on dividing and picking forbid it.
pub spec fn has_reopened(division: Division, shown_picks: [Pick], game: Game) -> Bool {
  opaque
  at = Int(divider(game.room))
  game.phase is :choosing(round)
    and if is_safest(division, game.tastes[at], game.piles[at]) {
      round.division == division
        and are_made_from(0, round.picks, shown_picks, division, game.tastes, game.piles)
    } else {
      is_fresh_from(0, game)
    }
}

// The pick is of a free lot, and no other free lot would have added more to that sibling's pile.
// A tie goes to the lowest. The sticker is on the object in that lot that they would miss most.
spec fn is_best(
  pick: Pick,
  division: Division,
  taken: [Lot],
  tastes: Tastes,
  piles: Piles,
) -> Bool {
  opaque
  theirs = tastes[Int(pick.sibling)]
  pile = piles[Int(pick.sibling)]
  chosen = theirs.worth(pile.union(division.contents(pick.lot)))
  not taken.has(pick.lot)
    and pick.sticker is some(object)
    and is_missed_most(object, division.contents(pick.lot), theirs, pile)
    and every lot: Lot {
      instead = theirs.worth(pile.union(division.contents(lot)))
      taken.has(lot) or instead < chosen or (instead == chosen and pick.lot <= lot)
    }
}

spec fn adds_one<T>(before: [T], after: [T]) -> Bool {
  after.size == before.size + 1 and every at, item in before { identical(after[at], item) }
}

pub fn Game.offers_left(self) -> Int {
  offers_per_room - @answers.count(answer => answer.room == @room)
}

// Makes the swap if the sibling accepts it, and returns whether they did.
pub fn Game.propose(edit self, offer: Offer) -> Bool {
  require @phase == :divided and @offers_left() > 0 and offer.is_possible(@piles)

  // They accept exactly when the swap would leave them better off.
  spec theirs = old @tastes[Int(offer.to)]
  spec had = old @piles[Int(offer.to)]
  claim result == (theirs.worth(had.difference(offer.get).union(offer.give)) > theirs.worth(had))
  claim if result {
    own_worth(self, offer.to) > own_worth(old self, offer.to)
      and is_swapped(offer, old @piles, @piles)
  } else {
    identical(@piles, old @piles)
  }

  // Neither side is left with nothing.
  claim if result {
    not @pile(:you).is_empty() and not @pile(offer.to).is_empty()
  }

  // Even the order of a pile follows from the offer alone, so it can't give a secret away.
  claim if result { identical(@piles, offer.piles_after(old @piles)) }

  // It uses up one of this room's offers, and goes on record beside all that was there.
  claim @phase == :divided and @room == old @room
  claim @offers_left() == old @offers_left() - 1
  claim identical(@rounds, old @rounds) and adds_one(old @answers, @answers)
  claim @answers.last() is some(answer)
    and identical(answer.offer, offer)
    and answer.is_accepted == result

  is_accepted = offer.appeals_to(@tastes[Int(offer.to)], @pile(offer.to))
  if is_accepted { @piles = offer.piles_after(@piles) }
  @answers.push(Answer { room: @room, offer, is_accepted })
  is_accepted
}

// Goes to the next room, or ends the game after the last. If the player has come back from a
// sibling's room, `last_visit` has its lots and the picks that they saw there.
pub fn Game.move_on(edit self, last_visit: OpenRound? = none) {
  require @phase == :divided
  proved require if last_visit is some(round) { is_begun_after(@room, round.division, round.picks) }

  claim identical(@piles, old @piles)
  claim identical(@rounds, old @rounds) and identical(@answers, old @answers)
  claim if old @room == :attic {
    @phase == :over
  } else {
    @phase is :dividing | :choosing(_) and Int(@room) == Int(old @room) + 1
  }

  claim if last_visit is some(round) { has_reopened(round.division, round.picks, self) }
  claim if @phase is :choosing(opened) {
    if last_visit is some(round) and round.division == opened.division {
      is_fresh_from(round.picks.size, self)
    } else {
      is_fresh_from(0, self)
    }
  }

  if @room.next() is some(next) {
    (@room, @phase) = (next, @opening(next, last_visit))
  } else {
    @phase = :over
  }
}

// The lots and picks are from a sibling's room, which comes next after this one.
pub spec fn is_begun_after(room: Room, division: Division, picks: [Pick]) -> Bool {
  Int(division.room) == Int(room) + 1
    and divider(division.room) != :you
    and are_stickers(picks, division)
}

// Returns to the swaps after the room before this one.
pub fn Game.go_back(edit self) {
  require @phase is :dividing | :choosing(_) and @room != :hall

  claim @phase == :divided and Int(@room) == Int(old @room) - 1
  claim identical(@piles, old @piles)
  claim identical(@rounds, old @rounds) and identical(@answers, old @answers)

  @room = @room.previous() else panic("only the hall has no room before it")
  @phase = :divided
}

// A sibling makes their lots on entering the room, and those who come before the player pick. Lots
// that the player has seen stay, unless a swap since then has given the divider a safer way.
fn Game.opening(self, room: Room, last_visit: OpenRound?) -> Phase {
  proved require if last_visit is some(round) {
    round.division.room == room and are_stickers(round.picks, round.division)
  }

  claim if divider(room) == :you {
    result is :dividing
  } else {
    result is :choosing(round) and waits_for_you(round, room, @tastes, @piles)
  }

  spec at = Int(divider(room))
  claim if result is :choosing(round) {
    if last_visit is some(left) and is_safest(left.division, @tastes[at], @piles[at]) {
      round.division == left.division
        and are_made_from(0, round.picks, left.picks, round.division, @tastes, @piles)
    } else {
      are_made_from(0, round.picks, [], round.division, @tastes, @piles)
    }
  }

  sibling = divider(room)
  if sibling == :you { return :dividing }

  (theirs, pile) = (@tastes[Int(sibling)], @pile(sibling))
  earlier = if last_visit is some(round) and is_still_safest(round.division, theirs, pile) {
    round
  } else {
    OpenRound { division: safe_division.divide(room, theirs, pile), picks: [] }
  }

  :choosing(@let_siblings_pick(OpenRound { ..earlier, picks: [] }, earlier.picks))
}

// This is the only way for other modules to get at a sibling's values.
pub fn Game.ending(self) -> Ending? {
  claim (result is none) == (@phase != :over)
  claim if result is some(ending) {
    ending.tastes == @tastes
      and ending.piles == @piles
      and every object: Object { owner_count(ending.piles, object) == 1 }
  }

  if @phase == :over { Ending { tastes: @tastes, piles: @piles } } else { none }
}
