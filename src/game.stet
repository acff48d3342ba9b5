// One game, from the deal to the last room. Only this module moves objects or holds the tastes.
// The moves come in the order that they're played, and the words that their claims use come last.
part proofs/game

import random
import ./ending { Ending }
import ./family { Piles, Sibling, divider, owner_count, sibling_count }
import ./house { Kind, Object, Pile, Room }
import ./lots { Division, Lot, Pick }
import ./picking { Stakes, are_in_turn_with_stickers }
import ./rounds { OpenRound, Round, begins_with, gives_what_was_picked, is_handed_out }
import ./safe_division { is_safest, is_still_safest }
import ./seen { Seen }
import ./swaps { Offer, is_swapped }
import ./taste { Tastes }

pub const offers_per_room = 2

// A room begins with the player dividing it, or choosing among the lots that a sibling has made.
pub type Phase = dividing | choosing(OpenRound) | divided | over

pub data Answer { room: Room, offer: Offer, is_accepted: Bool }

pub type Game {
  tastes: Tastes,
  pub readonly piles: Piles,
  pub readonly room: Room = :hall,
  pub readonly phase: Phase = :dividing,
  pub readonly rounds: List<Round> = [],
  pub readonly answers: List<Answer> = [],
}
  // An object has exactly one owner once its room is divided, and none before that.
  claim every object: Object {
    owner_count(@piles, object) == if is_divided(object.room(), @room, @phase) { 1 } else { 0 }
  }
  // No room has more than two offers, and rooms that are still to come have none.
  claim every room: Room {
    made = @answers.count(answer => answer.room == room)
    made <= if is_divided(room, @room, @phase) { 2 } else { 0 }
  }
  // The player divides only their own rooms. Any other waits at the player's turn, with the lots
  // that its divider finds safest.
  claim if @phase is :dividing { divider(@room) == :you }
  claim if @phase is :choosing(round) { waits_for_you(round, @room, @tastes, @piles) }
  // Private values never change.
  claim every method { @tastes == old @tastes }
  // Whatever the player does, no other sibling's pile loses worth in their own eyes.
  claim every method {
    every sibling in family.others { own_worth(self, sibling) >= own_worth(old self, sibling) }
  }

pub fn Game.new(tastes: Tastes) -> Game {
  claim result.tastes == tastes and result.room == :hall and result.phase == :dividing

  Game { tastes, piles: [Set(), Set(), Set(), Set()] }
}

// No two siblings love the same kind.
pub fn Game.deal(seed: Int) -> Game {
  var rng = random.new(seed)
  loved = rng.sample(Kind.all, sibling_count)
  Game.new([
    taste.deal(edit rng, loved[0]),
    taste.deal(edit rng, loved[1]),
    taste.deal(edit rng, loved[2]),
    taste.deal(edit rng, loved[3]),
  ])
}

fn Game.pile(self, sibling: Sibling) -> read Pile { @piles[Int(sibling)] }

fn Game.stakes(self, division: Division) -> Stakes {
  Stakes { division, tastes: @tastes, piles: @piles }
}

pub fn Game.seen(self) -> Seen {
  Seen {
    your_taste: @tastes[Int(Sibling.you)],
    piles: @piles,
    room: @room,
    rounds: @rounds,
    open_round: if @phase is :choosing(round) { round } else { none },
    answers: @answers,
    offers_left: @offers_left(),
  }
}

// The other three pick in turn, and the player gets the lot that's left.
pub fn Game.divide(edit self, division: Division) {
  require @phase == :dividing and division.room == @room
  require not division.has_empty_lot()

  claim is_shared_out(division, [], old self, self)

  @finish_room(division, [])
}

// The player takes one of a sibling's lots. The rest pick in turn, and the divider gets the last.
pub fn Game.take_lot(edit self, lot: Lot) {
  require @phase is :choosing(waiting) and not waiting.taken().has(lot)

  spec yours = Pick { sibling: :you, lot, sticker: none }
  claim old @phase is :choosing(begun)
    and is_shared_out(begun.division, begun.picks + [yours], old self, self)
  claim has_taken(lot, old self, self)

  :choosing(round) = @phase else panic("it's the player's turn")
  @finish_room(round.division, round.picks + [Pick { sibling: :you, lot, sticker: none }])
}

// Lets the siblings make the picks that come after those already `made`, and hands out the lots.
fn Game.finish_room(edit self, division: Division, made: [Pick]) {
  proved require @phase is :dividing | :choosing(_) and division.room == @room
  proved require @stakes(division).are_allowed(made)

  claim is_shared_out(division, made, old self, self)

  round = @stakes(division).let_siblings_pick(made, []).close()
  spec before = @piles
  @piles = round.piles_after(@piles)
  prove every at in 0..sibling_count {
    @tastes[at].worth(@piles[at]) >= @tastes[at].worth(before[at])
  } by {
    taste.more_is_never_worse(@tastes[at], before[at], @piles[at])
  }

  @rounds.push(round)
  @phase = :divided
}

pub fn Game.offers_left(self) -> Int {
  offers_per_room - @answers.count(answer => answer.room == @room)
}

// Makes the swap if the sibling accepts it, and returns whether they did.
pub fn Game.propose(edit self, offer: Offer) -> Bool {
  require @phase == :divided and @offers_left() > 0 and offer.is_possible(@piles)

  // They accept exactly when the swap would leave them better off.
  spec theirs = old @tastes[Int(offer.to)]
  spec had = old @piles[Int(offer.to)]
  claim result == (theirs.worth(had.difference(offer.get).union(offer.give)) > theirs.worth(had))
  claim if result {
    own_worth(self, offer.to) > own_worth(old self, offer.to)
      and is_swapped(offer, old @piles, @piles)
  } else {
    identical(@piles, old @piles)
  }

  // Neither side is left with nothing.
  claim if result {
    not @pile(:you).is_empty() and not @pile(offer.to).is_empty()
  }

  // Even the order of a pile follows from the offer alone, so it can't give a secret away.
  claim if result { identical(@piles, offer.piles_after(old @piles)) }

  // It uses up one of this room's offers, and goes on record beside all that was there.
  claim @phase == :divided and @room == old @room
  claim @offers_left() == old @offers_left() - 1
  claim identical(@rounds, old @rounds) and adds_one(old @answers, @answers)
  claim @answers.last() is some(answer)
    and identical(answer.offer, offer)
    and answer.is_accepted == result

  is_accepted = offer.appeals_to(@tastes[Int(offer.to)], @pile(offer.to))
  if is_accepted { @piles = offer.piles_after(@piles) }
  @answers.push(Answer { room: @room, offer, is_accepted })
  is_accepted
}

// Goes to the next room, or ends the game after the last. If the player has come back from a
// sibling's room, `last_visit` has its lots and the picks that they saw there.
pub fn Game.move_on(edit self, last_visit: OpenRound? = none) {
  require @phase == :divided
  proved require if last_visit is some(round) { is_begun_after(@room, round.division, round.picks) }

  claim identical(@piles, old @piles)
  claim identical(@rounds, old @rounds) and identical(@answers, old @answers)
  claim if old @room == :attic {
    @phase == :over
  } else {
    @phase is :dividing | :choosing(_) and Int(@room) == Int(old @room) + 1
  }

  claim if last_visit is some(round) { has_reopened(round.division, round.picks, self) }
  claim if @phase is :choosing(opened) {
    if last_visit is some(round) and round.division == opened.division {
      has_fresh_picks_from(round.picks.size, self)
    } else {
      has_fresh_picks_from(0, self)
    }
  }

  if @room.next() is some(next) {
    (@room, @phase) = (next, @opening(next, last_visit))
  } else {
    @phase = :over
  }
}

// A sibling makes their lots on entering the room, and those who come before the player pick. Lots
// that the player has seen stay, unless a swap since then has given the divider a safer way.
fn Game.opening(self, room: Room, last_visit: OpenRound?) -> Phase {
  proved require if last_visit is some(round) {
    round.division.room == room and are_in_turn_with_stickers(round.picks, round.division)
  }

  claim if divider(room) == :you {
    result is :dividing
  } else {
    result is :choosing(round) and waits_for_you(round, room, @tastes, @piles)
  }

  spec at = Int(divider(room))
  claim if result is :choosing(round) {
    if last_visit is some(left) and is_safest(left.division, @tastes[at], @piles[at]) {
      round.division == left.division
        and @stakes(round.division).are_kept_or_fresh(round.picks, 0, left.picks)
    } else {
      @stakes(round.division).are_fresh(round.picks, 0)
    }
  }

  sibling = divider(room)
  if sibling == :you { return :dividing }

  (theirs, pile) = (@tastes[Int(sibling)], @pile(sibling))
  earlier = if last_visit is some(round) and is_still_safest(round.division, theirs, pile) {
    round
  } else {
    OpenRound { division: safe_division.divide(room, theirs, pile), picks: [] }
  }

  :choosing(@stakes(earlier.division).let_siblings_pick([], earlier.picks))
}

// Returns to the swaps after the room before this one.
pub fn Game.go_back(edit self) {
  require @phase is :dividing | :choosing(_) and @room != :hall

  claim @phase == :divided and Int(@room) == Int(old @room) - 1
  claim identical(@piles, old @piles)
  claim identical(@rounds, old @rounds) and identical(@answers, old @answers)

  @room = @room.previous() else panic("only the hall has no room before it")
  @phase = :divided
}

// This is the only way for other modules to get at a sibling's values.
pub fn Game.ending(self) -> Ending? {
  claim (result is none) == (@phase != :over)
  claim if result is some(ending) {
    ending.tastes == @tastes
      and ending.piles == @piles
      and every object: Object { owner_count(ending.piles, object) == 1 }
  }

  if @phase == :over { Ending { tastes: @tastes, piles: @piles } } else { none }
}

spec fn is_divided(room: Room, current: Room, phase: Phase) -> Bool {
  phase == :over or Int(room) < Int(current) or (room == current and phase == :divided)
}

spec fn own_worth(game: Game, sibling: Sibling) -> Int {
  game.tastes[Int(sibling)].worth(game.piles[Int(sibling)])
}

spec fn waits_for_you(round: OpenRound, room: Room, tastes: Tastes, piles: Piles) -> Bool {
  round.division.room == room
    and is_safest(round.division, tastes[Int(divider(room))], piles[Int(divider(room))])
    and Stakes { division: round.division, tastes, piles }.are_allowed(round.picks)
    and round.next_to_pick() == :you
}

// The room has been shared out in these lots. The picks that were already `made` stand, and the
// rest are fresh. Everyone has gained their own lot, and the swaps begin with two offers.
spec fn is_shared_out(division: Division, made: [Pick], before: Game, after: Game) -> Bool {
  (after.phase == :divided and after.room == before.room and after.offers_left() == 2)
    and identical(after.answers, before.answers)
    and adds_one(before.rounds, after.rounds)
    and after.rounds.last() is some(round)
    and round.division == division
    and begins_with(round.picks, made)
    and before.stakes(division).are_allowed(round.picks)
    and before.stakes(division).are_fresh(round.picks, made.size)
    and gives_what_was_picked(round)
    and is_handed_out(round, before.piles, after.piles)
    and identical(after.piles, round.piles_after(before.piles))
}

// The player's pile has gained the things in this lot and no others, and nobody had taken it.
pub spec fn has_taken(lot: Lot, before: Game, after: Game) -> Bool {
  before.phase is :choosing(round)
    and every pick in round.picks { pick.lot != lot }
    and every object: Object {
      is_in_lot = object.room() == before.room and round.division.places[object.slot()] == lot
      after.pile(:you).has(object) == (before.pile(:you).has(object) or is_in_lot)
    }
}

spec fn adds_one<T>(before: [T], after: [T]) -> Bool {
  after.size == before.size + 1 and every at, item in before { identical(after[at], item) }
}

// The lots and picks are from a sibling's room, which comes next after this one.
pub spec fn is_begun_after(room: Room, division: Division, picks: [Pick]) -> Bool {
  Int(division.room) == Int(room) + 1
    and divider(division.room) != :you
    and are_in_turn_with_stickers(picks, division)
}

// In a sibling's room, the picks from this turn on owe nothing to an earlier visit.
pub spec fn has_fresh_picks_from(turn: Int, game: Game) -> Bool {
  opaque
  game.phase is :choosing(round) and game.stakes(round.division).are_fresh(round.picks, turn)
}

// These lots and picks are still there, except where the rules on dividing and picking forbid it.
pub spec fn has_reopened(division: Division, shown_picks: [Pick], game: Game) -> Bool {
  opaque
  at = Int(divider(game.room))
  game.phase is :choosing(round)
    and if is_safest(division, game.tastes[at], game.piles[at]) {
      round.division == division
        and game.stakes(division).are_kept_or_fresh(round.picks, 0, shown_picks)
    } else {
      has_fresh_picks_from(0, game)
    }
}

pub spec fn has_same_tastes(a: Game, b: Game) -> Bool { a.tastes == b.tastes }

// Whether the games are the same, but for what Bea, Cal and Dot treasure.
pub spec fn differ_only_in_secrets(a: Game, b: Game) -> Bool {
  identical(a.tastes[Int(Sibling.you)], b.tastes[Int(Sibling.you)])
    and identical(a.piles, b.piles)
    and (a.room, a.phase) == (b.room, b.phase)
    and identical(a.rounds, b.rounds)
    and identical(a.answers, b.answers)
}
