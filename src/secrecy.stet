// Proves that a sibling's values stay hidden until the ending. Nothing calls this code.
//
// Take two houses that deal the player the same taste, and the others anything at all. They start
// out alike, they stay alike while the same keys bring the same lots, stickers and answers, and
// houses that are alike are drawn the same.
import extra/tui { Key }
import ./app { App }
import ./game { Game, differ_only_in_secrets, is_begun_after }
import ./lots { Division, Lot, Pick }
import ./rounds { OpenRound }
import ./swaps { Offer }
import ./view

// The house's number is left out, since it decides the deal and so is a secret too.
spec fn are_alike(a: App, b: App) -> Bool {
  differ_only_in_secrets(a.game, b.game)
    and identical(a.screen, b.screen)
    and identical(a.set_aside, b.set_aside)
    and identical(a.overlay, b.overlay)
    and a.has_quit == b.has_quit
}

// Both houses have shown the same clues so far. The ending shows everything, so it's left out.
spec fn clues_agree(a: App, b: App) -> Bool {
  (one, other) = (a.game.seen(), b.game.seen())
  a.game.phase != :over
    and identical(one.your_taste, other.your_taste)
    and identical(one.rounds, other.rounds)
    and identical(one.open_round, other.open_round)
    and identical(one.answers, other.answers)
}

pub proof fn houses_start_alike(one: u32, other: u32) {
  claim if App.new(one) returns a and App.new(other) returns b {
    if identical(a.game.seen().your_taste, b.game.seen().your_taste) { are_alike(a, b) }
  }
}

pub proof fn alike_houses_look_the_same(a: App, b: App) {
  require are_alike(a, b)

  claim if view.page_for(a) returns one and view.page_for(b) returns other { identical(one, other) }
}

// This covers the key that deals the next house too.
pub fn houses_stay_alike(edit a: App, edit b: App, key: Key) {
  proved require are_alike(a, b)

  claim if clues_agree(a, b) { are_alike(a, b) }

  // Each of these just presses the key in both houses. As one, they're too much for the prover.
  match a.screen {
    :swapping(_) if key is :char('m' | 'M') => press_to_move_on(edit a, edit b, key)
    :swapping(_) => press_while_swapping(edit a, edit b, key)
    else => press_elsewhere(edit a, edit b, key)
  }
}

// And this covers a key with a modifier, which closes the rules or a question.
pub fn houses_stay_alike_when_dismissing(edit a: App, edit b: App) {
  proved require are_alike(a, b)

  claim are_alike(a, b)

  a.dismiss()
  b.dismiss()
}

fn press_while_swapping(edit a: App, edit b: App, key: Key) {
  proved require are_alike(a, b) and a.screen is :swapping(_) and key is not :char('m' | 'M')

  claim if clues_agree(a, b) { are_alike(a, b) }

  prove identical(a.game.seen(), b.game.seen())
  spec overlay = a.overlay
  a.press(key)
  b.press(key)

  // The proof is quicker and steadier when it takes one kind of key at a time.
  proof if clues_agree(a, b) {
    if overlay is not none {
      prove are_alike(a, b)
    } else if key is not :enter {
      prove identical(a.screen, b.screen)
      prove are_alike(a, b)
    } else {
      prove identical(a.game.answers.last(), b.game.answers.last())
      prove identical(a.screen, b.screen)
      prove identical(a.game.piles, b.game.piles)
    }
  }
}

fn press_to_move_on(edit a: App, edit b: App, key: Key) {
  proved require are_alike(a, b) and a.screen is :swapping(_) and key is :char('m' | 'M')

  claim if clues_agree(a, b) { are_alike(a, b) }

  a.press(key)
  b.press(key)
}

fn press_elsewhere(edit a: App, edit b: App, key: Key) {
  proved require are_alike(a, b) and a.screen is not :swapping(_)

  claim if clues_agree(a, b) { are_alike(a, b) }

  prove identical(a.game.seen(), b.game.seen())
  spec was = a.screen
  a.press(key)
  b.press(key)

  // The proof is quicker and steadier when it takes one kind of screen at a time.
  proof if clues_agree(a, b) {
    prove if was is :title | :watching(_) { are_alike(a, b) }
    prove if key is :char('u' | 'U') { are_alike(a, b) }
    prove if was is :dividing(_) and key is :enter { identical(a.screen, b.screen) }
    prove if was is :dividing(_) and key is not :enter { identical(a.screen, b.screen) }
    prove if was is :dividing(_) { are_alike(a, b) }
    prove if was is :choosing(_) and key is :enter { identical(a.screen, b.screen) }
    prove if was is :choosing(_) and key is not :enter { identical(a.screen, b.screen) }
    prove if was is :choosing(_) { are_alike(a, b) }
    prove if was is :ending(_) { are_alike(a, b) }
  }
}

// The proof above takes whole rounds and answers as clues. These four show that a round tells only
// what the lots are and where the stickers went, and an answer only yes or no, so a new field can't
// carry a secret along.
pub fn a_round_tells_only_its_stickers(edit a: Game, edit b: Game, division: Division) {
  proved require differ_only_in_secrets(a, b)

  claim if a.rounds.last() is some(one)
      and b.rounds.last() is some(other)
      and has_same_stickers(one.picks, other.picks) {
    identical(one, other)
  }

  a.divide(division)
  b.divide(division)
}

pub fn a_siblings_room_opens_with_only_lots_and_stickers(
  edit a: Game,
  edit b: Game,
  last_visit: OpenRound?,
) {
  proved require differ_only_in_secrets(a, b)
  proved require if last_visit is some(round) {
    is_begun_after(a.room, round.division, round.picks)
  }

  claim if a.phase is :choosing(one)
      and b.phase is :choosing(other)
      and one.division.places == other.division.places
      and has_same_stickers(one.picks, other.picks) {
    identical(one, other)
  }

  a.move_on(last_visit)
  b.move_on(last_visit)
}

pub fn a_siblings_room_ends_with_only_stickers(edit a: Game, edit b: Game, lot: Lot) {
  proved require differ_only_in_secrets(a, b)

  claim if a.rounds.last() is some(one)
      and b.rounds.last() is some(other)
      and has_same_stickers(one.picks, other.picks) {
    identical(one, other)
  }

  a.take_lot(lot)
  b.take_lot(lot)

  // The proof is quicker and steadier with this said first.
  prove a.rounds.last() is some(one)
    and b.rounds.last() is some(other)
    and one.division == other.division
    and every turn, pick in one.picks { pick.sibling == other.picks[turn].sibling }
}

spec fn has_same_stickers(a: [Pick], b: [Pick]) -> Bool {
  a.size == b.size
    and every turn, pick in a { pick.lot == b[turn].lot and pick.sticker == b[turn].sticker }
}

// Returns whether the two siblings gave the same answer.
pub fn an_answer_tells_only_yes_or_no(edit a: Game, edit b: Game, offer: Offer) -> Bool {
  proved require differ_only_in_secrets(a, b)

  claim if result { identical(a.answers, b.answers) }

  a.propose(offer) == b.propose(offer)
}
