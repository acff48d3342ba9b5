// Proves that a sibling's values stay hidden until the ending. Nothing calls this code.
//
// Take two houses that deal the player the same taste, and the others anything at all. They start
// out alike, they stay alike while the same keys bring the same stickers and answers, and houses
// that are alike are drawn the same.
import extra/tui { Key }
import ./app { App }
import ./game { differ_only_in_secrets }
import ./seen { Seen }
import ./view

// The house's number is left out, since it decides the deal and so is a secret too.
spec fn are_alike(a: App, b: App) -> Bool {
  differ_only_in_secrets(a.game, b.game)
    and identical(a.screen, b.screen)
    and identical(a.overlay, b.overlay)
    and a.has_quit == b.has_quit
}

pub proof fn houses_start_alike(one: u32, other: u32) {
  claim if App.new(one) returns a and App.new(other) returns b {
    if identical(a.game.seen().your_taste, b.game.seen().your_taste) { are_alike(a, b) }
  }
}

pub proof fn alike_houses_look_the_same(a: App, b: App) {
  require are_alike(a, b)

  claim if view.page_for(a) returns one and view.page_for(b) returns other { identical(one, other) }
}

// This covers the key that deals the next house too.
pub fn houses_stay_alike(edit a: App, edit b: App, key: Key) {
  proved require are_alike(a, b)

  claim if a.game.phase != :over and has_same_clues(a.game.seen(), b.game.seen()) {
    are_alike(a, b)
  }

  prove identical(a.game.seen(), b.game.seen())
  spec was = a.screen
  a.press(key)
  b.press(key)

  // The proof is quicker and steadier when it takes one kind of screen at a time.
  spec is_hidden = a.game.phase != :over and has_same_clues(a.game.seen(), b.game.seen())
  prove if is_hidden and was is :title | :picking(_) { are_alike(a, b) }
  prove if is_hidden and was is :dividing(_) { are_alike(a, b) }
  prove if is_hidden and was is :swapping(_) {
    identical(a.game.answers.last(), b.game.answers.last())
  }

  prove if is_hidden and was is :swapping(_) { identical(a.screen, b.screen) }
  prove if is_hidden and was is :swapping(_) { identical(a.game.piles, b.game.piles) }
  prove if is_hidden and was is :swapping(_) { are_alike(a, b) }
  prove if is_hidden and was is :ending(_) { are_alike(a, b) }
}

spec fn has_same_clues(a: Seen, b: Seen) -> Bool {
  identical(a.your_taste, b.your_taste)
    and identical(a.rounds, b.rounds)
    and identical(a.answers, b.answers)
}
