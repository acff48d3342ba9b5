// Proofs about two keys, or two games. They're plain functions only because a claim can't press a
// key itself, and nothing calls them.
part of app

// Proves that Caps Lock makes no difference, wherever the player is.
pub fn a_capital_acts_as_its_small_letter(edit a: App, edit b: App, capital: Char, small: Char) {
  proved require identical(a, b)
  proved require capital is 'A'..='Z' and Int(small) - Int('a') == Int(capital) - Int('A')

  claim identical(a, b)

  a.press(:char(capital))
  b.press(:char(small))
}

// Proves that `u` and then `m` change nothing at all.
pub fn going_back_and_on_again_changes_nothing(edit app: App) {
  proved require app.overlay is none and can_go_back(app.screen, app.game)

  claim identical(app, old app)

  spec before = app
  app.press(:char('u'))
  prove identical(app.set_aside, some(before.screen))
    and identical(some(app.screen), before.set_aside)
  prove app.overlay is none and has_same_tastes(app.game, before.game)
  app.press(:char('m'))
  prove identical(app.set_aside, before.set_aside) and app.game.room == before.game.room

  prove identical(app.game.phase, before.game.phase) by {
    if before.screen is :choosing(left) {
      game.a_room_reopens_the_same(before.game, app.game, left.round, left.shown_count)
    }
  }
}

// Proves that `u` makes up for a stray `m`, with the very same offers left.
pub fn the_swaps_are_as_they_were_left(edit app: App) {
  proved require app.overlay is none and app.screen is :swapping(_) and app.game.room != :attic

  claim identical(app.game, old app.game) and identical(app.screen, old app.screen)

  app.press(:char('m'))
  app.press(:char('u'))
}
