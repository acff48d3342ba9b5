// What App.press claims, in the same order. Each compares the app before and after one key.
part of app

// A key that makes no move leaves the game alone, and the screens too if they're behind an overlay.
spec fn only_moves_change_the_game(before: App, key: Key, after: App) -> Bool {
  has_same_screens =
    identical(after.screen, before.screen) and identical(after.set_aside, before.set_aside)
  makes_a_move(before, key)
    or (identical(after.game, before.game) and (before.overlay is none or has_same_screens))
}

spec fn makes_a_move(app: App, key: Key) -> Bool {
  match app.overlay {
    none => match app.screen {
      :dividing(_) | :choosing(_) => key is :enter | :char('u' | 'U')
      :swapping(_) => key is :enter | :char('m' | 'M')
      :ending(_) => key is :char('r' | 'R')
      :title | :watching(_) => false
    }
    some(:ending_question) => key is :char('y' | 'Y')
    some(:notebook(_) | :rules | :quit_question) => false
  }
}

// At the player's turn, Enter gives them the lot that they've chosen. Until they have chosen one,
// no key takes any.
spec fn enter_takes_the_chosen_lot(before: App, key: Key, after: App) -> Bool {
  if before.screen is :choosing(choice) {
    if choice.is_your_turn()
        and choice.chosen is some(lot)
        and key is :enter
        and before.overlay is none {
      has_taken(lot, before.game, after.game)
    } else {
      identical(after.game, before.game) or key is :char('u' | 'U')
    }
  }
}

// `u` leads to the swaps after the room before, or else it does nothing at all.
spec fn u_goes_back_one_room(before: App, key: Key, after: App) -> Bool {
  if key is :char('u' | 'U') and before.overlay is none {
    if can_go_back(before.screen, before.game) {
      after.screen is :swapping(_) and Int(after.game.room) == Int(before.game.room) - 1
    } else {
      identical(after, before)
    }
  }
}

spec fn can_go_back(screen: Screen, game: Game) -> Bool {
  screen is :dividing(_) | :choosing(_) and game.room != :hall
}

spec fn u_and_m_undo_nothing(before: App, key: Key, after: App) -> Bool {
  if key is :char('u' | 'U' | 'm' | 'M') { has_same_record(before.game, after.game) }
}

// No pick or swap has been undone, and no offer has been struck from the record.
spec fn has_same_record(a: Game, b: Game) -> Bool {
  identical(a.piles, b.piles) and identical(a.rounds, b.rounds) and identical(a.answers, b.answers)
}

// A sibling's room that the player has gone back from waits, and moving on returns to it.
spec fn a_room_waits_through_any_swaps(before: App, after: App) -> Bool {
  if before.screen is :swapping(_) and before.set_aside is some(:choosing(left)) {
    if after.screen is :swapping(_) {
      identical(after.set_aside, before.set_aside)
    } else {
      has_reopened(left.round.division, left.round.picks[..left.shown_count], after.game)
    }
  }
}

// This and the next hold wherever the player is, but a question says for itself what each key does.
spec fn the_rules_are_one_key_away(before: App, key: Key, after: App) -> Bool {
  if key is :char('?') and before.overlay is not some(:rules | :quit_question | :ending_question) {
    after.overlay is some(:rules)
  }
}

spec fn q_quits_or_asks(before: App, key: Key, after: App) -> Bool {
  if key is :char('q' | 'Q') and before.overlay is not some(:quit_question | :ending_question) {
    if before.screen is :title | :ending(_) {
      after.has_quit
    } else {
      after.overlay is some(:quit_question)
    }
  }
}

spec fn only_y_gives_up_a_game(before: App, key: Key, after: App) -> Bool {
  if after.has_quit and not before.has_quit and before.screen is not :title | :ending(_) {
    before.overlay is some(:quit_question) and key is :char('y' | 'Y')
  }
}

spec fn m_asks_just_where_an_offer_would_be_lost(before: App, key: Key, after: App) -> Bool {
  if before.overlay is none and before.screen is :swapping(_) and key is :char('m' | 'M') {
    if before.game.room == :attic and before.game.offers_left() > 0 {
      identical(after, App { ..before, overlay: :ending_question })
    } else {
      after.overlay is none and after.screen is not :swapping(_)
    }
  }
}

// Any answer closes the question, and only y does more.
spec fn y_brings_the_ending(before: App, key: Key, after: App) -> Bool {
  if before.overlay is some(:ending_question) {
    if key is :char('y' | 'Y') {
      after.overlay is none
        and after.screen is :ending(_)
        and has_same_record(before.game, after.game)
    } else {
      identical(after, App { ..before, overlay: none })
    }
  }
}

// While an offer is left, there's no other way to the ending.
spec fn only_y_gives_up_an_offer(before: App, key: Key, after: App) -> Bool {
  if after.screen is :ending(_) and before.screen is not :ending(_) {
    after.game.answers.count(answer => answer.room == :attic) == 2
      or (before.overlay is some(:ending_question) and key is :char('y' | 'Y'))
  }
}
