// The state of the interface: which screen is showing, and which one a key leads to.
import extra/tui { Key, Mods }
import ./choosing_screen { Choice }
import ./dividing_screen { Draft }
import ./ending_screen { Finale }
import ./family { Sibling, divider, picking_order }
import ./game {
  Game, has_reopened, has_same_tastes, has_taken, is_begun_after, has_fresh_picks_from,
}
import ./lots { Division, Lot }
import ./notebook_screen { Notebook }
import ./seen { Seen }
import ./swapping_screen { Bargain }
import ./watching_screen { Replay }

pub type Screen =
  | title
  | dividing(Draft)   // The player sorts their own room into lots.
  | choosing(Choice)  // The player picks one of a sibling's lots.
  | watching(Replay)  // The player watches the rest of the picks.
  | swapping(Bargain)
  | ending(Finale)

// What covers the screen for a while, and takes its keys.
pub type Overlay = notebook(Notebook) | rules | quit_question | ending_question

pub type App {
  pub readonly house_number: u32,
  pub readonly game: Game,
  pub readonly screen: Screen = :title,
  // The screen that the player has left and may return to: the last swaps while a room is waiting
  // to be shared out, or that room once they've gone back from it.
  pub readonly set_aside: Screen? = none,
  pub readonly overlay: Overlay? = none,
  pub readonly has_quit: Bool = false,
}
  // Each screen belongs to one phase. So the ending is shown exactly when the game is over, and
  // it's this game's.
  claim match @screen {
    :ending(finale) => @game.phase == :over and identical(@game.ending(), some(finale.ending))
    :title => @game.phase == :dividing and @game.room == :hall
    :dividing(_) => @game.phase == :dividing
    :choosing(choice) => @game.phase is :choosing(round) and identical(round, choice.round)
    :watching(_) | :swapping(_) => @game.phase == :divided
  }
  // A pick that the player hasn't seen is never left over from before a swap.
  claim if @screen is :choosing(choice) { has_fresh_picks_from(choice.shown_count, @game) }
  // There are swaps to go back to exactly where `u` should work.
  claim (@set_aside is some(:swapping(_))) == can_go_back(@screen, @game)
  claim if @set_aside is some(:choosing(left)) {
    @screen is :swapping(_) and is_begun_after(@game.room, left.round.division, left.round.picks)
  }
  // The question before the ending is only asked at the last swaps.
  claim if @overlay is some(:ending_question) { @screen is :swapping(_) and @game.room == :attic }

spec fn can_go_back(screen: Screen, game: Game) -> Bool {
  screen is :dividing(_) | :choosing(_) and game.room != :hall
}

// The number of the house decides the deal.
pub fn App.new(house_number: u32) -> App { App { house_number, game: Game.deal(house_number) } }

// Every key from the terminal starts here. Returns false for Ctrl-C, Ctrl-L and Ctrl-Z, which are
// left to the terminal library.
//
// A window with no space for the page shows only the question before quitting, so it takes only `q`
// and the answer to that.
pub fn App.receive(edit self, key: Key, mods: Mods, has_space: Bool) -> Bool {
  if mods == :ctrl and key is :char('c' | 'l' | 'z') { return false }

  if has_space or @overlay is some(:quit_question) {
    if mods == :plain { @press(key) } else { @dismiss() }
  } else if mods == :plain and key is :char('q' | 'Q') {
    @dismiss()  // A question that can't be seen mustn't take the key as its answer.
    @press(key)
  }

  true
}

// Acts on a key that has no modifier.
pub fn App.press(edit self, typed: Key) {
  // No key deals new values until the game is over.
  claim old @game.phase == :over or has_same_tastes(@game, old @game)

  // Only the keys for a move touch the game, and nothing else changes behind an overlay.
  spec agrees_to_end = old @overlay is some(:ending_question) and typed is :char('y' | 'Y')
  claim if old @overlay is not none and not agrees_to_end {
    identical(@screen, old @screen) and identical(@set_aside, old @set_aside)
  }

  claim identical(@game, old @game)
    or (old @overlay is none and makes_a_move(old @screen, typed))
    or agrees_to_end

  // At the player's turn, Enter gives them the lot that they've chosen. Until they have chosen one,
  // no key takes any.
  claim if old @screen is :choosing(choice) {
    if choice.is_your_turn()
        and choice.chosen is some(lot)
        and typed is :enter
        and old @overlay is none {
      has_taken(lot, old @game, @game)
    } else {
      identical(@game, old @game) or typed is :char('u' | 'U')
    }
  }

  // `u` leads to the swaps after the room before, or else it does nothing at all.
  claim if typed is :char('u' | 'U') and old @overlay is none {
    if can_go_back(old @screen, old @game) {
      @screen is :swapping(_) and Int(@game.room) == Int(old @game.room) - 1
    } else {
      identical(self, old self)
    }
  }

  // Going back or on undoes no pick or swap, and strikes no offer from the record.
  claim if typed is :char('u' | 'U' | 'm' | 'M') or agrees_to_end {
    identical(@game.piles, old @game.piles)
      and identical(@game.rounds, old @game.rounds)
      and identical(@game.answers, old @game.answers)
  }

  // A room waits through any swaps, and `m` returns to it.
  claim if old @screen is :swapping(_) and old @set_aside is some(:choosing(left)) {
    if @screen is :swapping(_) {
      identical(@set_aside, old @set_aside)
    } else {
      has_reopened(left.round.division, left.round.picks[..left.shown_count], @game)
    }
  }

  // The rules and the way out are one key away, wherever the player is. A question says for
  // itself what each key does.
  claim if typed is :char('?')
      and old @overlay is not some(:rules | :quit_question | :ending_question) {
    @overlay is some(:rules)
  }

  claim if typed is :char('q' | 'Q')
      and old @overlay is not some(:quit_question | :ending_question) {
    if old @screen is :title | :ending(_) { @has_quit } else { @overlay is some(:quit_question) }
  }

  // A game under way is only given up by answering y to that question.
  claim if @has_quit and not old @has_quit and old @screen is not :title | :ending(_) {
    old @overlay is some(:quit_question) and typed is :char('y' | 'Y')
  }

  // While an offer is left, the ending comes only by answering y to a question.
  claim if @screen is :ending(_) and old @screen is not :ending(_) {
    @game.answers.count(answer => answer.room == :attic) == 2 or agrees_to_end
  }

  // `m` asks it just where an offer would be lost. Any answer closes it, and only y does more.
  claim if old @overlay is none and old @screen is :swapping(_) and typed is :char('m' | 'M') {
    if old @game.room == :attic and old @game.offers_left() > 0 {
      identical(self, App { ..old self, overlay: :ending_question })
    } else {
      @overlay is none and @screen is not :swapping(_)
    }
  }

  claim if old @overlay is some(:ending_question) {
    if agrees_to_end {
      @overlay is none and @screen is :ending(_)
    } else {
      identical(self, App { ..old self, overlay: none })
    }
  }

  key = without_capital(typed)
  match edit @overlay {
    none => @press_with_no_overlay(key)
    some(:notebook(notebook)) => match key {
      :char('q') => @quit_or_ask()
      :char('?') => @overlay = :rules
      else => if notebook.press(key, @game.seen()) { @overlay = none }
    }
    some(:rules) => if key is :char('q') { @quit_or_ask() } else { @overlay = none }
    some(:quit_question) => if key is :char('y') { @has_quit = true } else { @overlay = none }
    some(:ending_question) => {
      @overlay = none
      if key is :char('y') { @move_on() }
    }
  }
}

// Closes the rules or a question, and does nothing more.
pub fn App.dismiss(edit self) {
  claim if old @overlay is some(:notebook(_)) {
    identical(self, old self)
  } else {
    identical(self, App { ..old self, overlay: none })
  }

  if @overlay is some(:rules | :quit_question | :ending_question) { @overlay = none }
}

// A capital does what its small letter does, so the screens are only ever given small letters.
fn without_capital(key: Key) -> Key {
  if key is :char(letter) { :char(letter.lower_ascii()) } else { key }
}

spec fn makes_a_move(screen: Screen, key: Key) -> Bool {
  match screen {
    :dividing(_) | :choosing(_) => key is :enter | :char('u' | 'U')
    :swapping(_) => key is :enter | :char('m' | 'M')
    :ending(_) => key is :char('r' | 'R')
    :title | :watching(_) => false
  }
}

// Proves that Caps Lock makes no difference, wherever the player is. Nothing calls this.
pub fn a_capital_acts_as_its_small_letter(edit a: App, edit b: App, capital: Char, small: Char) {
  proved require identical(a, b)
  proved require capital is 'A'..='Z' and Int(small) - Int('a') == Int(capital) - Int('A')

  claim identical(a, b)

  a.press(:char(capital))
  b.press(:char(small))
}

// Proves that `u` and then `m` change nothing at all. Nothing calls this.
pub fn going_back_and_on_again_changes_nothing(edit app: App) {
  proved require app.overlay is none and can_go_back(app.screen, app.game)

  claim identical(app, old app)

  spec before = app
  app.press(:char('u'))
  prove identical(app.set_aside, some(before.screen))
    and identical(some(app.screen), before.set_aside)
  prove app.overlay is none and has_same_tastes(app.game, before.game)
  app.press(:char('m'))
  prove identical(app.set_aside, before.set_aside) and app.game.room == before.game.room

  prove identical(app.game.phase, before.game.phase) by {
    if before.screen is :choosing(left) {
      game.a_room_reopens_the_same(before.game, app.game, left.round, left.shown_count)
    }
  }
}

// Proves that `u` makes up for a stray `m`, with the very same offers left. Nothing calls this.
pub fn the_swaps_are_as_they_were_left(edit app: App) {
  proved require app.overlay is none and app.screen is :swapping(_) and app.game.room != :attic

  claim identical(app.game, old app.game) and identical(app.screen, old app.screen)

  app.press(:char('m'))
  app.press(:char('u'))
}

fn App.press_with_no_overlay(edit self, key: Key) {
  proved require @overlay is none

  match key {
    :char('q') => @quit_or_ask()
    :char('?') => @overlay = :rules
    :char('n') if @notebook_page() is some(sibling) => @overlay = :notebook(Notebook.new(sibling))
    :char('u') => @go_back()
    else => @press_on_screen(key)
  }
}

fn App.press_on_screen(edit self, key: Key) {
  proved require @overlay is none

  match edit @screen {
    :title => if key is :enter | :char(' ') { @screen = :dividing(Draft.new()) }
    :dividing(draft) => if draft.press(key, @game.room) is some(division) { @divide(division) }
    :choosing(choice) => if choice.press(key) is some(lot) { @take_lot(lot) }
    :watching(replay) => if replay.press(key) { @screen = :swapping(Bargain.new()) }
    :swapping(bargain) => match bargain.press(key, @game.seen()) {
      none => {}
      some(:propose(offer)) => {
        is_accepted = @game.propose(offer)  // allow(slow-guard): the piles are small
        bargain.hear(is_accepted)
      }
      some(:move_on) => if @would_lose_offers() { @overlay = :ending_question } else { @move_on() }
    }
    :ending(finale) => if key is :char('r') { @play_again() } else { finale.press(key) }
  }
}

// Nothing is saved, so this asks first if a game is under way.
fn App.quit_or_ask(edit self) {
  if @screen is :title | :ending(_) { @has_quit = true } else { @overlay = :quit_question }
}

// Whose page the notebook opens at. It stays shut while the stickers go on, since it has them all.
fn App.notebook_page(self) -> Sibling? {
  match @screen {
    :dividing(_) => picking_order(@game.room)[0]
    :choosing(choice) => if choice.is_your_turn() { divider(@game.room) } else { none }
    :swapping(bargain) => bargain.partner()
    :title | :watching(_) | :ending(_) => none
  }
}

fn App.play_again(edit self) {
  self = App.new(@house_number +% 1)
  @screen = :dividing(Draft.new())
}

fn App.divide(edit self, division: Division) {
  before = @game.seen()
  @game.divide(division)  // allow(slow-guard): it looks at eight objects
  (@screen, @set_aside) = (latest_picks(@game, before), none)
}

fn App.take_lot(edit self, lot: Lot) {
  before = @game.seen()
  @game.take_lot(lot)  // allow(slow-guard): at most two lots are taken
  (@screen, @set_aside) = (latest_picks(@game, before), none)
}

fn latest_picks(game: Game, take before: Seen) -> Screen {
  round = game.rounds.last() else panic("a room has just been shared out")
  :watching(Replay.new(before, round))
}

// There's no going back from the ending.
fn App.would_lose_offers(self) -> Bool { @game.room == :attic and @game.offers_left() > 0 }

fn App.move_on(edit self) {
  proved require @screen is :swapping(_) and @overlay is none

  @game.move_on(if @set_aside is some(:choosing(choice)) { choice.so_far() } else { none })
  if @game.ending() is some(ending) {
    @screen = :ending(Finale.new(ending, @house_number))
  } else {
    (@screen, @set_aside) = (room_screen(@game, @set_aside), @screen)
  }
}

// `left` is the room's screen as the player left it, if they've been in before.
fn room_screen(game: Game, left: Screen?) -> Screen {
  if game.phase is :choosing(round) {
    :choosing(
      if left is some(:choosing(choice)) { choice.resumed(round) } else { Choice.new(round) }
    )
  } else {
    :dividing(if left is some(:dividing(draft)) { draft } else { Draft.new() })
  }
}

fn App.go_back(edit self) {
  some(:swapping(bargain)) = @set_aside else return
  @game.go_back()
  (@screen, @set_aside) = (:swapping(bargain), @screen)
}
