// The state of the interface: which screen is showing, and which one a key leads to.
part claims/app, proofs/app

import extra/tui { Key, Mods }
import ./choosing_screen { Choice }
import ./dividing_screen { Draft }
import ./ending_screen { Finale }
import ./family { Sibling, divider, picking_order }
import ./game {
  Game, has_fresh_picks_from, has_reopened, has_same_tastes, has_taken, is_begun_after,
}
import ./lots { Division, Lot }
import ./notebook_screen { Notebook }
import ./seen { Seen }
import ./swapping_screen { Bargain }
import ./watching_screen { Replay }

pub type Screen =
  | title
  | dividing(Draft)   // The player sorts their own room into lots.
  | choosing(Choice)  // The player picks one of a sibling's lots.
  | watching(Replay)  // The player watches the rest of the picks.
  | swapping(Bargain)
  | ending(Finale)

// What covers the screen for a while, and takes its keys.
pub type Overlay = notebook(Notebook) | rules | quit_question | ending_question

pub type App {
  pub readonly house_number: u32,
  pub readonly game: Game,
  pub readonly screen: Screen = :title,
  // The screen that the player has left and may return to: the last swaps while a room is waiting
  // to be shared out, or that room once they've gone back from it.
  pub readonly set_aside: Screen? = none,
  pub readonly overlay: Overlay? = none,
  pub readonly has_quit: Bool = false,
}
  // Each screen belongs to one phase. So the ending is shown exactly when the game is over, and
  // it's this game's.
  claim match @screen {
    :ending(finale) => @game.phase == :over and identical(@game.ending(), some(finale.ending))
    :title => @game.phase == :dividing and @game.room == :hall
    :dividing(_) => @game.phase == :dividing
    :choosing(choice) => @game.phase is :choosing(round) and identical(round, choice.round)
    :watching(_) | :swapping(_) => @game.phase == :divided
  }
  // A pick that the player hasn't seen is never left over from before a swap.
  claim if @screen is :choosing(choice) { has_fresh_picks_from(choice.shown_count, @game) }
  // There are swaps to go back to exactly where `u` should work.
  claim (@set_aside is some(:swapping(_))) == can_go_back(@screen, @game)
  claim if @set_aside is some(:choosing(left)) {
    @screen is :swapping(_) and is_begun_after(@game.room, left.round.division, left.round.picks)
  }
  // The question before the ending is only asked at the last swaps.
  claim if @overlay is some(:ending_question) { @screen is :swapping(_) and @game.room == :attic }

// The number of the house decides the deal.
pub fn App.new(house_number: u32) -> App { App { house_number, game: Game.deal(house_number) } }

// Every key from the terminal starts here. Returns false for Ctrl-C, Ctrl-L and Ctrl-Z, which are
// left to the terminal library.
//
// A window with no space for the page shows only the question before quitting, so it takes only `q`
// and the answer to that.
pub fn App.receive(edit self, key: Key, mods: Mods, has_space: Bool) -> Bool {
  if mods == :ctrl and key is :char('c' | 'l' | 'z') { return false }

  if has_space or @overlay is some(:quit_question) {
    if mods == :plain { @press(key) } else { @dismiss() }
  } else if mods == :plain and key is :char('q' | 'Q') {
    @dismiss()  // A question that can't be seen mustn't take the key as its answer.
    @press(key)
  }

  true
}

// Acts on a key that has no modifier. The claims are spelled out in claims/app.stet.
pub fn App.press(edit self, typed: Key) {
  // The game
  claim old @game.phase == :over or has_same_tastes(@game, old @game)
  claim only_moves_change_the_game(old self, typed, self)
  claim enter_takes_the_chosen_lot(old self, typed, self)

  // Going back
  claim u_goes_back_one_room(old self, typed, self)
  claim u_and_m_undo_nothing(old self, typed, self)
  claim a_room_waits_through_any_swaps(old self, self)

  // The rules and quitting
  claim the_rules_are_one_key_away(old self, typed, self)
  claim q_quits_or_asks(old self, typed, self)
  claim only_y_gives_up_a_game(old self, typed, self)

  // The question before the ending
  claim m_asks_just_where_an_offer_would_be_lost(old self, typed, self)
  claim y_brings_the_ending(old self, typed, self)
  claim only_y_gives_up_an_offer(old self, typed, self)

  key = without_capital(typed)
  match edit @overlay {
    none => @press_with_no_overlay(key)
    some(:notebook(notebook)) => match key {
      :char('q') => @quit_or_ask()
      :char('?') => @overlay = :rules
      else => if notebook.press(key, @game.seen()) { @overlay = none }
    }
    some(:rules) => if key is :char('q') { @quit_or_ask() } else { @overlay = none }
    some(:quit_question) => if key is :char('y') { @has_quit = true } else { @overlay = none }
    some(:ending_question) => {
      @overlay = none
      if key is :char('y') { @move_on() }
    }
  }
}

// Closes the rules or a question, and does nothing more.
pub fn App.dismiss(edit self) {
  claim if old @overlay is some(:notebook(_)) {
    identical(self, old self)
  } else {
    identical(self, App { ..old self, overlay: none })
  }

  if @overlay is some(:rules | :quit_question | :ending_question) { @overlay = none }
}

// A capital does what its small letter does, so the screens are only ever given small letters.
fn without_capital(key: Key) -> Key {
  if key is :char(letter) { :char(letter.lower_ascii()) } else { key }
}

fn App.press_with_no_overlay(edit self, key: Key) {
  proved require @overlay is none

  match key {
    :char('q') => @quit_or_ask()
    :char('?') => @overlay = :rules
    :char('n') if @notebook_page() is some(sibling) => @overlay = :notebook(Notebook.new(sibling))
    :char('u') => @go_back()
    else => @press_on_screen(key)
  }
}

fn App.press_on_screen(edit self, key: Key) {
  proved require @overlay is none

  match edit @screen {
    :title => if key is :enter | :char(' ') { @screen = :dividing(Draft.new()) }
    :dividing(draft) => if draft.press(key, @game.room) is some(division) { @divide(division) }
    :choosing(choice) => if choice.press(key) is some(lot) { @take_lot(lot) }
    :watching(replay) => if replay.press(key) { @screen = :swapping(Bargain.new()) }
    :swapping(bargain) => match bargain.press(key, @game.seen()) {
      none => {}
      some(:propose(offer)) => {
        is_accepted = @game.propose(offer)  // allow(slow-guard): the piles are small
        bargain.hear(is_accepted)
      }
      some(:move_on) => if @would_lose_offers() { @overlay = :ending_question } else { @move_on() }
    }
    :ending(finale) => if key is :char('r') { @play_again() } else { finale.press(key) }
  }
}

// Nothing is saved, so this asks first if a game is under way.
fn App.quit_or_ask(edit self) {
  if @screen is :title | :ending(_) { @has_quit = true } else { @overlay = :quit_question }
}

// Whose page the notebook opens at. It stays shut while the stickers go on, since it has them all.
fn App.notebook_page(self) -> Sibling? {
  match @screen {
    :dividing(_) => picking_order(@game.room)[0]
    :choosing(choice) => if choice.is_your_turn() { divider(@game.room) } else { none }
    :swapping(bargain) => bargain.partner()
    :title | :watching(_) | :ending(_) => none
  }
}

fn App.play_again(edit self) {
  self = App.new(@house_number +% 1)
  @screen = :dividing(Draft.new())
}

fn App.divide(edit self, division: Division) {
  before = @game.seen()
  @game.divide(division)  // allow(slow-guard): it looks at eight objects
  (@screen, @set_aside) = (latest_picks(@game, before), none)
}

fn App.take_lot(edit self, lot: Lot) {
  before = @game.seen()
  @game.take_lot(lot)  // allow(slow-guard): at most two lots are taken
  (@screen, @set_aside) = (latest_picks(@game, before), none)
}

fn latest_picks(game: Game, take before: Seen) -> Screen {
  round = game.rounds.last() else panic("a room has just been shared out")
  :watching(Replay.new(before, round))
}

// There's no going back from the ending.
fn App.would_lose_offers(self) -> Bool { @game.room == :attic and @game.offers_left() > 0 }

fn App.move_on(edit self) {
  proved require @screen is :swapping(_) and @overlay is none

  @game.move_on(if @set_aside is some(:choosing(choice)) { choice.so_far() } else { none })
  if @game.ending() is some(ending) {
    @screen = :ending(Finale.new(ending, @house_number))
  } else {
    (@screen, @set_aside) = (room_screen(@game, @set_aside), @screen)
  }
}

// `left` is the room's screen as the player left it, if they've been in before.
fn room_screen(game: Game, left: Screen?) -> Screen {
  if game.phase is :choosing(round) {
    :choosing(
      if left is some(:choosing(choice)) { choice.resumed(round) } else { Choice.new(round) }
    )
  } else {
    :dividing(if left is some(:dividing(draft)) { draft } else { Draft.new() })
  }
}

fn App.go_back(edit self) {
  some(:swapping(bargain)) = @set_aside else return
  @game.go_back()
  (@screen, @set_aside) = (:swapping(bargain), @screen)
}
