// Plays the same keys in two houses where Bea, Cal and Dot have different secrets, but happen to
// choose alike. The player mustn't be able to tell the two apart before the ending.
import random { Rng }
import ./app { with_game }
import ./family { divider, picking_order }
import ./helpers { any_division, down, frame_after, left, right, up }
import ./house { Room }
import ./taste { Taste }

// A whole game that visits every screen and overlay. Only its last step reaches the ending.
fn tour(edit rng: Rng) -> List<Text> {
  look_around: List<Text> = ["n", right, right, right, "n", "?", " ", "q", "n"]
  var keys: List<Text> = ["\r"]
  for room in Room.all {
    if divider(room) == :you {
      for lot in any_division(room, edit rng).places { keys.push("{lot + 1}") }
      keys += look_around + ["\r", " ", " ", " "]
    } else {
      turn = picking_order(room).find(:you) else panic("the player picks")
      keys += [" ", " ", "\r", "1", "2", "3", "4", right.repeat(rng.below(4))]
      keys += look_around + ["\r"]
      for _ in turn..3 { keys.push(" ") }
    }

    if room == :attic { keys += ["m", "n"] }
    for partner in rng.sample(["b", "c", "d"], 3) {
      keys += [
        partner,
        left,
        down.repeat(rng.below(9)),
        " ",
        right,
        up.repeat(rng.below(9)),
        " ",
        "\r",
      ]
    }

    keys += look_around
    keys += if room == :attic { ["my"] } else { ["m", "u", "m"] }
  }

  keys
}

// Whether siblings with these tastes would have made the same lots, placed the same stickers and
// given the same answers.
fn would_choose_alike(tastes: [Taste; 4], played: Game) -> Bool {
  var game = Game.new(tastes)
  for round in played.rounds {
    if game.phase is :choosing(open) {
      if open.taken().has(round.lot_of(:you)) { return false }
      game.take_lot(round.lot_of(:you))
    } else {
      game.divide(round.division)
    }

    if game.rounds.last() != round { return false }
    for answer in played.answers.filter(each => each.room == game.room) {
      if game.propose(answer.offer) != answer.is_accepted { return false }
    }

    game.move_on()
  }

  true
}

// Gives the three siblings other kinds and keepsakes and doubles their numbers, which changes no
// choice. Then it redraws each number, unless that would change one.
fn other_secrets(played: Game, edit rng: Rng) -> [Taste; 4] {
  var tastes = played.ending()?.tastes else panic("the game didn't end")
  for at in 1..4 {
    other = taste.deal(edit rng, house.Kind.all[rng.below(6)])
    tastes[at].interests = other.interests
    tastes[at].keepsakes = other.keepsakes
    for edit value in tastes[at].values { value *= 2 }
    for edit bonus in tastes[at].bonuses { bonus *= 2 }
  }

  for at in 1..4 {
    for i in 0..60 {
      var tried = copy tastes
      edit number = if i < 48 { tried[at].values[i] } else { tried[at].bonuses[i - 48] }
      number = u8(rng.below(24))
      if would_choose_alike(tried, played) { tastes = tried }
    }
  }

  tastes
}

test "no screen gives a secret away before the ending" (house_number: u32, seed: u32) {
  set_time_limit(120s)
  var rng = random.new(seed), rehearsal = App.new(house_number)
  keys = tour(edit rng)
  _ = frame_after(edit rehearsal, keys.join(""))

  var app = App.new(house_number)
  var twin = with_game(house_number +% 1, Game.new(other_secrets(rehearsal.game, edit rng)))

  for key in [""] + keys[..keys.size - 1] {
    expect frame_after(edit app, key).runs() == frame_after(edit twin, key).runs()
  }

  // The numbers do differ, as the ending shows.
  expect frame_after(edit app, "my{left}").text().lines()[3..]
    != frame_after(edit twin, "my{left}").text().lines()[3..]
}
