// Plays whole games by their keys, and checks what each screen says against the plain model.
import random { Rng }
import extra/tui { Frame }
import ./app { App }
import ./helpers { any_division, dealt_tastes, frame_after, words_at }
import ./house { Object, Pair, Room }
import ./lots { Division, Sticker }
import ./model { Owners, given, in_lot, orders, worth_of }
import ./taste { Taste }

// The real app, and beside it what the model says has happened.
type Play { app: App, tastes: [Taste; 4], owners: Owners = Map(), stickers: List<Sticker> = [] }

test "every screen agrees with the model" (house_number: u32, seed: u32) {
  set_time_limit(120s)
  var play = Play { app: App.new(house_number), tastes: dealt_tastes(house_number) }
  var rng = random.new(seed)
  _ = play.send("\r")
  for room in Room.all {
    division = any_division(room, edit rng)
    play.sort_into_lots(division)
    play.watch_stickers(division)
    _ = play.send("m")
  }
}

fn Play.send(edit self, keys: Str) -> Frame { frame_after(edit @app, keys) }

fn Play.yours(self, owners: Owners) -> Int { worth_of(owners, :you, @tastes[0]) }

fn label(object: Object) -> Text { "{object.kind.symbol} {object.title}" }

fn pair_with(object: Object) -> Pair? {
  Pair.all.first_where(pair => [pair.first, pair.second].has(object))
}

// Where the other half of this object's pair is, and what the pair is worth to the player.
fn Play.goes_with(self, object: Object, room: Room) -> Text? {
  pair = try pair_with(object)
  other = if object == pair.first { pair.second } else { pair.first }
  home = Room.all[Int(other) / 8]
  place = @owners.get(other)?.title else if home == room { "here" } else { home.title }
  "{other.title} ({place})" + if @tastes[0].bonuses[Int(pair)] > 0 { " +8" } else { "" }
}

// Checks the table of objects and the four lots, when the first `placed` objects are in a lot.
fn Play.check_room(self, frame: Frame, division: Division, placed: Int) {
  expect words_at(frame, 0).ends_with("Your pile is worth {@yours(@owners)}")
  for slot, lot in division.places {
    object = Object.all[8 * Int(division.room) + slot]
    value = @tastes[0].values[Int(object)]
    expect words_at(frame, 4 + slot, 2, 3) == if slot < placed { "{lot + 1}" } else { "·" }
    expect words_at(frame, 4 + slot, 6, 47)
      == "{label(object)} {object.kind.name} {value} {"■".repeat(value)}"
    expect words_at(frame, 4 + slot, 53) == (@goes_with(object, division.room) else "")
  }

  for lot in 0..4 {
    objects = in_lot(division, lot).filter(object => Int(object) % 8 < placed)
    for i in 0..5 {
      expect words_at(frame, 13 + i, 20 * lot + 1, 17)
        == (objects.get(i).map(each => label(each)) else "")
    }

    gain = @yours(given(@owners, objects, :you)) - @yours(@owners)
    expect words_at(frame, 18, 20 * lot, 20).ends_with(" +{gain} to you ╯")
  }
}

fn Play.sort_into_lots(edit self, division: Division) {
  for slot, lot in division.places {
    frame = @send("{lot + 1}")
    @check_room(frame, division, placed: slot + 1)

    for turn, sibling in orders[Int(division.room)] {
      kinds = @stickers.filter(each => each.sibling == sibling).map(each => each.object.kind.symbol)
      trail = if kinds.is_empty() { "?" } else { kinds.join(" ") }
      expect words_at(frame, 21, 20 * turn, 20) == "{sibling.title} {trail}"
    }
  }
}

fn Play.watch_stickers(edit self, division: Division) {
  var after = copy @owners
  stickers = model.divide(edit after, division, @tastes)
  for shown in 1..=3 {
    frame = @send("\r")
    @check_room(frame, division, placed: 8)
    expect frame.text().count("●") == 2 * shown
    for turn, sticker in stickers[..shown] {
      expect words_at(frame, 4 + Int(sticker.object) % 8, 5, 1) == "●"
      at = in_lot(division, sticker.lot).find(sticker.object) else panic("it's in its lot")
      expect words_at(frame, 13 + at, 20 * sticker.lot + 18, 1) == "●"

      told = words_at(frame, 19 + turn)
      expect told.starts_with(sticker.sibling.title)
      expect told.ends_with(" the {sticker.object.title}, and takes lot {sticker.lot + 1}.")
    }

    for lot in 0..4 {
      taker = after.get(in_lot(division, lot)[0]) else panic("every lot is taken")
      is_known = shown == 3 or stickers[..shown].any(each => each.lot == lot)
      heading = words_at(frame, 12, 20 * lot + 1, 18)
      expect heading.starts_with(
        if is_known { "Lot {lot + 1}: {taker.title}" } else { "Lot {lot + 1} ─" }
      )
      if shown == 3 and taker == :you { expect words_at(frame, 22) == "You keep lot {lot + 1}." }
    }
  }

  @owners = after
  @stickers += stickers
  _ = @send("\r")
}
