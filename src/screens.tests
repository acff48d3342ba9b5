// Plays whole games by their keys, and checks what each screen says against the plain model.
import random { Rng }
import extra/term_ui as ui
import extra/tui { Frame }
import ./app { App }
import ./family { Sibling }
import ./game { Answer }
import ./helpers { color_of, dealt_tastes, down, frame_after, left, offers_on, right, up, words_at }
import ./house { Kind, Object, Pair, Room }
import ./lots { Division, Pick }
import ./model { Owners, dividers, given, in_lot, orders, worth_of }
import ./rounds { OpenRound }
import ./swaps { Offer }
import ./taste { Taste }
import ./ink

// The real app, and beside it what the model says has happened.
type Play {
  app: App,
  tastes: [Taste; 4],
  owners: Owners = Map(),
  picks: List<Pick> = [],
  divisions: List<Division> = [],
  answers: List<Answer> = [],
  ahead: OpenRound? = none,  // a sibling's room that the player has gone back from
}

test "every screen agrees with the model" (house_number: u32, seed: u32) {
  set_time_limit(120s)
  var play = Play { app: App.new(house_number), tastes: dealt_tastes(house_number) }
  var rng = random.new(seed)
  _ = play.send("\r")
  for room in Room.all {
    division = if play.ahead.take() is some(shown) {
      model.revisit(play.owners, shown, play.tastes).division
    } else {
      model.divide(play.owners, room, play.tastes, edit rng)
    }

    if dividers[Int(room)] == :you { play.sort_into_lots(division) }
    play.watch_picks(division, edit rng)
    look_at = rng.below(3)
    for made in 0..2 {
      if made == look_at and room.next() is some(next) { play.look_ahead(next, edit rng) }
      play.offer_a_swap(room, edit rng)
    }

    play.read_notebook("bn", opens_at: :bea)
    _ = play.send("m")
  }
}

fn Play.send(edit self, keys: Str) -> Frame { frame_after(edit @app, keys) }

// Moves on and comes straight back. A sibling has made their lots by then.
fn Play.look_ahead(edit self, next: Room, edit rng: Rng) {
  before = @send("")
  expect @send("mu").runs() == before.runs()
  if dividers[Int(next)] != :you {
    @ahead = OpenRound { division: model.divide(@owners, next, @tastes, edit rng), picks: [] }
  }
}

fn Play.yours(self, owners: Owners) -> Int { worth_of(owners, :you, @tastes[0]) }

fn label(object: Object) -> Text { "{object.kind.symbol} {object.title}" }

fn pair_with(object: Object) -> Pair? {
  Pair.all.first_where(pair => [pair.first, pair.second].has(object))
}

// Where the other half of this object's pair is, and what the pair is worth to the player.
fn Play.goes_with(self, object: Object, room: Room) -> Text? {
  pair = try pair_with(object)
  other = if object == pair.first { pair.second } else { pair.first }
  home = Room.all[Int(other) / 8]
  place = @owners.get(other)?.title else if home == room { "here" } else { home.title }
  "{other.title} ({place})" + if @tastes[0].bonuses[Int(pair)] > 0 { " +8" } else { "" }
}

// Checks the table of objects and the four lots, when the first `placed` objects are in a lot.
fn Play.check_room(self, frame: Frame, division: Division, placed: Int, worth: Int) {
  expect ui.highlighted_text(frame).lines()[0].trim() == division.room.title
  expect words_at(frame, 0).ends_with("Attic Your pile is worth {worth}")
  for slot, lot in division.places {
    object = Object.all[8 * Int(division.room) + slot]
    value = @tastes[0].values[Int(object)]
    expect words_at(frame, 4 + slot, 2, 3) == if slot < placed { "{lot + 1}" } else { "·" }
    expect words_at(frame, 4 + slot, 6, 47)
      == "{label(object)} {object.kind.name} {value} {"■".repeat(value)}"
    expect words_at(frame, 4 + slot, 53) == (@goes_with(object, division.room) else "")
  }

  for lot in 0..4 {
    objects = in_lot(division, lot).filter(object => Int(object) % 8 < placed)
    for i in 0..5 {
      expect words_at(frame, 13 + i, 20 * lot + 1, 17)
        == (objects.get(i).map(each => label(each)) else "")
    }

    gain = @yours(given(@owners, objects, :you)) - @yours(@owners)
    expect words_at(frame, 18, 20 * lot, 20).ends_with(" +{gain} to you ╯")
  }
}

fn Play.sort_into_lots(edit self, division: Division) {
  for slot, lot in division.places {
    frame = @send("{lot + 1}")
    @check_room(frame, division, placed: slot + 1, worth: @yours(@owners))

    for turn, sibling in orders[Int(division.room)] {
      expect words_at(frame, 21, 20 * turn, 20) == "{sibling.title} {@trail(sibling)}"
    }
  }
}

fn Play.trail(self, sibling: Sibling) -> Text {
  kinds =
    @picks.filter(each => each.sibling == sibling).filter_map(each => each.sticker?.kind.symbol)
  if kinds.is_empty() { "?" } else { kinds.join(" ") }
}

fn Play.watch_picks(edit self, division: Division, edit rng: Rng) {
  var after = copy @owners
  picks = model.share_out(edit after, division, @tastes, edit rng)
  divider = dividers[Int(division.room)]
  for shown in 0..=3 {
    if shown == 0 and divider == :you { continue }

    frame = @send(if shown == 0 { "" } else { "\r" })
    counted = if shown == 3 and divider != :you { @yours(after) } else { @yours(@owners) }
    @check_room(frame, division, placed: 8, worth: counted)
    check_picks(frame, division, picks[..shown])
    if divider != :you {
      expect words_at(frame, 1) == "{division.room.mood} {divider.title} divided this room."
      if shown < 3 { @check_order(frame, division.room) }
    }

    if shown == 3 {
      keeps = if divider == :you { "You keep" } else { "{divider.title} keeps" }
      expect words_at(frame, 22) == "{keeps} lot {left_over(picks) + 1}."
    } else if picks[shown].sibling == :you {
      @choose(shown, picks[shown].lot)
    } else {
      expect words_at(frame, 19 + shown) == "{picks[shown].sibling.title} is still looking…"
    }
  }

  @owners = after
  @picks += picks
  @divisions.push(division)
  _ = @send("\r")
}

// Checks that these picks are shown, and no others.
fn check_picks(frame: Frame, division: Division, picks: [Pick]) {
  expect frame.text().count("●") == 2 * picks.count(pick => pick.sibling != :you)
  for turn, pick in picks {
    told = words_at(frame, 19 + turn)
    if pick.sibling == :you {
      expect told == "You take lot {pick.lot + 1}."
      continue
    }

    sticker = pick.sticker else panic("a sibling places a sticker")
    expect words_at(frame, 4 + Int(sticker) % 8, 5, 1) == "●"
    at = in_lot(division, pick.lot).find(sticker) else panic("it's in its lot")
    expect words_at(frame, 13 + at, 20 * pick.lot + 18, 1) == "●"
    expect told.starts_with(pick.sibling.title)
    expect told.ends_with(" the {sticker.title}, and takes lot {pick.lot + 1}.")
  }

  for lot in 0..4 {
    picker = picks.first_where(each => each.lot == lot)?.sibling
    taker = picker else dividers[Int(division.room)]
    is_known = picks.size == 3 or picker is not none
    heading = words_at(frame, 12, 20 * lot + 1, 18)
    expect heading.starts_with(
      if is_known { "Lot {lot + 1}: {taker.title}" } else { "Lot {lot + 1} ─" }
    )
  }
}

fn Play.check_order(self, frame: Frame, room: Room) {
  names = orders[Int(room)].map(each => if each == :you {
    "You"
  } else {
    "{each.title} ({@trail(each)})"
  })

  last = dividers[Int(room)]
  expect words_at(frame, 22)
    == "Picking order: {names.join(", ")}. {last.title} ({@trail(last)}) gets the last."
}

// Chooses the lot, and then reads the whole notebook, which must leave the choice as it was.
fn Play.choose(edit self, turn: Int, lot: Int) {
  waiting = @send("")
  expect words_at(waiting, 19 + turn) == "It's your turn. Choose a free lot."
  expect not waiting.text().contains("▸")

  chosen = @send("{lot + 1}")
  expect words_at(chosen, 19 + turn) == "It's your turn. Enter takes lot {lot + 1}."
  expect words_at(chosen, 12, 20 * lot + 1, 11) == "▸ Lot {lot + 1} ◂"
  @read_notebook("n", opens_at: dividers[@divisions.size])
  expect @send("").runs() == chosen.runs()
}

// What someone has, in the order that the swapping screen lists it.
fn Play.listed(self, holder: Sibling) -> List<Object> {
  Kind.all.flat_map(
    kind => Object.all.filter(each => each.kind == kind and @owners.get(each) == holder)
  )
}

// Checks the first page of one side's list.
fn Play.check_list(self, frame: Frame, column: Int, holder: Sibling, marked: [Object]) {
  expect words_at(frame, 3, column, 40) == "{holder.title} would give"
  objects = @listed(holder)
  for i, object in objects.first_items(14) {
    box = if marked.has(object) { "[x]" } else { "[ ]" }
    var line = "{box} {label(object)} {@tastes[0].values[Int(object)]}"
    if pair_with(object) is some(pair) and @tastes[0].bonuses[Int(pair)] > 0 { line += " pair +8" }
    if @picks.first_where(each => each.sticker == object) is some(pick) {
      line += " ● {pick.sibling.title[..1]}"
    }

    expect words_at(frame, 4 + i, column + 2, 38) == line
  }

  if objects.size < 14 { expect words_at(frame, 4 + objects.size, column, 40) == "" }
}

// Marks or unmarks these objects. The cursor starts at the top of the list, and ends there.
fn Play.toggle(edit self, holder: Sibling, objects: [Object]) -> Frame {
  var keys: Text = if holder == :you { left } else { right }
  for at, object in @listed(holder) {
    if objects.has(object) { keys += down.repeat(at) + " " + up.repeat(at) }
  }

  @send(keys)
}

// One to three of someone's things, in the order that they're listed.
fn Play.some_of(self, holder: Sibling, edit rng: Rng) -> List<Object> {
  chosen = model.some_of(@owners, holder, edit rng)
  @listed(holder).filter(each => chosen.has(each))
}

fn Play.offer_a_swap(edit self, room: Room, edit rng: Rng) {
  to = family.others[rng.below(3)]
  give = @some_of(:you, edit rng)
  get = @some_of(to, edit rng)
  offer = Offer { to, give: Set.of(give), get: Set.of(get) }
  earlier = @answers.filter(each => each.room == room)

  // swapping_screen.tests tries a repeated offer.
  if earlier.any(each => each.offer == offer) { return }

  _ = @send(to.name[..1])
  _ = @toggle(:you, give)
  marked = @toggle(to, get)
  @check_list(marked, 0, :you, give)
  @check_list(marked, 40, to, get)
  swapped = given(given(@owners, give, to), get, :you)
  expect words_at(marked, 1).contains("You have {2 - earlier.size} offer")
  expect words_at(marked, 21)
    == "This would take your pile from {@yours(@owners)} to {@yours(swapped)}."

  theirs = @tastes[Int(to)]
  is_accepted = worth_of(swapped, to, theirs) > worth_of(@owners, to, theirs)
  reply = words_at(@send("\r"), 21)
  expect reply.starts_with("{to.title}: ") and reply.ends_with(verdict(is_accepted))
  @answers.push(Answer { room, offer, is_accepted })
  if is_accepted {
    @owners = swapped
  } else {
    _ = @toggle(:you, give)
    _ = @toggle(to, get)
  }

  cleared = @send(left)
  @check_list(cleared, 0, :you, [])
  @check_list(cleared, 40, to, [])
  expect words_at(cleared, 0).ends_with("Your pile is worth {@yours(@owners)}")

  at = rng.below(@listed(:you).size)
  hint = @goes_with(@listed(:you)[at], room).map(text => "The other half of this pair: {text}")
  expect words_at(@send(down.repeat(at)), 19) == (hint else "")
  _ = @send(up.repeat(at))
}

fn verdict(is_accepted: Bool) -> Str {
  if is_accepted { "Accepted" } else { "Refused" }
}

fn symbols(objects: [Object]) -> Text { objects.map(each => each.kind.symbol).join("") }

// A row for a pick uses the fullest of these that fits.
fn described(objects: [Object], width: Int) -> Text {
  forms = [
    objects.map(each => label(each)).join(" "),
    objects.map(each => each.title).join(", "),
    symbols(objects),
  ]
  forms.first_where(form => form.char_count() <= width) else panic("the kinds always fit")
}

fn Play.read_notebook(edit self, keys: Str, opens_at: Sibling) {
  expect @send(keys).text().contains("{opens_at.title}'s sticker on")
  while not @send("").text().contains("Bea's sticker on") { _ = @send(left) }

  for sibling in family.others {
    frame = @send("")
    expect ui.highlighted_text(frame).trim() == sibling.title
    expect words_at(frame, 2, 0, 29) == "Room {sibling.title}'s sticker on"
    @check_rows_of_picks(frame, sibling)

    var pages: List<Frame> = [frame]
    while ui.highlighted_text(@send(right)).trim() == sibling.title { pages.push(@send("")) }

    check_offers(pages, sibling, @answers.filter(each => each.offer.to == sibling))
  }

  for at, division in copy @divisions {
    check_room_page(@send(""), division, @picks[3 * at..3 * at + 3])
    _ = @send(right)
  }

  @check_own_page(@send(""))
  _ = @send("n")
}

fn check_offers(pages: [Frame], sibling: Sibling, answers: [Answer]) {
  expect offers_on(pages, sibling) == answers

  // An offer takes a single row if its names fit in one.
  lines = pages.flat_map(page => helpers.rows(page, 0, 23))
  for answer in answers {
    sides = [answer.offer.give.keys(), answer.offer.get.keys()]
    if sides.any(side => described(side, 30) == symbols(side)) { continue }

    things = sides.map(side => described(side, 30)).join(" ")
    expect lines.has("{answer.room.title} {verdict(answer.is_accepted)} {things}")
  }
}

fn Play.check_rows_of_picks(self, frame: Frame, sibling: Sibling) {
  var row = 3
  for at, division in @divisions {
    picks = @picks[3 * at..3 * at + 3]
    if picks.find_where(each => each.sibling == sibling) is some(turn) {
      sticker = picks[turn].sticker else panic("a sibling places a sticker")
      others = in_lot(division, picks[turn].lot).filter(each => each != sticker)
      passed = [0, 1, 2, 3].filter(lot => picks[..=turn].all(each => each.lot != lot))
      expect words_at(frame, row, 0, 29) == "{division.room.title} {label(sticker)}"
      expect words_at(frame, row, 29, 32) == described(others, 31)
      expect words_at(frame, row, 61)
        == passed.map(lot => "[{symbols(in_lot(division, lot))}]").join(" ")
    } else {
      names = in_lot(division, left_over(picks)).map(each => each.title)
      expect words_at(frame, row)
        == "{division.room.title} Divided it, and was left {names.first_items(3).join(", ")}"
      if names.size > 3 {
        row += 1
        expect words_at(frame, row) == names[3..].join(", ")
      }
    }

    row += 1
  }
}

fn left_over(picks: [Pick]) -> Int {
  [0, 1, 2, 3].first_where(lot => picks.all(pick => pick.lot != lot)) else panic("one is left")
}

fn check_room_page(frame: Frame, division: Division, picks: [Pick]) {
  divider = dividers[Int(division.room)]
  var lines: List<Text> = ["{divider.title} divided the {division.room.title}.", ""]
  for turn, how in ["picked first", "picked second", "picked third", "got what was left"] {
    taker = picks.get(turn)?.sibling else divider
    lot = picks.get(turn)?.lot else left_over(picks)
    for i, object in in_lot(division, lot) {
      start = if i == 0 { "{taker.title} {how} Lot {lot + 1} " } else { "" }
      has_sticker = picks.any(pick => pick.sticker == object)
      lines.push(
        start + label(object) + if has_sticker { " ● {taker.title}'s sticker" } else { "" }
      )
    }

    lines.push("")
  }

  expect ui.highlighted_text(frame).trim() == division.room.title
  expect List.filled_by(lines.size, i => words_at(frame, 3 + i)) == lines
}

// An object's name, and its owner's initial once it has an owner.
fn Play.held(self, object: Object) -> Text {
  owner = @owners.get(object) else return object.title
  "{object.title} {owner.title[..1]}"
}

fn Play.check_own_page(self, frame: Frame) {
  keepsakes = @tastes[0].keepsakes
  expect words_at(frame, 3) == "Keepsakes +6 " + keepsakes.map(each => @held(each)).join(" ")
  for object in keepsakes {
    style = @owners.get(object).map(owner => ink.style_of(owner)) else ink.plain
    expect color_of(frame, 3, object.title) == style.color
  }

  pairs = Pair.all.filter(pair => @tastes[0].bonuses[Int(pair)] > 0)
  expect "{words_at(frame, 4)} {words_at(frame, 5)}"
    == "Pairs +8 " + pairs.map(pair => "{@held(pair.first)} & {@held(pair.second)}").join(" ")
}
