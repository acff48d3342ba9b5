// Where the player picks from a sibling's lots, after watching those who pick first.
import extra/tui { Frame, Key }
import ./family { divider }
import ./ink { run }
import ./lots { Lot, Pick }
import ./room_picture
import ./round_picture
import ./rounds { OpenRound }
import ./seen { Seen }

// It's the player's turn once all of the round's picks are on the screen.
pub type Choice {
  pub readonly round: OpenRound,
  pub readonly shown_count: Size = 0,
  pub readonly chosen: Lot? = none,
  complaint: Text = "",
  news: Text = "",  // what a swap has changed here since the player went back
}
  claim @shown_count <= @round.picks.size

pub fn Choice.new(take round: OpenRound) -> Choice { Choice { round } }

pub fn Choice.is_your_turn(self) -> Bool { @shown_count == @round.picks.size }

// The lots, and just the picks that the player has seen.
pub fn Choice.so_far(self) -> OpenRound {
  OpenRound { ..@round, picks: @round.picks[..@shown_count] }
}

// The screen to come back to, given the room as it now stands. A swap may have made a sibling
// divide again, pick again or move their sticker.
pub fn Choice.resumed(self, take round: OpenRound) -> Choice {
  claim identical(result.round, round)
  claim result.shown_count == if round.division == @round.division { @shown_count } else { 0 }
  claim if identical(round, @round) { identical(result, self) }

  if round.division != @round.division {
    name = divider(round.division.room).title
    return Choice { round, news: "Since you swapped, {name} has divided this room again." }
  }

  changed = round.picks[..@shown_count].filter(pick => not @round.picks.has(pick))
  if changed.is_empty() { return Choice { ..self, round } }

  repicked = changed.filter(
    now => not @round.picks.any(was => was.sibling == now.sibling and was.lot == now.lot)
  )
  news = news_of(repicked, moved: changed.filter(pick => not repicked.has(pick)))
  if repicked.is_empty() { return Choice { ..self, round, news } }

  is_taken = round.picks.any(pick => pick.lot == @chosen)
  Choice { round, shown_count: @shown_count, chosen: if is_taken { none } else { @chosen }, news }
}

fn news_of(repicked: [Pick], moved: [Pick]) -> Text {
  clauses = [
    clause(repicked, "has picked again", "have picked again"),
    clause(moved, "has moved their sticker", "have moved their stickers"),
  ]
  "Since you swapped, {clauses.filter(each => not each.is_empty()).join(", and ")}."
}

// Says what the siblings with these picks have done, or nothing if there are none.
fn clause(picks: [Pick], singular: Str, plural: Str) -> Text {
  if picks.is_empty() { return "" }
  names = picks.map(pick => pick.sibling.title).join(" and ")
  "{names} {if picks.size == 1 { singular } else { plural }}"
}

// Returns the lot once the player takes it.
pub fn Choice.press(edit self, key: Key) -> Lot? {
  if not @is_your_turn() {
    if key is :enter | :char(' ') { @shown_count += 1 }
    return none
  }

  match key {
    :left => @choose(@next_free(-1))
    :right => @choose(@next_free(1))
    :char(digit) if lots.named_by(digit) is some(lot) => @choose(lot)
    :enter if @chosen is none => @complaint = "Choose a lot first, by its number or the arrows."
    :enter => return @chosen
    else => {}
  }

  none
}

// With nothing chosen, a step to the right reaches the first free lot, and one to the left the
// last.
fn Choice.next_free(self, step: Int) -> Lot {
  free = lots.free_lots(@round.taken())
  from = free.find_where(lot => lot == @chosen) else if step > 0 { -1 } else { 0 }
  free[(from + step).floor_mod(free.size)]
}

fn Choice.choose(edit self, lot: Lot) {
  if @round.picks.first_where(each => each.lot == lot) is some(pick) {
    @complaint = "{pick.sibling.title} has already taken lot {lot + 1}."
  } else {
    (@chosen, @complaint) = (lot, "")
  }
}

pub fn Choice.draw(self, edit page: Frame, seen: Seen) {
  round_picture.put(edit page, seen, @round.division, @round.picks[..@shown_count])
  page.put(2, 2, @news, ink.warning)
  if not @is_your_turn() {
    round_picture.put_still_looking(edit page, @round.picks, @shown_count)
    ink.put_keys(edit page, [("Enter", "go on"), ("u", "back"), ("?", "rules"), ("q", "quit")])
    return
  }

  if @chosen is some(lot) { room_picture.put_chosen(edit page, lot) }
  hint = if @chosen is some(lot) { "Enter takes lot {lot + 1}." } else { "Choose a free lot." }
  page.put_row(1, room_picture.end_row + @shown_count, [
    run("It's your turn. ", ink.bold),
    if @complaint.is_empty() { run(hint) } else { run(@complaint, ink.warning) },
  ])
  ink.put_keys(edit page, [
    ("1-4 ←→", "choose"),
    ("Enter", "take it"),
    ("u", "back"),
    ("n", "notebook"),
    ("?", "rules"),
    ("q", "quit"),
  ])
}
