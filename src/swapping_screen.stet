// Where the player puts offers to the siblings, after each room.
import extra/tui { Frame, Key, Run }
import ./family { Sibling }
import ./house { Object, Pile }
import ./ink { bold, faint, plain, run }
import ./room_picture
import ./seen { Seen }
import ./swaps { Offer }

const list_row = 4
const list_height = 14

type Side = yours | theirs

pub type Decision = propose(Offer) | move_on

// An offer that's being put together.
pub type Bargain {
  offer: Offer = Offer { to: :bea, give: Set(), get: Set() },
  side: Side = :yours,
  cursors: [Size; 2] = [0, 0],
  message: List<Run> = [],
}

pub fn Bargain.new() -> Bargain { Bargain {} }

pub fn Bargain.partner(self) -> Sibling { @offer.to }

// Returns what the player has decided, if the key was for more than this screen.
pub fn Bargain.press(edit self, key: Key, seen: Seen) -> Decision? {
  // The message stays, so that the screen is just the same if the player comes back.
  if key is :char('m') { return :move_on }

  @message.clear()
  match key {
    :up => @move_cursor(seen, -1)
    :down => @move_cursor(seen, 1)
    :left => @side = :yours
    :right => @side = :theirs
    :char('b') => @turn_to(:bea)
    :char('c') => @turn_to(:cal)
    :char('d') => @turn_to(:dot)
    :char(' ') => @toggle(seen)
    :enter => return @hand_in(seen)
    else => {}
  }

  none
}

fn Bargain.holder(self, side: Side) -> Sibling {
  if side == :yours { :you } else { @offer.to }
}

fn Bargain.marked(self, side: Side) -> read Pile {
  if side == :yours { @offer.give } else { @offer.get }
}

// A side's objects, sorted by kind. There's always one, since an offer needs something from each.
fn Bargain.listed(self, seen: Seen, side: Side) -> List<Object> {
  seen.pile(@holder(side)).keys().sorted_by(object => (Int(object.kind), Int(object)))
}

fn Bargain.selected(self, seen: Seen) -> Object { @listed(seen, @side)[@cursors[Int(@side)]] }

fn Bargain.move_cursor(edit self, seen: Seen, step: Int) {
  count = seen.pile(@holder(@side)).size
  edit cursor = @cursors[Int(@side)]
  cursor = (cursor + step).floor_mod(count)
}

fn Bargain.turn_to(edit self, sibling: Sibling) {
  if sibling == @offer.to { return }
  @offer.to = sibling
  @offer.get.clear()
  @cursors[Int(Side.theirs)] = 0
}

fn Bargain.toggle(edit self, seen: Seen) {
  object = @selected(seen)
  edit marked = if @side == :yours { @offer.give } else { @offer.get }
  if not marked.swap_remove(object) { marked.add(object) }
}

fn Bargain.hand_in(edit self, seen: Seen) -> Decision? {
  if seen.offers_left == 0 {
    @message = [run("They've heard enough offers for one room. Press m to move on.", ink.warning)]
  } else if @offer.is_one_sided() {
    @message = [run("Mark something on each side with Space, or press m to move on.", ink.warning)]
  } else if seen.answers.any(answer => answer.room == seen.room and answer.offer == @offer) {
    @message = [run("You've already made that offer.", ink.warning)]
  } else {
    return :propose(@offer)
  }

  none
}

// Shows the sibling's answer to the offer that was handed in.
pub fn Bargain.hear(edit self, is_accepted: Bool) {
  @message = [
    ink.name(@offer.to),
    run(": \"{reply(@offer.to, is_accepted)}\" ", bold),
    ink.verdict(is_accepted),
  ]
  if is_accepted {
    @offer.give.clear()
    @offer.get.clear()
    @cursors = [0, 0]
  }
}

table reply(sibling: Sibling, is_accepted: Bool) -> Str {
  :bea | true  => "Oh, would you really? Yes, please."
  :bea | false => "That's sweet of you, but no."
  :cal | true  => "Done. No take-backs."
  :cal | false => "Nice try."
  _    | true  => "I suppose I could live with that."
  _    | false => "I'll pretend I didn't hear that."
}

pub fn Bargain.draw(self, edit page: Frame, seen: Seen) {
  ink.put_progress(edit page, seen)
  left = seen.offers_left.with_noun("offer", "offers")
  page.put(2, 1, "Out on the landing, there's time to haggle. You have {left} left.", plain)
  page.put_row(2, list_row - 1, [ink.name(:you), run(" would give", faint)])
  page.put_row(42, list_row - 1, [ink.name(@offer.to), run(" would give", faint)])
  for side in Side.all { @put_list(edit page, seen, side) }

  other_half = room_picture.other_half(seen, @selected(seen))
  if not other_half.is_empty() {
    page.put_row(2, 19, [run("The other half of this pair: ", faint)] + other_half)
  }

  page.put_row(2, 21, if @message.is_empty() { @forecast(seen) } else { @message })
  ink.put_keys(edit page, [
    ("Space", "mark"),
    ("b c d", "who"),
    ("Enter", "offer"),
    ("m", "move on"),
    ("n", "notebook"),
    ("?", "rules"),
    ("q", "quit"),
  ])
}

// What the marked swap would do for the player.
fn Bargain.forecast(self, seen: Seen) -> List<Run> {
  if @offer.give.is_empty() and @offer.get.is_empty() {
    return [run("Use the arrows to find a swap that would suit you both.", faint)]
  }

  (taste, pile) = (seen.your_taste, seen.pile(:you))
  change = "from {taste.worth(pile)} to {taste.worth(@offer.your_pile_after(pile))}"
  [run("This would take your pile "), run(change, ink.style_of(:you)), run(".")]
}

// A long list is shown a page at a time.
fn Bargain.put_list(self, edit page: Frame, seen: Seen, side: Side) {
  left = 1 + 40 * Int(side)
  objects = @listed(seen, side)
  cursor = @cursors[Int(side)]
  first = cursor / list_height * list_height
  in_view = objects[first..].first_items(list_height)
  for i, object in in_view {
    is_selected = side == @side and first + i == cursor
    page.put_row(
      left,
      list_row + i,
      [
        run(if is_selected { "▸" } else { " " }, bold),
        if @marked(side).has(object) { run("[x]", bold) } else { run("[ ]", faint) },
        run(" {ink.label(object)} ".pad_end(19), if is_selected { ink.selected } else { plain }),
        run("{seen.your_taste.value(object)}".pad_start(3), ink.style_of(:you)),
      ] + remarks(seen, object),
    )
  }

  if objects.size > list_height {
    page_count = "{first + 1} to {first + in_view.size} of {objects.size}"
    marks_elsewhere = @marked(side).count(object => not in_view.has(object))
    put_footer(edit page, left, page_count, marks_elsewhere)
  }
}

// With marks to tell of, the footer can take the list's whole width, so it isn't indented.
fn put_footer(edit page: Frame, left: Int, page_count: Str, marks_elsewhere: Int) {
  row = list_row + list_height
  if marks_elsewhere == 0 {
    page.put(left + 5, row, page_count, faint)
  } else {
    marks = marks_elsewhere.with_noun("mark on another page", "marks on other pages")
    page.put_row(left, row, [run("{page_count}, ", faint), run(marks, ink.warning)])
  }
}

// The bonus of a pair that the player treasures, and the sticker if one went on this object.
fn remarks(seen: Seen, object: Object) -> List<Run> {
  bonus = if object.pair() is some(pair) { seen.your_taste.bonus(pair) } else { 0 }
  var runs: List<Run> = [
    run(if bonus > 0 { " pair +{bonus} " } else { " ".repeat(9) }, ink.style_of(:you)),
  ]
  for sibling in family.others {
    if seen.stickers(sibling).has(object) {
      runs.push(run("● {sibling.initial}", ink.style_of(sibling)))
    }
  }

  runs
}
