import random
import ./app { App }
import ./game { Game }
import ./helpers {
  bargaining, color_of, down, first_rooms, frame_after, house_after, left, line_with, offer, right,
  room_keys, screen_after, text_after, to_swaps_after, up, words_at,
}

test "a swap that suits a sibling is made" {
  marks = "c {down} {right} "
  expect bargaining(marks).contains("This would take your pile from 3 to 8.")
  done = bargaining("{marks}\r")
  expect line_with(done, "Accepted") == `Cal: "Done. No take-backs." Accepted`
  expect done.contains("Your pile is worth 8") and done.contains("1 offer left")
  expect not done.contains("[x]")
}

test "a refused offer moves nothing, and a third isn't heard" {
  refused = bargaining("c {right}{down} \r")
  expect refused.contains("Refused") and refused.contains("Your pile is worth 3")
  expect refused.count("[x]") == 2
  expect bargaining("c {right}{down} \r{up} \r{down} \r").contains("heard enough offers")
}

test "pressing Enter twice doesn't waste an offer" {
  screen = bargaining("c {right}{down} \r\r")
  expect screen.contains("already made that offer") and screen.contains("1 offer left")
}

test "an offer needs something from each side, and marks don't carry over to another sibling" {
  screen = bargaining(each("\r", " \r", "{right} \r", " {right} c\r"))
  expect screen.contains("Mark something on each side") and screen.contains("2 offers left")
}

test "turning to another sibling keeps your marks, and starts their side afresh" {
  var app = house_after(7, to_swaps_after(:hall))
  expect words_at(frame_after(edit app, ""), 21)
    == "Use the arrows to find a swap that would suit you both."
  expect text_after(edit app, " {right}{down} ").contains("from 3 to 4.")

  cals = text_after(edit app, "c")
  expect cals.contains("[x] ▣ family portrait") and cals.count("[x]") == 1
  expect cals.contains("▸[ ] ♞ box kite") and cals.contains("from 3 to 2.")

  beas = text_after(edit app, "b")
  expect beas.contains("[ ] ¶ guest book") and beas.contains("▸[ ] ♪ brass bell")
}

test "each sibling answers in their own words" {
  (to, get, answer) = each(
    (Sibling.bea, Object.brass_bell, `Bea: "Oh, would you really? Yes, please." Accepted`),
    (:bea, :guest_book, `Bea: "That's sweet of you, but no." Refused`),
    (:cal, :box_kite, `Cal: "Nice try." Refused`),
    (:dot, :coat_stand, `Dot: "I suppose I could live with that." Accepted`),
    (:dot, :hall_clock, `Dot: "I'll pretend I didn't hear that." Refused`),
  )
  var app = house_after(7, to_swaps_after(:hall))
  expect offer(edit app, to, [:harbor_print], [get]) == answer
}

test "choosing the same sibling again keeps the marks" {
  expect bargaining("c {right} c") == bargaining("c {right} ")
}

test "a sticker in a pile has the color of the sibling who put it on" {
  var app = App.new(7)
  expect color_of(frame_after(edit app, "\r{to_swaps_after(:hall)}c"), 5, "●")
    == ink.style_of(:cal).color
}

test "a sticker keeps the initial of the sibling who put it on, whoever holds it" {
  var app = house_after(7, to_swaps_after(:hall))
  expect offer(edit app, :dot, [:portrait, :harbor_print], [:hall_clock]).ends_with("Accepted")
  yours = frame_after(edit app, "")
  expect words_at(yours, 4, 6, 34).starts_with("╥ hall clock")
  expect words_at(yours, 4, 6, 34).ends_with("● D")

  beas = frame_after(edit app, "b {left} \r")
  expect words_at(beas, 21).ends_with("Accepted") and words_at(beas, 3, 40) == "Bea would give"
  expect words_at(beas, 4, 46).starts_with("╥ hall clock") and words_at(beas, 4).ends_with("● D")
  expect words_at(beas, 5, 46) == "¶ guest book 2 ● B"
  expect words_at(beas, 4, 6, 34) == "♪ brass bell 2"
}

test "a long pile is shown a page at a time" {
  keys = "\r" + first_rooms(5, "11111234") + room_keys(:attic) + right
  expect screen_after(keys).contains("1 to 14 of 15")
  expect screen_after(keys + up + left).contains("15 to 15 of 15")
}

test "the whole pile can be swapped for one thing on a sibling's second page" {
  keys = "\r"
    + first_rooms(5, "11111234")
    + room_keys(:attic)
    + " {down}".repeat(11)
    + "{up}{right}{up} "
  expect line_with(screen_after(keys), "▸").contains("▸[x] ♞ chessmen")

  done = screen_after("{keys}{left}\r")
  expect done.contains("Accepted") and done.contains("Your pile is worth 9")
  expect line_with(done, "▸").starts_with("▸[ ] ♞ chessmen") and done.contains("1 to 14 of 25")
}

test "a list says how many things are marked on its other pages" {
  var app = house_after(21, first_rooms(3) + "  1\r m 1\r  m" + room_keys(:attic))
  both = frame_after(edit app, "{up} {down} {right} ")
  expect both.text().count("[x]") == 2
  expect both.text().contains("[x] ╥ pine table") and both.text().contains("[x] ♪ fiddle")
  expect words_at(both, 18) == "1 to 14 of 15, 1 mark on another page"
  expect both.runs()[18].has(run("1 mark on another page", ink.warning))
  expect words_at(both, 21) == "This would take your pile from 67 to 57."

  expect words_at(frame_after(edit app, "{left}{up} "), 18)
    == "15 to 15 of 15, 1 mark on another page"

  table_only = frame_after(edit app, down)
  expect table_only.text().lines()[18].trim_end() == "      1 to 14 of 15"
  expect words_at(table_only, 21) == "This would take your pile from 67 to 59."
}

// Gives the whole house to the player and Bea, but for one thing each for Cal and Dot.
fn any_piles(edit rng: random.Rng) -> Seen {
  var seen = Game.deal(7).seen()
  yours = rng.between(1, 45)
  for at, object in rng.sample(Object.all, 48) {
    seen.piles[if at < yours { 0 } else if at < 46 { 1 } else { at - 44 }].add(object)
  }

  seen
}

// Checks that each thing on this side of the offer is marked in the list, or counted below it.
fn check_marks(page: Frame, column: Int, pile: Pile, offered: Pile) {
  lines = List.filled_by(14, i => words_at(page, 4 + i, column + 2, 38))
  in_view = pile.filter(object => lines.any(line => line.contains(" {ink.label(object)} ")))
  for object in in_view {
    expect lines.any(line => line.starts_with("[x] {ink.label(object)} ")) == offered.has(object)
  }

  (page_count, remark) = words_at(page, 18, column, 40).cut(',')
  expect if pile.size > 14 { page_count.ends_with(" of {pile.size}") } else { page_count == "" }
  out_of_view = offered.count(object => not in_view.has(object))
  expect (remark else "") == match out_of_view {
    0 => ""
    1 => " 1 mark on another page"
    else => " {out_of_view} marks on other pages"
  }
}

test "everything in an offer is marked on the screen or counted there" (seed: u32) {
  set_time_limit(120s)
  var rng = random.new(seed), bargain = Bargain.new()
  seen = any_piles(edit rng)
  for _ in 0..20 {
    keys = [Key.left, :right, :up, :down, :down, :char(' '), :char('b'), :char('c')]
    (key, is_marking) = (keys[rng.below(keys.size)], rng.chance(0.5))
    for _ in 0..rng.between(1, 20) {
      _ = bargain.press(key, seen)
      if is_marking { _ = bargain.press(:char(' '), seen) }
    }

    var page = Frame.new((80, 24))
    bargain.draw(edit page, seen)
    check_marks(page, 0, seen.pile(:you), bargain.offer.give)
    check_marks(page, 40, seen.pile(bargain.offer.to), bargain.offer.get)
  }
}
