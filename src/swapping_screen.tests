import random
import ./game { Game }
import ./helpers {
  down, first_rooms, frame_after, house_after, left, right, room_keys, up, words_at,
}

test "a list says how many things are marked on its other pages" {
  var app = house_after(21, first_rooms(3) + "  1\r m 1\r  m" + room_keys(:attic))
  both = frame_after(edit app, "{up} {down} {right} ")
  expect both.text().count("[x]") == 2
  expect both.text().contains("[x] ╥ pine table") and both.text().contains("[x] ♪ fiddle")
  expect words_at(both, 18) == "1 to 14 of 15, 1 mark on another page"
  expect both.runs()[18].has(run("1 mark on another page", ink.warning))
  expect words_at(both, 21) == "This would take your pile from 67 to 57."

  expect words_at(frame_after(edit app, "{left}{up} "), 18)
    == "15 to 15 of 15, 1 mark on another page"

  table_only = frame_after(edit app, down)
  expect table_only.text().lines()[18].trim_end() == "      1 to 14 of 15"
  expect words_at(table_only, 21) == "This would take your pile from 67 to 59."
}

// Gives the whole house to the player and Bea, but for one thing each for Cal and Dot.
fn any_piles(edit rng: random.Rng) -> Seen {
  var seen = Game.deal(7).seen()
  yours = rng.between(1, 45)
  for at, object in rng.sample(Object.all, 48) {
    seen.piles[if at < yours { 0 } else if at < 46 { 1 } else { at - 44 }].add(object)
  }

  seen
}

// Checks that each thing on this side of the offer is marked in the list, or counted below it.
fn check_marks(page: Frame, column: Int, pile: Pile, offered: Pile) {
  lines = List.filled_by(14, i => words_at(page, 4 + i, column + 2, 38))
  in_view = pile.filter(object => lines.any(line => line.contains(" {ink.label(object)} ")))
  for object in in_view {
    expect lines.any(line => line.starts_with("[x] {ink.label(object)} ")) == offered.has(object)
  }

  (page_count, remark) = words_at(page, 18, column, 40).cut(',')
  expect if pile.size > 14 { page_count.ends_with(" of {pile.size}") } else { page_count == "" }
  out_of_view = offered.count(object => not in_view.has(object))
  expect (remark else "") == match out_of_view {
    0 => ""
    1 => " 1 mark on another page"
    else => " {out_of_view} marks on other pages"
  }
}

test "everything in an offer is marked on the screen or counted there" (seed: u32) {
  set_time_limit(120s)
  var rng = random.new(seed), bargain = Bargain.new()
  seen = any_piles(edit rng)
  for _ in 0..20 {
    keys = [Key.left, :right, :up, :down, :down, :char(' '), :char('b'), :char('c')]
    (key, is_marking) = (keys[rng.below(keys.size)], rng.chance(0.5))
    for _ in 0..rng.between(1, 20) {
      _ = bargain.press(key, seen)
      if is_marking { _ = bargain.press(:char(' '), seen) }
    }

    var page = Frame.new((80, 24))
    bargain.draw(edit page, seen)
    check_marks(page, 0, seen.pile(:you), bargain.offer.give)
    check_marks(page, 40, seen.pile(bargain.offer.to), bargain.offer.get)
  }
}
