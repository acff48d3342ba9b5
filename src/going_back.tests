// The owner's cases for going back after moving on, played by their keys.
import ./app { App }
import ./helpers {
  down, first_rooms, frame_after, house_after, lot_numbers, lots_on_offer, offer, right, room_keys,
  rows, text_after, to_swaps_after, whole_game, words_at,
}

test "a swap can be made after a look at the kitchen, which stays as it was" {
  var app = house_after(7, first_rooms(1))
  swaps = text_after(edit app, "1u")
  expect app.game.room == :hall
  expect swaps.contains("2 offers left") and swaps.contains("Your pile is worth 3")
  expect offer(edit app, :dot, [:portrait], [:coat_stand]).ends_with("Accepted")

  kitchen = text_after(edit app, "m")
  expect lot_numbers(lots_on_offer(app)) == "11231144"
  expect kitchen.contains("▸ Lot 1 ◂") and kitchen.contains("Your pile is worth 5")

  done = frame_after(edit app, "\r  ")
  expect words_at(done, 19) == "You take lot 1."
  expect words_at(done, 20).starts_with("Cal") and words_at(done, 20).ends_with("takes lot 4.")
  expect words_at(done, 21).starts_with("Dot") and words_at(done, 21).ends_with("takes lot 2.")

  next = text_after(edit app, "\r")
  expect next.contains("Your pile is worth 20") and next.contains("2 offers left")
}

test "the swaps are as they were left, and earlier offers still count" {
  var app = house_after(7, to_swaps_after(:hall))
  expect offer(edit app, :cal, [:harbor_print], [:box_kite]).ends_with("Refused")
  before = frame_after(edit app, "")
  expect frame_after(edit app, "mu").runs() == before.runs()
  expect before.text().contains("Cal would give") and before.text().count("[x]") == 2
  expect before.text().contains("1 offer left")

  again = text_after(edit app, "\r")
  expect again.contains("already made that offer") and again.contains("1 offer left")
  expect text_after(edit app, " {down} \r").contains("Refused")
  expect app.game.answers[1].offer.get == Set.of([:left_spaniel])
  expect text_after(edit app, "mu").contains("0 offers left")
  expect text_after(edit app, "\r").contains("heard enough offers")
}

test "the player's unfinished lots and cursor wait for them, and u goes back only one room" {
  var app = house_after(7, first_rooms(2))
  swaps = text_after(edit app, "112u")
  expect app.game.room == :kitchen
  expect swaps.contains("time to haggle") and swaps.contains("Your pile is worth 18")
  expect text_after(edit app, "u") == swaps
  expect offer(edit app, :dot, [:radio], [:hall_clock]).ends_with("Accepted")

  parlor = frame_after(edit app, "m")
  expect words_at(parlor, 0).ends_with("Your pile is worth 21")
  expect List.filled_by(4, slot => words_at(parlor, 4 + slot, 0, 26))
    == ["1 ╥ armchair", "1 ♪ piano", "2 ♪ record player", "▸ · ¶ atlas"]
  expect text_after(edit app, "23344\r  ").contains("You keep lot 1.")
  expect text_after(edit app, "\r").contains("Your pile is worth 26")
}

test "the stickers shown so far stay on, and the notebook has none of them" {
  var app = house_after(7, first_rooms(3))
  study = frame_after(edit app, " ")
  swaps = text_after(edit app, "U")
  expect app.game.room == :parlor
  expect swaps.contains("time to haggle") and swaps.contains("Your pile is worth 23")

  notebook = frame_after(edit app, "n")
  expect words_at(notebook, 1) == "Hall Kitchen Parlor" and not notebook.text().contains("diaries")
  expect app.game.seen().stickers(:bea).size == 2

  expect frame_after(edit app, "nm").runs() == study.runs()
  expect lot_numbers(lots_on_offer(app)) == "11122324"
  expect rows(study, 19, 2)
    == ["Bea gets lost in the war diaries, and takes lot 2.", "Dot is still looking…"]
}

test "anywhere else u changes nothing, not even a message, and no hint offers it" {
  places: List<Text> = [
    "",
    "\r12",
    "\r12\r",
    "\r{first_rooms(1)}1\r",
    "\r{to_swaps_after(:kitchen)}\r",
    "\r{first_rooms(2)}11223344\r",
    "\r{first_rooms(2)}u\r",
    whole_game(),
    "{whole_game()}r",
  ]
  var app = App.new(7)
  before = frame_after(edit app, places[each(0..places.size)])
  game = copy app.game
  expect frame_after(edit app, "u").runs() == before.runs() and app.game == game
  expect not before.text().contains("u back")
}

test "wherever u works the hints show it, and still fit" {
  (keys, hints) = each(
    (first_rooms(1), "1-4 ←→ choose Enter take it u back n notebook ? rules q quit"),
    (first_rooms(2), "1-4 lot ↑↓←→ move Enter call them in u back n notebook ? rules q quit"),
    (
      first_rooms(2) + "1\r",
      "1-4 lot ↑↓←→ move Enter call them in u back n notebook ? rules q quit",
    ),
    (first_rooms(3), "Enter go on u back ? rules q quit"),
  )
  var app = house_after(7, keys)
  expect words_at(frame_after(edit app, ""), 23) == hints
  expect text_after(edit app, "u").contains("time to haggle")
}

test "u only closes the rules or stays, and going back and forth keeps the choice" {
  var app = house_after(7, first_rooms(1))
  chosen = text_after(edit app, "4")
  expect chosen.contains("▸ Lot 4 ◂")
  for keys in ["?u", "qu", "nun", "umumum"] { expect text_after(edit app, keys) == chosen }

  expect text_after(edit app, "\r").contains("You take lot 4.")
}

test "a room that's been shared out leaves nothing behind for the next" {
  var app = house_after(7, first_rooms(2) + "12um223344\r   mum" + room_keys(:study) + "m")
  var plain = house_after(7, first_rooms(2) + "12223344\r   m" + room_keys(:study) + "m")
  expect text_after(edit app, "") == text_after(edit plain, "")
  expect text_after(edit app, "{room_keys(:bedroom)}m")
    == text_after(edit plain, "{room_keys(:bedroom)}m")
}

// The rest are about swaps that change what the study's things are worth to a sibling.

test "a sibling who now has a safer way divides again, and the room starts over" {
  var app = house_after(30, first_rooms(3) + "  1")
  expect lot_numbers(lots_on_offer(app)) == "12213433"
  expect text_after(edit app, "").contains("▸ Lot 1 ◂")
  _ = frame_after(edit app, "u")
  expect offer(edit app, :cal, [:armchair], [:almanac]).ends_with("Accepted")

  study = frame_after(edit app, "m")
  expect lot_numbers(lots_on_offer(app)) == "12133433"
  expect words_at(study, 2) == "Since you swapped, Cal has divided this room again."
  expect words_at(study, 19) == "Bea is still looking…"
  expect frame_after(edit app, "um").runs() == study.runs()
  expect words_at(frame_after(edit app, "  "), 21) == "It's your turn. Choose a free lot."
  expect words_at(frame_after(edit app, "2\r"), 2) == ""
}

test "a sibling who now prefers another lot picks again, and the choice stays if it's still free" {
  (chosen, hint) = each((1, "Choose a free lot."), (2, "Enter takes lot 2."))
  var app = house_after(39, first_rooms(3))
  before = frame_after(edit app, "  {chosen}3")
  expect words_at(before, 21) == "It's your turn. Bea has already taken lot 3."
  _ = frame_after(edit app, "u")
  expect offer(edit app, :bea, [:armchair], [:chessboard]).ends_with("Accepted")

  study = frame_after(edit app, "m")
  expect words_at(study, 2) == "Since you swapped, Bea has picked again."
  expect rows(study, 19, 3) == [
    "Bea runs a hand over the footstool, and takes lot 1.",
    words_at(before, 20),
    "It's your turn. {hint}",
  ]
  expect frame_after(edit app, "um").runs() == study.runs()
  expect text_after(edit app, "\r").contains("You take lot") == (chosen == 2)
}

test "only the picks that the player had seen are said to have changed" {
  (stickers, news) = each(
    (0, ""),
    (1, "Since you swapped, Bea has picked again."),
    (2, "Since you swapped, Bea and Dot have picked again."),
  )
  var app = house_after(36, first_rooms(3) + " ".repeat(stickers) + "u")
  expect offer(edit app, :bea, [:guest_book], [:armchair]).ends_with("Accepted")

  study = frame_after(edit app, "m")
  expect words_at(study, 2) == news and study.text().count("●") == 2 * stickers
  expect rows(frame_after(edit app, "  "), 19, 2) == [
    "Bea runs a hand over the writing desk, and takes lot 1.",
    "Dot gets lost in the encyclopedia, and takes lot 2.",
  ]
}

test "a sticker moves to what its sibling would now miss most in the same lot" {
  var app = house_after(19, first_rooms(3))
  before = frame_after(edit app, "  3")
  expect words_at(before, 19) == "Bea can't help playing with the chessmen, and takes lot 4."
  _ = frame_after(edit app, "u")
  expect offer(edit app, :bea, [:box_kite], [:chessboard]).ends_with("Accepted")

  study = frame_after(edit app, "m")
  expect lot_numbers(lots_on_offer(app)) == "11123441"
  expect rows(study, 19, 3) == [
    "Bea looks for a long time at the projector, and takes lot 4.",
    "Dot starts humming at the sight of the sheet music, and takes lot 1.",
    "It's your turn. Enter takes lot 3.",
  ]
  expect words_at(study, 2) == "Since you swapped, Bea has moved their sticker."
  expect frame_after(edit app, "um").runs() == study.runs()
  expect text_after(edit app, "\r").contains("Your pile is worth 20")

  beas_pile = text_after(edit app, "\r").lines().map(line => line.words().list().join(" "))
  expect beas_pile.any(line => line.contains("projector") and line.ends_with("● B"))
  expect beas_pile.any(line => line.contains("chessmen") and not line.ends_with("● B"))
  expect words_at(frame_after(edit app, "n"), 6, 0, 61) == "Study ▣ projector ♞ chessmen"
  expect text_after(edit app, right.repeat(6)).contains("▣ projector        ● Bea's sticker")
}

test "a sticker stays if its sibling would miss another thing just as much" {
  var app = house_after(6, first_rooms(3))
  before = frame_after(edit app, "  ")
  expect words_at(before, 20).starts_with("Dot can't help playing with the chessmen")
  _ = frame_after(edit app, "u")
  expect offer(edit app, :dot, [:radio], [:chessboard]).ends_with("Accepted")

  study = frame_after(edit app, "m")
  expect rows(study, 19, 3) == rows(before, 19, 3) and words_at(study, 2) == ""
}
