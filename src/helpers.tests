// What the tests share: tastes and games, keys, typing them, and reading a screen, in that order.
import random { Rng }
import extra/term_ui as ui
import extra/tui { Color, Frame }
import ./app { App }
import ./family { Sibling }
import ./game { Answer, Game }
import ./house { Kind, Object, Pair, Pile, Room, object_count, pair_count }
import ./lots { Division, all_lots }
import ./swaps { Offer }
import ./taste { Interest, Taste }
import ./view

// A taste by which everything is worth 1, except what's listed.
pub fn taste_for(values: [(Object, u8)], bonuses: [(Pair, u8)] = []) -> Taste {
  var made = Taste {
    values: [1; object_count],
    bonuses: [0; pair_count],
    interests: [Interest.neutral; 6],
    keepsakes: [],
  }

  for (object, value) in values { made.values[Int(object)] = value }
  for (pair, bonus) in bonuses { made.bonuses[Int(pair)] = bonus }
  made
}

pub fn any_division(room: Room, edit rng: Rng) -> Division {
  var division = Division { room, places: [0, 1, 2, 3, 0, 0, 0, 0] }
  for slot in 4..8 { division.places[slot] = rng.below(4) }
  rng.shuffle(edit division.places)
  division
}

// A division as its eight lot numbers, down the room's list.
pub fn lot_numbers(division: Division) -> Text { division.places.map(lot => "{lot + 1}").join("") }

// Divides the room in twos, or takes the first lot that's free.
pub fn share_plainly(edit played: Game) {
  if played.phase is :choosing(round) {
    played.take_lot(lots.free_lots(round.taken())[0])
  } else {
    played.divide(Division { room: played.room, places: [0, 0, 1, 1, 2, 2, 3, 3] })
  }
}

// What this house deals to each of the four. Only a finished game will say.
pub fn dealt_tastes(house_number: u32) -> [Taste; 4] {
  var played = Game.deal(house_number)
  for _ in Room.all {
    share_plainly(edit played)
    played.move_on()
  }

  played.ending()?.tastes else panic("the game didn't end")
}

pub fn lots_on_offer(app: App) -> Division {
  app.game.seen().open_round?.division else panic("no sibling has divided this room")
}

// What each lot would add to a sibling's pile.
pub fn gains(app: App, division: Division, sibling: Sibling) -> List<Int> {
  taste = dealt_tastes(app.house_number)[Int(sibling)]
  all_lots.map(lot => taste.gain(app.game.piles[Int(sibling)], division.contents(lot)))
}

pub const up = "\x1b[A"
pub const down = "\x1b[B"
pub const right = "\x1b[C"
pub const left = "\x1b[D"

// The keys that lead from the start of a room to its swaps, in any house. They take lot 1 in the
// kitchen, and the last free lot in the study and the bedroom.
pub fn room_keys(room: Room, own_lots: Str = "11223344") -> Text {
  match room {
    :hall | :parlor | :attic => "{own_lots}\r   "
    :kitchen => "1\r   "
    :study => "  1234\r "
    :bedroom => " 1234\r  "
  }
}

// The keys that play this many rooms from the hall on, with no offers. All six lead to the ending.
pub fn first_rooms(count: Size, own_lots: Str = "11223344") -> Text {
  keys = Room.all[..count].map(room => "{room_keys(room, own_lots)}m").join("")
  if count == Room.all.size { keys + "y" } else { keys }
}

// The keys that lead from the hall to the swaps after this room, with no offers.
pub fn to_swaps_after(room: Room, own_lots: Str = "11223344") -> Text {
  first_rooms(Int(room), own_lots) + room_keys(room, own_lots)
}

// The keys that lead from the title to the ending.
pub fn whole_game() -> Text { "\r" + first_rooms(6) }

// Lets the app take the session's waiting events, and returns what the terminal then shows.
pub fn render(edit session: ui.Session, edit app: App) -> Frame {
  session.render((edit provider) => with ui.View = edit provider { view.show(edit app) })
}

// Types the keys into a session that's kept from one call to the next.
pub fn type_into(edit session: ui.Session, edit app: App, keys: Str) -> Frame {
  session.send_keys(keys)
  render(edit session, edit app)
}

// Types the keys into the app, and returns what a terminal of this size then shows.
pub fn frame_after(edit app: App, keys: Str, size: (Int, Int) = (80, 24)) -> Frame {
  var session = ui.Session.new(size)
  type_into(edit session, edit app, keys)
}

pub fn text_after(edit app: App, keys: Str) -> Text { frame_after(edit app, keys).text() }

// The same, for keys that are typed from the title of house 7 on.
pub fn screen_after(keys: Str, size: (Int, Int) = (80, 24)) -> Text {
  var app = App.new(7)
  frame_after(edit app, keys, size).text()
}

// The same, from its first swaps on. The player has the portrait and the print there. Cal has the
// kite, which the player loves, and the spaniel, which Cal loves.
pub fn bargaining(keys: Str) -> Text { screen_after("\r{to_swaps_after(:hall)}{keys}") }

// The app once the player has gone into this house's hall, and typed the keys.
pub fn house_after(house_number: u32, keys: Str) -> App {
  var app = App.new(house_number)
  _ = frame_after(edit app, "\r{keys}")
  app
}

// Makes an offer at swaps where nothing has been marked yet, and returns what's then said.
pub fn offer(edit app: App, to: Sibling, give: [Object], get: [Object]) -> Text {
  keys = "{to.name[..1]}{left}{marking(app, :you, give)}{right}{marking(app, to, get)}\r"
  words_at(frame_after(edit app, keys), 21)
}

// The keys that mark these objects in turn, from the top of their owner's list.
fn marking(app: App, owner: Sibling, objects: [Object]) -> Text {
  listed = app.game.piles[Int(owner)].keys().sorted_by(each => (Int(each.kind), Int(each)))
  var keys = "", cursor = 0
  for object in objects {
    at = listed.find(object) else panic("it isn't theirs")
    keys += down.repeat((at - cursor).floor_mod(listed.size)) + " "
    cursor = at
  }

  keys
}

// The words in part of a row, with one space between them.
pub fn words_at(frame: Frame, row: Int, column: Int = 0, width: Int = 80) -> Text {
  var part = ""
  for i, char in frame.text().lines()[row].char_list() {
    if column <= i < column + width { part.push_char(char) }
  }

  part.words().list().join(" ")
}

pub fn rows(frame: Frame, first: Int, count: Size) -> List<Text> {
  List.filled_by(count, i => words_at(frame, first + i))
}

// Returns the words of the first line that has this text, with one space between them.
pub fn line_with(screen: Str, text: Str) -> Text {
  line = screen.lines().first_where(each => each.contains(text)) else panic("no {text} in {screen}")
  line.words().list().join(" ")
}

// The color of this text in a row, or none if it isn't there.
pub fn color_of(frame: Frame, row: Int, text: Str) -> Color? {
  frame.runs()[row].first_where(run => run.text.contains(text))?.style.color
}

// Reads back the offers from one sibling's pages, as a player would.
pub fn offers_on(pages: [Frame], to: Sibling) -> List<Answer> {
  var entries = List<(Text, List<Text>, List<Text>)>()
  for page in pages {
    headings = page.text().lines().find_where(line => line.contains("You offered"))
    for row in (headings else panic("the page has no offers")) + 1..23 {
      start = words_at(page, row, 0, 19)
      if start.ends_with("Accepted") or start.ends_with("Refused") { entries.push((start, [], [])) }
      edit entry = entries.last() else continue
      entry.1.push(words_at(page, row, 19, 31))
      entry.2.push(words_at(page, row, 50))
    }
  }

  entries.map(((start, give, get)) => Answer {
    room: Room.all.first_where(room => start.starts_with(room.title)) else panic("it has no room"),
    offer: Offer { to, give: things_named(give), get: things_named(get) },
    is_accepted: start.ends_with("Accepted"),
  })
}

// The things that a column of these rows names. A single row may give each one's kind too.
fn things_named(rows: [Text]) -> Pile {
  var text = rows.join(" ")
  for kind in Kind.all { text = text.replace(kind.symbol, ",") }

  names = text.split(',').map(name => Text(name.trim())).filter(name => name != "")
  Set.of(names.map(name => {
    Object.all.first_where(object => object.title == name) else panic("nothing is called {name}")
  }))
}
