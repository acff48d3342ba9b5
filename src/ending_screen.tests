// Reads the ending's pages back, first after whole games, and then for any way that the house could
// have been shared out.
import extra/term_ui as ui
import ./app { App }
import ./family { Piles }
import ./helpers {
  color_of, dealt_tastes, first_rooms, frame_after, house_after, left, line_with, right,
  screen_after, taste_for, text_after, up, whole_game, words_at,
}
import ./house { Kind, Pair }
import ./model { Owners, worth_of }
import ./taste { Interest, Taste }

test "the ending shows who envies whom, and the score" {
  screen = screen_after(whole_game())
  expect line_with(screen, "You envy") == "You envy Cal Bea envies nobody"
  expect line_with(screen, "envied").starts_with("Cal 72 ") and screen.count("envied") == 2
  expect line_with(screen, "Score") == "Score 32 52 for your pile - 10 × 2 for envy"
}

test "the last line goes by the cases of envy" {
  (house_number, score, cases, last_line) = each(
    (u32(1), 38, 1, "It will come up at Christmas, but only once."),
    (7, 32, 2, "The family chat goes rather quiet."),
    (0, -3, 3, "The family chat goes rather quiet."),
    (31, 8, 4, "From now on, you'll hear from each other through lawyers."),
  )
  var app = App.new(house_number)
  page = frame_after(edit app, whole_game())
  expect words_at(page, 18).starts_with("Score {score} ") and page.text().count("envied") == cases
  expect words_at(page, 21) == last_line
}

test "Enter, Space, Tab and the right arrow each turn the page" {
  var app = house_after(7, first_rooms(6))
  turns = [("\r", "Secrets"), (" ", "Downstairs"), ("\t", "Upstairs"), (right, "Who envies whom")]
  for (key, title) in turns {
    expect ui.highlighted_text(frame_after(edit app, key)).lines()[0].trim() == title
  }
}

test "other keys do nothing at the ending, and the rules return to the same page" {
  var app = house_after(7, first_rooms(6))
  secrets = frame_after(edit app, "\r")
  for keys in ["n", "m", "y", up, "?\r"] {
    expect frame_after(edit app, keys).runs() == secrets.runs()
  }
}

test "its other pages show the secrets, and every object's values and owner" {
  secrets = screen_after("{whole_game()}{right}")
  expect line_with(secrets, "Bea") == "Bea Kinds loves ¶ books likes ♞ games and ∪ china"

  values = screen_after("{whole_game()}{right}{right}") + screen_after("{whole_game()}{left}")
  expect Object.all.all(object => values.contains(ink.label(object)))
  expect line_with(values, "guest book").starts_with("¶ guest book 2 8● 1 2")
}

test "the secrets say who has each thing by an initial, which the line below explains" {
  var app = App.new(7)
  frame = frame_after(edit app, "{whole_game()}{right}")
  expect words_at(frame, 17).starts_with("Dot")
  expect words_at(frame, 18) == "Keepsakes +6 inkwell Y hall clock D"
  expect words_at(frame, 19)
    == "Pairs +8 left spaniel C & right spaniel B pine table Y & pine chairs D"
  expect words_at(frame, 20) == "teapot C & teacups B piano Y & sheet music D"
  expect words_at(frame, 22) == "Each thing has its owner's initial: Y You, B Bea, C Cal, D Dot."
}

test "the longest names among the secrets are there in full" {
  var app = App.new(4)
  frame = frame_after(edit app, "{whole_game()}{right}")
  expect words_at(frame, 12).starts_with("Cal")
  expect words_at(frame, 14)
    == "Pairs +8 left spaniel B & right spaniel Y record player Y & jazz records D"
  expect words_at(frame, 15) == "wedding photo C & photo album C projector Y & holiday slides C"
}

test "r starts the next house from nothing" {
  expect screen_after("{whole_game()}r").contains("Your pile is worth 0")
  expect screen_after("{whole_game()}r{first_rooms(6)}").contains("House 8")
}

test "house 0 comes after the last house" {
  var app = house_after(4294967295, first_rooms(6) + "r")
  ending = text_after(edit app, first_rooms(6))
  expect ending.contains("House 0") and ending.contains("Score -3 ")
}

fn page_of(ending: Ending, tab: Tab) -> Frame {
  var page = Frame.new((80, 24))
  Finale { ending, house_number: 0, tab }.draw(edit page)
  page
}

// One judge's heading and four bars. Each judge has a quarter of the page.
fn opinion_on(page: Frame, judge: Sibling) -> List<Text> {
  (column, top) = (40 * (Int(judge) % 2), 4 + 7 * (Int(judge) / 2))
  List.filled_by(5, i => words_at(page, top + i, column, 40))
}

test "each sibling's envy is named, and marked on the piles that they envy" {
  ending = Ending {
    tastes: [
      taste_for([(:piano, 20)]),
      taste_for([(:piano, 3), (:atlas, 2), (:radio, 2)]),
      taste_for([(:piano, 3), (:atlas, 4), (:radio, 5)]),
      taste_for([(:radio, 5)], [(:tea, 8)]),
    ],
    piles: [Set.of([:piano]), Set.of([:atlas]), Set.of([:teapot, :teacups]), Set.of([:radio])],
  }

  page = page_of(ending, :envy)
  expect opinion_on(page, :you)[0] == "You envy nobody"
  expect opinion_on(page, :bea)
    == ["Bea envies You", "You 3 ░░░ envied", "Bea 2 ██", "Cal 2 ░░", "Dot 2 ░░"]
  expect opinion_on(page, :cal)[0] == "Cal envies You and Bea and Dot"
  expect opinion_on(page, :dot)[0] == "Dot envies Cal"
  expect page.text().count("envied") == 5
  expect words_at(page, 18) == "Score -30 20 for your pile - 10 × 5 for envy"
}

// Who has each object, in the order that they're listed.
type Holders = [Sibling; 48]

fn ending_with(house_number: u32, holders: Holders) -> Ending {
  var piles: Piles = [Set(), Set(), Set(), Set()]
  for at, holder in holders { piles[Int(holder)].add(Object.all[at]) }
  Ending { tastes: dealt_tastes(house_number), piles }
}

test "the envy page agrees with the model" (house_number: u32, holders: Holders) {
  ending = ending_with(house_number, holders)
  owners: Owners = Map.of(Object.all, object => (object, holders[Int(object)]))
  worths = ending.tastes.map(taste => Sibling.all.map(owner => worth_of(owners, owner, taste)))
  longest = worths.flat_map(row => row).max() else panic("there are siblings")
  page = page_of(ending, :envy)

  var envy_count = 0
  for at, judge in Sibling.all {
    var envied = List<Text>()
    for i, owner in Sibling.all {
      worth = worths[at][i]
      var words: List<Text> = [owner.title, "{worth}"]
      if worth > 0 {
        words.push((if i == at { "█" } else { "░" }).repeat((20 * worth).ceil_div(longest)))
      }

      if worth > worths[at][at] {
        words.push("envied")
        envied.push(owner.title)
      }

      expect opinion_on(page, judge)[1 + i] == words.join(" ")
    }

    subject = if judge == :you { "You envy" } else { "{judge.title} envies" }
    whom = if envied.is_empty() { "nobody" } else { envied.join(" and ") }
    expect opinion_on(page, judge)[0] == "{subject} {whom}"
    envy_count += envied.size
  }

  yours = worths[0][0]
  expect words_at(page, 18)
    == "Score {yours - 10 * envy_count} {yours} for your pile - 10 × {envy_count} for envy"
  expect words_at(page, 21).starts_with("Everyone thinks") == (envy_count == 0)
}

test "every object is listed with its four values and its owner" (
  house_number: u32,
  holders: Holders,
) {
  ending = ending_with(house_number, holders)
  pages = [page_of(ending, :downstairs), page_of(ending, :upstairs)]
  for at, object in Object.all {
    values = Sibling.all.map(
      each => "{ending.tastes[Int(each)].values[at]}" + if holders[at] == each { "●" } else { "" }
    )
    quarter = at / 8 % 3
    expect words_at(pages[at / 24], 3 + 10 * (quarter / 2) + at % 8, 40 * (quarter % 2), 40)
      == "{object.kind.symbol} {object.title} {values.join(" ")}"
  }
}

test "each table of values is headed by its room, and by whose values they are" {
  ending = ending_with(7, [Sibling.you; 48])
  pages = [page_of(ending, :downstairs), page_of(ending, :upstairs)]
  for at, room in Room.all {
    quarter = at % 3
    expect words_at(pages[at / 3], 2 + 10 * (quarter / 2), 40 * (quarter % 2), 40)
      == "{room.title} You Bea Cal Dot"
  }
}

test "the verdict on your haul goes by your own pile" {
  (worth, verdict) = each(
    (54, "You drive"),
    (55, "You came"),
    (79, "You came"),
    (80, "You did"),
    (104, "You did"),
    (105, "You read"),
  )
  flat = taste_for([])
  ending = Ending {
    tastes: [taste_for([(:piano, u8(worth))]), flat, flat, flat],
    piles: [Set.of([:piano]), Set.of([:atlas]), Set.of([:teapot]), Set.of([:radio])],
  }

  expect words_at(page_of(ending, :envy), 20).starts_with(verdict)
}

fn kinds_with(taste: Taste, interest: Interest) -> Text {
  matching = Kind.all.filter(kind => taste.interests[Int(kind)] == interest)
  matching.map(kind => "{kind.symbol} {kind.name}").join(" and ")
}

fn held(object: Object, holders: Holders) -> Text {
  "{object.title} {holders[Int(object)].title[..1]}"
}

fn held_pair(pair: Pair, holders: Holders) -> Text {
  "{held(pair.first, holders)} & {held(pair.second, holders)}"
}

test "each sibling's secrets are their own, with their new owners' initials and colors" (
  house_number: u32,
  holders: Holders,
) {
  ending = ending_with(house_number, holders)
  page = page_of(ending, :secrets)
  for at, taste in ending.tastes {
    top = 2 + 5 * at
    kinds = "loves {kinds_with(taste, :loves)} likes {kinds_with(taste, :likes)}"
    expect words_at(page, top) == "{Sibling.all[at].title} Kinds {kinds}"
    expect words_at(page, top + 1)
      == "Keepsakes +6 " + taste.keepsakes.map(each => held(each, holders)).join(" ")

    pairs = Pair.all.filter(pair => taste.bonuses[Int(pair)] > 0)
    expect "{words_at(page, top + 2)} {words_at(page, top + 3)}"
      == "Pairs +8 " + pairs.map(pair => held_pair(pair, holders)).join(" ")

    for object in taste.keepsakes {
      expect color_of(page, top + 1, object.title) == ink.style_of(holders[Int(object)]).color
    }
  }
}

test "any two pairs fit side by side, in full and with a gap between them" {
  holders = [Sibling.bea; 48]
  var ending = ending_with(7, holders)
  for at, one in Pair.all {
    for other in Pair.all[at + 1..] {
      ending.tastes[0] = taste_for([], [(one, 8), (other, 8)])
      line = page_of(ending, :secrets).text().lines()[4]
      expect line.contains("  {held_pair(one, holders)}  ")
      expect line.contains("  {held_pair(other, holders)}")
    }
  }
}
