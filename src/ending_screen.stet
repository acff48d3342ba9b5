// The pages that are shown once the house is empty.
import extra/tui { Frame, Key, Run }
import ./ending { Ending, envy_penalty }
import ./family { Sibling }
import ./house { Object, Room }
import ./ink { bold, faint, plain, run }
import ./taste_picture

table Tab    | title: Str {
  envy       | "Who envies whom"
  secrets    | "Secrets"
  downstairs | "Downstairs"
  upstairs   | "Upstairs"
}

const bar_width = 20

pub type Finale { pub readonly ending: Ending, house_number: u32, tab: Tab = :envy }

pub fn Finale.new(take ending: Ending, house_number: u32) -> Finale {
  Finale { ending, house_number }
}

pub fn Finale.press(edit self, key: Key) {
  step = match key {
    :left => -1
    :right | :tab | :enter | :char(' ') => 1
    else => 0
  }

  @tab = Tab.all[(Int(@tab) + step).floor_mod(Tab.all.size)]
}

pub fn Finale.draw(self, edit page: Frame) {
  page.put_row(1, 0, Tab.all.map(tab => ink.tab(tab.title, is_open: tab == @tab)))
  ink.put_right(edit page, ink.page_columns - 1, 0, "House {@house_number}", faint)
  match @tab {
    :envy => put_envy(edit page, @ending)
    :secrets => put_secrets(edit page, @ending)
    :downstairs => put_values(edit page, @ending, [:hall, :kitchen, :parlor])
    :upstairs => put_values(edit page, @ending, [:study, :bedroom, :attic])
  }

  ink.put_keys(edit page, [("←→", "turn the page"), ("r", "another house"), ("q", "quit")])
}

fn put_envy(edit page: Frame, ending: Ending) {
  page.put(2, 2, "The van has gone. Everyone takes a last look at everyone else's pile.", plain)
  for i, judge in Sibling.all {
    put_opinion(edit page, 2 + 40 * (i % 2), 4 + 7 * (i / 2), ending, judge)
  }

  sum = "{ending.worth(:you, :you)} for your pile - {envy_penalty} × {ending.envy_count()} for envy"
  page.put_row(2, 18, [run(" Score {ending.score()} ", ink.heading), run("  {sum}", faint)])
  page.put(2, 20, haul(ending.worth(:you, :you)), plain)
  page.put(2, 21, aftermath(ending.envy_count()), plain)
}

// The four piles as one sibling sees them. All of the bars on the page have the same scale.
fn put_opinion(edit page: Frame, left: Int, top: Int, ending: Ending, judge: Sibling) {
  longest = Sibling.all.flat_map(each => Sibling.all.map(owner => ending.worth(each, owner))).max()
    else panic("there are siblings")
  page.put_row(left, top, feelings(ending, judge))
  for i, owner in Sibling.all {
    worth = ending.worth(judge, owner)
    bar = (if owner == judge { "█" } else { "░" }).repeat((worth * bar_width).ceil_div(longest))
    page.put_row(left + 1, top + 1 + i, [
      run("{owner.title} {"{worth}".pad_start(3)} ", if owner == judge { bold } else { plain }),
      run(bar, ink.style_of(owner)),
      run(if ending.envies(judge, owner) { " envied" } else { "" }, ink.warning),
    ])
  }
}

fn feelings(ending: Ending, judge: Sibling) -> List<Run> {
  verb = if judge == :you { " envy " } else { " envies " }
  envied = ending.envied_by(judge).map(owner => owner.title)
  if envied.is_empty() { return [ink.name(judge), run("{verb}nobody")] }
  [ink.name(judge), run(verb + envied.join(" and "), ink.warning)]
}

// Random lots of two get a pile of about 55, and knowing every secret gets over 100.
fn haul(worth: Int) -> Str {
  if worth < 55 {
    "You drive home with a car full of things that nobody wanted, you included."
  } else if worth < 80 {
    "You came away with a few things that you love, and a lot of filler."
  } else if worth < 105 {
    "You did very nicely, and made it look like luck."
  } else {
    "You read them like the guest book. All the best things are in your car."
  }
}

table aftermath(envy_count: Int) -> Str {
  0     => "Everyone thinks that they got the best of it. See you all at Christmas."
  1     => "It will come up at Christmas, but only once."
  2..=3 => "The family chat goes rather quiet."
  else  => "From now on, you'll hear from each other through lawyers."
}

fn put_secrets(edit page: Frame, ending: Ending) {
  for i, sibling in Sibling.all {
    row = 2 + i * (taste_picture.height + 1)
    taste_picture.put_taste(edit page, row, sibling, ending.taste(sibling), ending.piles)
  }

  taste_picture.put_legend(edit page, 22, "Each thing")
}

// Three rooms, in three quarters of the page. The last quarter explains them.
fn put_values(edit page: Frame, ending: Ending, rooms: [Room; 3]) {
  for i, room in rooms {
    (left, top) = (1 + 40 * (i % 2), 2 + 10 * (i / 2))
    page.put(left, top, room.title, bold)
    for column, sibling in Sibling.all {
      page.put_row(left + 19 + 5 * column, top, [ink.name(sibling)])
    }

    for object in room.objects() {
      put_object(edit page, left, top + 1 + object.slot(), ending, object)
    }
  }

  page.put(43, 15, "What each thing was worth to each", faint)
  page.put(43, 16, "of you, before any pairs.", faint)
  page.put(43, 18, "● is the one who has it.", faint)
}

fn put_object(edit page: Frame, left: Int, row: Int, ending: Ending, object: Object) {
  page.put(left, row, ink.label(object), plain)
  for column, sibling in Sibling.all {
    is_owner = ending.piles[Int(sibling)].has(object)
    value = "{ending.taste(sibling).value(object)}".pad_start(3)
    (mark, style) = if is_owner { ("●", ink.style_of(sibling)) } else { ("", plain) }
    page.put(left + 19 + 5 * column, row, value + mark, style)
  }
}
