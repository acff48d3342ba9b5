// Draws what one sibling treasures, and who has those things now.
import extra/tui { Frame, Run }
import ./family { Piles, Sibling }
import ./house { Kind, Object, Pair }
import ./ink { faint, plain, run }
import ./taste { Interest, Taste, keepsake_points, pair_points }

pub const height = 4

pub fn put_taste(edit page: Frame, row: Int, sibling: Sibling, taste: Taste, piles: Piles) {
  page.put_row(1, row, [ink.name(sibling)])
  page.put(6, row, "Kinds", faint)
  page.put(20, row, "loves {kinds(taste, :loves)}", ink.style_of(sibling))
  page.put(40, row, "likes {kinds(taste, :likes)}", plain)

  page.put(6, row + 1, "Keepsakes +{keepsake_points}", faint)
  for i, object in taste.keepsakes {
    page.put_row(20 + 30 * i, row + 1, [held_by_color(object, piles)])
  }

  page.put(6, row + 2, "Pairs +{pair_points}", faint)
  for i, pair in Pair.all.filter(each => taste.bonus(each) > 0) {
    runs = [held_by_color(pair.first, piles), run(" & ", faint), held_by_color(pair.second, piles)]
    page.put_row(20 + 30 * (i % 2), row + 2 + i / 2, runs)
  }
}

fn kinds(taste: Taste, interest: Interest) -> Text {
  matching = Kind.all.filter(kind => taste.interest(kind) == interest)
  matching.map(kind => "{kind.symbol} {kind.name}").join(" and ")
}

// An object's name, in the color of whoever has it.
fn held_by_color(object: Object, piles: Piles) -> Run {
  owner = family.owner(piles, object) else return run(object.title)
  run(object.title, ink.style_of(owner))
}
