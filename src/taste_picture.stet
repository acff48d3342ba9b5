// Draws what one sibling treasures, and who has those things now.
import extra/tui { Frame, Run }
import ./family { Piles, Sibling }
import ./house { Kind, Object, Pair }
import ./ink { faint, plain, run }
import ./taste { Interest, Taste, keepsake_points, pair_points }

pub const height = 4

// Where the two columns start. The longest pairs take 32 cells, with their initials.
const columns = [14, 48]

pub fn put_taste(edit page: Frame, row: Int, sibling: Sibling, taste: Taste, piles: Piles) {
  page.put_row(1, row, [ink.name(sibling)])
  page.put(6, row, "Kinds", faint)
  page.put(columns[0], row, "loves {kinds(taste, :loves)}", ink.style_of(sibling))
  page.put(columns[1], row, "likes {kinds(taste, :likes)}", plain)

  page.put(1, row + 1, "Keepsakes +{keepsake_points}", faint)
  for i, object in taste.keepsakes {
    page.put_row(columns[i], row + 1, [with_owner(object, piles)])
  }

  page.put(1, row + 2, "Pairs +{pair_points}", faint)
  for i, pair in Pair.all.filter(each => taste.bonus(each) > 0) {
    runs = [with_owner(pair.first, piles), run(" & ", faint), with_owner(pair.second, piles)]
    page.put_row(columns[i % 2], row + 2 + i / 2, runs)
  }
}

// Explains the initials. `subject` says which things have one.
pub fn put_legend(edit page: Frame, row: Int, subject: Str) {
  initials = Sibling.all.map(each => "{each.initial} {each.title}").join(", ")
  page.put(1, row, "{subject} has its owner's initial: {initials}.", faint)
}

fn kinds(taste: Taste, interest: Interest) -> Text {
  matching = Kind.all.filter(kind => taste.interest(kind) == interest)
  matching.map(kind => "{kind.symbol} {kind.name}").join(" and ")
}

// An object's name, with the initial and in the color of whoever has it.
fn with_owner(object: Object, piles: Piles) -> Run {
  owner = family.owner(piles, object) else return run(object.title)
  run("{object.title} {owner.initial}", ink.style_of(owner))
}
