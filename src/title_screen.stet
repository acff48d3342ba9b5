// The first screen, which has the rules.
import extra/tui { Frame }
import ./ink { bold, plain, run }

const house_picture: [Str] = [
  `          _.._   ▄▄     `,
  `       _.'    '._██     `,
  `    _.'  Attic   '._    `,
  ` _.'    ♪  ♞  ▣     '._ `,
  `'┬──────────┬─────────┬'`,
  ` │  Study   │ Bedroom │ `,
  ` │  ╥ ¶ ¶   │  ▣ ∪ ♪  │ `,
  ` ├──────────┴┬────────┤ `,
  ` │  Kitchen  │ Parlor │ `,
  ` │   ∪ ╥ ∪   │ ♪ ╥ ♞  │ `,
  ` ├───────────┴────────┤ `,
  ` │  Hall        ┌──┐  │ `,
  ` │  ╥ ▣ ╥       │ ·│  │ `,
  `═╧══════════════╧══╧══╧═`,
]

const rules: [(Str, [Str])] = [
  (
    "Divide",
    [
      "Room by room, you sort the things into four",
      "lots. Bea, Cal and Dot each put a sticker on",
      "the lot that adds most to their own pile.",
      "You keep the lot that's left.",
    ],
  ),
  (
    "Watch",
    [
      "Each secretly loves one kind of thing, likes",
      "two more, and has two keepsakes. They also",
      "treasure four pairs, worth more together.",
      "A sticker goes on the thing in the lot that",
      "they want most.",
    ],
  ),
  (
    "Swap",
    ["After each room you may make two offers.", "They only say yes if they come out ahead."],
  ),
  (
    "Score",
    ["You score what your pile is worth to you,", "less 10 each time anyone envies a pile."],
  ),
]

pub fn draw(edit page: Frame) {
  page.put(1, 1, " STICKERS ON THE FURNITURE ", ink.heading)
  page.put(1, 3, "The house is sold. You're the eldest, so the dividing falls to you.", plain)
  for row, line in house_picture { page.put(1, 5 + row, line, plain) }

  var row = 5
  for (heading, lines) in rules {
    page.put_row(33 - heading.size, row, [run(heading, bold)])
    for line in lines {
      page.put(35, row, line, plain)
      row += 1
    }

    row += 1
  }
}
