// The first screen, which has the rules.
import extra/tui { Frame }
import ./ink { bold, plain, run }

const house_picture: [Str] = [
  `          _.._   ▄▄     `,
  `       _.'    '._██     `,
  `    _.'  Attic   '._    `,
  ` _.'    ♪  ♞  ▣     '._ `,
  `'┬──────────┬─────────┬'`,
  ` │  Study   │ Bedroom │ `,
  ` │  ╥ ¶ ¶   │  ▣ ∪ ♪  │ `,
  ` ├──────────┴┬────────┤ `,
  ` │  Kitchen  │ Parlor │ `,
  ` │   ∪ ╥ ∪   │ ♪ ╥ ♞  │ `,
  ` ├───────────┴────────┤ `,
  ` │  Hall        ┌──┐  │ `,
  ` │  ╥ ▣ ╥       │ ·│  │ `,
  `═╧══════════════╧══╧══╧═`,
]

const rules: [(Str, [Str])] = [
  (
    "Divide",
    [
      "You sort three of the rooms into four lots.",
      "Bea, Cal and Dot sort one each, and make the",
      "poorest lot as good for them as they can.",
    ],
  ),
  (
    "Pick",
    [
      "The other three pick in turn. A sibling takes",
      "the lot that adds most to their own pile.",
      "The divider keeps the lot that's left.",
    ],
  ),
  (
    "Watch",
    [
      "Each secretly loves one kind of thing, likes",
      "two more, has two keepsakes, and treasures",
      "four pairs, worth more together. A sticker",
      "goes on what they want most in their pick.",
    ],
  ),
  (
    "Swap",
    ["After each room you may make two offers.", "They only say yes if they come out ahead."],
  ),
  (
    "Score",
    ["You score what your pile is worth to you,", "less 10 each time anyone envies a pile."],
  ),
]

pub fn draw(edit page: Frame) {
  page.put(1, 1, " STICKERS ON THE FURNITURE ", ink.heading)
  page.put(1, 2, "The house is sold, and the four of you take turns at dividing its rooms.", plain)
  for row, line in house_picture { page.put(1, 5 + row, line, plain) }

  var row = 4
  for (heading, lines) in rules {
    page.put_row(33 - heading.size, row, [run(heading, bold)])
    for line in lines {
      page.put(35, row, line, plain)
      row += 1
    }

    row += 1
  }
}
