# smallcounts
Chooses which figures to withhold from a tree of totals, so that a sensitive one can't be worked out by adding and subtracting the rest. You give it the counts, a test of what's sensitive, and the cost of withholding each figure. It returns the cheapest safe tree to publish, and a separate private account of why each blank is there.

Add it to your project with `stet add PATH/TO/THIS/FOLDER local/smallcounts`.

```stet
import local/smallcounts { Figure }

fn main() {
  staff = Figure.total("All staff", [
    Figure.total("Sales", [Figure.group("North", 31), Figure.group("South", 2)]),
    Figure.total("Support", [Figure.group("Phone", 20), Figure.group("Chat", 9)]),
  ])

  outcome = smallcounts.protect(
    staff,
    is_sensitive: (figure, _) => 0 < figure.count < 5,
    cost: (figure, place) => if place.depth == 0 { :must_show } else { :points(figure.count) },
  )

  Console.print("{outcome.report}")
}
```
```text
All staff: 62
  Sales: 33
    North: *
    South: *
  Support: 29
    Phone: 20
    Chat: 9
```
`outcome.account.private_text()` says why, and isn't for publishing:
```text
All staff / Sales / North (31) would give away All staff / Sales / South
All staff / Sales / South (2) is sensitive: a member of All staff / Sales / North could be in All staff / Sales / South instead
```
demo/main.stet is a longer program, which also handles a refusal.

## What goes in and comes out
| Type | What it is |
|-|-|
| `Figure` | A `name`, a `count` and its `parts`. `Figure.total` adds the parts up for you. If you have the totals already, write `Figure { name, count, parts }`, or read one from JSON. |
| `Place` | Where a figure is: its `names()` from the top down, its `depth`, and its `row` in the printed tree. Both numbers start at 0. |
| `Cost` | `:points(n)`, for any n from 0 up, or `:must_show`. Give everything `:points(1)` to get the fewest blanks. |
| `Report` | The tree to publish, with a `count` of none for each blank. It prints as above, and in JSON a blank is null. |
| `Account` | The `total_cost`, and `blanks()`, each with its `place`, its true `count` and a `reason`. `:sensitive(move)` gives a move of one member that would change it and nothing that's published. `:covers(place)` names a sensitive figure that showing this one would give away. |

| `protect` fails with | When |
|-|-|
| `BadFigure` | A count is `:negative(place)`, or a total `:does_not_add_up(place)`. |
| `Impossible` | No choice of blanks is safe. `must_show` lists the figures to blame, and `exposed` the sensitive ones that they give away. Keep both private, and the message too: it has no counts, but it names the figures to blame, and one of those may be sensitive itself. |

A million figures take about a second, and some 600 MB.

## What it doesn't protect against
- **A narrow range.** A sensitive figure always has another possible value, but may have only one. Two blanks that add up to 1 are each 0 or 1.
- **A reader who knows more than the tree,** such as your rules, or another report on the same people. If only counts from 1 to 4 are sensitive, two blanks that add up to 2 are probably 1 and 1.

## What's proved
- For every blank, another table of nonnegative whole numbers adds up, agrees with everything that's published, and gives that figure a different value.
- The report has your tree's names and shape, and every count that it shows is yours.
- Each figure that was recorded as sensitive is blank, and each that was recorded as `:must_show` is shown. Recording your rules' answers is only tested.
- `BadFigure` comes exactly when a count is negative or a total is wrong. A sound tree isn't refused if nothing in it must be shown.

src/safety.stet has the exact wording. The proofs cover calls that don't panic, and are checked for rules that look up any answer by row (proved.stet).

## What's only tested
These are compared with a model that tries every choice of blanks against every table of small numbers, on random trees of up to ten figures and on every shape of up to four:
- No cheaper choice of blanks is safe, and none at the same cost has fewer.
- `Impossible` comes only when no choice is safe. It lists every exposed figure, the figures that it blames are enough to expose them, and each of those plays a part.
- The account lists every blank, with a true reason.

Printing and JSON are tested by example. test/large.stet runs trees of a million figures, and of a thousand levels.
