# smallcounts
Chooses which figures to withhold from a tree of totals, so that a sensitive one can't be worked out by adding and subtracting the rest. You give it the counts, a test of what's sensitive, and the cost of withholding each figure. It returns the cheapest safe tree to publish, and a separate private account of why each blank is there. You can also keep each sensitive figure uncertain [over a range](#ranges-and-known-limits), against a reader who already knows something.

Add it to your project with `stet add PATH/TO/THIS/FOLDER local/smallcounts`.

```stet
import local/smallcounts { Figure }

fn main() {
  staff = Figure.total("All staff", [
    Figure.total("Sales", [Figure.group("North", 31), Figure.group("South", 2)]),
    Figure.total("Support", [Figure.group("Phone", 20), Figure.group("Chat", 9)]),
  ])

  outcome = smallcounts.protect(
    staff,
    is_sensitive: (figure, _) => 0 < figure.count < 5,
    cost: (figure, place) => if place.depth == 0 { :must_show } else { :points(figure.count) },
  )

  Console.print("{outcome.report}")
}
```
```text
All staff: 62
  Sales: 33
    North: *
    South: *
  Support: 29
    Phone: 20
    Chat: 9
```
`outcome.account.private_text()` says why, and isn't for publishing:
```text
All staff / Sales / North (31) would give away All staff / Sales / South
All staff / Sales / South (2) is sensitive: a member of All staff / Sales / North could be in All staff / Sales / South instead
```
demo/main.stet is a longer program, which also handles a refusal.

## What goes in and comes out
| Type | What it is |
|-|-|
| `Figure` | A `name`, a `count` and its `parts`. `Figure.total` adds the parts up for you. If you have the totals already, write `Figure { name, count, parts }`, or read one from JSON. |
| `Place` | Where a figure is: its `names()` from the top down, its `depth`, and its `row` in the printed tree, in the order that you gave. Both numbers start at 0. |
| `Cost` | `:points(n)`, for any n from 0 up, or `:must_show`. Give everything `:points(1)` to get the fewest blanks. |
| `Report` | The tree to publish, with a `count` of none for each blank. It prints as above, with quotes around a name that could be misread, such as one with a line break. In JSON a blank is null. |
| `Account` | The `total_cost`, and `blanks()`, each with its `place`, its true `count` and a `reason`. `:sensitive(move)` gives a move of one member that would change it and nothing that's published. `:covers(place)` names a sensitive figure that showing this one would give away. |

| `protect` fails with | When |
|-|-|
| `BadFigure` | A count is `:negative(place)`, or a total `:does_not_add_up(place)`. |
| `Impossible` | No choice of blanks is safe. `must_show` lists the figures to blame, and `exposed` the sensitive ones that they give away. Keep both private, and the message too: it has no counts, but it names the figures to blame, and one of those may be sensitive itself. If you don't catch it, `main` logs that message. |

A refusal blames only the nearest figures. Each is exposed itself, or has a path through the tree to an exposed figure that passes no other that must be shown. A total that's above both ends doesn't count as passed.

A name mustn't fake an indent, so one that starts with a space or an invisible character is quoted in the report, the account and messages. So is one that starts with any character outside ASCII, unless its general category in Unicode 17 makes that a letter, a number, punctuation, or a math or currency symbol. `École`, `≥65` and `€50k` have no quotes, while `°C` has them, and so does a name that starts with an emoji. Names in values and in JSON are untouched. **The rule can't know your font.** A character of a trusted kind can still look blank, such as U+13441, the blank hieroglyph, which is a letter. And it only looks at a name's first character.

Read JSON with `json.decode_strict<Figure>(text)`. A plain `json.decode` skips a misspelled `parts`, and so silently takes that total for a group. Write it with `json.encode_deep(outcome.report)`. Both fail on a tree of more than 256 levels.

A million figures take about a second, and some 600 MB, even in a tree of 100,000 levels. Text is another matter, since a line grows with its figure's depth.

## Ranges and known limits
`smallcounts.protect` leaves each sensitive figure one other possible value, against a reader who knows only the tree. To ask for more, call `uncertainty.protect`. It takes two more rules, and you can leave either out.

```stet
import local/smallcounts { Figure }
import local/smallcounts/uncertainty { Limits, Range }

fn main() {
  staff = Figure.total("All staff", [
    Figure.group("Legal", 1),
    Figure.group("Press", 2),
    Figure.group("Interns", 0),
    Figure.group("Sales", 6),
    Figure.group("Support", 40),
  ])

  outcome = uncertainty.protect(
    staff,
    is_sensitive: (figure, _) => 0 < figure.count < 5,
    cost: (figure, place) => if place.depth == 0 { :must_show } else { :points(figure.count) },
    // Nobody can prove that a small group is under 5, or that it's over 1.
    range: (_, _) => Range { low: 1, high: 5 },
    // Everybody knows which groups are empty.
    known: (figure, _) => if figure.count == 0 { Limits { at_most: 0 } } else { Limits { at_least: 1 } },
  )

  Console.print("{outcome.report}")
}
```
```text
All staff: 49
  Legal: *
  Press: *
  Interns: 0
  Sales: *
  Support: 40
```
Without those two rules Sales would be shown, and a reader could tell that Legal and Press add up to 3. The private text is:
```text
All staff / Legal (1) is sensitive: it could be 1 to 7
All staff / Press (2) is sensitive: it could be 1 to 7
All staff / Sales (6) would leave All staff / Legal unprotected if it were shown
```

A table now *fits* only if it also keeps every known limit. A sensitive figure is *protected* if some fitting table gives it a different value and, where it has a range, one gives it `low` or less and one gives it `high` or more. Each figure is judged separately.

`Figure`, `Place`, `Cost` and `Report` are the same as above. The rest are the module's own, so **catch `uncertainty.Impossible` and `uncertainty.BadFigure`,** and not those of `smallcounts`.

| In `uncertainty` | What it is |
|-|-|
| `Range` | A `low` and a `high`. The rule `range` is asked only about sensitive figures, and may answer `none`. |
| `Limits` | What a reader knows of a figure: `at_least`, `at_most`, both, or `Limits {}` for neither. The rule `known` is asked about every figure. |
| `Account` | As above, but `:sensitive(bounds)` has the figure's `least` and `greatest` values in any fitting table. `greatest` is none if there isn't one. `:covers(place)` names a sensitive figure that showing this one would leave unprotected. |
| `BadFigure` | As above, or else a `:bad_range(place)` or `:bad_limits(place)`, which has a negative end or leaves out the true count. |
| `Impossible` | No choice of blanks protects everything. `exposed` lists the sensitive figures that can't be protected. `must_show` and `known_limits` list the two kinds to blame, which together are enough to cause it, with none to spare. Both have only the nearest figures, as above. The message has no counts, ranges or limits, but it names the blamed, so keep it private. |

**A tree of up to 12 figures gets the very cheapest safe blanks, and a larger one may not.** On random trees that are small enough to try every choice, with costs that are all 1 or equal to the counts, larger ones average within a tenth of the cheapest. Any one of them can still cost many times the cheapest. But no blank is needless, and if those that `smallcounts.protect` would choose already protect everything, you get those. test/cheapness.stet measures the other cases against every possible choice:

| Figures | Costs | Trees | Got the cheapest | Cost above the cheapest, on average | At worst |
|-|-|-|-|-|-|
| 5 to 12 | All 1 | 5,000 | 5,000 | 0% | 0% |
| 5 to 12 | Equal to the counts | 5,000 | 5,000 | 0% | 0% |
| 13 to 18 | All 1 | 5,000 | 5,000 | 0% | 0% |
| 13 to 18 | Equal to the counts | 5,000 | 4,987 | 0.004% | 4.5% |

Surveys of 100,000 figures took up to half a second, with totals of up to 100,000 parts and ranges as wide as the grand total. A million figures took 2 to 7 seconds, and up to 900 MB. Refusing a tree of 16,000 levels took about 0.1 seconds and 40 MB, and twice the depth takes about twice as much. The stack overflows somewhere between 50,000 and 100,000 levels.

## Largest first
A report keeps your order. To list the parts of each total from the largest to the smallest, at every level, call its `largest_first()`. That returns another `Report`, for text or JSON, and works with either `protect`.

```stet
staff = Figure.total("All staff", [
  Figure.total("Sales", [Figure.group("East", 2), Figure.group("North", 31), Figure.group("South", 6)]),
  Figure.total("Support", [Figure.group("Chat", 20), Figure.group("Phone", 40)]),
])

outcome = smallcounts.protect(
  staff,
  is_sensitive: (figure, _) => 0 < figure.count < 5,
  cost: (figure, place) => if place.depth == 0 { :must_show } else { :points(figure.count) },
)

Console.print("{outcome.report.largest_first()}")
```
```text
All staff: 99
  Support: 60
    Phone: 40
    Chat: 20
  Sales: 39
    North: 31
    East: *
    South: *
```
Equal counts keep your order. **Blanks come last, in order of name, however large they are,** since a blank that was listed between 7 and 7 could only be 7. So don't tell your readers that the blanks are the smallest. Names are compared by Unicode code point, with a name before any longer one that begins with it: `Zone`, `Zone 10`, `Zone 9`, `art`. Blanks with the same name keep your order.

The order is only for presentation. The blanks are already chosen, and your rules, the account and any failure speak of the tree as you gave it, so East is still row 2. Ordering 100,000 figures takes about 10 ms, and a million about 0.2 s, even if they're all parts of one total. If they're all blanks with different names, it takes about four times as long.

## What it doesn't protect against
- **A narrow range,** unless you give a wider one. A sensitive figure always has another possible value, but may have only one. Two blanks that add up to 1 are each 0 or 1.
- **An order that depends on the counts.** Pass your figures by name or by code, and use `largest_first()`. If they're sorted by count before `protect`, a reader who knows that can still learn from:
  - A report that isn't largest first, which keeps your order throughout.
  - Blanks with the same name, which keep your order, and names that follow it, such as `Team 1` for the largest.
  - Which figures are withheld, since your order breaks ties between equally good covers. If the groups 10, 10 and 1 cost the same, the first hides the 1. The two blanks add up to 11, and the reader knows that one of them is at least 10.
- **A reader who knows more than the tree** and any limits that you gave, such as your rules, or another report on the same people. Knowing your rules can be enough to work a figure out exactly. With those in the first example, a total of 8 over `0`, `*` and `*` can only have come from 4 and 4. And if everyone knows that a group is empty, give that as a known limit or make it `:must_show`, or it may be chosen as a cover that hides nothing.

## What's proved
Two things limit all of these proofs:
- They suppose a reader who uses only the published counts, how they add up, and any limits that you gave. [Other knowledge](#what-it-doesnt-protect-against) can still give a figure away.
- They cover rules whose answer depends only on the figure and its place. A rule that changes something as it answers, such as a counter, is only tested.

### Of `smallcounts.protect`
Call a report *acceptable* if it has your tree's names, shape and counts, withholds each figure that your test calls sensitive, shows each that you call `:must_show`, and gives no sensitive figure away.

- **Your rules' answers are the ones that count,** each for its own figure and with that figure's true row, depth and names.
- **The report is acceptable.** For every blank, sensitive or not, another table of nonnegative whole numbers adds up, agrees with everything that's published, and gives that figure a different value.
- **You're refused only when you have to be.** `BadFigure` comes exactly when a count is negative or a total is wrong. Otherwise `Impossible` comes exactly when no report would be acceptable.
- **No acceptable report is cheaper,** and none at the same cost has fewer blanks. The account's `total_cost` is the cost of the report's blanks.
- **A report holds nothing about its blanks but where they are.** If two calls have the same names, the same shape, blanks in the same places and the same counts elsewhere, their reports are equal, whatever the blanks hold and whichever are sensitive.
- **`protect` always ends, and doesn't panic,** whether it returns an account or a refusal. There are three exceptions: one of your rules panics or hangs, the stack or the memory runs out, or the tree has more than 2^56 figures, which is checked at run time. `private_text()` and `Impossible`'s message can't panic either.
- **`Figure.total` is the sum of its parts,** and fails only if that isn't an Int.

The exact wording is in the claims on `protect`, src/spec/safety.stet and proved.stet.

`stet add` warns of 9 calls of `panic` and 114 guards, since it doesn't read the claims. Those in `smallcounts.protect` are ruled out, but for the exceptions above. Most are in `uncertainty.protect`, and those aren't. `stet prove deps` checks the package's proofs again in your project.

### Of `uncertainty.protect`
Here a report is *acceptable* if it has your tree's names, shape and counts, shows each figure that you call `:must_show`, and protects every sensitive figure over its whole range, against a reader who knows your limits.

- **All four rules' answers are the ones that count,** each for its own figure and place.
- **Any report that you get is acceptable.** The search for blanks isn't proved, so protection is checked on every call, and that check is proved to be exact. If the search were wrong, the call would panic.
- **You're refused only when you have to be.** `BadFigure` comes exactly when a count, a total, a range or a limit is bad. Otherwise `Impossible` comes only when no report would be acceptable.
- **A report holds nothing of your ranges or limits,** beyond where its blanks are. Everything else in it is your tree's names, shape and counts.

The exact wording is in uncertainty.stet, src/spec/range_safety.stet and proved.stet. These claims are about calls that return or fail. That every call ends without a panic is only tested.

### Of `largest_first`
- **Every figure appears exactly once, under its own total,** with the same name, and the same count or blank.
- **The parts of each total are in order:** the shown ones from the largest to the smallest, and then the blanks. Equal counts keep their order, and so do blanks with the same name.
- **Blanks with different names are in order of name,** whatever they hold and however you gave them.
- **The order says nothing more about a blank.** If two calls have the same names, shape, blanks and shown counts, their reports are still equal once they're ordered, whatever the blanks hold.
- **It always ends, and doesn't panic,** unless the stack or the memory runs out.

The exact wording is in reports.stet and proved.stet.

## What's only tested
- **The account** lists every blank, with its count and a true reason.
- **A refusal** lists every exposed figure. The figures that it blames are the nearest, they're enough to expose those, and each plays a part.
- **With ranges or limits,** the account's bounds and total cost are right, no blank is needless, and you get the usual blanks when they're enough. They're the very cheapest in a tree of up to 12 figures, and near it on average in larger ones.

Independent checks cover those, and test/cheapness.stet measures the cost:

| Check | Trees |
|-|-|
| A model that tries every choice of blanks against every table of small numbers. It also checks that the choice is the cheapest, and that refusals are needed | Random ones of up to ten figures, and every shape of up to four |
| The same kind of model, for ranges and limits | Random ones of up to ten figures |
| A reader who works out each figure's range, and is itself compared with the model | Random ones of up to 120 figures. In test/large.stet, trees of 200,000 to a million figures and of a thousand levels, where it checks every reason, but only that a sample of the blamed figures play a part. In test/large_ranges.stet, surveys of 100,000 figures, where it also checks only a sample of the covers |
| That reader again, who tries every choice of blanks to find the cheapest | Random ones of 8 to 12 figures, whose ranges need several covers of uneven cost |

The proofs are about values, and **printing them is only tested.** On random trees with misleading names, a report's text and JSON read back as that report, and the places in an account or a failure as those places.

These are tested by example:
- What JSON is refused.
- Neither text nor JSON says which blanks are sensitive or what they hold.
- Which figure a `BadFigure` names, the order in which your rules are asked, and how ties are broken.
- A refusal's message has none of the tree's counts, ranges or limits.
- `smallcounts.protect` takes about as long on a tree of 100,000 levels as on a shallow one (test/deep.stet).
- `uncertainty.protect` refuses a tree of 16,000 levels in under a second. On 96 kinds of chain that deep, it stays under 200 MB, and its time doesn't grow with the square of the depth (test/deep_ranges.stet).
- Ordering 100,000 figures takes under half a second, in wide trees and in deep ones (test/large_order.stet).
- A program that prints or encodes the whole account doesn't compile, and one that imports the package can be released (test/importer.sh).
