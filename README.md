# smallcounts
A survey report often hides any group with only a few members, but a reader can work one out by subtracting its siblings from their total. This Stet package chooses which other figures to withhold, so that no sensitive one can be worked out.

## Protecting a report
Add the package to your project with `stet add PATH/TO/THIS/FOLDER local/smallcounts`. Then give `protect` your tree of counts, a test of what's sensitive, and the cost of withholding each figure. To try it, save this as src/main.stet and run `stet run`.

```stet
import local/smallcounts { Figure }

fn main() {
  staff = Figure.total("All staff", [
    Figure.total("Sales", [Figure.group("North", 31), Figure.group("South", 2)]),
    Figure.total("Support", [Figure.group("Phone", 20), Figure.group("Chat", 9)]),
  ])

  outcome = smallcounts.protect(
    staff,
    is_sensitive: (figure, _) => 0 < figure.count < 5,
    cost: (figure, place) => if place.depth == 0 { :must_show } else { :points(figure.count) },
  )

  Console.print("{outcome.report}")
}
```
```text
All staff: 62
  Sales: 33
    North: *
    South: *
  Support: 29
    Phone: 20
    Chat: 9
```
South is sensitive, and North is the cheapest cover for it. A cost is either `:must_show` or `:points(n)`, for any n from 0 up. Give everything `:points(1)` to get the fewest blanks.

**Publish the report, and keep the account private.** `outcome.account.private_text()` says why each blank is there:
```text
All staff / Sales / North (31) would give away All staff / Sales / South
All staff / Sales / South (2) is sensitive: a member of All staff / Sales / North could be in All staff / Sales / South instead
```

`protect` fails with `BadFigure` if a count is negative or a total doesn't add up. It fails with `Impossible` if the figures that must be shown leave no safe choice, and demo/main.stet shows how to catch that. **Keep a refusal private, along with its message.** The message names the figures to blame, and one of those may be sensitive itself. If you don't catch it, `main` logs it.

## What it doesn't protect against
- **Publishing again makes another report on the same people.** Reordering the figures, changing a rule or updating this package can move the blanks. If a total of 20 has A 2, B 9 and C 9, then A and B are withheld, but in the order A, C, B it's A and C. Together, the two reports give A away. So make every figure that you've already published `:must_show`. If you're then refused, it may be because the earlier report already breaks your new rules.
- **A reader may know more than the tree,** and knowing your rules can be enough. With those above, a total of 8 over `0`, `*` and `*` can only have come from 4 and 4. If everyone knows that a group is empty, make it `:must_show` or give that as a known limit. Otherwise it may be chosen as a cover that hides nothing.
- **A sensitive figure may have only one other possible value,** unless you give it a range. Two blanks that add up to 1 are each 0 or 1.
- **Figures that you've sorted by count can leak,** since a report keeps your order. Pass them by name or by code, and use [`largest_first()`](#largest-first) for the report. That call alone isn't enough: blanks with the same name keep your order, a name such as `Team 1` may mark the largest, and your order breaks ties between covers. If the groups 10, 10 and 1 cost the same, the first hides the 1, so a reader knows that one of the two blanks is at least 10.

## Ranges and known limits
`uncertainty.protect` keeps each sensitive figure uncertain over a range, against a reader who already knows some limits. It takes two more rules, and you can leave either out.

```stet
import local/smallcounts { Figure }
import local/smallcounts/uncertainty { Limits, Range }

fn main() {
  staff = Figure.total("All staff", [
    Figure.group("Legal", 1),
    Figure.group("Press", 2),
    Figure.group("Interns", 0),
    Figure.group("Sales", 6),
    Figure.group("Support", 40),
  ])

  outcome = uncertainty.protect(
    staff,
    is_sensitive: (figure, _) => 0 < figure.count < 5,
    cost: (figure, place) => if place.depth == 0 { :must_show } else { :points(figure.count) },
    // Nobody can prove that a small group is under 5, or that it's over 1.
    range: (_, _) => Range { low: 1, high: 5 },
    // Everybody knows which groups are empty.
    known: (figure, _) => if figure.count == 0 { Limits { at_most: 0 } } else { Limits { at_least: 1 } },
  )

  Console.print("{outcome.report}")
}
```
```text
All staff: 49
  Legal: *
  Press: *
  Interns: 0
  Sales: *
  Support: 40
```
Without those two rules Sales would be shown, and a reader could tell that Legal and Press add up to 3. Now each could be 1 to 7.

A sensitive figure is *protected* if a reader who knows the limits can't rule out a different value for it. If it has a range, they also can't rule out `low` or less, nor `high` or more. Each figure is judged separately.

**The rules in this example are often refused.** In one trial, that happened to 190 of 300 surveys whose median group was 3. A small total with two groups that are known not to be empty can't be 1, whatever is withheld. Such a total can meet a range that starts at its own count, and with this rule none of those surveys was refused:
```stet
range: (figure, _) => Range { low: figure.count, high: 5 },
```
Nobody can then prove that a small figure is under 5. **What you give up is any doubt below its count.** A reader may be able to prove that a 3 is at least 3.

This module has its own failures, so **catch `uncertainty.Impossible` and `uncertainty.BadFigure`,** and not those of `smallcounts`.

**A tree of up to 12 figures gets the very cheapest safe blanks, but a larger one can cost many times the cheapest.** No blank is ever needless, and if those that `smallcounts.protect` would choose already protect everything, you get those.

## Largest first
A report keeps your order. After either call, `outcome.report.largest_first()` returns a report that lists the parts of each total from the largest to the smallest, at every level. Equal counts keep your order. The blanks are the same, and your rules, the account and any failure speak of the tree as you gave it.

**Blanks come last, in order of name, however large they are,** since a blank that was listed between 7 and 7 could only be 7. So don't tell your readers that the blanks are the smallest. Names are compared by Unicode code point, as in `Zone`, `Zone 10`, `Zone 9`, `art`. Blanks with the same name keep your order.

## What's proved
The proofs suppose a reader who uses only the published counts, how they add up, and any limits that you gave. [Other knowledge](#what-it-doesnt-protect-against) can still give a figure away. They cover rules whose answer depends only on the figure and its place.

Call a report *acceptable* if it has your tree's names, shape and counts, shows each figure that must be shown, and protects every sensitive figure. These hold for both calls:
- Your rules' answers are the ones that count, each for its own figure and place.
- Any report that you get is acceptable. The search in `uncertainty.protect` isn't proved, so there protection is checked on every call, and a wrong answer would panic. That check is proved to be exact.
- You get `BadFigure` exactly when a count, a total, a range or a limit is bad, and `Impossible` only when no report would be acceptable.
- A report holds nothing about its blanks, ranges or limits but where the blanks are.

These hold only for `smallcounts.protect`:
- Every blank, sensitive or not, could have a different value.
- No acceptable report is cheaper, and none at the same cost has fewer blanks. The account's `total_cost` is the cost of the blanks.
- It always ends without a panic, unless one of your rules panics or hangs, the stack or the memory runs out, or the tree has more than 2^56 figures. Its `private_text()` and its refusal's message can't panic either.

`largest_first` is proved to keep every figure, unchanged and under its own total, in the order described above. That order says nothing more about any blank. It ends without a panic unless the stack or the memory runs out. `Figure.total` is proved to give the sum of its parts, and to fail only if that isn't an Int.

The exact wording is in the claims on those functions, in src/spec/ and in proved.stet.

## What's only tested
- The account lists every blank, with its count and a true reason.
- A refusal lists every exposed figure. The figures that it blames are the nearest, they're enough to expose those, and each plays a part. Its message has no counts, ranges or limits.
- `uncertainty.protect` ends without a panic, its account's bounds and total cost are right, and its blanks are as cheap as described above.
- Text and JSON read back as the values that were printed, and a report's don't say which blanks are sensitive or what they hold.
- A program that prints or encodes the whole account doesn't compile.
- Rules that change something as they answer, such as a counter, are only tested. So are the order in which rules are asked, which figure a `BadFigure` names, how ties are broken, what JSON is refused, and the time and memory that a call takes.

On trees of up to ten figures, the tests compare answers with slow models that try every choice of blanks. On larger ones, an independent reader works out what each figure could be. It reads up to a million figures, or 100,000 with ranges, though on the largest it checks only a sample of the blame, and with ranges only a sample of the covers.

## Fine print
### The types
- A `Figure` has a `name`, a `count` and its `parts`. If you have the totals already, write `Figure { name, count, parts }`.
- A `Place` has a figure's `names()` from the top down, its `depth`, and its `row` in the order that you gave. Both numbers start at 0.
- A `Report` is like a `Figure`, but a blank's `count` is none.
- An `Account` has the `total_cost` and the `blanks()`, each with its `place`, its true `count` and a `reason`. `:sensitive(move)` gives a move of one member that would change it and nothing that's published. `:covers(place)` names a sensitive figure that showing this one would leave unprotected.
- A `BadFigure` is `:negative(place)` or `:does_not_add_up(place)`.
- An `Impossible` lists the sensitive figures that are `exposed`, and those to blame in `must_show`. Its message counts the first and names the second. Only the nearest are blamed: each is exposed itself, or has a path to an exposed figure that passes no other that must be shown. A total that's above both ends doesn't count as passed.

`uncertainty` uses the same `Figure`, `Place`, `Cost` and `Report`, and the rest are its own:
- The rule `range` is asked only about sensitive figures, and answers a `Range` or none.
- The rule `known` is asked about every figure. Its `Limits` may have `at_least`, `at_most`, both or neither.
- In its `Account`, `:sensitive(bounds)` has the `least` and `greatest` values that the figure could have. `greatest` is none if there isn't one.
- Its `BadFigure` can also be a `:bad_range(place)` or `:bad_limits(place)`, which has a negative end or leaves out the true count.
- Its `Impossible` also lists the figures whose `known_limits` are to blame. The blame has none to spare: without any one figure, the rest would leave fewer exposed.

### JSON
**Read a tree with `json.decode_strict<Figure>(text)`.** A plain `json.decode` skips a misspelled `parts`, and so silently takes that total for a group. Write a report with `json.encode_deep(outcome.report)`, where a blank is null. Both fail on a tree of more than 256 levels.

### Names in text
In a report, an account or a message, a name is quoted if it could be misread, as when it has a line break or starts with a space or an invisible character. So is one that starts with any character outside ASCII, unless Unicode 17 calls that a letter, a number, punctuation, or a math or currency symbol. `École`, `≥65` and `€50k` have no quotes, while `°C` has them, and so does a name that starts with an emoji. Names in values and in JSON are untouched.

**A name can still fake an indent,** since the rule can't know your font, and only asks whether the first character looks blank. U+13441, the blank hieroglyph, counts as a letter.

### Time, memory and cost
In a native build, `smallcounts.protect` takes about a second and 600 MB for a million figures, and `uncertainty.protect` takes 2 to 7 seconds and up to 900 MB. `largest_first` takes under a second. Printing a very deep tree takes far more, since a line grows with its figure's depth.

With ranges, 9,987 of the 10,000 trees of 13 to 18 figures in test/cheapness.stet got the very cheapest blanks, and the worst cost 4.5% more. Their costs are all 1 or equal to the counts, and the test requires the average to be within a tenth of the cheapest.

**The stack runs out far sooner as JavaScript or Wasm,** and the call then stops with an error. These are roughly the numbers of levels that each build managed. They vary with the tree and the engine.

| Call | Native | JavaScript in node 22 | Wasm in node 22 |
|-|-|-|-|
| `smallcounts.protect` | Over 100,000 | 2,900 | 2,100 |
| `uncertainty.protect` | 50,000 to 100,000 | 2,000 | 900 |

### The warning from `stet add`
`stet add` warns of 9 calls of `panic` and 114 guards, since it doesn't read the claims. Those in `smallcounts.protect` are ruled out, but for the exceptions above. Most are in `uncertainty.protect`, and those aren't. `stet prove deps` checks the package's proofs again in your project.
