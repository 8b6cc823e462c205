# Notes

## Open questions
- **Is one other possible value enough?** SPEC.md asks only that a sensitive figure could have a
  different value, so that's all that is promised. Two blanks that add up to 1 are each known to be
  0 or 1. A wider range would need more blanks, and a way to say how wide.
- **What does the reader know?** "Everything published" is taken to mean the names, the shape of the
  tree and the figures that are shown. A reader who also knows the sensitivity test and the costs
  can sometimes work a figure out exactly. With the rules in README.md's example, a total of 8 over
  0, * and * can only have come from 4 and 4, since the 0 would have been the cheaper cover for a
  lone sensitive figure. Rule 6 below is about what the tree holds, and not about that. Stopping such
  a reader would take more blanks than the cheapest, and so would end rule 5.
- **Whom does a refusal name?** "Names them" could mean the figures that must be shown or the
  sensitive ones. A refusal lists both.
- **May a refusal's message name a sensitive figure?** It does if that figure is also `:must_show`,
  since SPEC.md says to name such figures. Even when it names only others, they point to what's
  exposed. So README.md says to keep the message private, but a `main` that doesn't catch the
  refusal logs it. The alternative is a message that only counts, with the names left in the lists.
- **Should text tell apart siblings with the same name?** It doesn't, so the account can say that
  `All / A` would give away `All / A`, and a refusal's message is as vague. The values have each
  place's `row`. The alternatives are to print the row too, or to refuse such a tree.

## What must always hold
1. Nobody can work out a sensitive figure: another table of nonnegative whole numbers fits
   everything that's published, and gives it a different value.
2. Every figure that's published is the one that I passed in, under the same name, in the same place.
3. A figure that I said must be shown is never withheld.
4. I'm refused only when no choice of blanks would do, and then I'm told which figures are to blame.
5. No cheaper choice of blanks would have been safe.
6. The publishable tree doesn't say which blanks are the sensitive ones, or what any blank holds.
7. The private account has a true reason for every blank.

## Other rules
- Sibling figures may have the same name. A place's `row` tells them apart.
- In text, a name is written as a JSON string if it has a control character, a line separator or a
  direction mark, or starts with a quote, a space or an invisible character. In a place, as in the
  account or a message, so is one with a `/` or a `;`. The names in values and in JSON are untouched.
- A total with no parts is a group of 0. `Figure.total` fails with `TooLarge` if its sum isn't an Int.
- A figure that's both sensitive and `:must_show` makes protection impossible. Neither rule wins.
- Each rule is asked once about each figure, parts before their total, and never about a figure that's
  negative or doesn't add up. The first such figure in that order is the one reported.
- The same input always gives the same blanks. Between equally good siblings, the first is withheld.
- A refusal blames the nearest figures that give something away. If those are allowed to be blank,
  the next call may blame others beyond them.
- A refusal's message names the figures to blame and says how many are exposed. It has none of the
  tree's counts.
- No depth is refused, but a tree of many tens of thousands of levels can overflow the stack.
