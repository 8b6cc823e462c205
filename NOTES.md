# Notes

## What must always hold
1. Nobody can work out a sensitive figure: another table of nonnegative whole numbers fits
   everything that's published, keeps any known limits that I gave, and gives it a different value.
   If I gave it a range, one such table gives it low or less, and one gives it high or more.
2. Every figure that I gave appears exactly once, under its own total, and each one that's shown has
   its own name and count. They're in the order that I gave, unless I ask for the largest first.
3. A figure that I said must be shown is never withheld.
4. I'm refused only when no choice of blanks would do, and then I'm told which figures are to blame.
   They're enough to cause the refusal, and they're the nearest: each is exposed itself, or has a path
   to an exposed figure that passes no other that must be shown. A total that's above both ends isn't
   passed.
5. Without ranges or limits, no cheaper choice of blanks would have been safe. With them, that's so
   for a tree of up to 12 figures. In any tree no blank is needless, and I get the blanks that I'd get
   without them if those protect everything.
6. The publishable tree doesn't say which blanks are the sensitive ones, or what any blank holds, and
   it holds nothing of my ranges or limits.
7. The private account has a true reason for every blank.
8. Asking for the largest first changes only the order of the report. The order of blanks with
   different names then depends on those names alone.

## Other rules
- Sibling figures may have the same name. A place's `row` tells them apart.
- In text, a name is written as a JSON string if it starts with a quote, or has a control character, a
  line separator or a direction mark anywhere. In a place, as in the account or a message, so is one
  with a `/` or a `;`.
- A total with no parts is a group of 0. `Figure.total` fails with `TooLarge` if its sum isn't an Int.
- A figure that's both sensitive and `:must_show` makes protection impossible. Neither rule wins.
- Each rule is asked once about each figure, parts before their total, and never about a figure that's
  negative or doesn't add up. The first such figure in that order is the one reported.
- Ranges and limits are asked for in that order too, but only once every count has passed. So a bad
  count is reported before any bad range or limits. A figure's range is checked before its limits.
- A figure's least and greatest values, and the account's total cost, can be beyond an Int, so they're
  i128s.
- The same input always gives the same blanks. A tie between equally good siblings usually goes to the
  first, but not always. For instance, an empty one may be passed over for a later one that has a
  member. With ranges or limits, a later one that could be further from its count may be withheld.
- If the figures that a refusal blames are allowed to be blank, the next call may blame others.
- With ranges or limits, a figure that must be shown is never blamed for its limits, which tell a
  reader nothing more.
