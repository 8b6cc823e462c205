# Notes

## Open questions
- **Is one other possible value enough?** SPEC.md asks only that a sensitive figure could have a
  different value, so that's all that is promised. Two blanks that add up to 1 are each known to be
  0 or 1. A wider range would need more blanks, and a way to say how wide.
- **What does the reader know?** "Everything published" is taken to mean the names, the shape of the
  tree and the figures that are shown. A reader who also knows the sensitivity test and the costs
  can learn more from where the blanks are. If 1 to 4 is sensitive, two blanks that add up to 2 are
  probably 1 and 1, although 0 and 2 fit as well.
- **Whom does a refusal name?** "Names them" could mean the figures that must be shown or the
  sensitive ones. A refusal lists both.

## What must always hold
1. Nobody can work out a sensitive figure: another table of nonnegative whole numbers fits
   everything that's published, and gives it a different value.
2. Every figure that's published is the one that I passed in, under the same name, in the same place.
3. A figure that I said must be shown is never withheld.
4. I'm refused only when no choice of blanks would do, and then I'm told which figures are to blame.
5. No cheaper choice of blanks would have been safe.
6. The publishable tree doesn't say which blanks are the sensitive ones, or what any blank holds.
7. The private account has a true reason for every blank.
