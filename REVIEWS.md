# Reviews

## 2027-01-07, at 91a339f
Two bugs, neither of which gives a count away. I found no unsafe report, needless refusal or false
reason, and no fault in `largest_first`.

### Tried
From a separate project that imports the package, with an independent checker:
- Some 75,000 random trees of up to 250 figures, through both calls of `protect`, with zeros, ties,
  free blanks, sensitive totals, and counts, costs, ranges and limits up to the largest Int. I checked
  safety, every reason and bound, each refusal's lists, and the text and JSON in both orders.
- The cost with ranges, against the exact cheapest for totals of up to 1,000 parts, and against the
  same survey shuffled or with a wider range.
- Totals of 100,000 parts that are tied, rising, falling or random: at most 0.7 s to protect, and
  15 ms to order. Chains of up to 100,000 levels.
- Odd names, and JSON that's malformed, cut short, or 256 and 257 levels deep.

### Bugs
**1. With ranges, refusing a deep tree of 32,002 figures takes 9 GB.**
- *Input:* Start with a group of 1,000,000. Then, 16,000 times, make a total of what you have and a
  new group of 10. Put the last total alone under All. All and the groups of 10 must be shown. Every
  other figure is sensitive, costs 1, and has `Range { low: figure.count / 2, high: 2_000_000 }`.
  Call `uncertainty.protect`, and don't print the refusal.
- *Right:* `Impossible`, in well under a second and a few tens of MB. README.md gives 900 MB for a
  million figures, and said that a tree of 100,000 levels takes about as long as a shallow one.
  `smallcounts.protect` refuses this tree in 21 ms. If All may be withheld, the ranges are protected
  in 68 ms.
- *Did:* It refuses, but twice the depth takes about four times the time and memory. I stopped at
  16,000 levels, since the next doubling wouldn't have fitted. Few real trees are so deep.

  | Levels | 1,000 | 2,000 | 4,000 | 8,000 | 16,000 |
  |-|-|-|-|-|-|
  | Time | 0.06 s | 0.24 s | 1.1 s | 5.3 s | 17 s |
  | Memory | 39 MB | 148 MB | 580 MB | 2,313 MB | 9,214 MB |

**2. A name that starts with an invisible character can still fake an indent.**
- *Input:* All 50 has the groups "North" 30 and "East" 20, where East's name begins with two U+2800.
  That's the empty Braille cell, which people paste into forms as a blank. Print the report.
- *Right:* The name is in quotes, as NOTES.md says of one that starts with an invisible character,
  and as it is with U+00A0, U+200B or U+3164.
- *Did:* There are no quotes, so East seems to be a part of North.
  ```text
  All: 50
    North: 30
    ⠀⠀East: 20
  ```

### For the owner to decide
- **With ranges, the blanks can cost nearly ten times the cheapest.** All must be shown, and has the
  parts below. Only S is sensitive, with the range 0 to 100. S and C are withheld, for 4,522.
  Withholding all but C is safe and costs 471, which is what you get if C must be shown. The ticket
  only bounds the average, which is met, and I had to search for this case. On random totals the
  worst that I saw was 9% over. Should there be a bound for each tree?

  | | S | A | B | C | D | E | F | G |
  |-|-|-|-|-|-|-|-|-|
  | Count | 2 | 28 | 8 | 1,697 | 7 | 37 | 12 | 6 |
  | Cost | 2 | 4 | 454 | 4,520 | 2 | 7 | 1 | 1 |
- **Figures that arrive sorted by count still leak after `largest_first()`.** Give the ticket's case 5
  as B 40, A 25, C 6, D 2, E 1. The blanks stay as C, D, E and add up to 9, so a reader who knows that
  the source was sorted gets E at 3 or less, while the account says 0 to 9. README.md warns of it, but
  the call doesn't. Listing blanks by name would stop it. See the open question in NOTES.md.
- **Two gaps that you've already accepted are as README.md says.** A reader who knows that 1 to 4 are
  sensitive, and how blanks are chosen, gets 4 and 4 from All 8 over 0, `*`, `*`. And without limits,
  All 21 over 1, 0 and 20 hides the 1 behind the empty group alone.
- **Harmless, but not quite as NOTES.md says:** "between equally good siblings, the first is withheld".
  All 5 must be shown, and has S 3 (A 0, B 2, C 1) and T 2. S and T are sensitive, and each figure
  costs 1. B is withheld, though A would be as safe and as cheap.
