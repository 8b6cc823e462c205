# Reviews
Each describes the commit that it names. The three bugs below have since been fixed, blanks now go by
name when the largest go first, and a tree of up to 12 figures gets the cheapest blanks.

## 2027-01-07, at 91a339f
Two bugs, neither of which gives a count away. I found no unsafe report, needless refusal or false
reason, and no fault in `largest_first`.

### Tried
From a separate project that imports the package, with an independent checker:
- Some 75,000 random trees of up to 250 figures, through both calls of `protect`, with zeros, ties,
  free blanks, sensitive totals, and counts, costs, ranges and limits up to the largest Int. I checked
  safety, every reason and bound, each refusal's lists, and the text and JSON in both orders.
- The cost with ranges, against the exact cheapest for totals of up to 1,000 parts, and against the
  same survey shuffled or with a wider range.
- Totals of 100,000 parts that are tied, rising, falling or random: at most 0.7 s to protect, and
  15 ms to order. Chains of up to 100,000 levels.
- Odd names, and JSON that's malformed, cut short, or 256 and 257 levels deep.

### Bugs
**1. With ranges, refusing a deep tree of 32,002 figures takes 9 GB.**
- *Input:* Start with a group of 1,000,000. Then, 16,000 times, make a total of what you have and a
  new group of 10. Put the last total alone under All. All and the groups of 10 must be shown. Every
  other figure is sensitive, costs 1, and has `Range { low: figure.count / 2, high: 2_000_000 }`.
  Call `uncertainty.protect`, and don't print the refusal.
- *Right:* `Impossible`, in well under a second and a few tens of MB. README.md gives 900 MB for a
  million figures, and said that a tree of 100,000 levels takes about as long as a shallow one.
  `smallcounts.protect` refuses this tree in 21 ms. If All may be withheld, the ranges are protected
  in 68 ms.
- *Did:* It refuses, but twice the depth takes about four times the time and memory. I stopped at
  16,000 levels, since the next doubling wouldn't have fitted. Few real trees are so deep.

  | Levels | 1,000 | 2,000 | 4,000 | 8,000 | 16,000 |
  |-|-|-|-|-|-|
  | Time | 0.06 s | 0.24 s | 1.1 s | 5.3 s | 17 s |
  | Memory | 39 MB | 148 MB | 580 MB | 2,313 MB | 9,214 MB |

**2. A name that starts with an invisible character can still fake an indent.**
- *Input:* All 50 has the groups "North" 30 and "East" 20, where East's name begins with two U+2800.
  That's the empty Braille cell, which people paste into forms as a blank. Print the report.
- *Right:* The name is in quotes, as NOTES.md says of one that starts with an invisible character,
  and as it is with U+00A0, U+200B or U+3164.
- *Did:* There are no quotes, so East seems to be a part of North.
  ```text
  All: 50
    North: 30
    ⠀⠀East: 20
  ```

### For the owner to decide
- **With ranges, the blanks can cost nearly ten times the cheapest.** All must be shown, and has the
  parts below. Only S is sensitive, with the range 0 to 100. S and C are withheld, for 4,522.
  Withholding all but C is safe and costs 471, which is what you get if C must be shown. The ticket
  only bounds the average, which is met, and I had to search for this case. On random totals the
  worst that I saw was 9% over. Should there be a bound for each tree?

  | | S | A | B | C | D | E | F | G |
  |-|-|-|-|-|-|-|-|-|
  | Count | 2 | 28 | 8 | 1,697 | 7 | 37 | 12 | 6 |
  | Cost | 2 | 4 | 454 | 4,520 | 2 | 7 | 1 | 1 |
- **Figures that arrive sorted by count still leak after `largest_first()`.** Give the ticket's case 5
  as B 40, A 25, C 6, D 2, E 1. The blanks stay as C, D, E and add up to 9, so a reader who knows that
  the source was sorted gets E at 3 or less, while the account says 0 to 9. README.md warns of it, but
  the call doesn't. Listing blanks by name would stop it. See the open question in NOTES.md.
- **Two gaps that you've already accepted are as README.md says.** A reader who knows that 1 to 4 are
  sensitive, and how blanks are chosen, gets 4 and 4 from All 8 over 0, `*`, `*`. And without limits,
  All 21 over 1, 0 and 20 hides the 1 behind the empty group alone.
- **Harmless, but not quite as NOTES.md says:** "between equally good siblings, the first is withheld".
  All 5 must be shown, and has S 3 (A 0, B 2, C 1) and T 2. S and T are sensitive, and each figure
  costs 1. B is withheld, though A would be as safe and as cheap.

## 2027-01-07, a second review, at 70de4bd
One new bug, which gives no count away. The code hasn't changed, so the two above are still open.

### Tried
From separate projects that import the package, looking where the first review didn't:
- Whether a refusal blames the *nearest* figures, on 90,000 random trees in which most must be shown.
- 120,000 random trees with ranges at the very edge of what can be protected, or one beyond it, and
  with tight limits. An independent checker found no panic, unsafe report, needless refusal, wrong
  bound, false reason or spare blame.
- The cost with ranges on 2,400 surveys of two to six levels, against a copy whose search keeps ten
  times as many choices. No kind of survey averaged 2% more, and the worst one was about 10% more.
- 90 surveys of about 100,000 figures, with large counts and few ties. Each took under a second.
- Eight calls at once in tasks, on chains of up to 45,000 levels. The tests also pass as JavaScript
  and as Wasm.
- Every Unicode character, at the start of a name and inside one, in text and in JSON. Like U+2800
  in bug 2 above, U+1D159, U+303F and U+FFF9 to U+FFFB aren't quoted at the start.
- The order in which the four rules are asked, and an uncaught refusal. Catching only
  `smallcounts.Impossible` from `uncertainty.protect` doesn't compile, so that slip isn't silent.

### Bugs
**1. `uncertainty.protect` can blame a distant department, and leave out the total that's in the way.**
- *Input:* Counts of 1 to 4 are sensitive, with the range 1 to 10. Every total must be shown, and
  each group costs its count.
  ```text
  All: 59
    Legal: 2
    Sales: 57
      North: 50
        Phone: 20
        Chat: 30
      South: 7
        Phone: 3
        Chat: 4
  ```
- *Right:* It's refused, and blames All, Sales and South. NOTES.md says that "a refusal blames the
  nearest figures that give something away". All and Sales give Legal away, and South's 7 keeps its
  two parts under 10. If those three may be withheld, the call succeeds.
- *Did:* It blames All and North. Those are enough to cause it, but North has nothing sensitive, and
  never has to be withheld. If All and North may be withheld, it's refused again, and only then
  blames South, which is nearer and not beyond them. With 1,000 regions like North before South, it
  blames All and all 1,000 of them, and still not South.
- *It needs no range or limit.* Make South's Chat 9 and `:must_show`, and give neither rule.
  `smallcounts.protect` blames All, Sales, South and that Chat. `uncertainty.protect` blames North in
  place of South, and with 1,000 such regions it names 1,003 figures where four would do. On the
  small random trees it happened in 9 of 32,707 refusals, and never with `smallcounts.protect`.

### For the owner to decide
- **Two reports on the same people can give a count away exactly,** as README.md warns. It takes very
  little. All 20 over A 2, B 9 and C 9 withholds A and B, but listed as A, C, B it withholds A and C.
  Together they give A = 2. So does adding a rule: All 30 over A 4, B 6 and C 20 withholds A and B,
  but once B is known to be at most 7 and A has the range 1 to 5, it withholds A and C. Someone who
  publishes a report again after either change wouldn't think of it as another report. Should a call
  be able to take what's already been published? Today those figures have to be made `:must_show`.
- **The stack runs out much sooner in JavaScript and Wasm** than the "many tens of thousands of
  levels" in NOTES.md. Under node, `uncertainty.protect` managed 500 levels and not 1,000 as Wasm, and
  2,000 and not 5,000 as JavaScript. `smallcounts.protect` managed 2,000 and 5,000, and not 5,000
  and 10,000. The call stops with an error. Are those builds meant to be covered?
- **A plain `json.decode` drops a misspelled `"Parts"` silently,** as README.md warns, and the report
  then lacks those figures. `json.decode_strict` refuses it, and names the slip.
