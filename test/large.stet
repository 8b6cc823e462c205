// Protects trees that are far larger than the model can check, and has some of them refused. Any
// step that took quadratic time in the number of figures would keep this from finishing. The reader
// then checks each account and each refusal.

import random
import smallcounts { Cost, Figure, Impossible, Report }
import ../tests/checkers/audit
import ../tests/checkers/reader { Sheet }
import ../tests/helpers/random_inputs { Mix, random_tree, sheet_from_names }
import ../tests/helpers/shapes { Link }

// How many of a refusal's figures are each shown to play a part.
const blame_sample = 5

// Unlike the usual rules, these make an empty group sensitive, and let the grand total be withheld.
fn is_under_five(figure: Figure) -> Bool { figure.count < 5 }

fn own_count(figure: Figure) -> Cost { :points(figure.count) }

// Counts the blanks. It panics at a figure that's altered or sensitive, or that one sum gives away.
fn checked_blanks(figure: Figure, report: Report) -> Int {
  if report.count is some(count) and (count != figure.count or count < 5) {
    panic("a figure is wrongly shown")
  }

  own = if report.count is none { 1 } else { 0 }
  if figure.is_total() and own + report.parts.count(part => part.count is none) == 1 {
    panic("a blank is the only one in its sum")
  }

  var blanks = own
  for at, part in figure.parts { blanks += checked_blanks(part, report.parts[at]) }
  blanks
}

fn try_protecting(title: Str, root: Figure) {
  start = Clock.monotonic()
  outcome = smallcounts.protect(
    root,
    (figure, _) => is_under_five(figure),
    (figure, _) => own_count(figure),
  )
  blanks = outcome.account.blanks().size
  Console.print("{title}: {blanks} blanks in {Clock.monotonic() - start}")
  if checked_blanks(root, outcome.report) != blanks { panic("a blank isn't in the account") }
  audit.check_outcome(Sheet.of(root, is_under_five, own_count), outcome)
}

fn is_empty(figure: Figure) -> Bool { figure.count == 0 }

fn only_if_empty(figure: Figure) -> Cost {
  if is_empty(figure) { :points(1) } else { :must_show }
}

// Only the empty groups are sensitive, and everything else must be shown.
fn try_refusing(title: Str, root: Figure) {
  start = Clock.monotonic()
  _ = smallcounts.protect(
    root,
    (figure, _) => is_empty(figure),
    (figure, _) => only_if_empty(figure),
  ) catch Impossible(refusal) {
    Console.print("{title}: {refusal.exposed.size} exposed in {Clock.monotonic() - start}")
    return audit.check_refusal(Sheet.of(root, is_empty, only_if_empty), refusal, blame_sample)
  }

  panic("empty groups can't protect each other")
}

fn try_both(title: Str, root: Figure) {
  try_protecting(title, root)
  try_refusing(title, root)
}

fn main() {
  var rng = random.new(1)
  try_both("a million groups under one total", shapes.bushy([1_000_000], () => rng.below(30)))
  try_both("a million groups in six levels", shapes.bushy([10; 6], () => rng.below(30)))

  deep = shapes.chain(Figure.group("group", 1), levels: 1000, () => Link {
    group: Figure.group("group", rng.below(30)),
  })

  try_both("a thousand levels", deep)

  // These are uneven, and have every kind of reason and of blame.
  for must_show in [0, 40] {
    root = random_tree(edit rng, size: 200_000, mix: Mix { sensitive: 10, must_show, empty: 70 })
    if audit.check(root, sheet_from_names(root), blame_sample) != (must_show == 0) {
      panic("the wrong tree was refused")
    }
  }
}
