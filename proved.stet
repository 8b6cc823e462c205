// This file is only here for its proofs. It has no "pub module" line, so the package's users can't
// import it.

import ./smallcounts { Cost, Figure, Outcome, Place, Report }
import ./src/plain/proofs/soundness
import ./src/spec/safety
import ./uncertainty { Limits, Range }

// What the rules say of one figure at one place.
pub data Ruling { figure: Figure, place: Place, is_sensitive: Bool, cost: Cost }

// The claims of a function that takes closures are proved for the closures that it's given. These
// look their answers up by both of their arguments, so they can stand for any rules.
pub fn protect_by_lookup(root: Figure, rulings: [Ruling]) -> Outcome {
  smallcounts.protect(
    root,
    (figure, place) => ruling_on(rulings, figure, place)?.is_sensitive else false,
    (figure, place) => ruling_on(rulings, figure, place)?.cost else :must_show,
  )
}

fn ruling_on(rulings: [Ruling], figure: Figure, place: Place) -> read Ruling? {
  rulings.first_where(ruling => ruling.figure == figure and ruling.place == place)
}

// A report holds nothing but names, shown counts and where the blanks are. So if two calls agree on
// those, their reports are the same, whatever the blanks hold and whichever of them are sensitive.
// That's still so when they're listed largest first.
// - It doesn't say that where the blanks are tells a reader nothing.
pub fn protect_both(
  first: Figure,
  first_rulings: [Ruling],
  second: Figure,
  second_rulings: [Ruling],
) -> (Report, Report) {
  claim if succeeds and safety.differ_only_in_blanks(first, result.0, second, result.1) {
    identical(result.0, result.1) and identical(result.0.largest_first(), result.1.largest_first())
  }

  one = protect_by_lookup(first, first_rulings).report
  other = protect_by_lookup(second, second_rulings).report
  proof if safety.differ_only_in_blanks(first, one, second, other) {
    soundness.blanks_look_alike(first, one, second, other)
  }

  (one, other)
}

// What the two further rules of `uncertainty.protect` say of one figure at one place.
pub data RangeRuling { figure: Figure, place: Place, range: Range?, limits: Limits }

pub fn protect_ranges_by_lookup(
  root: Figure,
  rulings: [Ruling],
  further: [RangeRuling],
) -> uncertainty.Outcome {
  uncertainty.protect(
    root,
    (figure, place) => ruling_on(rulings, figure, place)?.is_sensitive else false,
    (figure, place) => ruling_on(rulings, figure, place)?.cost else :must_show,
    range: (figure, place) => range_ruling_on(further, figure, place)?.range,
    known: (figure, place) => range_ruling_on(further, figure, place)?.limits else Limits {},
  )
}

fn range_ruling_on(rulings: [RangeRuling], figure: Figure, place: Place) -> read RangeRuling? {
  rulings.first_where(ruling => ruling.figure == figure and ruling.place == place)
}

// Nor does a report hold anything of the ranges or the limits. It's the same as any other with
// those names, shown counts and blanks, even one that was made without them.
pub fn protect_with_and_without_ranges(
  first: Figure,
  first_rulings: [Ruling],
  further: [RangeRuling],
  second: Figure,
  second_rulings: [Ruling],
) -> (Report, Report) {
  claim if succeeds and safety.differ_only_in_blanks(first, result.0, second, result.1) {
    identical(result.0, result.1) and identical(result.0.largest_first(), result.1.largest_first())
  }

  one = protect_ranges_by_lookup(first, first_rulings, further).report
  other = protect_by_lookup(second, second_rulings).report
  proof if safety.differ_only_in_blanks(first, one, second, other) {
    soundness.blanks_look_alike(first, one, second, other)
  }

  (one, other)
}

// Largest first, a total has each of its own parts once. None is below one that it outranks, and
// those that tie are as they were. Each part is put in order too, so this holds at every level.
pub proof fn lists_largest_first(report: Report) {
  spec listed = report.largest_first().parts
  spec unmoved = report.parts.map(part => part.largest_first())

  claim is_permutation(listed, unmoved)
  claim listed.sorted(outranks) and keeps_ties(listed, unmoved, outranks)
}

// A shown figure outranks a smaller one, and any blank. A blank outranks one with a later name.
spec fn outranks(one: Report, other: Report) -> Bool {
  if one.count is some(count) {
    if other.count is some(other_count) { count > other_count }
  } else {
    other.count is none and one.name < other.name
  }
}

// Which of two blanks comes first follows from their names, if those differ. So it tells a reader
// nothing, whatever the blanks hold and however they were given.
pub proof fn lists_blanks_by_name(report: Report) {
  spec listed = report.largest_first().parts

  claim every later in 0..listed.size {
    every earlier in 0..later {
      if listed[earlier].count is none { listed[earlier].name <= listed[later].name }
    }
  }
}
