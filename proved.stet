// This file is only here for its proofs. It has no "pub module" line, so the package's users can't
// import it.

import ./smallcounts { Cost, Figure, Outcome, Place }

// What the rules say of one figure at one place.
pub data Ruling { figure: Figure, place: Place, is_sensitive: Bool, cost: Cost }

// The claims of a function that takes closures are proved for the closures that it's given. These
// look their answers up by both of their arguments, so they can stand for any rules.
pub fn protect_by_lookup(root: Figure, rulings: [Ruling]) -> Outcome {
  smallcounts.protect(
    root,
    (figure, place) => ruling_on(rulings, figure, place)?.is_sensitive else false,
    (figure, place) => ruling_on(rulings, figure, place)?.cost else :must_show,
  )
}

fn ruling_on(rulings: [Ruling], figure: Figure, place: Place) -> read Ruling? {
  rulings.first_where(ruling => ruling.figure == figure and ruling.place == place)
}
