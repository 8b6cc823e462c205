// This file is only here for its proofs. It has no "pub module" line, so the package's users can't
// import it.

import ./smallcounts { Cost, Figure, Outcome }

// The claims of a function that takes closures are proved for the closures that it's given. These
// look their answers up by row, so they can stand for any rules.
pub fn protect_by_row(root: Figure, sensitive: [Bool], costs: [Cost]) -> Outcome {
  smallcounts.protect(
    root,
    (_, place) => sensitive.get(place.row) == true,
    (_, place) => costs.get(place.row) else :must_show,
  )
}
