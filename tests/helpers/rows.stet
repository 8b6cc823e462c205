// Turns the package's answers into rows, which is how the reader sees a tree.

import smallcounts { Place, Report }

pub fn rows_of(places: [Place]) -> List<Int> { places.map(place => Int(place.row)) }

// Returns whether each row is shown.
pub fn shown_in(report: Report) -> List<Bool> {
  var is_shown = List<Bool>()
  add_rows(edit is_shown, report)
  is_shown
}

fn add_rows(edit is_shown: List<Bool>, report: Report) {
  is_shown.push(report.count is not none)
  for part in report.parts { add_rows(edit is_shown, part) }
}
