// Finds the cheapest safe blanks of a small tree, by having the reader try every choice.

import ./reader { Sheet }

// What the cheapest safe choice of blanks costs. There has to be one.
pub fn least_cost(sheet: Sheet) -> Int {
  var is_shown = List.filled(sheet.lines.size, true), best = Int.max_value()
  try_choices(sheet, edit is_shown, row: 0, spent: 0, edit best)
  best
}

// Tries every choice of blanks from this row on, as long as it's cheaper than the best so far.
// allow(may-not-terminate): `row` counts up to the number of rows.
fn try_choices(sheet: Sheet, edit is_shown: List<Bool>, row: Int, spent: Int, edit best: Int) {
  if spent >= best { return }
  line = sheet.lines.get(row) else {
    if sheet.exposed_by(at => is_shown[at]).is_empty() { best = spent }
    return
  }

  is_shown[row] = true
  if not line.is_sensitive { try_choices(sheet, edit is_shown, row + 1, spent, edit best) }

  is_shown[row] = false
  if line.cost is :points(points) {
    try_choices(sheet, edit is_shown, row + 1, spent + points, edit best)
  }
}
