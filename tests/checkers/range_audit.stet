// Has the reader check an answer that was given for ranges and limits, and panics at anything
// that's untrue. Checking that a blank is needed, or that a figure plays a part, takes a reading of
// the whole tree. So that's only done for about `sample_size` of them. The rest is checked in full.

import smallcounts { Figure }
import uncertainty { Blank, Impossible, Limits, Outcome }
import ../helpers/checking { insist }
import ../helpers/rows { rows_of, shown_in }
import ./reader { Sheet }
import ./shared_audit { Listed, sample_of }

// Takes each rule's answers from the sheet.
pub fn protect(root: Figure, sheet: Sheet) -> Outcome {
  uncertainty.protect(
    root,
    (_, place) => sheet.line_at(place).is_sensitive,
    (_, place) => sheet.line_at(place).cost,
    range: (_, place) => sheet.line_at(place).range,
    known: (_, place) => sheet.line_at(place).limits,
  )
}

// Protects a tree and checks the answer. Returns false if it was refused.
pub fn check(root: Figure, sheet: Sheet, sample_size: Int) -> Bool {
  outcome = protect(root, sheet) catch Impossible(refusal) {
    check_refusal(sheet, refusal, sample_size)
    return false
  }

  check_outcome(sheet, outcome, sample_size)
  true
}

pub fn check_outcome(sheet: Sheet, outcome: Outcome, sample_size: Int) {
  is_shown = shown_in(outcome.report)
  blanks = outcome.account.blanks()
  shared_audit.check_blanks(sheet, is_shown, blanks.map(listed))

  spans = sheet.spans(row => is_shown[row])
  var covers = List<(Int, Int)>()
  for blank in blanks {
    match blank.reason {
      :covers(place) => covers.push((blank.place.row, place.row))
      :sensitive(bounds) => {
        span = spans[blank.place.row]
        greatest: i128? = if span.most < reader.unlimited / 2 { span.most } else { none }
        insist(bounds.least == span.least and bounds.greatest == greatest, "bounds are wrong")
      }
    }
  }

  for (row, covered) in sample_of(covers, sample_size) {
    exposed = sheet.exposed_by(other => other == row or is_shown[other])
    insist(exposed.has(covered), "a blank doesn't cover the figure that it names")
  }
}

fn listed(blank: Blank) -> Listed {
  Listed { row: blank.place.row, count: blank.count, is_sensitive: blank.reason is :sensitive(_) }
}

pub fn check_refusal(sheet: Sheet, refusal: Impossible, sample_size: Int) {
  exposed = rows_of(refusal.exposed)
  (shown, known) = (rows_of(refusal.must_show), rows_of(refusal.known_limits))
  shared_audit.check_lists(sheet, exposed, shown, known)
  insist(exposed == exposed_by(sheet, shown, known), "those blamed don't give it all away")

  for row in sample_of(shown, sample_size) + sample_of(known, sample_size) {
    without =
      exposed_by(sheet, shown.filter(other => other != row), known.filter(other => other != row))
    insist(without != exposed, "a figure is blamed, and plays no part")
  }
}

// What's exposed by just these shown figures, and just these figures' limits.
fn exposed_by(sheet: Sheet, shown: [Int], known: [Int]) -> List<Int> {
  var partial = copy sheet, is_shown = List.filled(sheet.lines.size, false)
  for edit line in partial.lines { line.limits = Limits {} }
  for row in known { partial.lines[row].limits = sheet.lines[row].limits }
  for row in shown { is_shown[row] = true }
  partial.exposed_by(row => is_shown[row])
}
