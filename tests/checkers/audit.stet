// Has the reader check an answer from `smallcounts.protect`, and panics at anything that's untrue.

import smallcounts { Blank, Figure, Impossible, Move, Outcome }
import ../helpers/checking { insist }
import ../helpers/rows { rows_of, shown_in }
import ./reader { Sheet }
import ./shared_audit { Listed, sample_of }

// Takes each rule's answers from the sheet.
pub fn protect(root: Figure, sheet: Sheet) -> Outcome {
  smallcounts.protect(
    root,
    (_, place) => sheet.line_at(place).is_sensitive,
    (_, place) => sheet.line_at(place).cost,
  )
}

// Protects a tree and checks the answer. Returns false if it was refused.
pub fn check(root: Figure, sheet: Sheet, sample_size: Int) -> Bool {
  outcome = protect(root, sheet) catch Impossible(refusal) {
    check_refusal(sheet, refusal, sample_size)
    return false
  }

  check_outcome(sheet, outcome)
  true
}

pub fn check_outcome(sheet: Sheet, outcome: Outcome) {
  is_shown = shown_in(outcome.report)
  blanks = outcome.account.blanks()
  shared_audit.check_blanks(sheet, is_shown, blanks.map(listed))

  for blank in blanks {
    row = blank.place.row
    match blank.reason {
      :sensitive(move) => check_move(sheet, is_shown, row, move)
      :covers(place) => {
        top = sheet.total_above(row, above => is_shown[above]) else 0
        exposed = sheet.exposed_by(other => other == row or is_shown[other], top)
        insist(exposed.has(place.row), "a blank doesn't cover the figure that it names")
      }
    }
  }
}

fn listed(blank: Blank) -> Listed {
  Listed { row: blank.place.row, count: blank.count, is_sensitive: blank.reason is :sensitive(_) }
}

fn check_move(sheet: Sheet, is_shown: [Bool], row: Int, move: Move) {
  insist(sheet.is_group(move.to.row), "a member joins a total")
  if move.from is some(giver) {
    insist(sheet.is_group(giver.row) and sheet.lines[giver.row].count > 0, "no member can leave")
  }

  insist(is_changed(sheet, move, row), "a move doesn't change its own figure")
  for end in [move.to.row, move.from?.row else move.to.row] {
    seen = sheet.total_above(end, above => is_shown[above] and is_changed(sheet, move, above))
    insist(not is_shown[end] and seen is none, "a move changes a figure that's published")
  }
}

fn is_changed(sheet: Sheet, move: Move, row: Int) -> Bool {
  loses = move.from is some(giver) and sheet.is_within(giver.row, row)
  loses != sheet.is_within(move.to.row, row)
}

// Showing that a figure plays a part can take several readings of the whole tree, so that's only
// done for about `sample_size` of those that are blamed. The rest is checked in full.
pub fn check_refusal(sheet: Sheet, refusal: Impossible, sample_size: Int) {
  (exposed, blamed) = (rows_of(refusal.exposed), rows_of(refusal.must_show))
  shared_audit.check_lists(sheet, exposed, blamed)

  var is_blamed = List.filled(sheet.lines.size, false)
  for row in blamed { is_blamed[row] = true }
  insist(exposed == sheet.exposed_by(row => is_blamed[row]), "those blamed don't give it all away")

  ceilings = shared_audit.ceilings_in(sheet)
  for row in sample_of(blamed, sample_size) {
    insist(
      exposed.any(secret => helps_expose(sheet, is_blamed, ceilings, row, secret)),
      "a figure is blamed, and plays no part",
    )
  }
}

// Which of the blamed figures around a secret to try showing.
type Attempt = those_under_it | those_beside_it | those_above_zero

// Looks among the blamed figures nearest to the secret for some that give it away, and wouldn't
// without this row.
fn helps_expose(sheet: Sheet, is_blamed: [Bool], ceilings: [Int?], row: Int, secret: Int) -> Bool {
  ceiling = ceilings[secret]
  if row == secret { return true }
  if row != ceiling and ceilings[row] != ceiling { return false }

  Attempt.all.any(attempt => {
    var shown = Set<Int>()
    top = ceiling else 0
    for other in top..sheet.lines[top].end {
      is_tried = match attempt {
        :those_under_it => sheet.is_within(other, secret)
        :those_beside_it => not sheet.is_within(other, secret)
        :those_above_zero => other == ceiling or sheet.lines[other].count > 0
      }

      if is_tried and is_blamed[other] and (other == ceiling or ceilings[other] == ceiling) {
        shown.add(other)
      }
    }

    sheet.exposed_by(other => shown.has(other), top).has(secret)
      and not sheet.exposed_by(other => other != row and shown.has(other), top).has(secret)
  })
}
