// Has the reader check an account or a refusal, and panics at anything that's untrue.

import smallcounts { Figure, Impossible, Move, Outcome }
import ../helpers/checking { insist }
import ../helpers/rows { rows_of, shown_in }
import ./reader { Sheet }

// Takes each rule's answers from the sheet.
pub fn protect(root: Figure, sheet: Sheet) -> Outcome {
  smallcounts.protect(
    root,
    (_, place) => sheet.line_at(place).is_sensitive,
    (_, place) => sheet.line_at(place).cost,
  )
}

// Protects a tree and checks the answer. Returns false if it was refused.
pub fn check(root: Figure, sheet: Sheet, sample_size: Int) -> Bool {
  outcome = protect(root, sheet) catch Impossible(refusal) {
    check_refusal(sheet, refusal, sample_size)
    return false
  }

  check_outcome(sheet, outcome)
  true
}

pub fn check_outcome(sheet: Sheet, outcome: Outcome) {
  is_shown = shown_in(outcome.report)
  blank_rows = List.filled_by(is_shown.size, row => row).filter(row => not is_shown[row])
  insist(sheet.exposed_by(row => is_shown[row]).is_empty(), "a sensitive figure is exposed")

  blanks = outcome.account.blanks()
  insist(blanks.map(blank => Int(blank.place.row)) == blank_rows, "the account lists other rows")
  for blank in blanks {
    row = blank.place.row
    insist(blank.count == sheet.lines[row].count, "a blank has the wrong count")
    insist(
      (blank.reason is :sensitive(_)) == sheet.lines[row].is_sensitive,
      "a reason is of the wrong kind",
    )
    match blank.reason {
      :sensitive(move) => check_move(sheet, is_shown, row, move)
      :covers(place) => {
        top = sheet.total_above(row, above => is_shown[above]) else 0
        exposed = sheet.exposed_by(other => other == row or is_shown[other], top)
        insist(exposed.has(place.row), "a blank doesn't cover the figure that it names")
      }
    }
  }
}

fn check_move(sheet: Sheet, is_shown: [Bool], row: Int, move: Move) {
  insist(sheet.is_group(move.to.row), "a member joins a total")
  if move.from is some(giver) {
    insist(sheet.is_group(giver.row) and sheet.lines[giver.row].count > 0, "no member can leave")
  }

  insist(is_changed(sheet, move, row), "a move doesn't change its own figure")
  for end in [move.to.row, move.from?.row else move.to.row] {
    seen = sheet.total_above(end, above => is_shown[above] and is_changed(sheet, move, above))
    insist(not is_shown[end] and seen is none, "a move changes a figure that's published")
  }
}

fn is_changed(sheet: Sheet, move: Move, row: Int) -> Bool {
  loses = move.from is some(giver) and sheet.is_within(giver.row, row)
  loses != sheet.is_within(move.to.row, row)
}

// Showing that a figure plays a part can take several readings of the whole tree, so that's only
// done for about `sample_size` of those that are blamed. The rest is checked in full.
pub fn check_refusal(sheet: Sheet, refusal: Impossible, sample_size: Int) {
  exposed = rows_of(refusal.exposed)
  insist(not exposed.is_empty(), "a refusal has nothing exposed")
  insist(exposed == sheet.exposed_by(row => must_show(sheet, row)), "other figures are exposed")

  blamed = rows_of(refusal.must_show)
  insist(every at in 1..blamed.size { blamed[at - 1] < blamed[at] }, "the blame is out of order")
  insist(blamed.all(row => must_show(sheet, row)), "a figure that could be withheld is blamed")

  var is_blamed = List.filled(sheet.lines.size, false)
  for row in blamed { is_blamed[row] = true }
  insist(exposed == sheet.exposed_by(row => is_blamed[row]), "those blamed don't give it all away")

  check_nearness(sheet, blamed, exposed)

  ceilings = ceilings_in(sheet)
  for some_blamed in blamed.chunks(blamed.size.ceil_div(sample_size)) {
    row = some_blamed[0]
    insist(
      exposed.any(secret => helps_expose(sheet, is_blamed, ceilings, row, secret)),
      "a figure is blamed, and plays no part",
    )
  }
}

fn must_show(sheet: Sheet, row: Int) -> Bool { sheet.lines[row].cost == :must_show }

// Each row's ceiling is the lowest total above it that must be shown.
fn ceilings_in(sheet: Sheet) -> List<Int?> {
  List.filled_by(sheet.lines.size, row => sheet.total_above(row, above => must_show(sheet, above)))
}

// The path between two figures passes none that must be shown just when they have the same ceiling,
// or one is the other's.
pub fn check_nearness(sheet: Sheet, blamed: [Int], exposed: [Int]) {
  ceilings = ceilings_in(sheet)
  secrets = Set.of(exposed)
  their_ceilings = Set.of(exposed.map(row => ceilings[row]))
  for row in blamed {
    is_under_one = ceilings[row] is some(ceiling) and secrets.has(ceiling)
    insist(
      their_ceilings.has(ceilings[row]) or their_ceilings.has(row) or is_under_one,
      "a distant figure is blamed",
    )
  }
}

// Which of the blamed figures around a secret to try showing.
type Attempt = those_under_it | those_beside_it | those_above_zero

// Looks among the blamed figures nearest to the secret for some that give it away, and wouldn't
// without this row.
fn helps_expose(sheet: Sheet, is_blamed: [Bool], ceilings: [Int?], row: Int, secret: Int) -> Bool {
  ceiling = ceilings[secret]
  if row == secret { return true }
  if row != ceiling and ceilings[row] != ceiling { return false }

  Attempt.all.any(attempt => {
    var shown = Set<Int>()
    top = ceiling else 0
    for other in top..sheet.lines[top].end {
      is_tried = match attempt {
        :those_under_it => sheet.is_within(other, secret)
        :those_beside_it => not sheet.is_within(other, secret)
        :those_above_zero => other == ceiling or sheet.lines[other].count > 0
      }

      if is_tried and is_blamed[other] and (other == ceiling or ceilings[other] == ceiling) {
        shown.add(other)
      }
    }

    sheet.exposed_by(other => shown.has(other), top).has(secret)
      and not sheet.exposed_by(other => other != row and shown.has(other), top).has(secret)
  })
}
