// The checks that are the same for either call's answer.

import ../helpers/checking { insist }
import ./reader { Sheet }

// What either kind of account says of a blank.
pub data Listed { row: Int, count: Int, is_sensitive: Bool }

// Checks that the report is safe, and that the account lists just its blanks.
pub fn check_blanks(sheet: Sheet, is_shown: [Bool], account: [Listed]) {
  insist(sheet.exposed_by(row => is_shown[row]).is_empty(), "a sensitive figure is exposed")

  blank_rows = List.filled_by(is_shown.size, row => row).filter(row => not is_shown[row])
  insist(account.map(blank => blank.row) == blank_rows, "the account lists other rows")
  for blank in account {
    line = sheet.lines[blank.row]
    insist(line.cost != :must_show, "a figure that must be shown is withheld")
    insist(blank.count == line.count, "a blank has the wrong count")
    insist(blank.is_sensitive == line.is_sensitive, "a reason is of the wrong kind")
  }
}

// Checks a refusal's lists of rows, all but whether the blame is enough and each plays a part.
pub fn check_lists(sheet: Sheet, exposed: [Int], shown: [Int], known: [Int] = []) {
  insist(not exposed.is_empty(), "a refusal has nothing exposed")
  insist(exposed == sheet.exposed_by(row => must_show(sheet, row)), "other figures are exposed")

  insist(is_rising(shown) and is_rising(known), "the blame is out of order")
  insist(shown.all(row => must_show(sheet, row)), "a figure that could be withheld is blamed")
  check_nearness(sheet, shown + known, exposed)
}

// Picks up to `sample_size` of the items, evenly, for a check that's too slow to make on them all.
pub fn sample_of<T: Copy + Owned>(items: [T], sample_size: Int) -> List<T> {
  items.chunks(max(items.size.ceil_div(sample_size), 1)).map(chunk => chunk[0])
}

fn is_rising(rows: [Int]) -> Bool {
  every at in 1..rows.size { rows[at - 1] < rows[at] }
}

fn must_show(sheet: Sheet, row: Int) -> Bool { sheet.lines[row].cost == :must_show }

// Each row's ceiling is the lowest total above it that must be shown.
pub fn ceilings_in(sheet: Sheet) -> List<Int?> {
  List.filled_by(sheet.lines.size, row => sheet.total_above(row, above => must_show(sheet, above)))
}

// The path between two figures passes none that must be shown just when they have the same ceiling,
// or one is the other's.
fn check_nearness(sheet: Sheet, blamed: [Int], exposed: [Int]) {
  ceilings = ceilings_in(sheet)
  secrets = Set.of(exposed)
  their_ceilings = Set.of(exposed.map(row => ceilings[row]))
  for row in blamed {
    is_under_one = ceilings[row] is some(ceiling) and secrets.has(ceiling)
    insist(
      their_ceilings.has(ceilings[row]) or their_ceilings.has(row) or is_under_one,
      "a distant figure is blamed",
    )
  }
}
