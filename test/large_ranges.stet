// Protects surveys of 100,000 figures with narrow and wide ranges, and has some of them refused.
// The reader then checks each answer.

import random
import smallcounts { Cost, Figure }
import uncertainty { Impossible, Range }
import ../tests/checkers/range_audit
import ../tests/checkers/reader { Sheet }
import ../tests/helpers/random_inputs { Spread }
import ../tests/helpers/shapes
import ../tests/helpers/usual_rules { is_small_count }

// How many of an answer's covers or blamed figures are each shown to be needed.
const sample_size = 3

// A step that took quadratic time would need minutes.
const time_limit = 20s

fn sheet_for(root: Figure) -> Sheet {
  var sheet =
    Sheet.of(root, figure => is_small_count(figure.count), figure => :points(figure.count))
  sheet.lines[0].cost = :must_show
  sheet
}

// Every sensitive figure gets the same range.
fn with_range(root: Figure, high: Int) -> Sheet {
  var sheet = sheet_for(root)
  for edit line in sheet.lines { line.range = Range { low: 0, high } }
  sheet
}

// Costs, ranges and limits all differ, so that few candidates beat each other.
fn uneven(edit rng: random.Rng, root: Figure, reach: Int) -> Sheet {
  var sheet = sheet_for(root)
  for edit line in sheet.lines[1..] { line.cost = :points(rng.below(1000)) }
  random_inputs.add_rules(edit rng, edit sheet, Spread { ranges: 100, limits: 90, reach })
  sheet
}

// Asks only for as much as can be protected.
fn within_reason(take sheet: Sheet) -> Sheet {
  for row, span in sheet.spans(row => row == 0) {
    edit line = sheet.lines[row]
    if span.least == span.most { line.is_sensitive = false }
    if edit line.range is some(range) {
      range = Range { low: max(range.low, Int(span.least)), high: Int(min(range.high, span.most)) }
    }
  }

  sheet
}

fn try_sheet(title: Str, root: Figure, sheet: Sheet) -> Bool {
  start = Clock.monotonic()
  outcome = range_audit.protect(root, sheet) catch Impossible(refusal) {
    report_time("{title}: {refusal.must_show.size + refusal.known_limits.size} blamed", start)
    range_audit.check_refusal(sheet, refusal, sample_size)
    return false
  }

  report_time("{title}: {outcome.account.blanks().size} blanks", start)
  range_audit.check_outcome(sheet, outcome, sample_size)
  true
}

fn report_time(what: Str, start: MonotonicTime) {
  taken = Clock.monotonic() - start
  Console.print("{what} in {taken}")
  if taken > time_limit { panic("that took too long") }
}

fn expect_answer(title: Str, root: Figure, sheet: Sheet, can_be_protected: Bool) {
  if try_sheet(title, root, sheet) != can_be_protected { panic("the wrong survey was refused") }
}

fn main() {
  var rng = random.new(1)
  surveys: List<List<Size>> = [[100_000], [316, 316], [10, 10, 10, 10, 10], [15_000, 2, 2]]
  for widths in surveys {
    root = shapes.bushy(widths, () => rng.below(1 << rng.below(12)))
    for high in [10, root.count / 2, root.count, root.count + 1] {
      expect_answer("{widths}, up to {high}", root, with_range(root, high), high <= root.count)
    }

    for reach in [30, 3000, root.count] {
      sheet = uneven(edit rng, root, reach)
      expect_answer("{widths}, within {reach}", root, sheet, can_be_protected: false)
      expect_answer("{widths}, within {reach}", root, within_reason(sheet), can_be_protected: true)
    }
  }
}
