// Puts surveys of 100,000 figures in order against the clock, from the widest to the deepest.

import random
import smallcounts { Figure, Report }
import ../tests/helpers/checking { insist, passes_in_three_tries }
import ../tests/helpers/shapes { Link }
import ../tests/helpers/usual_rules { is_small }

const figures = 100_000
const time_limit = 500ms

fn rows_in(report: Report) -> Int { 1 + report.parts.sum(part => rows_in(part)) }

fn is_in_order(report: Report) -> Bool {
  report.parts.map(part => part.count else -1).reversed().is_sorted()
    and report.parts
      .filter_map(part => if part.count is none { part.name } else { none })
      .is_sorted()
    and report.parts.all(part => is_in_order(part))
}

fn time_to_order(title: Str, report: Report) -> Duration {
  start = Clock.monotonic()
  ordered = report.largest_first()
  taken = Clock.monotonic() - start
  Console.print("{title}: {rows_in(report)} figures in {taken}")
  insist(is_in_order(ordered), "that isn't in order")
  insist(rows_in(ordered) == rows_in(report), "a figure was lost or repeated")
  taken
}

fn check(title: Str, root: Figure) {
  report = smallcounts.protect(root, is_small, (_, _) => :points(1)).report
  is_quick = passes_in_three_tries(() => time_to_order(title, report) <= time_limit)
  insist(is_quick, "that took too long")
}

fn main() {
  var rng = random.new(1)
  surveys: List<List<Size>> = [[figures], [316, 316], [10, 10, 10, 10, 10]]
  for widths in surveys {
    check("{widths}", shapes.bushy(widths, () => rng.below(1 << rng.below(20))))
  }

  check("rising", Figure.total("total", List.filled_by(figures, at => Figure.group("group", at))))
  check("equal", Figure.total("total", List.filled(figures, Figure.group("group", 7))))
  check("withheld", Figure.total("total", List.filled(figures, Figure.group("group", 2))))
  named = List.filled_by(figures, _ => Figure.group("group {rng.below(figures)}", 2))
  check("withheld, with many names", Figure.total("total", named))

  // Each total has a group and then a larger total, so the rest of the chain moves at every level.
  link = Link { group: Figure.group("group", 7) }
  check("100,000 levels", shapes.chain(Figure.group("group", 9), levels: 100_000, () => link))
}
