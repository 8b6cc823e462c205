// Proves that a reading finds a figure exposed just when it isn't protected, and that no report
// protects more than the one that withholds all that it may. None of this is ever run.

import ../../../reports { Report }
import ../../figures { Figure }
import ../../spec/range_safety {
  cell_at, has_path, is_possible, is_protected, protects_all, shows_what_it_must, value_at,
}
import ../../spec/safety { Path, Table }
import ../cells { Cell }
import ../readings { Reading }
import ./exactness { is_from_below, is_narrowed, span_at, span_of }
import ./spans { Span }

// The counts add up and keep their limits, and the report shows only true ones.
pub spec fn is_truthful(cell: Cell, report: Report) -> Bool {
  cell.has_good_bounds()
    and (cell.parts.size == 0 or cell.count == cell.parts.sum(part => part.count))
    and (if report.count is some(count) { count == cell.count })
    and report.parts.size == cell.parts.size
    and every at in 0..cell.parts.size { is_truthful(cell.parts[at], report.parts[at]) }
}

pub proof fn faithful_is_truthful(figure: Figure, cell: Cell, report: Report) {
  require figure.is_consistent(), cell.stands_for(figure), safety.is_faithful(figure, report)
  claim is_truthful(cell, report)

  prove every at in 0..cell.parts.size {
    is_truthful(cell.parts[at], report.parts[at]) and cell.parts[at].count == figure.parts[at].count
  } by {
    faithful_is_truthful(figure.parts[at], cell.parts[at], report.parts[at])
  }
}

spec fn true_table(cell: Cell) -> Table {
  claim result.count == cell.count

  Table { count: cell.count, parts: cell.parts.map(part => true_table(part)) }
}

proof fn truth_is_possible(cell: Cell, report: Report) {
  require is_truthful(cell, report)
  claim is_possible(true_table(cell), cell, report)

  prove every at in 0..cell.parts.size {
    is_possible(true_table(cell.parts[at]), cell.parts[at], report.parts[at])
  } by {
    truth_is_possible(cell.parts[at], report.parts[at])
  }
}

proof fn truth_has_the_count(cell: Cell, path: [Int]) {
  require has_path(cell, path)
  claim value_at(true_table(cell), path) == cell_at(cell, path).count

  if path.size > 0 { truth_has_the_count(cell.parts[path[0]], path[1..]) }
}

// The span has more than one value, and reaches both ends of any range.
pub spec fn is_wide_enough(span: Span, cell: Cell) -> Bool {
  span.greatest != span.least
    and if cell.range is some(range) {
      span.least <= range.low and if span.greatest is some(greatest) { greatest >= range.high }
    }
}

pub spec fn is_reading(reading: Reading, below: Reading, root: Cell, report: Report) -> Bool {
  is_truthful(root, report)
    and is_from_below(below, root, report)
    and is_narrowed(reading, below)
    and reading.bounds == below.bounds
}

proof fn is_bounded(reading: Reading, below: Reading, root: Cell, report: Report, path: [Int]) {
  require is_reading(reading, below, root, report)
  claim every table: Table {
    if is_possible(table, root, report) { span_at(reading, path).has(value_at(table, path)) }
  } by {
    if is_possible(table, root, report) {
      exactness.is_within_below(below, root, report, table)
      exactness.is_within(reading, below, root, report, table, path)
    }
  }
}

proof fn is_reached(
  reading: Reading,
  below: Reading,
  root: Cell,
  report: Report,
  path: [Int],
  value: Int,
) {
  require is_reading(reading, below, root, report),
    has_path(root, path),
    span_at(reading, path).has(value)
  claim any table: Table {
    is_possible(table, root, report) and value_at(table, path) == value
  }

  truth_is_possible(root, report)
  exactness.is_within_below(below, root, report, true_table(root))
  table = exactness.table_with(reading, below, root, report, true_table(root), path, value)
  prove is_possible(table, root, report) and value_at(table, path) == value
}

proof fn judges_one(reading: Reading, below: Reading, root: Cell, report: Report, path: [Int]) {
  require is_reading(reading, below, root, report), has_path(root, path)
  claim is_wide_enough(span_at(reading, path), cell_at(root, path))
    == is_protected(root, report, path)

  (span, cell) = (span_at(reading, path), cell_at(root, path))
  is_bounded(reading, below, root, report, path)
  truth_is_possible(root, report)
  truth_has_the_count(root, path)

  if is_wide_enough(span, cell) {
    top = span.greatest else max(cell.count + 1, cell.range?.high else 0)
    is_reached(reading, below, root, report, path, span.least)
    is_reached(reading, below, root, report, path, top)
  }
}

// Each sensitive figure's bounds are wide enough.
pub spec fn clears(reading: Reading, cell: Cell) -> Bool {
  (if cell.is_sensitive { is_wide_enough(span_of(reading.bounds), cell) })
    and every at in 0..min(cell.parts.size, reading.parts.size) {
      clears(reading.parts[at], cell.parts[at])
    }
}

spec fn is_alike(reading: Reading, cell: Cell) -> Bool {
  reading.parts.size == cell.parts.size
    and every at in 0..cell.parts.size { is_alike(reading.parts[at], cell.parts[at]) }
}

proof fn reading_is_alike(reading: Reading, below: Reading, cell: Cell, report: Report) {
  require is_from_below(below, cell, report), is_narrowed(reading, below)
  claim is_alike(reading, cell)

  prove every at in 0..cell.parts.size { is_alike(reading.parts[at], cell.parts[at]) } by {
    reading_is_alike(reading.parts[at], below.parts[at], cell.parts[at], report.parts[at])
  }
}

proof fn clears_each(reading: Reading, cell: Cell, path: [Int]) {
  require is_alike(reading, cell),
    clears(reading, cell),
    has_path(cell, path),
    cell_at(cell, path).is_sensitive
  claim is_wide_enough(span_at(reading, path), cell_at(cell, path))

  if path.size > 0 {
    clears_each(reading.parts[path[0]], cell.parts[path[0]], path[1..])
  }
}

spec fn exposed_path(reading: Reading, cell: Cell) -> [Int] {
  require is_alike(reading, cell), not clears(reading, cell)
  claim has_path(cell, result) and cell_at(cell, result).is_sensitive
  claim not is_wide_enough(span_at(reading, result), cell_at(cell, result))

  for at in 0..cell.parts.size {
    if not clears(reading.parts[at], cell.parts[at]) {
      return [at] + exposed_path(reading.parts[at], cell.parts[at])
    }
  }

  []
}

pub proof fn judges_all(reading: Reading, below: Reading, root: Cell, report: Report) {
  require is_reading(reading, below, root, report)
  claim clears(reading, root) == protects_all(root, report)

  reading_is_alike(reading, below, root, report)
  if clears(reading, root) {
    prove every path: Path {
      if has_path(root, path.steps) and cell_at(root, path.steps).is_sensitive {
        is_protected(root, report, path.steps)
      }
    } by {
      clears_each(reading, root, path.steps)
      judges_one(reading, below, root, report, path.steps)
    }
  } else {
    exposed = Path { steps: exposed_path(reading, root) }
    judges_one(reading, below, root, report, exposed.steps)
  }
}

// The report withholds all that it may.
pub spec fn is_fullest(cell: Cell, report: Report) -> Bool {
  (report.count is none or cell.cost == :must_show)
    and report.parts.size == cell.parts.size
    and every at in 0..cell.parts.size { is_fullest(cell.parts[at], report.parts[at]) }
}

proof fn fits_the_fullest(cell: Cell, fullest: Report, rival: Report, table: Table) {
  require is_truthful(cell, fullest), is_fullest(cell, fullest)
  require is_truthful(cell, rival), shows_what_it_must(cell, rival), safety.fits(table, rival)
  claim safety.fits(table, fullest)

  prove every at in 0..cell.parts.size { safety.fits(table.parts[at], fullest.parts[at]) } by {
    fits_the_fullest(cell.parts[at], fullest.parts[at], rival.parts[at], table.parts[at])
  }
}

pub proof fn fullest_protects_most(figure: Figure, root: Cell, fullest: Report, rival: Report) {
  require figure.is_consistent(), root.stands_for(figure)
  require is_truthful(root, fullest), is_fullest(root, fullest)
  require range_safety.is_acceptable(figure, root, rival)
  claim protects_all(root, fullest)

  faithful_is_truthful(figure, root, rival)
  prove every table: Table {
    if safety.fits(table, rival) { safety.fits(table, fullest) }
  } by {
    fits_the_fullest(root, fullest, rival, table)
  }
}
