// Proves that a reading is exact: a figure has a value in some possible table just when that value
// is within its bounds. None of this is ever run.

import ../../../reports { Report }
import ../../spec/range_safety { has_path, is_possible, value_at }
import ../../spec/safety { Table }
import ../cells { Cell }
import ../readings { Bounds, Reading }
import ./spans { Span, holds, just, total }

pub spec fn span_of(bounds: Bounds) -> Span {
  Span {
    least: bounds.least,
    greatest: if bounds.greatest is some(greatest) { greatest } else { none },
  }
}

pub spec fn spans_of(parts: [Reading]) -> [Span] { parts.map(part => span_of(part.bounds)) }

spec fn counts_of(tables: [Table]) -> [Int] { tables.map(table => table.count) }

// What the report and the figure's own limits allow.
pub spec fn own_span(cell: Cell, report: Report) -> Span {
  limits = Span { least: max(cell.limits.at_least else 0, 0), greatest: cell.limits.at_most }
  if report.count is some(count) { just(count).within(limits) } else { limits }
}

// The reading goes by each figure and what's under it.
pub spec fn is_from_below(below: Reading, cell: Cell, report: Report) -> Bool {
  size = cell.parts.size
  own = own_span(cell, report)
  below.parts.size == size
    and report.parts.size == size
    and span_of(below.bounds)
      == (if size == 0 { own } else { own.within(total(spans_of(below.parts))) })
    and every at in 0..size {
      is_from_below(below.parts[at], cell.parts[at], report.parts[at])
    }
}

// What a part can be, given its total and its siblings.
pub spec fn left_for(parts: [Span], at: Int, whole: Span) -> Span {
  require 0 <= at < parts.size

  siblings = total(parts.with_item_at(at, just(0)))
  parts[at].within(Span {
    least: if siblings.greatest is some(greatest) { whole.least - greatest } else { 0 },
    greatest: if whole.greatest is some(greatest) { greatest - siblings.least } else { none },
  })
}

pub spec fn is_narrowed(reading: Reading, below: Reading) -> Bool {
  reading.parts.size == below.parts.size and every at in 0..below.parts.size {
    span_of(reading.parts[at].bounds)
        == left_for(spans_of(below.parts), at, span_of(reading.bounds))
      and is_narrowed(reading.parts[at], below.parts[at])
  }
}

pub spec fn span_at(reading: Reading, path: [Int]) -> Span {
  if path.size == 0 or not (0 <= path[0] < reading.parts.size) { return span_of(reading.bounds) }
  span_at(reading.parts[path[0]], path[1..])
}

// No possible table is outside the bounds.

pub proof fn is_within_below(below: Reading, cell: Cell, report: Report, table: Table) {
  require is_from_below(below, cell, report), is_possible(table, cell, report)
  claim span_of(below.bounds).has(table.count)
  claim holds(spans_of(below.parts), counts_of(table.parts))

  prove every at in 0..cell.parts.size {
    span_of(below.parts[at].bounds).has(table.parts[at].count)
  } by {
    is_within_below(below.parts[at], cell.parts[at], report.parts[at], table.parts[at])
  }

  // Each part is within its bounds, so their total is within the sum of those.
  spans.sum_is_within(spans_of(below.parts), counts_of(table.parts))
}

proof fn part_is_within(
  reading: Reading,
  below: Reading,
  cell: Cell,
  report: Report,
  table: Table,
  at: Int,
) {
  require is_from_below(below, cell, report), is_narrowed(reading, below)
  require is_possible(table, cell, report), span_of(reading.bounds).has(table.count)
  require 0 <= at < cell.parts.size
  claim span_of(reading.parts[at].bounds).has(table.parts[at].count)

  is_within_below(below, cell, report, table)
  spans.sum_is_within(
    spans_of(below.parts).with_item_at(at, just(0)),
    counts_of(table.parts).with_item_at(at, 0),
  )
}

pub proof fn is_within(
  reading: Reading,
  below: Reading,
  cell: Cell,
  report: Report,
  table: Table,
  path: [Int],
) {
  require is_from_below(below, cell, report), is_narrowed(reading, below)
  require is_possible(table, cell, report), span_of(reading.bounds).has(table.count)
  claim span_at(reading, path).has(value_at(table, path))

  if path.size == 0 or not (0 <= path[0] < cell.parts.size) { return }
  at = path[0]
  part_is_within(reading, below, cell, report, table, at)
  is_within(
    reading.parts[at],
    below.parts[at],
    cell.parts[at],
    report.parts[at],
    table.parts[at],
    path[1..],
  )
}

// Each value within the bounds is in some possible table. Any one possible table, such as the true
// one, is the `example` that shows that no bounds are empty.

spec fn filled(below: Reading, cell: Cell, report: Report, example: Table, value: Int) -> Table {
  require is_from_below(below, cell, report), is_possible(example, cell, report)
  require span_of(below.bounds).has(value)
  claim is_possible(result, cell, report) and result.count == value

  if cell.parts.size == 0 { return Table { count: value, parts: [] } }

  proof is_within_below(below, cell, report, example)
  values = spans.shares(spans_of(below.parts), counts_of(example.parts), value)
  Table { count: value, parts: filled_parts(below, cell, report, example, values, values.size) }
}

// The same, for a figure's first `count` parts.
spec fn filled_parts(
  below: Reading,
  cell: Cell,
  report: Report,
  example: Table,
  values: [Int],
  count: Int,
) -> [Table] {
  require is_from_below(below, cell, report), is_possible(example, cell, report)
  require holds(spans_of(below.parts), values), 0 <= count <= values.size
  claim result.size == count and result.sum(part => part.count) == values[..count].sum()
  claim every at in 0..count {
    is_possible(result[at], cell.parts[at], report.parts[at]) and result[at].count == values[at]
  }

  if count == 0 { return [] }
  at = count - 1
  last = filled(below.parts[at], cell.parts[at], report.parts[at], example.parts[at], values[at])
  filled_parts(below, cell, report, example, values, at) + [last]
}

pub spec fn table_with(
  reading: Reading,
  below: Reading,
  cell: Cell,
  report: Report,
  example: Table,
  path: [Int],
  value: Int,
) -> Table {
  require is_from_below(below, cell, report), is_narrowed(reading, below)
  require span_of(reading.bounds).within(span_of(below.bounds)) == span_of(reading.bounds)
  require is_possible(example, cell, report), span_of(reading.bounds).has(example.count)
  require has_path(cell, path), span_at(reading, path).has(value)
  claim is_possible(result, cell, report) and span_of(reading.bounds).has(result.count)
  claim value_at(result, path) == value

  if path.size == 0 { return filled(below, cell, report, example, value) }

  at = path[0]
  proof part_is_within(reading, below, cell, report, example, at)
  part = table_with(
    reading.parts[at],
    below.parts[at],
    cell.parts[at],
    report.parts[at],
    example.parts[at],
    path[1..],
    value,
  )

  // With that part fixed, the siblings make up as small a total as the bounds allow.
  proof is_within_below(below, cell, report, example)
  fixed = spans_of(below.parts).with_item_at(at, just(part.count))
  counts = counts_of(example.parts).with_item_at(at, part.count)
  proof spans.sum_is_within(fixed, counts)
  count = max(span_of(reading.bounds).least, total(fixed).least)
  values = spans.shares(fixed, counts, count)
  parts = filled_parts(below, cell, report, example, values, values.size)
  Table { count, parts: parts.with_item_at(at, part) }
}
