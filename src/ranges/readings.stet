// Works out what a reader can: the least and the greatest value that each figure has in any table
// that fits a report and keeps the known limits.

import ../../reports { Report }
import ../figures { Figure }
import ../places { Place }
import ../spec/range_safety
import ../spec/safety
import ./cells { Cell }
import ./proofs/exactness { span_of, spans_of }
import ./proofs/spans
import ./proofs/verdicts { clears, is_truthful }

// A figure could be any whole number within its bounds. `greatest` is none if it has no greatest.
// Limits can add up to more than an Int holds.
pub data Bounds { least: i128, greatest: i128? }

// The bounds of a figure, and of each one under it.
pub data Reading { bounds: Bounds, parts: List<Reading> }

// Withholds the figures whose rows are marked, unless they must be shown.
pub fn report_with(figure: Figure, cell: Cell, is_marked: [Bool]) -> Report {
  claim safety.is_faithful(figure, result)
  claim if cell.stands_for(figure) { range_safety.shows_what_it_must(cell, result) }
  claim if cell.stands_for(figure) and every mark in is_marked { mark } {
    verdicts.is_fullest(cell, result)
  }

  var parts = List<Report>()
  for at, part in figure.parts { parts.push(report_with(part, cell.parts[at], is_marked)) }

  is_blank = is_marked[cell.place.row] and cell.cost != :must_show
  Report { name: figure.name, count: if is_blank { none } else { figure.count }, parts }
}

// Withholds all that may be withheld.
pub fn fullest_report(figure: Figure, cell: Cell) -> Report {
  claim safety.is_faithful(figure, result)
  claim if cell.stands_for(figure) { verdicts.is_fullest(cell, result) }

  report_with(figure, cell, List.filled(cell.rows(), true))
}

pub fn read_report(cell: Cell, report: Report) -> Reading {
  claim if is_truthful(cell, report) {
    clears(result, cell) == range_safety.protects_all(cell, report)
  }

  below = from_below(cell, report)
  reading = narrowed(below, below.bounds)
  proof if is_truthful(cell, report) { verdicts.judges_all(reading, below, cell, report) }
  reading
}

// What each figure could be, going only by itself and what's under it.
fn from_below(cell: Cell, report: Report) -> Reading {
  claim if is_truthful(cell, report) { exactness.is_from_below(result, cell, report) }

  var parts = List<Reading>()
  for at, part in cell.parts { parts.push(from_below(part, report.parts[at])) }

  own = if report.count is some(count) {
    Bounds { least: count, greatest: i128(count) }
  } else {
    Bounds { least: cell.limits.at_least else 0, greatest: cell.limits.at_most.map(n => i128(n)) }
  }

  Reading { bounds: if parts.is_empty() { own } else { own.within(sum_of(parts).bounds()) }, parts }
}

// Given a figure's final bounds, finds those under it. Each part is its total less its siblings.
fn narrowed(below: Reading, bounds: Bounds) -> Reading {
  claim result.bounds == bounds and exactness.is_narrowed(result, below)

  sum = sum_of(below.parts)
  var parts = List<Reading>()
  for part in below.parts {
    parts.push(narrowed(part, part.bounds.left_by(bounds, sum.without(part.bounds).bounds())))
  }

  Reading { bounds, parts }
}

fn Bounds.within(self, other: Bounds) -> Bounds {
  Bounds { least: max(@least, other.least), greatest: lower(@greatest, other.greatest) }
}

// The values that a part can have, if it and its siblings are to make up their total.
fn Bounds.left_by(self, total: Bounds, siblings: Bounds) -> Bounds {
  @within(Bounds {
    least: if siblings.greatest is some(greatest) { total.least - greatest } else { 0 },
    greatest: total.greatest.map(greatest => greatest - siblings.least),
  })
}

fn lower(first: i128?, second: i128?) -> i128? {
  a = first else return second
  b = second else return first
  min(a, b)
}

// The sum of some bounds. Those with no greatest are counted, so that one can be taken out again.
data Sum { least: i128, greatest: i128, unbounded: Int }

fn sum_of(parts: [Reading]) -> Sum {
  claim result.least == spans.least_sum(spans_of(parts))
  claim result.greatest == spans.greatest_sum(spans_of(parts))
  claim result.unbounded == spans.unbounded(spans_of(parts))

  var sum = Sum { least: 0, greatest: 0, unbounded: 0 }
  for part in parts {
    sum.least += part.bounds.least
    if part.bounds.greatest is some(greatest) {
      sum.greatest += greatest
    } else {
      sum.unbounded += 1
    }
  }

  sum
}

fn Sum.without(self, part: Bounds) -> Sum {
  if part.greatest is some(greatest) {
    Sum { least: @least - part.least, greatest: @greatest - greatest, unbounded: @unbounded }
  } else {
    Sum { least: @least - part.least, greatest: @greatest, unbounded: @unbounded - 1 }
  }
}

fn Sum.bounds(self) -> Bounds {
  Bounds { least: @least, greatest: if @unbounded > 0 { none } else { @greatest } }
}

// Returns the sensitive figures that aren't protected, in the order of the tree's rows.
pub fn exposed_in(cell: Cell, reading: Reading) -> List<Place> {
  claim result.is_empty() == clears(reading, cell)

  var exposed = List<Place>()
  add_exposed(edit exposed, cell, reading)
  exposed
}

fn add_exposed(edit exposed: List<Place>, cell: Cell, reading: Reading) {
  claim exposed.size >= old exposed.size
  claim (exposed.size == old exposed.size) == clears(reading, cell)

  if cell.is_sensitive and not reading.bounds.protect(cell) { exposed.push(cell.place) }
  for at, part in cell.parts { add_exposed(edit exposed, part, reading.parts[at]) }
}

fn Bounds.protect(self, cell: Cell) -> Bool {
  if @greatest == @least { return false }
  range = cell.range else return true
  @least <= range.low and (if @greatest is some(greatest) { greatest >= range.high } else { true })
}
