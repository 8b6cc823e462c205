// A slow model of SPEC.md, which knows nothing about routes. It tries every table of small numbers,
// and every choice of blanks. A set of rows is a number with one bit for each.

import random
import smallcounts { Cost, Figure, Outcome, Place, Report }

// A tree is a list of rows, with each total above its parts.
pub data Row { depth: Int, count: Int, is_sensitive: Bool, cost: Cost }

// Each of `differences` is the set of rows in which some other table differs from the true one.
pub data World { rows: List<Row>, differences: List<Int> }

// The model only tries groups of up to 4, so the true ones stay well below that.
const largest_true_group = 2
const largest_group_tried = 4

pub fn bit(row: Int) -> Int { 1 << row }

pub fn has(set: Int, row: Int) -> Bool { (set & bit(row)) != 0 }

pub fn is_group(rows: [Row], at: Int) -> Bool {
  at + 1 == rows.size or rows[at + 1].depth <= rows[at].depth
}

fn parts_of(rows: [Row], at: Int) -> List<Int> {
  var parts = List<Int>()
  for below in at + 1..rows.size {
    if rows[below].depth <= rows[at].depth { break }
    if rows[below].depth == rows[at].depth + 1 { parts.push(below) }
  }

  parts
}

// Takes the groups' counts, and works out the totals.
pub fn world_of(take rows: List<Row>) -> World {
  parts = List.filled_by(rows.size, at => parts_of(rows, at))
  var groups = 0
  for at in reverse 0..rows.size {
    if is_group(rows, at) {
      groups += 1
    } else {
      rows[at].count = parts[at].sum(p => rows[p].count)
    }
  }

  base = largest_group_tried + 1
  var differences = Set<Int>(), counts = List.filled(rows.size, 0)
  for number in 0..base.pow(groups) {
    var digits = number, difference = 0
    for at in reverse 0..rows.size {
      if is_group(rows, at) {
        counts[at] = digits % base
        digits /= base
      } else {
        counts[at] = parts[at].sum(part => counts[part])
      }

      if counts[at] != rows[at].count { difference += bit(at) }
    }

    differences.add(difference)
  }

  World { rows, differences: differences.keys() }
}

// Makes a tree of up to 10 figures, of which up to 5 are groups.
pub fn random_world(edit rng: random.Rng) -> World {
  var rows = List<Row>(), groups = 1
  for at in 0..1 + rng.below(10) {
    var depth = at
    if at >= 2 {
      above = rows[at - 1].depth
      depth = if groups == 5 or rng.below(3) == 0 { above + 1 } else { 1 + rng.below(above) }
      if depth <= above { groups += 1 }
    }

    cost: Cost = if rng.below(5) == 0 { :must_show } else { :points(rng.below(4)) }
    is_sensitive = rng.below(if cost == :must_show { 40 } else { 4 }) == 0
    rows.push(Row {
      depth,
      count: max(rng.below(largest_true_group + 2) - 1, 0),
      is_sensitive,
      cost,
    })
  }

  world_of(rows)
}

pub fn World.rows_where(self, is_wanted: fn(Row) -> Bool) -> Int {
  var set = 0
  for at, row in @rows {
    if is_wanted(row) { set += bit(at) }
  }

  set
}

pub fn World.everything(self) -> Int { bit(@rows.size) - 1 }

// Returns a row along with all the totals that include it.
pub fn World.row_and_totals(self, at: Int) -> Int {
  total = @rows[..at].find_last_where(row => row.depth < @rows[at].depth) else return bit(at)
  bit(at) + @row_and_totals(total)
}

// Whether the path from a row to one of the exposed passes no other that must be shown. It doesn't
// pass its own ends, or a total that's above both.
pub fn World.is_near(self, at: Int, exposed: Int) -> Bool {
  must_show = @rows_where(row => row.cost == :must_show)
  for end in 0..@rows.size {
    passed = (@row_and_totals(at) ^ @row_and_totals(end)) & ~(bit(at) | bit(end))
    if has(exposed, end) and (passed & must_show) == 0 { return true }
  }

  false
}

// Returns the sensitive rows that have the same value in every table that fits what's shown.
pub fn World.exposed_by(self, shown: Int) -> Int {
  var uncertain = 0
  for difference in @differences {
    if (difference & shown) == 0 { uncertain = uncertain | difference }
  }

  @rows_where(row => row.is_sensitive) & ~uncertain
}

// Returns the total cost and then the number of blanks, or none if one of them must be shown.
pub fn World.price_of(self, shown: Int) -> (Int, Int)? {
  var cost = 0, blanks = 0
  for at, row in @rows {
    if has(shown, at) { continue }
    :points(points) = row.cost else return none
    cost += points
    blanks += 1
  }

  (cost, blanks)
}

pub fn World.best_price(self) -> (Int, Int)? {
  var prices = List<(Int, Int)>()
  for shown in 0..=@everything() {
    if @price_of(shown) is some(price) and @exposed_by(shown) == 0 { prices.push(price) }
  }

  prices.min()
}

// The rest passes a world to the package, and reads its answer back.

pub fn World.figure(self, at: Int) -> Figure {
  parts = parts_of(@rows, at).map(part => @figure(part))
  Figure { name: "row {at}", count: @rows[at].count, parts }
}

pub fn World.protect(self) -> Outcome {
  smallcounts.protect(
    @figure(0),
    (_, place) => @rows[place.row].is_sensitive,
    (_, place) => @rows[place.row].cost,
  )
}

// The report that shows just these rows.
pub fn World.report(self, shown: Int, at: Int = 0) -> Report {
  parts = parts_of(@rows, at).map(part => @report(shown, part))
  Report { name: "row {at}", count: if has(shown, at) { @rows[at].count } else { none }, parts }
}

pub fn shown_in(report: Report) -> Int {
  row = report.name.trim_prefix("row ").to_int() else panic("each figure is named for its row")
  report.parts.sum(part => shown_in(part)) + if report.count is none { 0 } else { bit(row) }
}

// The places have to be in the order of their rows, with none repeated.
pub fn set_of(places: [Place]) -> Int {
  expect every at in 1..places.size { places[at - 1].row < places[at].row }
  places.sum(place => bit(place.row))
}
