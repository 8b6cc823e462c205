// A reader who attacks a report by working out the least and the most that each figure could be. It
// knows nothing about routes or regions, and unlike the model it can read a tree of any size.

import smallcounts { Cost, Figure, Place }
import uncertainty { Limits, Range }

// A figure, whose row is its position in a Sheet. Those under it are the rows before `end`.
pub data Line {
  total: Size?,
  end: Size,
  count: Int,
  is_sensitive: Bool,
  cost: Cost,
  range: Range? = none,
  limits: Limits = Limits {},
}

pub data Sheet { lines: List<Line> }

// This stands for no limit, since it's far above any count.
pub const unlimited: i128 = 1 << 80

pub fn Sheet.of(root: Figure, is_sensitive: fn(Figure) -> Bool, cost: fn(Figure) -> Cost) -> Sheet {
  var sheet = Sheet { lines: [] }
  sheet.add(root, none, is_sensitive, cost)
  sheet
}

fn Sheet.add(
  edit self,
  figure: Figure,
  total: Size?,
  is_sensitive: fn(Figure) -> Bool,
  cost: fn(Figure) -> Cost,
) {
  row = @lines.size
  @lines.push(Line {
    total,
    end: row,
    count: figure.count,
    is_sensitive: is_sensitive(figure),
    cost: cost(figure),
  })

  for part in figure.parts { @add(part, row, is_sensitive, cost) }
  @lines[row].end = @lines.size
}

// For rules to look their answers up by. The claims on `protect` are proved for the rules that a
// script passes, and those need an answer for any place, even one that's not in the tree.
pub fn Sheet.line_at(self, place: Place) -> Line {
  @lines.get(place.row)
    else Line { total: none, end: 0, count: 0, is_sensitive: false, cost: :must_show }
}

pub fn Sheet.is_group(self, row: Int) -> Bool { @lines[row].end == row + 1 }

pub fn Sheet.is_within(self, row: Int, top: Int) -> Bool { top <= row < @lines[top].end }

// Returns the lowest total above a row that passes the test.
pub fn Sheet.total_above(self, row: Int, is_wanted: fn(Int) -> Bool) -> Int? {
  var above = row
  for _ in 0..row {
    above = try @lines[above].total
    if is_wanted(above) { return above }
  }

  none
}

pub data Span { least: i128 = 0, most: i128 = 0 }

// Returns the sensitive rows that aren't protected from one who sees those shown at or under `top`.
pub fn Sheet.exposed_by(self, is_shown: fn(Int) -> Bool, top: Int = 0) -> List<Int> {
  var exposed = List<Int>()
  for at, span in @spans(is_shown, top) {
    line = @lines[top + at]
    misses_an_end = line.range is some(range) and (span.least > range.low or span.most < range.high)
    if line.is_sensitive and (span.least == span.most or misses_an_end) { exposed.push(top + at) }
  }

  exposed
}

// Returns what each figure at or under `top` could be.
pub fn Sheet.spans(self, is_shown: fn(Int) -> Bool, top: Int = 0) -> List<Span> {
  lines = @lines[top..@lines[top].end]

  // From the groups upward: what each figure could be, going by itself and what's under it.
  var own = List.filled(lines.size, Span {}), of_parts = List.filled(lines.size, Span {})
  for at, line in reverse lines {
    own[at] = if is_shown(top + at) {
      Span { least: line.count, most: line.count }
    } else if @is_group(top + at) {
      Span { least: 0, most: unlimited }
    } else {
      of_parts[at]
    }

    if line.limits.at_least is some(least) { own[at].least = max(own[at].least, least) }
    if line.limits.at_most is some(most) { own[at].most = min(own[at].most, most) }

    if at > 0 and line.total is some(total) {
      of_parts[total - top].least += own[at].least
      of_parts[total - top].most += own[at].most
    }
  }

  // From the top down: it's also its total less its siblings.
  for at, line in lines {
    if at > 0 and line.total is some(total) {
      (whole, parts, part) = (own[total - top], of_parts[total - top], own[at])
      own[at] = Span {
        least: max(part.least, whole.least - (parts.most - part.most)),
        most: min(part.most, whole.most - (parts.least - part.least)),
      }
    }
  }

  own
}
