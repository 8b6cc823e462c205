// Says what it means for a report to be safe, in the words of SPEC.md. None of this is ever run.

import ../../reports { Report }
import ../figures { Figure }
import ../nodes { Node }

// Values that a reader might suppose a tree to have. They can be larger than any Int.
pub spec data Table { count: Int, parts: List<Table> }

// The table's numbers are nonnegative, add up, and agree with everything that's published.
pub spec fn fits(table: Table, report: Report) -> Bool {
  table.count >= 0
    and (report.count is none or (report.count is some(shown) and shown == table.count))
    and table.parts.size == report.parts.size
    and (table.parts.size == 0 or table.count == table.parts.sum(part => part.count))
    and every at in 0..table.parts.size { fits(table.parts[at], report.parts[at]) }
}

// The report has the tree's names and shape, and each count that it shows is the true one.
pub spec fn is_faithful(figure: Figure, report: Report) -> Bool {
  report.name == figure.name
    and (report.count is none or (report.count is some(shown) and shown == figure.count))
    and report.parts.size == figure.parts.size
    and every at in 0..figure.parts.size { is_faithful(figure.parts[at], report.parts[at]) }
}

// Each sensitive figure is blank, and each one that must be shown is shown.
pub spec fn obeys(node: Node, report: Report) -> Bool {
  (if report.count is none { node.cost != :must_show } else { not node.is_sensitive })
    and report.parts.size == node.parts.size
    and every at in 0..node.parts.size { obeys(node.parts[at], report.parts[at]) }
}

// A path picks out a figure, by saying which part to take at each level.
pub spec fn is_blank_at(report: Report, path: [Int]) -> Bool {
  if path.size == 0 { return report.count is none }
  0 <= path[0] < report.parts.size and is_blank_at(report.parts[path[0]], path[1..])
}

pub spec fn differs_at(table: Table, figure: Figure, path: [Int]) -> Bool {
  if path.size == 0 { return table.count != figure.count }
  0 <= path[0] < min(table.parts.size, figure.parts.size)
    and differs_at(table.parts[path[0]], figure.parts[path[0]], path[1..])
}

// Another table fits everything that's published, and gives this figure a different value.
pub spec fn is_uncertain(figure: Figure, report: Report, path: [Int]) -> Bool {
  any table: Table { fits(table, report) and differs_at(table, figure, path) }
}

// The report is one that the user could publish: it's true, it follows the rules, and no sensitive
// figure can be worked out from it.
pub spec fn is_acceptable(figure: Figure, node: Node, report: Report) -> Bool {
  is_faithful(figure, report) and obeys(node, report) and every path: Path {
    if is_sensitive_at(node, path.steps) { is_uncertain(figure, report, path.steps) }
  }
}

// A path of any length.
pub spec data Path { steps: List<Int> }

pub spec fn is_sensitive_at(node: Node, path: [Int]) -> Bool {
  if path.size == 0 { return node.is_sensitive }
  0 <= path[0] < node.parts.size and is_sensitive_at(node.parts[path[0]], path[1..])
}

pub spec data Loss { points: Int, blanks: Int }

// The total cost of a report's blanks, and how many there are.
pub spec fn loss(node: Node, report: Report) -> Loss {
  if report.parts.size != node.parts.size { return Loss { points: 0, blanks: 0 } }
  under = loss_in_parts(node, report, node.parts.size)
  if report.count is not none { return under }
  own = if node.cost is :points(points) { points } else { 0 }
  Loss { points: under.points + own, blanks: under.blanks + 1 }
}

// The same, for a figure's first `count` parts.
pub spec fn loss_in_parts(node: Node, report: Report, count: Int) -> Loss {
  require 0 <= count <= node.parts.size, report.parts.size == node.parts.size

  if count == 0 { return Loss { points: 0, blanks: 0 } }
  before = loss_in_parts(node, report, count - 1)
  last = loss(node.parts[count - 1], report.parts[count - 1])
  Loss { points: before.points + last.points, blanks: before.blanks + last.blanks }
}

// It costs less, or it costs the same and has no more blanks.
pub spec fn Loss.is_at_most(self, other: Loss) -> Bool {
  @points < other.points or (@points == other.points and @blanks <= other.blanks)
}

// Two trees have the same names and shape, their reports have blanks in the same places, and the
// trees have the same counts everywhere else.
pub spec fn differ_only_in_blanks(
  first: Figure,
  one: Report,
  second: Figure,
  other: Report,
) -> Bool {
  size = first.parts.size
  first.name == second.name
    and (one.count is none) == (other.count is none)
    and (one.count is none or first.count == second.count)
    and second.parts.size == size
    and one.parts.size == size
    and other.parts.size == size
    and every at in 0..size {
      differ_only_in_blanks(first.parts[at], one.parts[at], second.parts[at], other.parts[at])
    }
}
