// Proves that a blank can't be worked out if every blank is on a route, as search.stet describes.
// The proof builds the other table, by moving one member along a route. None of this is ever run.

import ../../../reports { Report }
import ../../figures { Figure }
import ../../spec/safety { Table, differs_at, fits, is_blank_at, is_uncertain }

// The figures are sound, the report shows only true ones, and every blank is on a route.
pub spec fn is_routed(figure: Figure, report: Report) -> Bool {
  size = figure.parts.size
  figure.count >= 0
    and (size == 0 or figure.count == figure.parts.sum(part => part.count))
    and (report.count is none or (report.count is some(shown) and shown == figure.count))
    and report.parts.size == size
    and (every at in 0..size { is_routed(figure.parts[at], report.parts[at]) })
    and if report.count is none {
      size == 0 or any at in 0..size { report.parts[at].count is none }
    } else {
      (every at in 0..size { report.parts[at].count is not none }) or any giver in 0..size {
        can_give(figure.parts[giver], report.parts[giver])
          and any taker in 0..size { taker != giver and report.parts[taker].count is none }
      }
    }
}

// Blanks lead down from this figure to a group that has a member.
pub spec fn can_give(figure: Figure, report: Report) -> Bool {
  size = figure.parts.size
  report.count is none
    and figure.count > 0
    and report.parts.size == size
    and (size == 0 or any at in 0..size { can_give(figure.parts[at], report.parts[at]) })
}

pub proof fn blank_is_uncertain(figure: Figure, report: Report, path: [Int]) {
  require is_routed(figure, report), is_blank_at(report, path)
  claim is_uncertain(figure, report, path)

  table = changed_at(figure, report, path, 1)
  prove fits(table, report) and differs_at(table, figure, path)
}

// This figure can take a member (a change of 1), or give one (a change of -1).
spec fn allows(figure: Figure, report: Report, change: Int) -> Bool {
  (change == 1 and report.count is none) or (change == -1 and can_give(figure, report))
}

spec fn true_table(figure: Figure) -> Table {
  claim result.count == figure.count

  Table { count: figure.count, parts: figure.parts.map(part => true_table(part)) }
}

proof fn true_table_fits(figure: Figure, report: Report) {
  require is_routed(figure, report)
  claim fits(true_table(figure), report)

  prove every at in 0..figure.parts.size {
    fits(true_table(figure.parts[at]), report.parts[at])
  } by {
    true_table_fits(figure.parts[at], report.parts[at])
  }
}

// Replaces one part, and changes the total to match.
spec fn with_part(table: Table, at: Int, part: Table) -> Table {
  require 0 <= at < table.parts.size
  claim result.parts.sum(each => each.count) - result.count
    == table.parts.sum(each => each.count) - table.count

  Table {
    count: table.count - table.parts[at].count + part.count,
    parts: table.parts.with_item_at(at, part),
  }
}

// Finds a part, other than `except`, that allows the change.
spec fn part_allowing(figure: Figure, report: Report, change: Int, except: Int) -> Int {
  require report.parts.size == figure.parts.size
  require any at in 0..figure.parts.size {
    at != except and allows(figure.parts[at], report.parts[at], change)
  }

  claim 0 <= result < figure.parts.size and result != except
  claim allows(figure.parts[result], report.parts[result], change)

  for at in 0..figure.parts.size {
    if at != except and allows(figure.parts[at], report.parts[at], change) { return at }
  }

  -1
}

// Returns a table that fits, in which this figure has made the change.
spec fn changed(figure: Figure, report: Report, change: Int) -> Table {
  require is_routed(figure, report), allows(figure, report, change)
  claim fits(result, report) and result.count == figure.count + change

  if figure.parts.size == 0 { return Table { count: figure.count + change, parts: [] } }

  proof true_table_fits(figure, report)
  at = part_allowing(figure, report, change, -1)
  with_part(true_table(figure), at, changed(figure.parts[at], report.parts[at], change))
}

// Returns a table that fits, and differs at the path. The route either stays under this figure, or
// passes through it and makes the change.
spec fn changed_at(figure: Figure, report: Report, path: [Int], change: Int) -> Table {
  require is_routed(figure, report), is_blank_at(report, path)
  require change == 1 or allows(figure, report, change)
  claim fits(result, report) and differs_at(result, figure, path)
  claim result.count == figure.count
    or (report.count is none and result.count == figure.count + change)

  if path.size == 0 { return changed(figure, report, change) }

  proof true_table_fits(figure, report)
  at = path[0]
  passes_up = report.count is none and allows(figure.parts[at], report.parts[at], change)
  inner = if passes_up {
    change
  } else if can_give(figure.parts[at], report.parts[at]) {
    -1
  } else {
    1
  }

  part = changed_at(figure.parts[at], report.parts[at], path[1..], inner)
  table = with_part(true_table(figure), at, part)
  if passes_up or part.count == figure.parts[at].count { return table }

  // The route crosses to a sibling, which makes the opposite change.
  sibling = part_allowing(figure, report, -inner, at)
  with_part(table, sibling, changed(figure.parts[sibling], report.parts[sibling], -inner))
}
