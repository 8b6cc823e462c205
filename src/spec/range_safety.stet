// Says what it means for a report to protect its ranges against a reader who knows some limits.
// None of this is ever run.

import ../../reports { Report }
import ../figures { Figure }
import ../ranges/cells { Cell }
import ./safety { Path, Table }

// A reader can't rule the table out: it fits the report, and keeps every known limit.
pub spec fn is_possible(table: Table, root: Cell, report: Report) -> Bool {
  safety.fits(table, report) and keeps_limits(table, root)
}

pub spec fn keeps_limits(table: Table, cell: Cell) -> Bool {
  (if cell.limits.at_least is some(least) { table.count >= least })
    and (if cell.limits.at_most is some(most) { table.count <= most })
    and table.parts.size == cell.parts.size
    and every at in 0..cell.parts.size { keeps_limits(table.parts[at], cell.parts[at]) }
}

// A path picks out a figure, by saying which part to take at each level.
pub spec fn has_path(cell: Cell, path: [Int]) -> Bool {
  path.size == 0 or (0 <= path[0] < cell.parts.size and has_path(cell.parts[path[0]], path[1..]))
}

pub spec fn cell_at(cell: Cell, path: [Int]) -> Cell {
  if path.size == 0 or not (0 <= path[0] < cell.parts.size) { return cell }
  cell_at(cell.parts[path[0]], path[1..])
}

pub spec fn value_at(table: Table, path: [Int]) -> Int {
  if path.size == 0 or not (0 <= path[0] < table.parts.size) { return table.count }
  value_at(table.parts[path[0]], path[1..])
}

// Some possible table gives the figure a different value. If it has a range, one gives it low or
// less, and one gives it high or more.
pub spec fn is_protected(root: Cell, report: Report, path: [Int]) -> Bool {
  cell = cell_at(root, path)
  (any table: Table {
    is_possible(table, root, report) and value_at(table, path) != cell.count
  })
    and if cell.range is some(range) {
      (any table: Table {
        is_possible(table, root, report) and value_at(table, path) <= range.low
      })
        and any table: Table {
          is_possible(table, root, report) and value_at(table, path) >= range.high
        }
    }
}

pub spec fn protects_all(root: Cell, report: Report) -> Bool {
  every path: Path {
    if has_path(root, path.steps) and cell_at(root, path.steps).is_sensitive {
      is_protected(root, report, path.steps)
    }
  }
}

pub spec fn shows_what_it_must(cell: Cell, report: Report) -> Bool {
  (if cell.cost == :must_show { report.count is not none })
    and report.parts.size == cell.parts.size
    and every at in 0..cell.parts.size { shows_what_it_must(cell.parts[at], report.parts[at]) }
}

// The report is one that the user could publish.
pub spec fn is_acceptable(figure: Figure, root: Cell, report: Report) -> Bool {
  safety.is_faithful(figure, report)
    and shows_what_it_must(root, report)
    and protects_all(root, report)
}
