// The private account of why each blank is there, for a tree with ranges or known limits.

import ../places { Place }
import ./cells { Cell }
import ./readings { Bounds, Reading }
import ./trimming { Trimmed }

// This holds the withheld counts. So that it isn't published by accident, it has no format and
// can't be interpolated.
pub type Account { blanks: List<Blank>, pub readonly total_cost: i128 }

pub data Blank { place: Place, count: Int, reason: Reason }

pub type Reason =
  // It's sensitive. These are its least and greatest values in any table that fits.
  | sensitive(Bounds)
  // Showing this one figure would leave that sensitive figure unprotected.
  | covers(Place)

// Returns every blank, in the order of the tree's rows.
pub fn Account.blanks(self) -> [Blank] { @blanks }

// Returns a line for each blank.
pub fn Account.private_text(self) -> Text {
  claim never panics
  claim terminates

  @blanks.map(blank => "{blank.place} ({blank.count}) {describe(blank.reason)}").join("\n")
}

fn describe(reason: Reason) -> Text {
  match reason {
    :covers(place) => "would leave {place} unprotected if it were shown"
    :sensitive(bounds) => if bounds.greatest is some(greatest) {
      "is sensitive: it could be {bounds.least} to {greatest}"
    } else {
      "is sensitive: it could be {bounds.least} or more, and has no greatest value"
    }
  }
}

// The reading has to be that of the report with these blanks.
pub fn account_for(root: Cell, reading: Reading, trimmed: Trimmed) -> Account {
  var rows = List<Row>()
  add_rows(edit rows, root, reading)

  var account = Account { blanks: [], total_cost: 0 }
  for at, Row { cell, bounds } in rows {
    if not trimmed.is_blank[at] { continue }

    :points(points) = cell.cost else panic("a figure that must be shown isn't blank")
    reason: Reason = if cell.is_sensitive {
      :sensitive(bounds)
    } else {
      :covers(rows[trimmed.covers[at] else panic("each blank is needed")].cell.place)
    }

    account.blanks.push(Blank { place: cell.place, count: cell.count, reason })
    account.total_cost += points
  }

  account
}

data Row { cell: read Cell, bounds: Bounds }

fn add_rows(edit rows: List<Row>, cell: Cell, reading: Reading) {
  from cell

  rows.push(Row { cell, bounds: reading.bounds })
  for at, part in cell.parts { add_rows(edit rows, part, reading.parts[at]) }
}
