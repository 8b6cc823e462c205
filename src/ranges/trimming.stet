// Shows every blank that isn't needed, and finds what each of the others is needed for.
//
// Showing a figure never helps to protect another. So a blank that's needed when it's tried is
// still needed at the end, for the same figure, and one pass over the tree is enough.

import ./branches { Branch, no_branch, open_end }
import ./cells { Cell }

// Both lists are by row. For a blank that isn't sensitive, `covers` has the row of a sensitive
// figure that showing it would leave unprotected.
pub data Trimmed { is_blank: List<Bool>, covers: List<Size?> }

// `under` has each figure's parts taken together, as they were before any was trimmed.
type Trimmer { is_blank: List<Bool>, covers: List<Size?>, under: List<Branch> }

// The blanks have to protect every sensitive figure.
pub fn trim(root: Cell, take is_blank: List<Bool>) -> Trimmed {
  rows = is_blank.size
  var trimmer = Trimmer {
    is_blank,
    covers: List.filled(rows, none),
    under: List.filled(rows, no_branch),
  }

  trimmer.survey(root)
  _ = trimmer.visit(root, rest: open_end)
  Trimmed { is_blank: trimmer.is_blank, covers: trimmer.covers }
}

fn Trimmer.survey(edit self, cell: Cell) {
  var under = if cell.parts.is_empty() { open_end } else { no_branch }
  for part in cell.parts {
    @survey(part)
    under = under.beside(@branch_of(part, @under[part.place.row]))
  }

  @under[cell.place.row] = under
}

fn Trimmer.branch_of(self, cell: Cell, under: Branch) -> Branch {
  under.up_through(cell, @is_blank[cell.place.row]) else panic("the blanks protect everything")
}

// Trims a figure and all under it, and returns its branch. `rest` is the rest of its total's sum.
fn Trimmer.visit(edit self, cell: Cell, rest: Branch) -> Branch {
  row = cell.place.row
  if @is_blank[row] and not cell.is_sensitive {
    @covers[row] = @under[row].needy_row() else rest.needy_row()
    @is_blank[row] = @covers[row] is not none
  }

  if cell.parts.is_empty() { return @branch_of(cell, open_end) }

  // Parts are tried from the end of this list: the dearest first, and on a tie the last.
  var order = List.filled_by(cell.parts.size, at => at)
  order.sort_by_int(at => if cell.parts[at].cost is :points(points) { points } else { 0 })

  // For each part, the total and those that will be tried after it.
  var untried = List<Branch>()
  var so_far = rest.down_through(cell, @is_blank[row]) else panic("the blanks protect everything")
  for at in order {
    untried.push(so_far)
    so_far = so_far.beside(@branch_of(cell.parts[at], @under[cell.parts[at].place.row]))
  }

  var tried = no_branch
  for turn, at in reverse order {
    tried = tried.beside(@visit(cell.parts[at], untried[turn].beside(tried)))
  }

  @branch_of(cell, tried)
}
