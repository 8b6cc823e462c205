// Explains why a tree's ranges can't be protected. It supposes that everything that may be withheld
// is, and then lifts each `:must_show` and each known limit in turn. One that can't be lifted
// without protecting an exposed figure is to blame. Lifting more never exposes a figure, so it's
// still needed at the end, and the blame has nothing to spare.
//
// The distant figures are all lifted first. Otherwise those that are blamed for one exposed figure
// could combine with them to give away another, and the total that's in its way would be let off.

import ../places { Place }
import ./cells { Cell }
import ./goals { Goals, no_goals }
import ./rooms { Room, any_room, no_room }

// Each list is in the order of the tree's rows. Showing just `must_show`, to a reader who knew only
// the limits of `known_limits`, would leave all of `exposed` unprotected.
pub data Impossible {
  // The figures that are to blame because they must be shown.
  must_show: List<Place>,
  // The figures whose known limits are to blame.
  known_limits: List<Place>,
  // Every sensitive figure that no choice of blanks can protect.
  exposed: List<Place>,
}

// The message has no counts, ranges or limits. It's still private, since a figure that's to blame
// may be sensitive itself.
Impossible is Shown {
  fn text(self) -> Text {
    claim never panics
    claim terminates

    // Each figure has its own label, since a name could imitate a heading between two lists.
    causes = @must_show.map(place => "{place} must be shown")
      + @known_limits.map(place => "{place} has known limits")
    exposed = @exposed.size.with_noun("sensitive figure", "sensitive figures")
    "can't protect {exposed}: {causes.join("; ")}"
  }
}

// A branch (see rooms.stet), or several of the same sum. Each goal is a room that would protect one
// of its exposed figures, if the rest of the sum let the branch move that far.
data Side { room: Room, goals: Goals = no_goals }

// A side's goals are within its room. So they can lack room in both directions only if this side
// has enough for all of the other's, and either way one of the two is left with at most one goal.
fn Side.beside(self, other: Side) -> Side {
  left = @goals.beyond(other.room.reversed()).union(other.goals.beyond(@room.reversed()))
  Side { room: @room.plus(other.room), goals: left }
}

// Passes through a figure, which has goals of its own. A goal that's now out of reach is dropped.
fn Side.through(self, gap: Room, own: [Room]) -> Side {
  room = @room.within(gap)
  var side = Side { room, goals: @goals.within(room) }
  for goal in own {
    if room.has(goal) { side.goals.add(goal) }
  }

  side
}

// The lists are by row. `under` has each figure's parts taken together, before any was tried.
type Inquiry { is_exposed: List<Bool>, is_lifted: List<Bool>, under: List<Side> }

// `exposed` has the figures that aren't protected even when all that may be withheld is.
pub fn explain(root: Cell, take exposed: List<Place>) -> Impossible {
  rows = root.rows()
  var inquiry = Inquiry {
    is_exposed: List.filled(rows, false),
    is_lifted: List.filled(rows, false),
    under: List.filled(rows, Side { room: any_room }),
  }

  for place in exposed { inquiry.is_exposed[place.row] = true }
  inquiry.lift_distant(root, is_near: inquiry.leads_to_exposed(root))
  inquiry.survey(root)
  _ = inquiry.visit(root, rest: Side { room: any_room })

  var found = Impossible { must_show: [], known_limits: [], exposed }
  found.add_blamed(root, inquiry.is_lifted)
  found
}

fn Impossible.add_blamed(edit self, cell: Cell, is_lifted: [Bool]) {
  if not is_lifted[cell.place.row] {
    if cell.cost == :must_show {
      @must_show.push(cell.place)
    } else {
      @known_limits.push(cell.place)
    }
  }

  for part in cell.parts { @add_blamed(part, is_lifted) }
}

// Lifts each figure that can't reach an exposed one without passing another that must be shown.
// That protects nothing, since no change gets past a shown figure. `is_near` says whether an
// exposed figure can be reached from the sum that this one is a part of.
fn Inquiry.lift_distant(edit self, cell: Cell, is_near: Bool) {
  are_parts_near = if cell.cost == :must_show {
    cell.parts.any(part => @leads_to_exposed(part))
  } else {
    is_near
  }

  @is_lifted[cell.place.row] = not (is_near or are_parts_near or @is_exposed[cell.place.row])
  for part in cell.parts { @lift_distant(part, are_parts_near) }
}

// Figures that may be withheld lead down from this one to an exposed one, which may be itself.
fn Inquiry.leads_to_exposed(self, cell: Cell) -> Bool {
  cell.cost != :must_show
    and (@is_exposed[cell.place.row] or cell.parts.any(part => @leads_to_exposed(part)))
}

fn Inquiry.goals_of(self, cell: Cell) -> List<Room> {
  if not @is_exposed[cell.place.row] { return [] }
  if rooms.room_for_range(cell) is some(room) { return [room] }
  [Room { up: 1, down: 0 }, Room { up: 0, down: 1 }]
}

fn Inquiry.gap_at(self, cell: Cell) -> Room {
  if @is_lifted[cell.place.row] { rooms.room_without_limits(cell) } else { rooms.widest_room(cell) }
}

fn Inquiry.side_of(self, cell: Cell, under: Side) -> Side {
  under.through(@gap_at(cell), @goals_of(cell))
}

fn Inquiry.survey(edit self, cell: Cell) {
  if cell.parts.is_empty() { return }

  var under = Side { room: no_room }
  for part in cell.parts {
    @survey(part)
    under = under.beside(@side_of(part, @under[part.place.row]))
  }

  @under[cell.place.row] = under
}

// Lifts what it can at and under a figure, and returns its side. `rest` is the rest of its total's
// sum. The far figures are tried first, so that the near ones are left to take the blame: that's
// from the top down for those above an exposed figure, and from the groups up for the others.
fn Inquiry.visit(edit self, cell: Cell, rest: Side) -> Side {
  var under = copy @under[cell.place.row]
  if not cell.parts.is_empty() {
    if rest.goals.is_empty() and @goals_of(cell).is_empty() { @try_lifting(cell, under, rest) }
    under = @visit_parts(cell, rest)
  }

  @try_lifting(cell, under, rest)
  @side_of(cell, under)
}

fn Inquiry.visit_parts(edit self, cell: Cell, rest: Side) -> Side {
  // For each part, the total and the earlier parts, which will be tried after it.
  var untried = List<Side>()
  var so_far = rest.through(@gap_at(cell).reversed(), @goals_of(cell).map(goal => goal.reversed()))
  for part in cell.parts {
    untried.push(so_far)
    so_far = so_far.beside(@side_of(part, @under[part.place.row]))
  }

  var tried = Side { room: no_room }
  for at, part in reverse cell.parts {
    tried = tried.beside(@visit(part, untried[at].beside(tried)))
  }

  tried
}

fn Inquiry.try_lifting(edit self, cell: Cell, under: Side, rest: Side) {
  if_lifted = under.through(rooms.room_without_limits(cell), @goals_of(cell)).beside(rest)
  @is_lifted[cell.place.row] = not if_lifted.goals.is_any_met_by(no_room)
}
