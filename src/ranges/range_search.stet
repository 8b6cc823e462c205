// Finds a cheap set of blanks that protects every range.
//
// Covering a range with siblings is a knapsack problem, so finding the very cheapest could take far
// too long. This works from the groups upward, and takes in a total's parts one at a time. At each
// step it keeps the candidates that no cheaper one is as good as. If those are few, that's exact.
// If there are too many, it keeps a sample, unless the tree is small.

import ./branches { Branch, no_branch, open_end }
import ./cells { Cell }
import ./rooms { Room, no_room, widest_room }

// How many candidates are kept at each step. On large surveys, four times as many saved under 1% of
// the cost, and took up to 40 times as long.
const usual_width = 16

// A tree of up to this many figures is never sampled, and so gets the very cheapest blanks.
const largest_exact_tree = 12

// A set of blanks is a row, or the union of two earlier sets. So candidates share their common
// blanks.
type Blanks = row(Size) | union(Size, Size)

// One choice of blanks for a branch. If it has any blanks, they're one of the search's `sets`.
data Candidate { cost: i128, branch: Branch, blanks: Size? = none }

// A choice that becomes a candidate if it's kept. Most aren't, so until then its two sets of blanks
// aren't joined.
data Proposal { cost: i128, branch: Branch, blanks: (Size?, Size?) }

type Search {
  // The most candidates that are kept at each step, or none if there's no limit.
  width: Int?,
  // By row, the most room that a sensitive figure at or under that figure could need it to have.
  reach: List<Room>,
  sets: List<Blanks> = [],
}

// Returns whether each row is blank. There has to be some choice that protects everything.
pub fn cheap_blanks(root: Cell) -> List<Bool> {
  rows = root.rows()
  var search = Search { width: width_for(rows), reach: List.filled(rows, no_room) }
  search.find_reach(root)
  cheapest = search.candidates_for(root, wanted: no_room).first() else panic("some choice is safe")
  search.rows_in(cheapest.blanks)
}

// Only sampling can lose the cheapest choice. A small tree can do without it, since n figures have
// at most 2^n choices of blanks.
fn width_for(rows: Int) -> Int? {
  if rows <= largest_exact_tree { none } else { usual_width }
}

fn Search.rows_in(self, blanks: Size?) -> List<Bool> {
  var is_blank = List.filled(@reach.size, false), is_included = List.filled(@sets.size, false)
  if blanks is some(at) { is_included[at] = true }
  for at, set in reverse @sets {
    if not is_included[at] { continue }
    match set {
      :row(row) => is_blank[row] = true
      :union(first, second) => {
        is_included[first] = true
        is_included[second] = true
      }
    }
  }

  is_blank
}

fn own_reach(cell: Cell) -> Room {
  if not cell.is_sensitive { return no_room }
  rooms.room_for_range(cell) else Room { up: 1, down: 1 }
}

fn Search.find_reach(edit self, cell: Cell) {
  for part in cell.parts { @find_reach(part) }
  @reach[cell.place.row] = own_reach(cell).or_more(@reach_of_parts(cell)).within(widest_room(cell))
}

fn Search.reach_of_parts(self, cell: Cell) -> Room {
  var reach = no_room
  for part in cell.parts { reach = reach.or_more(@reach[part.place.row]) }
  reach
}

// Returns the candidates for a figure and all under it, cheapest first. The rest of the tree has no
// use for more room than `wanted`, so candidates aren't told apart by that.
fn Search.candidates_for(edit self, cell: Cell, wanted: Room) -> List<Candidate> {
  wanted_of_parts = wanted.within(widest_room(cell))
    .or_more(own_reach(cell))
    .or_more(@reach_of_parts(cell).reversed())

  var parts = List<List<Candidate>>()
  for part in cell.parts { parts.push(@candidates_for(part, wanted_of_parts)) }
  parts.sort_by(candidates => turn_of(candidates))

  var under: List<Candidate> = [
    Candidate { cost: 0, branch: if parts.is_empty() { open_end } else { no_branch } },
  ]
  for candidates in parts {
    under = @best_of(pairs_of(under, candidates), wanted_of_parts)
  }

  @best_of(@topped(under, cell), wanted)
}

// Parts that need room go first, and then those whose room is the best value. So the candidate
// that withholds all that it can, which is always kept, makes the greedy choice in a wide total.
fn turn_of(candidates: [Candidate]) -> (Bool, F64) {
  (cheapest, roomiest) = (candidates[0], candidates[candidates.size - 1])
  room = roomiest.branch.room.up + roomiest.branch.room.down
  price = if room == 0 { 0.0 } else { F64(roomiest.cost - cheapest.cost) / F64(room) }
  (cheapest.branch.needy_row() is none, price)
}

// The order here has a tie go to the proposal that withholds the earlier part.
fn pairs_of(earlier: [Candidate], later: [Candidate]) -> List<Proposal> {
  var pairs = List<Proposal>()
  for second in later {
    for first in earlier {
      pairs.push(Proposal {
        cost: first.cost + second.cost,
        branch: first.branch.beside(second.branch),
        blanks: (first.blanks, second.blanks),
      })
    }
  }

  pairs
}

// Puts the figure itself above each candidate for its parts, both shown and blank.
fn Search.topped(edit self, under: [Candidate], cell: Cell) -> List<Proposal> {
  var proposals = List<Proposal>()
  for parts in under {
    branch = parts.branch.up_through(cell, is_blank: false) else continue
    proposals.push(Proposal { cost: parts.cost, branch, blanks: (parts.blanks, none) })
  }

  :points(points) = cell.cost else return proposals
  own = @add_set(:row(cell.place.row))
  for parts in under {
    branch = parts.branch.up_through(cell, is_blank: true) else continue
    proposals.push(Proposal { cost: parts.cost + points, branch, blanks: (parts.blanks, own) })
  }

  proposals
}

// Returns the proposals that are worth keeping, cheapest first.
fn Search.best_of(edit self, take proposals: List<Proposal>, wanted: Room) -> List<Candidate> {
  proposals.sort_by(proposal => proposal.cost)

  var unbeaten = List<Proposal>()
  for proposal in proposals {
    branch = proposal.branch.ignoring_room_beyond(wanted)
    if unbeaten.find_last_where(rival => rival.branch.is_as_good_as(branch)) is not none {
      continue
    }

    while unbeaten.last() is some(rival)
        and rival.cost == proposal.cost
        and branch.is_as_good_as(rival.branch) {
      _ = unbeaten.pop()
    }

    unbeaten.push(Proposal { ..proposal, branch })
  }

  if @width is some(width) and unbeaten.size > width { unbeaten = sample_of(unbeaten, width) }

  var kept = List<Candidate>()
  for Proposal { cost, branch, blanks } in unbeaten {
    kept.push(Candidate { cost, branch, blanks: @union_of(blanks.0, blanks.1) })
  }

  kept
}

// Picks evenly from the cheapest to the dearest, and adds the cheapest that needs nothing. The
// dearest is as good as withholding everything, so keeping it means that the search can't fail.
fn sample_of(proposals: [Proposal], width: Int) -> List<Proposal> {
  var picks = List.filled_by(width - 1, pick => pick * (proposals.size - 1) / (width - 2))
  if proposals.find_where(proposal => proposal.branch.needy_row() is none) is some(at) {
    picks.push_unique(at)
  }

  picks.sorted().map(at => proposals[at])
}

fn Search.union_of(edit self, first: Size?, second: Size?) -> Size? {
  a = first else return second
  b = second else return first
  @add_set(:union(a, b))
}

fn Search.add_set(edit self, blanks: Blanks) -> Size {
  @sets.push(blanks)
  @sets.size - 1
}
