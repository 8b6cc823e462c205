// Explains why a tree can't be protected. It supposes that everything that may be withheld is, and
// looks for the sensitive figures that a reader could still work out.

import ../nodes { Node }
import ../places { Place }
import ./regions { Region, Extent }

// Both lists are in the order of the tree's rows.
pub data Impossible {
  // The figures that are to blame. Showing just these would give away all of `exposed`.
  must_show: List<Place>,
  // Every sensitive figure that no choice of blanks can protect. This is private, since it says
  // which figures are sensitive.
  exposed: List<Place>,
}

// The message may end up in a log, so it has no counts, and leaves out the list of `exposed`. It's
// still private: a sensitive figure that must be shown is to blame, and so is named.
Impossible is Shown {
  fn text(self) -> Text {
    claim never panics
    claim terminates

    exposed = @exposed.size.with_noun("sensitive figure", "sensitive figures")
    blamed = @must_show.map(place => "{place}").join("; ")
    "can't protect {exposed} while showing {blamed}"
  }
}

pub fn explain(root: Node) -> Impossible {
  claim never panics except ["deep recursion"]
  claim terminates

  var found = Impossible { must_show: [], exposed: [] }
  found.add_shown_outright(root)
  for region in regions.regions_of(root, :wherever_allowed) { found.add_leaks(region) }

  Impossible { must_show: in_row_order(found.must_show), exposed: in_row_order(found.exposed) }
}

fn Impossible.add_shown_outright(edit self, node: Node) {
  if node.is_sensitive and node.cost == :must_show {
    @exposed.push(node.place)
    @must_show.push(node.place)
  }

  for part in node.parts { @add_shown_outright(part) }
}

// For each figure that leaks, this blames a set that gives it away and has nothing to spare.
fn Impossible.add_leaks(edit self, region: Region) {
  proved require region.has_extents_in_range()

  has_members = region.groups.any(group => group.count > 0)
  var is_summed = List.filled(region.floor.size, false), summed_until: Size = 0
  var under_remainder: Extent? = none, leaks_by_emptiness = false

  for blank in region.blanks {
    if not blank.node.is_sensitive { continue }

    if blank.groups.size() == 0 {
      // It's the sum of the figures shown under it, which a total above it may have marked already.
      for at in max(blank.floor.start, summed_until)..blank.floor.end { is_summed[at] = true }
      summed_until = max(summed_until, blank.floor.end)
    } else if region.ceiling is none {
      // A member could be added from outside.
      continue
    } else if blank.groups.size() == region.groups.size and blank.node.count > 0 {
      // It's the ceiling less the figures shown beside it. Each such remainder is under the
      // one before, so all of those figures are beside the last.
      under_remainder = blank.floor
    } else if not has_members {
      leaks_by_emptiness = true
    } else {
      continue
    }

    @exposed.push(blank.node.place)
  }

  // If the floor uses up the whole ceiling, each blank group has to be 0. A reader doesn't need the
  // floor's own zeros to see that.
  for at, node in region.floor {
    is_subtracted = under_remainder is some(extent) and not extent.has(at)
    if is_summed[at] or is_subtracted or (leaks_by_emptiness and node.count > 0) {
      @must_show.push(node.place)
    }
  }

  if region.ceiling is some(ceiling) and (under_remainder is not none or leaks_by_emptiness) {
    @must_show.push(ceiling.place)
  }
}

// A figure can be one region's floor and another's ceiling, so it may have been listed twice.
fn in_row_order(places: [Place]) -> List<Place> {
  var sorted = places.sorted_by(place => place.row)
  sorted.dedup_by(place => place.row)
  sorted
}
