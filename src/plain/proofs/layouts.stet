// Says how a sketch's blanks are listed in a region, and proves that if none can be spared, each
// has something for the account to point to. None of this is ever run.

import ./sketches { Sketch }

// A blank, and the extent of its region's groups that's at or under it.
pub spec data Entry { is_sensitive: Bool, start: Int, end: Int }

// A region's blanks, and the counts of its groups.
pub spec data Layout { entries: List<Entry>, counts: List<Int> }

// The counts of the groups that blanks lead down to from this figure.
pub spec fn counts_of(sketch: Sketch) -> [Int] {
  if not sketch.is_blank { return [] }
  if sketch.parts.size == 0 { [sketch.count] } else { counts_under(sketch, sketch.parts.size) }
}

// The same, from each of its first `count` parts.
pub spec fn counts_under(sketch: Sketch, count: Int) -> [Int] {
  require 0 <= count <= sketch.parts.size

  if count == 0 {
    []
  } else {
    counts_under(sketch, count - 1) + counts_of(sketch.parts[count - 1])
  }
}

// The blanks that lead down from this figure, if `start` groups come before it.
pub spec fn entries_of(sketch: Sketch, start: Int) -> [Entry] {
  if not sketch.is_blank { return [] }
  own = Entry { is_sensitive: sketch.is_sensitive, start, end: start + counts_of(sketch).size }
  [own] + entries_under(sketch, start, sketch.parts.size)
}

// The same, from each of its first `count` parts.
pub spec fn entries_under(sketch: Sketch, start: Int, count: Int) -> [Entry] {
  require 0 <= count <= sketch.parts.size

  if count == 0 { return [] }
  last = count - 1
  entries_under(sketch, start, last)
    + entries_of(sketch.parts[last], start + counts_under(sketch, last).size)
}

// What the account needs of a region. It's closed if there's a shown total above it.
pub spec fn Layout.is_explainable(self, is_closed: Bool) -> Bool {
  all = @whole()
  @has_extents_in(all)
    and @has_secret_in(all)
    and (not is_closed
      or (@has_member_in(all) and every entry in @entries { not entry.has_extent(0, all.end) }))
    and every i, entry in @entries {
      @is_justified(i)
        or (is_closed and (@has_every_member(entry, all) or @has_secret_opposite(entry)))
    }
}

// A stretch of a layout: its entries `first..last`, and its groups `start..end`.
pub spec data Stretch { first: Int, last: Int, start: Int, end: Int }

pub spec fn Layout.whole(self) -> Stretch {
  Stretch { first: 0, last: @entries.size, start: 0, end: @counts.size }
}

pub spec fn Entry.has_extent(self, start: Int, end: Int) -> Bool { @start == start and @end == end }

pub spec fn Layout.has_extents_in(self, stretch: Stretch) -> Bool {
  every i, entry in @entries {
    if stretch.first <= i < stretch.last { stretch.start <= entry.start < entry.end <= stretch.end }
  }
}

pub spec fn Layout.has_secret_in(self, stretch: Stretch) -> Bool {
  any i, entry in @entries { stretch.first <= i < stretch.last and entry.is_sensitive }
}

pub spec fn Layout.has_member_in(self, stretch: Stretch) -> Bool {
  any group, count in @counts { stretch.start <= group < stretch.end and count > 0 }
}

pub spec fn Layout.has_secret_over(self, start: Int, end: Int) -> Bool {
  any entry in @entries { entry.is_sensitive and entry.has_extent(start, end) }
}

// A sensitive figure has just the groups that this entry hasn't.
pub spec fn Layout.has_secret_opposite(self, entry: Entry) -> Bool {
  (entry.start == 0 and @has_secret_over(entry.end, @counts.size))
    or (entry.end == @counts.size and @has_secret_over(0, entry.start))
}

// The entry is sensitive, or a later one is, or one with the same groups is.
pub spec fn Layout.is_justified(self, i: Int) -> Bool {
  require 0 <= i < @entries.size

  (any j in i..@entries.size { @entries[j].is_sensitive })
    or @has_secret_over(@entries[i].start, @entries[i].end)
}

pub spec fn Layout.has_every_member(self, entry: Entry, stretch: Stretch) -> Bool {
  every group, count in @counts {
    if stretch.start <= group < stretch.end and count > 0 { entry.start <= group < entry.end }
  }
}

pub proof fn outermost_is_explainable(layout: Layout, sketch: Sketch) {
  require sketch.is_minimal(), sketch.is_blank
  require layout.entries == entries_of(sketch, 0), layout.counts == counts_of(sketch)
  claim layout.is_explainable(false)

  figure_is_described(layout, layout.whole(), sketch, true)
}

pub proof fn inner_is_explainable(layout: Layout, sketch: Sketch, is_fed: Bool) {
  require sketch.is_routed(), sketch.is_lean(is_fed), not sketch.is_blank
  require any part in sketch.parts { part.is_blank }
  require layout.entries == entries_under(sketch, 0, sketch.parts.size)
  require layout.counts == counts_under(sketch, sketch.parts.size)
  claim layout.is_explainable(true)

  all = layout.whole()
  tiles = tiles_of(layout, all, sketch, sketch.parts.size)
  prove every at, part in sketch.parts {
    layout.describes(tiles[at], part, sketch.feeds(at, is_fed))
  } by {
    figure_is_described(layout, tiles[at], part, sketch.feeds(at, is_fed))
  }

  parts_are_described(layout, all, sketch, is_fed, tiles)
  a_part_has_secret(sketch, is_fed)
  prove every i, entry in layout.entries { not entry.has_extent(0, all.end) } by {
    if tiles.find_where(tile => tile.first <= i < tile.last) is some(at) {
      prove not sketch.has_only(at, at)
      prove any other in 0..tiles.size { other != at and tiles[other].start < tiles[other].end }
      prove tiles[at].start <= entry.start and entry.end <= tiles[at].end
    }
  }
}

proof fn a_part_has_secret(sketch: Sketch, is_fed: Bool) {
  require sketch.is_routed(), sketch.is_lean(is_fed), not sketch.is_blank
  require any part in sketch.parts { part.is_blank }
  claim any part in sketch.parts { part.has_secret() }

  prove every part in sketch.parts { part.has_secret() or not part.is_pinned() } by {
    pinned_has_secret(part)
  }
}

proof fn pinned_has_secret(sketch: Sketch) {
  claim sketch.has_secret() or not sketch.is_pinned()

  prove every part in sketch.parts { part.has_secret() or not part.is_pinned() } by {
    pinned_has_secret(part)
  }
}

spec fn Layout.has(self, stretch: Stretch, entries: [Entry], counts: [Int]) -> Bool {
  0 <= stretch.first <= stretch.last <= @entries.size
    and 0 <= stretch.start <= stretch.end <= @counts.size
    and @entries[stretch.first..stretch.last] == entries
    and @counts[stretch.start..stretch.end] == counts
}

spec fn Layout.holds(self, stretch: Stretch, sketch: Sketch) -> Bool {
  @has(stretch, entries_of(sketch, stretch.start), counts_of(sketch))
}

// The tiles follow one another, and fill the stretch.
spec fn Stretch.is_tiled_by(self, tiles: [Stretch]) -> Bool {
  (every tile in tiles {
    @first <= tile.first <= tile.last <= @last and @start <= tile.start <= tile.end <= @end
  })
    and (every a in 0..tiles.size {
      every b in a + 1..tiles.size { tiles[a].end <= tiles[b].start }
    })
    and (every i in @first..@last {
      any tile in tiles { tile.first <= i < tile.last }
    })
    and every group in @start..@end {
      any tile in tiles { tile.start <= group < tile.end }
    }
}

// Cuts the stretch of a figure's first `count` parts into one for each.
spec fn tiles_of(layout: Layout, stretch: Stretch, sketch: Sketch, count: Int) -> [Stretch] {
  require 0 <= count <= sketch.parts.size
  require layout.has(
    stretch,
    entries_under(sketch, stretch.start, count),
    counts_under(sketch, count),
  )
  claim result.size == count and stretch.is_tiled_by(result)
  claim every at in 0..count { layout.holds(result[at], sketch.parts[at]) }

  if count == 0 { return [] }
  first = stretch.first + entries_under(sketch, stretch.start, count - 1).size
  start = stretch.start + counts_under(sketch, count - 1).size
  earlier = tiles_of(layout, Stretch { ..stretch, last: first, end: start }, sketch, count - 1)
  earlier + [Stretch { ..stretch, first, start }]
}

// What's known of a lean figure's stretch. An entry that isn't justified yet either has all of its
// members, or is in a bare chain that reaches the top.
spec fn Layout.describes(self, stretch: Stretch, sketch: Sketch, is_fed: Bool) -> Bool {
  (if sketch.is_blank {
    stretch.start < stretch.end
  } else {
    stretch.start == stretch.end and stretch.first == stretch.last
  })
    and @has_extents_in(stretch)
    and sketch.has_member() == @has_member_in(stretch)
    and (if sketch.has_secret() { @has_secret_in(stretch) })
    and (if sketch.is_pinned() { @has_secret_over(stretch.start, stretch.end) })
    and every i, entry in @entries {
      if stretch.first <= i < stretch.last {
        @is_justified(i)
          or (not is_fed and @has_every_member(entry, stretch))
          or (sketch.is_bare() and entry.has_extent(stretch.start, stretch.end))
      }
    }
}

spec fn Layout.describes_parts(
  self,
  stretch: Stretch,
  sketch: Sketch,
  is_fed: Bool,
  tiles: [Stretch],
) -> Bool {
  tiles.size == sketch.parts.size
    and stretch.is_tiled_by(tiles)
    and every at, part in sketch.parts { @describes(tiles[at], part, sketch.feeds(at, is_fed)) }
}

// If at most two parts are blank, their groups are all that there are.
proof fn two_parts_fill(
  layout: Layout,
  stretch: Stretch,
  sketch: Sketch,
  is_fed: Bool,
  tiles: [Stretch],
  a: Int,
  b: Int,
) {
  require layout.describes_parts(stretch, sketch, is_fed, tiles), 0 <= a <= b < tiles.size
  require sketch.has_only(a, b), sketch.parts[a].is_blank, sketch.parts[b].is_blank
  claim tiles[a].start == stretch.start and tiles[b].end == stretch.end
  claim a == b or tiles[a].end == tiles[b].start

  prove every group in stretch.start..stretch.end {
    tiles[a].start <= group < tiles[a].end or tiles[b].start <= group < tiles[b].end
  }
}

// What's known of the stretch that a lean figure's parts fill.
proof fn parts_are_described(
  layout: Layout,
  stretch: Stretch,
  sketch: Sketch,
  is_fed: Bool,
  tiles: [Stretch],
) {
  require layout.describes_parts(stretch, sketch, is_fed, tiles), sketch.is_lean(is_fed)
  claim layout.has_extents_in(stretch)
  claim (any part in sketch.parts { part.has_member() }) == layout.has_member_in(stretch)
  claim if any part in sketch.parts { part.has_secret() } { layout.has_secret_in(stretch) }
  claim every i in 0..layout.entries.size {
    if stretch.first <= i < stretch.last { layout.accounts_for(i, stretch, sketch, is_fed) }
  } by {
    if tiles.find_where(tile => tile.first <= i < tile.last) is some(at) {
      entry_is_described(layout, stretch, sketch, is_fed, tiles, at, i)
    }
  }
}

spec fn Layout.accounts_for(self, i: Int, stretch: Stretch, sketch: Sketch, is_fed: Bool) -> Bool {
  require 0 <= i < @entries.size

  entry = @entries[i]
  @is_justified(i)
    or (not (sketch.is_blank and is_fed) and @has_every_member(entry, stretch))
    or if sketch.is_blank {
      entry.has_extent(stretch.start, stretch.end)
        and every part in sketch.parts { not part.has_secret() }
    } else {
      (entry.start == stretch.start and @has_secret_over(entry.end, stretch.end))
        or (entry.end == stretch.end and @has_secret_over(stretch.start, entry.start))
    }
}

proof fn entry_is_described(
  layout: Layout,
  stretch: Stretch,
  sketch: Sketch,
  is_fed: Bool,
  tiles: [Stretch],
  at: Int,
  i: Int,
) {
  require layout.describes_parts(stretch, sketch, is_fed, tiles),
    0 <= at < tiles.size,
    not sketch.can_spare(at, is_fed)
  require 0 <= i < layout.entries.size, tiles[at].first <= i < tiles[at].last
  claim layout.accounts_for(i, stretch, sketch, is_fed)

  if layout.is_justified(i) { return }
  if not sketch.feeds(at, is_fed) { return }

  // The entry is in a bare chain that can't be spared. So that's the only blank part of a blank
  // total, or else it's one of two under a shown total, and the other is pinned.
  prove sketch.parts[at].is_bare() and layout.entries[i].has_extent(tiles[at].start, tiles[at].end)
  if sketch.is_blank { return }

  prove every other in 0..tiles.size {
    if other != at and sketch.parts[other].is_pinned() and sketch.has_only(at, other) {
      layout.accounts_for(i, stretch, sketch, is_fed)
    }
  } by {
    two_parts_fill(layout, stretch, sketch, is_fed, tiles, min(at, other), max(at, other))
  }
}

proof fn figure_is_described(layout: Layout, stretch: Stretch, sketch: Sketch, is_fed: Bool) {
  require layout.holds(stretch, sketch), sketch.is_routed(), sketch.is_lean(is_fed)
  claim layout.describes(stretch, sketch, is_fed)

  if not sketch.is_blank { return }
  prove layout.entries[stretch.first] == entries_of(sketch, stretch.start)[0]
  if sketch.parts.size == 0 { return }

  under = Stretch { ..stretch, first: stretch.first + 1 }
  tiles = tiles_of(layout, under, sketch, sketch.parts.size)
  prove every at, part in sketch.parts {
    layout.describes(tiles[at], part, sketch.feeds(at, is_fed))
  } by {
    figure_is_described(layout, tiles[at], part, sketch.feeds(at, is_fed))
  }

  parts_are_described(layout, under, sketch, is_fed, tiles)
  prove every at, part in sketch.parts {
    if part.is_pinned() and sketch.has_only(at, at) {
      layout.has_secret_over(stretch.start, stretch.end)
    }
  } by {
    two_parts_fill(layout, under, sketch, is_fed, tiles, at, at)
  }
}
