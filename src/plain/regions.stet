// Splits a tree's blanks into regions. A member can move unnoticed within a region, and never
// between two of them.

import ../nodes { Node }
import ./proofs/layouts { Entry, Layout }
import ./proofs/sketches { sketch_of }

// The blanks that are joined to one shown total, or to the outside, by other blanks.
pub data Region {
  // The shown total above them. It's none if the grand total is one of them.
  ceiling: read Node?,
  // Each of these lists is in the order of the tree's rows.
  blanks: List<Member> = [],
  // The blanks that have no parts.
  groups: List<read Node> = [],
  // The shown parts of the blanks and of the ceiling.
  floor: List<read Node> = [],
}

// A blank, and the extents of its region's lists that are at or under it.
pub data Member { node: read Node, groups: Extent, floor: Extent }

// The positions `start..end` of a list.
pub data Extent { start: Size, end: Size }

pub fn Extent.size(self) -> Int { @end - @start }

pub fn Extent.has(self, at: Int) -> Bool { @start <= at < @end }

// Says which figures are blank. It's a value and not a closure, so that proofs can name it.
pub type Choice = by_row([Bool]) | wherever_allowed

pub fn Choice.is_blank(self, node: Node) -> Bool {
  match self {
    // minimality.stet proves that a pattern's list has every row.
    :by_row(rows) => rows.get(node.place.row) == true
    :wherever_allowed => node.cost != :must_show
  }
}

pub fn regions_of(root: Node, choice: Choice) -> List<Region> {
  spec sketch = sketch_of(root, choice)

  claim every region in result { region.has_extents_in_range() }
  claim if sketch.is_minimal() {
    every region in result { region.is_explainable() }
  }

  var outermost = Region { ceiling: none }
  outermost.gather(root, choice)
  proof if sketch.is_minimal() and sketch.is_blank {
    layouts.outermost_is_explainable(outermost.layout(), sketch)
  }

  var regions = List<Region>()
  if not outermost.blanks.is_empty() { regions.push(outermost) }
  add_inner_regions(edit regions, root, choice)
  regions
}

// Adds the region of each shown total that's at or under this node, and has a blank part.
fn add_inner_regions(edit regions: List<Region>, node: Node, choice: Choice) {
  from node
  proved require every region in regions { region.has_extents_in_range() }
  spec sketch = sketch_of(node, choice)
  spec stays_explainable = sketch.is_routed()
    and (sketch.is_lean(true) or sketch.is_lean(false))
    and every region in old regions { region.is_explainable() }

  claim every region in regions { region.has_extents_in_range() }
  claim if stays_explainable {
    every region in regions { region.is_explainable() }
  }

  if not choice.is_blank(node) and node.parts.any(part => choice.is_blank(part)) {
    var inner = Region { ceiling: node }
    inner.gather_parts(node, choice)
    proof if stays_explainable {
      layouts.inner_is_explainable(inner.layout(), sketch, sketch.is_lean(true))
    }

    regions.push(inner)
  }

  for part in node.parts { add_inner_regions(edit regions, part, choice) }
}

fn Region.gather(edit self, node: Node, choice: Choice) {
  from node
  proved require @has_extents_in_range()
  spec sketch = sketch_of(node, choice)

  claim @has_extents_in_range() and @floor.size >= old @floor.size
  claim @extends(old self, layouts.entries_of(sketch, old @groups.size), layouts.counts_of(sketch))

  if not choice.is_blank(node) { return @floor.push(node) }

  at = @blanks.size
  @blanks.push(Member {
    node,
    groups: Extent { start: @groups.size, end: @groups.size },
    floor: Extent { start: @floor.size, end: @floor.size },
  })

  if node.parts.is_empty() { @groups.push(node) }
  @gather_parts(node, choice)

  @blanks[at].groups.end = @groups.size
  @blanks[at].floor.end = @floor.size
}

fn Region.gather_parts(edit self, node: Node, choice: Choice) {
  from node
  proved require @has_extents_in_range()
  spec sketch = sketch_of(node, choice)

  claim @has_extents_in_range() and @floor.size >= old @floor.size
  claim @extends(
    old self,
    layouts.entries_under(sketch, old @groups.size, node.parts.size),
    layouts.counts_under(sketch, node.parts.size),
  )

  for part in node.parts { @gather(part, choice) }
}

pub spec fn Region.layout(self) -> Layout {
  Layout {
    entries: @blanks.map(blank => Entry {
      is_sensitive: blank.node.is_sensitive,
      start: blank.groups.start,
      end: blank.groups.end,
    }),
    counts: @groups.map(group => group.count),
  }
}

spec fn Region.extends(self, before: Region, entries: [Entry], counts: [Int]) -> Bool {
  (@ceiling is none) == (before.ceiling is none)
    and @layout().entries == before.layout().entries + entries
    and @layout().counts == before.layout().counts + counts
}

pub spec fn Region.is_explainable(self) -> Bool {
  @layout().is_explainable(is_closed: @ceiling is not none)
}

pub spec fn Region.has_extents_in_range(self) -> Bool {
  every blank in @blanks { blank.floor.end <= @floor.size }
}
