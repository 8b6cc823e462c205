// Splits a tree's blanks into regions. A member can move unnoticed within a region, and never
// between two of them.

import ./nodes { Node }

// The blanks that are joined to one shown total, or to the outside, by other blanks.
pub data Region {
  // The shown total above them. It's none if the grand total is one of them.
  ceiling: read Node?,
  // Each of these lists is in the order of the tree's rows.
  blanks: List<Member> = [],
  // The blanks that have no parts.
  groups: List<read Node> = [],
  // The shown parts of the blanks and of the ceiling.
  floor: List<read Node> = [],
}

// A blank, and the stretches of its region's lists that are at or under it.
pub data Member { node: read Node, groups: Span, floor: Span }

pub data Span { start: Size, end: Size }

pub fn Span.size(self) -> Int { @end - @start }

pub fn Span.has(self, at: Int) -> Bool { @start <= at < @end }

pub fn regions_of(root: Node, is_blank: fn(Node) -> Bool) -> List<Region> {
  claim every region in result { region.has_spans_in_range() }

  var outermost = Region { ceiling: none }
  outermost.gather(root, is_blank)

  var regions = List<Region>()
  if not outermost.blanks.is_empty() { regions.push(outermost) }
  add_inner_regions(edit regions, root, is_blank)
  regions
}

// Adds the region of each shown total that's at or under this node, and has a blank part.
fn add_inner_regions(edit regions: List<Region>, node: Node, is_blank: fn(Node) -> Bool) {
  from node
  proved require every region in regions { region.has_spans_in_range() }
  claim every region in regions { region.has_spans_in_range() }

  if not is_blank(node) and node.parts.any(part => is_blank(part)) {
    var inner = Region { ceiling: node }
    for part in node.parts { inner.gather(part, is_blank) }
    regions.push(inner)
  }

  for part in node.parts { add_inner_regions(edit regions, part, is_blank) }
}

fn Region.gather(edit self, node: Node, is_blank: fn(Node) -> Bool) {
  from node
  proved require @has_spans_in_range()
  claim @has_spans_in_range() and @blanks.size >= old @blanks.size

  if not is_blank(node) { return @floor.push(node) }

  at = @blanks.size
  @blanks.push(Member {
    node,
    groups: Span { start: @groups.size, end: @groups.size },
    floor: Span { start: @floor.size, end: @floor.size },
  })

  if node.parts.is_empty() { @groups.push(node) }
  for part in node.parts { @gather(part, is_blank) }

  @blanks[at].groups.end = @groups.size
  @blanks[at].floor.end = @floor.size
}

pub spec fn Region.has_spans_in_range(self) -> Bool {
  every blank in @blanks { blank.floor.end <= @floor.size }
}
