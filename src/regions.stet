// Splits a tree's blanks into regions. A member can move unnoticed within a region, and never
// between two of them.

import ./nodes { Node }

// The blanks that are joined to one shown total, or to the outside, by other blanks.
pub data Region {
  // The shown total above them. It's none if the grand total is one of them.
  ceiling: read Node?,
  // Each of these lists is in the order of the tree's rows.
  blanks: List<Member> = [],
  // The blanks that have no parts.
  groups: List<read Node> = [],
  // The shown parts of the blanks and of the ceiling.
  floor: List<read Node> = [],
}

// A blank, and the stretches of its region's lists that are at or under it.
pub data Member { node: read Node, groups: Span, floor: Span }

pub data Span { start: Size, end: Size }

pub fn Span.size(self) -> Int { @end - @start }

pub fn Span.has(self, at: Int) -> Bool { @start <= at < @end }

pub fn regions_of(root: Node, is_blank: fn(Node) -> Bool) -> List<Region> {
  var outermost = Region { ceiling: none }
  outermost.gather(root, is_blank)

  var regions = List<Region>(), pending: List<Region> = [outermost]
  while pending.pop() is some(region) {
    for ceiling in region.floor {
      if ceiling.parts.is_empty() { continue }
      var inner = Region { ceiling }
      for part in ceiling.parts { inner.gather(part, is_blank) }
      pending.push(inner)
    }

    if not region.blanks.is_empty() { regions.push(region) }
  }

  regions
}

fn Region.gather(edit self, node: Node, is_blank: fn(Node) -> Bool) {
  from node

  if not is_blank(node) { return @floor.push(node) }

  at = @blanks.size
  @blanks.push(Member {
    node,
    groups: Span { start: @groups.size, end: @groups.size },
    floor: Span { start: @floor.size, end: @floor.size },
  })

  if node.parts.is_empty() { @groups.push(node) }
  for part in node.parts { @gather(part, is_blank) }

  @blanks[at].groups.end = @groups.size
  @blanks[at].floor.end = @floor.size
}
