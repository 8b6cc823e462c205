// Proves that the best pattern has no blank to spare, by making a lighter one from any that has.
// None of this is ever run.

import ../../figures { Figure }
import ../../nodes { Node }
import ../search { Pattern, can_give, is_sound, rival_of, weight, weight_of_parts }
import ./sketches { Sketch, sketch_of }

// The nodes are those of a sound tree, and the pattern is the best for them.
pub spec fn is_best(root: Node, pattern: Pattern) -> Bool {
  (any figure: Figure {
    figure.is_consistent() and root.stands_for(figure) and root.is_top_of(figure)
  })
    and is_sound(root, pattern)
    and every rival: Pattern {
      if is_sound(root, rival) { weight(root, pattern) <= weight(root, rival) }
    }
}

pub proof fn marked_is_minimal(root: Node, pattern: Pattern, rows: [Bool]) {
  require rows.size <= Size.max_items(),
    is_best(root, pattern),
    rows == pattern.marks(pattern.parts.size)
  claim sketch_of(root, :by_row(rows)).is_minimal()

  prove every figure: Figure {
    if figure.is_consistent() and root.stands_for(figure) and root.is_top_of(figure) {
      depicts(sketch_of(root, :by_row(rows)), root, pattern)
    }
  } by {
    marks_are_found(figure, root, pattern, rows)
  }

  best_is_minimal(sketch_of(root, :by_row(rows)), root, pattern)
}

// The marks, from this row on, are those of the figure and its first `count` parts.
spec fn has_marks(rows: [Bool], row: Int, pattern: Pattern, count: Int) -> Bool {
  0 <= count <= pattern.parts.size
    and 0 <= row <= rows.size - pattern.marks(count).size
    and rows[row..row + pattern.marks(count).size] == pattern.marks(count)
}

proof fn a_mark_for_each_row(figure: Figure, node: Node, pattern: Pattern, count: Int) {
  require node.stands_for(figure), is_sound(node, pattern), 0 <= count <= node.parts.size
  claim pattern.marks(count).size == figure.offset_of(count)

  if count > 0 {
    last = count - 1
    a_mark_for_each_row(figure, node, pattern, last)
    a_mark_for_each_row(
      figure.parts[last],
      node.parts[last],
      pattern.parts[last].value,
      node.parts[last].parts.size,
    )
  }
}

proof fn parts_have_marks(rows: [Bool], row: Int, pattern: Pattern, count: Int) {
  require has_marks(rows, row, pattern, count)
  claim rows.get(row) == pattern.is_blank
  claim every at in 0..count {
    has_marks(
      rows,
      row + pattern.marks(at).size,
      pattern.parts[at].value,
      pattern.parts[at].parts.size,
    )
  }

  if count > 0 { parts_have_marks(rows, row, pattern, count - 1) }
}

// Looking a figure up by its row says whether the pattern has it blank.
proof fn marks_are_found(figure: Figure, node: Node, pattern: Pattern, rows: [Bool]) {
  require rows.size <= Size.max_items()
  require figure.is_consistent(), node.stands_for(figure), node.places_parts_of(figure)
  require is_sound(node, pattern), has_marks(rows, node.place.row, pattern, pattern.parts.size)
  claim depicts(sketch_of(node, :by_row(rows)), node, pattern)

  parts_have_marks(rows, node.place.row, pattern, pattern.parts.size)
  prove every part in figure.parts { 0 <= part.count <= figure.count }
  prove every at, part in node.parts {
    depicts(sketch_of(part, :by_row(rows)), part, pattern.parts[at].value)
  } by {
    a_mark_for_each_row(figure, node, pattern, at)
    marks_are_found(figure.parts[at], part, pattern.parts[at].value, rows)
  }
}

// The sketch has the node's figures and the pattern's blanks, and no part exceeds its total.
spec fn depicts(sketch: Sketch, node: Node, pattern: Pattern) -> Bool {
  sketch.is_blank == pattern.is_blank
    and sketch.is_sensitive == node.is_sensitive
    and sketch.count == node.count >= 0
    and sketch.parts.size == node.parts.size == pattern.parts.size
    and every at, part in node.parts {
      part.count <= node.count and depicts(sketch.parts[at], part, pattern.parts[at].value)
    }
}

proof fn best_is_minimal(sketch: Sketch, node: Node, pattern: Pattern) {
  require depicts(sketch, node, pattern), is_sound(node, pattern)
  require every rival: Pattern {
    if is_sound(node, rival) { weight(node, pattern) <= weight(node, rival) }
  }

  claim sketch.is_minimal()

  sketch_is_routed(sketch, node, pattern)
  if sketch.is_bare() { prove is_sound(node, cleared(sketch, node, pattern)) }
  if not sketch.is_lean(true) { prove is_sound(node, improved(sketch, node, pattern, true)) }
}

proof fn sketch_is_routed(sketch: Sketch, node: Node, pattern: Pattern) {
  require depicts(sketch, node, pattern), is_sound(node, pattern)
  claim sketch.is_routed() and sketch.has_member() == can_give(node, pattern)
  claim every at, part in node.parts {
    sketch.parts[at].is_blank == pattern.parts[at].is_blank
      and sketch.parts[at].has_member() == can_give(part, pattern.parts[at].value)
  }

  prove every at, part in node.parts {
    sketch.parts[at].is_routed()
      and sketch.parts[at].is_blank == pattern.parts[at].is_blank
      and sketch.parts[at].has_member() == can_give(part, pattern.parts[at].value)
  } by {
    sketch_is_routed(sketch.parts[at], part, pattern.parts[at].value)
  }
}

// If no part weighs more in the first pattern, nor do they all, and one that's lighter decides it.
proof fn parts_are_lighter(node: Node, first: Pattern, second: Pattern, count: Int) {
  require first.parts.size == node.parts.size == second.parts.size, 0 <= count <= node.parts.size
  require every at, part in node.parts {
    weight(part, first.parts[at].value) <= weight(part, second.parts[at].value)
  }

  claim weight_of_parts(node, first, count) <= weight_of_parts(node, second, count)
  claim every at in 0..count {
    if weight(node.parts[at], first.parts[at].value)
        < weight(node.parts[at], second.parts[at].value) {
      weight_of_parts(node, first, count) < weight_of_parts(node, second, count)
    }
  }

  if count > 0 { parts_are_lighter(node, first, second, count - 1) }
}

// Replaces one part's pattern with a lighter one.
spec fn with_part(node: Node, pattern: Pattern, at: Int, part: Pattern) -> Pattern {
  require pattern.parts.size == node.parts.size, 0 <= at < node.parts.size
  require weight(node.parts[at], part) < weight(node.parts[at], pattern.parts[at].value)
  claim weight(node, result) < weight(node, pattern)

  rival = rival_of(pattern.is_blank, pattern.parts.with_item_at(at, Frozen.of(part)))
  proof parts_are_lighter(node, rival, pattern, node.parts.size)
  rival
}

// Shows a blank figure, and leaves its parts as they are.
spec fn with_top_shown(node: Node, pattern: Pattern) -> Pattern {
  require pattern.parts.size == node.parts.size, pattern.is_blank
  claim weight(node, result) < weight(node, pattern)

  rival = rival_of(false, pattern.parts)
  proof parts_are_lighter(node, rival, pattern, node.parts.size)
  rival
}

spec fn is_shown_for_less(rival: Pattern, node: Node, pattern: Pattern) -> Bool {
  is_sound(node, rival) and not rival.is_blank and weight(node, rival) < weight(node, pattern)
}

// Shows a blank that leads to no secret, and all the blanks that it leads to.
spec fn cleared(sketch: Sketch, node: Node, pattern: Pattern) -> Pattern {
  require depicts(sketch, node, pattern), is_sound(node, pattern), sketch.is_bare()
  claim is_shown_for_less(result, node, pattern)

  var parts = List<Frozen<Pattern>>()
  for at, part in node.parts {
    invariant parts.size == at and every i in 0..at {
      is_sound(node.parts[i], parts[i].value)
        and not parts[i].is_blank
        and weight(node.parts[i], parts[i].value) <= weight(node.parts[i], pattern.parts[i].value)
    }

    own = pattern.parts[at].value
    parts.push(Frozen.of(if own.is_blank { cleared(sketch.parts[at], part, own) } else { own }))
  }

  rival = rival_of(false, parts)
  proof parts_are_lighter(node, rival, pattern, node.parts.size)
  rival
}

// Shows a blank that has a member, and those under it as far as the first fork in its routes.
spec fn shortened(sketch: Sketch, node: Node, pattern: Pattern) -> Pattern {
  require depicts(sketch, node, pattern),
    is_sound(node, pattern),
    sketch.has_member(),
    not sketch.is_pinned()
  claim is_shown_for_less(result, node, pattern)

  proof sketch_is_routed(sketch, node, pattern)

  at = sketch.parts.find_where(part => part.has_member()) else return with_top_shown(node, pattern)
  if not sketch.has_only(at, at) { return with_top_shown(node, pattern) }

  part = shortened(sketch.parts[at], node.parts[at], pattern.parts[at].value)
  with_top_shown(node, with_part(node, pattern, at, part))
}

// The rival is lighter, and can do all that the rest of the tree needs of the pattern.
spec fn improves(rival: Pattern, node: Node, pattern: Pattern, is_fed: Bool) -> Bool {
  is_sound(node, rival)
    and weight(node, rival) < weight(node, pattern)
    and rival.is_blank == pattern.is_blank
    and (is_fed or can_give(node, rival) or not can_give(node, pattern))
}

spec fn without_spare(
  sketch: Sketch,
  node: Node,
  pattern: Pattern,
  is_fed: Bool,
  at: Int,
) -> Pattern {
  require depicts(sketch, node, pattern), is_sound(node, pattern)
  require 0 <= at < node.parts.size, sketch.can_spare(at, is_fed)
  claim improves(result, node, pattern, is_fed)

  proof sketch_is_routed(sketch, node, pattern)

  rival =
    with_part(node, pattern, at, cleared(sketch.parts[at], node.parts[at], pattern.parts[at].value))
  if sketch.is_blank { return rival }

  for giver, part in sketch.parts {
    invariant every i in 0..giver { i == at or not sketch.parts[i].has_member() }

    if giver == at or not part.has_member() { continue }
    if not sketch.has_only(at, giver) { return rival }

    // The giver would be left as the only blank in its sum.
    return with_part(
      node,
      rival,
      giver,
      shortened(part, node.parts[giver], pattern.parts[giver].value),
    )
  }

  never
}

spec fn improved(sketch: Sketch, node: Node, pattern: Pattern, is_fed: Bool) -> Pattern {
  require depicts(sketch, node, pattern), is_sound(node, pattern), not sketch.is_lean(is_fed)
  claim improves(result, node, pattern, is_fed)

  proof sketch_is_routed(sketch, node, pattern)

  for at, part in sketch.parts {
    invariant every i in 0..at {
      not sketch.can_spare(i, is_fed) and sketch.parts[i].is_lean(sketch.feeds(i, is_fed))
    }

    if sketch.can_spare(at, is_fed) { return without_spare(sketch, node, pattern, is_fed, at) }
    if not part.is_lean(sketch.feeds(at, is_fed)) {
      better = improved(part, node.parts[at], pattern.parts[at].value, sketch.feeds(at, is_fed))
      return with_part(node, pattern, at, better)
    }
  }

  never
}
