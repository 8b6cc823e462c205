// Relates what a report loses to the weights that the search compares. None of this is ever run.

import ../../../reports { Report }
import ../../figures { Figure }
import ../../nodes { Node }
import ../../spec/safety { Loss, loss, loss_in_parts }
import ../search { Pattern, weight, weight_of_parts }

pub spec fn weight_of(lost: Loss) -> Int { search.weight_of(lost.points, lost.blanks) }

// What's true of each part's weight is true of their sum.
pub proof fn parts_weigh_alike(node: Node, pattern: Pattern, report: Report, count: Int) {
  require pattern.parts.size == node.parts.size, report.parts.size == node.parts.size
  require 0 <= count <= node.parts.size
  claim if every at in 0..count {
    weight(node.parts[at], pattern.parts[at].value)
      <= weight_of(loss(node.parts[at], report.parts[at]))
  } {
    weight_of_parts(node, pattern, count) <= weight_of(loss_in_parts(node, report, count))
  }

  claim if every at in 0..count {
    weight(node.parts[at], pattern.parts[at].value)
      >= weight_of(loss(node.parts[at], report.parts[at]))
  } {
    weight_of_parts(node, pattern, count) >= weight_of(loss_in_parts(node, report, count))
  }

  if count > 0 { parts_weigh_alike(node, pattern, report, count - 1) }
}

pub proof fn report_weighs_the_same(figure: Figure, node: Node, pattern: Pattern, report: Report) {
  require node.stands_for(figure),
    search.is_sound(node, pattern),
    reports.follows(report, figure, pattern)
  claim weight(node, pattern) == weight_of(loss(node, report))

  prove every at in 0..node.parts.size {
    weight(node.parts[at], pattern.parts[at].value)
      == weight_of(loss(node.parts[at], report.parts[at]))
  } by {
    report_weighs_the_same(
      figure.parts[at],
      node.parts[at],
      pattern.parts[at].value,
      report.parts[at],
    )
  }

  parts_weigh_alike(node, pattern, report, node.parts.size)
}

// So no number of blanks can outweigh a point.
pub proof fn blanks_are_few(figure: Figure, node: Node, report: Report) {
  require node.stands_for(figure)
  claim 0 <= loss(node, report).blanks <= figure.rows()

  if report.parts.size == node.parts.size {
    blanks_in_parts_are_few(figure, node, report, node.parts.size)
  }
}

proof fn blanks_in_parts_are_few(figure: Figure, node: Node, report: Report, count: Int) {
  require node.stands_for(figure),
    report.parts.size == node.parts.size,
    0 <= count <= node.parts.size
  claim 0 <= loss_in_parts(node, report, count).blanks < figure.offset_of(count)

  if count > 0 {
    blanks_in_parts_are_few(figure, node, report, count - 1)
    blanks_are_few(figure.parts[count - 1], node.parts[count - 1], report.parts[count - 1])
  }
}
