// Carries what's proved of the search's pattern over to the report. None of this is ever run.

import ../../../reports { Report }
import ../../figures { Figure }
import ../../nodes { Node }
import ../../spec/safety
import ../search { Pattern }
import ./routes

pub proof fn report_is_routed(figure: Figure, node: Node, pattern: Pattern, report: Report) {
  require figure.is_consistent(), node.stands_for(figure)
  require search.is_sound(node, pattern), reports.follows(report, figure, pattern)
  claim safety.is_faithful(figure, report) and safety.obeys(node, report)
  claim routes.is_routed(figure, report)
  claim if search.can_give(node, pattern) { routes.can_give(figure, report) }

  prove every at in 0..figure.parts.size {
    safety.is_faithful(figure.parts[at], report.parts[at])
      and safety.obeys(node.parts[at], report.parts[at])
      and routes.is_routed(figure.parts[at], report.parts[at])
      and (report.parts[at].count is none) == pattern.parts[at].is_blank
      and if search.can_give(node.parts[at], pattern.parts[at].value) {
        routes.can_give(figure.parts[at], report.parts[at])
      }
  } by {
    report_is_routed(figure.parts[at], node.parts[at], pattern.parts[at].value, report.parts[at])
  }
}

pub proof fn report_is_acceptable(figure: Figure, node: Node, report: Report) {
  require safety.is_faithful(figure, report),
    safety.obeys(node, report),
    routes.is_routed(figure, report)
  claim safety.is_acceptable(figure, node, report)

  prove every path: safety.Path {
    if safety.is_sensitive_at(node, path.steps) { safety.is_uncertain(figure, report, path.steps) }
  } by {
    sensitive_is_blank(node, report, path.steps)
    routes.blank_is_uncertain(figure, report, path.steps)
  }
}

proof fn sensitive_is_blank(node: Node, report: Report, path: [Int]) {
  require safety.obeys(node, report), safety.is_sensitive_at(node, path)
  claim safety.is_blank_at(report, path)

  if path.size > 0 {
    sensitive_is_blank(node.parts[path[0]], report.parts[path[0]], path[1..])
  }
}

pub proof fn pattern_has_shape(figure: Figure, node: Node, pattern: Pattern) {
  require node.stands_for(figure), search.is_sound(node, pattern)
  claim reports.has_shape(pattern, figure)

  prove every at, part in figure.parts { reports.has_shape(pattern.parts[at].value, part) } by {
    pattern_has_shape(part, node.parts[at], pattern.parts[at].value)
  }
}

pub proof fn blanks_look_alike(first: Figure, one: Report, second: Figure, other: Report) {
  require safety.is_faithful(first, one), safety.is_faithful(second, other)
  require safety.differ_only_in_blanks(first, one, second, other)
  claim identical(one, other)

  prove every at in 0..first.parts.size { identical(one.parts[at], other.parts[at]) } by {
    blanks_look_alike(first.parts[at], one.parts[at], second.parts[at], other.parts[at])
  }
}
