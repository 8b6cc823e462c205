// Proves that the search overlooks nothing. Take any acceptable report, and show each blank that a
// reader could have worked out anyway. What's left is a sound pattern, which weighs no more. None
// of this is ever run.

import ../../../reports { Report }
import ../../figures { Figure }
import ../../nodes { Node }
import ../../spec/safety { Table, differs_at, fits, is_faithful, is_sensitive_at, obeys }
import ../search { Pattern }
import ./losses
import ./routes { can_give }

// Blanks lead down from this figure to a group, which could take another member.
spec fn can_take(report: Report) -> Bool {
  report.count is none and (report.parts.size == 0 or any part in report.parts { can_take(part) })
}

// Says whether the rest of the tree could make up for it if a figure were larger, or smaller.
spec data Leeway { may_rise: Bool, may_fall: Bool }

spec fn rises(report: Report, leeway: Leeway) -> Bool { leeway.may_rise and can_take(report) }

spec fn falls(figure: Figure, report: Report, leeway: Leeway) -> Bool {
  leeway.may_fall and can_give(figure, report)
}

// A part can change along with its total, or else against a sibling.
spec fn leeway_of_part(figure: Figure, report: Report, leeway: Leeway, at: Int) -> Leeway {
  require report.parts.size == figure.parts.size

  size = figure.parts.size
  Leeway {
    may_rise: rises(report, leeway) or any other in 0..size {
      other != at and can_give(figure.parts[other], report.parts[other])
    },
    may_fall: falls(figure, report, leeway)
      or any other in 0..size { other != at and can_take(report.parts[other]) },
  }
}

// The pattern has just those of the report's blanks that could rise or fall.
spec fn is_trimmed(pattern: Pattern, figure: Figure, report: Report, leeway: Leeway) -> Bool {
  pattern.is_blank == (rises(report, leeway) or falls(figure, report, leeway))
    and report.parts.size == figure.parts.size
    and pattern.parts.size == figure.parts.size
    and every at in 0..figure.parts.size {
      is_trimmed(
        pattern.parts[at].value,
        figure.parts[at],
        report.parts[at],
        leeway_of_part(figure, report, leeway, at),
      )
    }
}

spec fn trimmed(figure: Figure, report: Report, leeway: Leeway) -> Pattern {
  require is_faithful(figure, report)
  claim is_trimmed(result, figure, report, leeway)

  var parts = List<Frozen<Pattern>>()
  for at, part in figure.parts {
    invariant parts.size == at and every i in 0..at {
      is_trimmed(
        parts[i].value,
        figure.parts[i],
        report.parts[i],
        leeway_of_part(figure, report, leeway, i),
      )
    }

    parts.push(
      Frozen.of(trimmed(part, report.parts[at], leeway_of_part(figure, report, leeway, at)))
    )
  }

  search.rival_of(rises(report, leeway) or falls(figure, report, leeway), parts)
}

// A table can only make a figure larger if it can take a member, or smaller if it can give one.
proof fn change_needs_blanks(table: Table, figure: Figure, report: Report) {
  require figure.is_consistent(), is_faithful(figure, report), fits(table, report)
  claim if table.count > figure.count { can_take(report) }
  claim if table.count < figure.count { can_give(figure, report) }

  prove every at in 0..figure.parts.size {
    (if table.parts[at].count > figure.parts[at].count { can_take(report.parts[at]) })
      and if table.parts[at].count < figure.parts[at].count {
        can_give(figure.parts[at], report.parts[at])
      }
  } by {
    change_needs_blanks(table.parts[at], figure.parts[at], report.parts[at])
  }
}

spec fn is_withheld_at(pattern: Pattern, path: [Int]) -> Bool {
  if path.size == 0 { return pattern.is_blank }
  0 <= path[0] < pattern.parts.size and is_withheld_at(pattern.parts[path[0]].value, path[1..])
}

spec fn Leeway.allows(self, change: Int) -> Bool {
  (change <= 0 or @may_rise) and (change >= 0 or @may_fall)
}

// Trimming keeps each blank that some table gives a different value.
proof fn doubt_is_kept(
  table: Table,
  figure: Figure,
  report: Report,
  leeway: Leeway,
  pattern: Pattern,
  path: [Int],
) {
  require figure.is_consistent(),
    is_faithful(figure, report),
    is_trimmed(pattern, figure, report, leeway)
  require fits(table, report),
    differs_at(table, figure, path),
    leeway.allows(table.count - figure.count)
  claim is_withheld_at(pattern, path)

  change_needs_blanks(table, figure, report)
  if path.size > 0 {
    at = path[0]
    part_has_leeway(table, figure, report, leeway, at)
    doubt_is_kept(
      table.parts[at],
      figure.parts[at],
      report.parts[at],
      leeway_of_part(figure, report, leeway, at),
      pattern.parts[at].value,
      path[1..],
    )
  }
}

proof fn part_has_leeway(table: Table, figure: Figure, report: Report, leeway: Leeway, at: Int) {
  require figure.is_consistent(), is_faithful(figure, report), fits(table, report)
  require leeway.allows(table.count - figure.count), 0 <= at < figure.parts.size
  claim leeway_of_part(figure, report, leeway, at)
    .allows(table.parts[at].count - figure.parts[at].count)

  prove every other in 0..figure.parts.size {
    (if table.parts[other].count > figure.parts[other].count { can_take(report.parts[other]) })
      and if table.parts[other].count < figure.parts[other].count {
        can_give(figure.parts[other], report.parts[other])
      }
  } by {
    change_needs_blanks(table.parts[other], figure.parts[other], report.parts[other])
  }
}

spec fn withholds_sensitive(node: Node, pattern: Pattern) -> Bool {
  (pattern.is_blank or not node.is_sensitive)
    and pattern.parts.size == node.parts.size
    and every at in 0..node.parts.size {
      withholds_sensitive(node.parts[at], pattern.parts[at].value)
    }
}

// Leads to a sensitive figure that the pattern shows.
spec fn path_to_shown(
  node: Node,
  figure: Figure,
  report: Report,
  leeway: Leeway,
  pattern: Pattern,
) -> [Int] {
  require node.stands_for(figure),
    is_trimmed(pattern, figure, report, leeway),
    not withholds_sensitive(node, pattern)
  claim is_sensitive_at(node, result) and not is_withheld_at(pattern, result)

  for at, part in node.parts {
    invariant every i in 0..at { withholds_sensitive(node.parts[i], pattern.parts[i].value) }

    if not withholds_sensitive(part, pattern.parts[at].value) {
      return [at] + path_to_shown(
        part,
        figure.parts[at],
        report.parts[at],
        leeway_of_part(figure, report, leeway, at),
        pattern.parts[at].value,
      )
    }
  }

  []
}

proof fn trimmed_is_sound(
  node: Node,
  figure: Figure,
  report: Report,
  leeway: Leeway,
  pattern: Pattern,
) {
  require node.stands_for(figure), obeys(node, report)
  require is_trimmed(pattern, figure, report, leeway), withholds_sensitive(node, pattern)
  claim search.is_sound(node, pattern)
  claim if falls(figure, report, leeway) { search.can_give(node, pattern) }

  prove every at in 0..node.parts.size {
    search.is_sound(node.parts[at], pattern.parts[at].value)
      and pattern.parts[at].is_blank
        == (rises(report.parts[at], leeway_of_part(figure, report, leeway, at))
          or falls(figure.parts[at], report.parts[at], leeway_of_part(figure, report, leeway, at)))
      and if falls(figure.parts[at], report.parts[at], leeway_of_part(figure, report, leeway, at)) {
        search.can_give(node.parts[at], pattern.parts[at].value)
      }
  } by {
    trimmed_is_sound(
      node.parts[at],
      figure.parts[at],
      report.parts[at],
      leeway_of_part(figure, report, leeway, at),
      pattern.parts[at].value,
    )
  }
}

// The pattern's blanks are among the report's, so they weigh no more.
proof fn trimmed_is_lighter(
  node: Node,
  figure: Figure,
  report: Report,
  leeway: Leeway,
  pattern: Pattern,
) {
  require node.stands_for(figure), is_trimmed(pattern, figure, report, leeway)
  claim search.weight(node, pattern) <= losses.weight_of(safety.loss(node, report))

  prove every at in 0..node.parts.size {
    search.weight(node.parts[at], pattern.parts[at].value)
      <= losses.weight_of(safety.loss(node.parts[at], report.parts[at]))
  } by {
    trimmed_is_lighter(
      node.parts[at],
      figure.parts[at],
      report.parts[at],
      leeway_of_part(figure, report, leeway, at),
      pattern.parts[at].value,
    )
  }

  losses.parts_weigh_alike(node, pattern, report, node.parts.size)
}

// Returns a sound pattern that has none but the report's blanks.
pub spec fn pattern_within(node: Node, figure: Figure, report: Report) -> Pattern {
  require figure.is_consistent(),
    node.stands_for(figure),
    safety.is_acceptable(figure, node, report)
  claim search.is_sound(node, result)
  claim search.weight(node, result) <= losses.weight_of(safety.loss(node, report))

  leeway = Leeway { may_rise: true, may_fall: true }
  pattern = trimmed(figure, report, leeway)
  prove withholds_sensitive(node, pattern) by {
    if not withholds_sensitive(node, pattern) {
      path = path_to_shown(node, figure, report, leeway, pattern)
      prove safety.is_uncertain(figure, report, safety.Path { steps: path }.steps)
      prove every table: Table {
        not (fits(table, report) and differs_at(table, figure, path))
      } by {
        doubt_is_kept(table, figure, report, leeway, pattern, path)
      }
    }
  }

  proof trimmed_is_sound(node, figure, report, leeway, pattern)
  proof trimmed_is_lighter(node, figure, report, leeway, pattern)
  pattern
}
