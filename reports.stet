// The tree that can be published.

import json { Json }
import ./src/figures { Figure }
import ./src/labels { label }
import ./src/plain/search { Pattern }

// Has the names and the shape of the user's tree. A count is none if it's withheld, for any reason.
pub data Report { name: Text, count: Int?, parts: List<Report> = [] }

Report is Json { writes_null = true }

// This isn't `pub`, or every importer's release would have to prove its `proved require` again. So
// this file is beside smallcounts.stet.
internal fn publish(figure: Figure, pattern: Pattern) -> Report {
  proved require has_shape(pattern, figure)
  claim follows(result, figure, pattern)
  claim never panics except ["deep recursion"]
  claim terminates

  var parts = List<Report>()
  for at, part in figure.parts { parts.push(publish(part, pattern.parts[at].value)) }
  Report { name: figure.name, count: if pattern.is_blank { none } else { figure.count }, parts }
}

// Lists the parts of each total from the largest count to the smallest, and then those that are
// withheld, by name. Equal counts keep their order, and so do blanks with the same name.
//
// This mustn't know what a blank holds. One that was listed between 7 and 7 could only be 7. Nor
// can blanks stay as they were given, since that may have been by size.
pub fn Report.largest_first(self) -> Report {
  // What it does to the parts is claimed in proved.stet.
  claim result.name == @name and result.count == @count
  claim never panics except ["deep recursion"]
  claim terminates

  var parts = @parts.map(part => part.largest_first())
  parts.sort_with(goes_above)
  Report { name: @name, count: @count, parts }
}

fn goes_above(one: Report, other: Report) -> Bool {
  count = one.count else return other.count is none and one.name < other.name
  other_count = other.count else return true
  count > other_count
}

// Prints a line for each figure, with its parts indented below it, and * for a blank.
Report is Shown {
  fn text(self) -> Text {
    var lines = List<Text>()
    @add_lines(edit lines, indent: "")
    lines.join("\n")
  }
}

fn Report.add_lines(self, edit lines: List<Text>, indent: Str) {
  lines.push("{indent}{label(@name)}: {@count.map(count => "{count}") else "*"}")
  for part in @parts { part.add_lines(edit lines, "{indent}  ") }
}

// The report is the figure, with just the pattern's blanks.
pub spec fn follows(report: Report, figure: Figure, pattern: Pattern) -> Bool {
  report.name == figure.name
    and (if pattern.is_blank { report.count is none } else { report.count == figure.count })
    and report.parts.size == figure.parts.size
    and pattern.parts.size >= figure.parts.size
    and every at, part in figure.parts { follows(report.parts[at], part, pattern.parts[at].value) }
}

pub spec fn has_shape(pattern: Pattern, figure: Figure) -> Bool {
  pattern.parts.size == figure.parts.size
    and every at, part in figure.parts { has_shape(pattern.parts[at].value, part) }
}
