// A slow model of the largest first, as README.md describes it. It sorts nothing.

import random
import smallcounts { Report }

fn code_points(name: Str) -> List<Int> { name.char_list().map(char => Int(char)) }

// Takes the parts with each shown count in turn, from the largest down, and then the blanks with
// each name in turn.
fn in_order(report: Report) -> Report {
  var parts = List<Report>(), counts = report.parts.filter_map(part => part.count)
  while counts.max() is some(largest) {
    parts += report.parts.filter(part => part.count == largest)
    counts = counts.filter(count => count != largest)
  }

  var blanks = report.parts.filter(part => part.count is none)
  while blanks.map(blank => code_points(blank.name)).min() is some(first) {
    parts += blanks.filter(blank => code_points(blank.name) == first)
    blanks = blanks.filter(blank => code_points(blank.name) != first)
  }

  Report { ..report, parts: parts.map(part => in_order(part)) }
}

// A report can be read from JSON, so it may hold any Int.
const sample_counts: List<Int?> = [none, none, 0, 1, 2, 7, 40, -1, Int.min_value(), Int.max_value()]

// These would go in another order by a language's rules, by number or by UTF-16.
const name_pieces: List<Text> = ["a", "B", "é", "z", " ", "9", "10", "\u{ff5e}", "\u{1f600}"]

// There are many ties, and some long lists, which a sort treats differently from short ones.
fn random_report(edit rng: random.Rng, levels: Int) -> Report {
  size = if levels == 0 { 0 } else { rng.below(1 << rng.below(7)) }
  Report {
    name: List.filled_by(rng.below(4), _ => name_pieces[rng.below(name_pieces.size)]).join(""),
    count: sample_counts[rng.below(sample_counts.size)],
    parts: List.filled_by(size, _ => random_report(edit rng, levels - 1)),
  }
}

test "random reports are ordered as the model orders them" (seed: u64) {
  var rng = random.new(seed)
  for levels in 1..=3 {
    report = random_report(edit rng, levels)
    expect report.largest_first() == in_order(report)
  }
}
