// A slow model of the largest first, in the ticket's words. It sorts nothing.

import random
import smallcounts { Report }

// Takes the parts with each shown count in turn, from the largest down, and then the blanks.
fn in_order(report: Report) -> Report {
  var parts = List<Report>(), counts = report.parts.filter_map(part => part.count)
  while counts.max() is some(largest) {
    parts += report.parts.filter(part => part.count == largest)
    counts = counts.filter(count => count != largest)
  }

  parts += report.parts.filter(part => part.count is none)
  Report { ..report, parts: parts.map(part => in_order(part)) }
}

// A report can be read from JSON, so it may hold any Int.
const sample_counts: List<Int?> = [none, none, 0, 1, 2, 7, 40, -1, Int.min_value(), Int.max_value()]

// There are many ties, and some long lists, which a sort treats differently from short ones.
fn random_report(edit rng: random.Rng, levels: Int) -> Report {
  size = if levels == 0 { 0 } else { rng.below(1 << rng.below(7)) }
  Report {
    name: "{rng.below(1000)}",
    count: sample_counts[rng.below(sample_counts.size)],
    parts: List.filled_by(size, _ => random_report(edit rng, levels - 1)),
  }
}

test "random reports are ordered as the model orders them" (seed: u64) {
  var rng = random.new(seed)
  for levels in 1..=3 {
    report = random_report(edit rng, levels)
    expect report.largest_first() == in_order(report)
  }
}
