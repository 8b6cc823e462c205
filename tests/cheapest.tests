// Compares the blanks of small trees with every other choice. The trees are those that a search
// finds hardest: one range needs several covers, and many sets of them are worth considering.

import random
import smallcounts { Figure }
import uncertainty { Impossible, Range }
import ./checkers/every_choice
import ./checkers/range_audit
import ./checkers/reader { Sheet }
import ./helpers/random_inputs { Spread }

// Most parts are groups, so that totals are wide.
// allow(may-not-terminate): each part is smaller than its total.
fn random_tree(edit rng: random.Rng, size: Int) -> Figure {
  if size == 1 {
    return Figure.group("group", rng.below(if rng.below(8) == 0 { 2000 } else { 50 }))
  }

  var parts = List<Figure>(), left = size - 1
  while left > 0 {
    part_size = if rng.below(6) == 0 { 1 + rng.below(left) } else { 1 }
    parts.push(random_tree(edit rng, part_size))
    left -= part_size
  }

  Figure.total("total", parts)
}

fn random_rules(edit rng: random.Rng, root: Figure) -> Sheet {
  var sheet = Sheet.of(root, _ => false, _ => :must_show)
  noise = 1 << rng.below(10)
  for edit line in sheet.lines[1..] {
    line.cost = :points(line.count + rng.below(noise))
    line.is_sensitive = rng.below(20) == 0
  }

  spread = Spread { ranges: 50, limits: [0, 20, 80][rng.below(3)], reach: 30 }
  random_inputs.add_rules(edit rng, edit sheet, spread)

  row = 1 + rng.below(sheet.lines.size - 1)
  edit secret = sheet.lines[row]
  secret.is_sensitive = true
  secret.range = Range { low: rng.below(secret.count + 1), high: secret.count + rng.below(150) }
  sheet
}

test "a tree of up to 12 figures gets the very cheapest safe blanks" (seed: u64) {
  var rng = random.new(seed)
  for size in 8..=12 {
    root = random_tree(edit rng, size)
    sheet = random_rules(edit rng, root)
    outcome = range_audit.protect(root, sheet) catch Impossible(_) { continue }
    range_audit.check_outcome(sheet, outcome, sample_size: size)
    expect outcome.account.total_cost == every_choice.least_cost(sheet)
  }
}
