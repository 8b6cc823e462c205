// Measures what the blanks for ranges and limits cost, against the cheapest of every choice. It
// leaves out trees for which the usual blanks are safe, since those are known to be the cheapest.

import random
import smallcounts { Cost, Figure }
import uncertainty { Impossible }
import ../tests/checkers/audit
import ../tests/checkers/every_choice
import ../tests/checkers/range_audit
import ../tests/checkers/reader { Sheet }
import ../tests/helpers/random_inputs { Spread }
import ../tests/helpers/rows { shown_in }
import ../tests/helpers/usual_rules { is_small_count }

const trees = 5000

// How many figures a tree has, and how far above the cheapest its blanks may be on average.
table Sizes | least: Int | most: Int | allowed_excess: F64 {
  small     | 5          | 12        | 0.0
  larger    | 13         | 18        | 0.1
}

type Costs = all_one | counts

// allow(may-not-terminate): each part is smaller than its total.
fn survey(edit rng: random.Rng, size: Int) -> Figure {
  if size == 1 {
    return Figure.group("group", rng.below([5, 12, 60][rng.below(3)]))
  }

  largest_part = (size - 1).ceil_div(1 + rng.below(5))
  var parts = List<Figure>(), left = size - 1
  while left > 0 {
    part_size = min(left, 1 + rng.below(largest_part))
    parts.push(survey(edit rng, part_size))
    left -= part_size
  }

  Figure.total("total", parts)
}

fn random_rules(edit rng: random.Rng, root: Figure, costs: Costs) -> Sheet {
  var sheet = Sheet.of(
    root,
    figure => is_small_count(figure.count),
    figure => :points(if costs == :counts { figure.count } else { 1 }),
  )

  if rng.below(4) > 0 { sheet.lines[0].cost = :must_show }
  random_inputs.add_rules(edit rng, edit sheet, Spread {
    ranges: [0, 70, 100, 100][rng.below(4)],
    limits: [0, 20, 50][rng.below(3)],
    reach: [4, 10, 30, 100][rng.below(4)],
  })

  sheet
}

fn usual_blanks_are_safe(root: Figure, sheet: Sheet) -> Bool {
  is_shown = shown_in(audit.protect(root, sheet).report)
  sheet.exposed_by(row => is_shown[row]).is_empty()
}

// Returns how much more than the cheapest the blanks cost, as a share of that, for each tree.
// allow(may-not-terminate): the seed is fixed, and many of its trees are kept.
fn excesses(sizes: Sizes, costs: Costs) -> List<F64> {
  var rng = random.new(1), found = List<F64>()
  while found.size < trees {
    root = survey(edit rng, sizes.least + rng.below(sizes.most - sizes.least + 1))
    sheet = random_rules(edit rng, root, costs)
    outcome = range_audit.protect(root, sheet) catch Impossible(_) { continue }
    if usual_blanks_are_safe(root, sheet) { continue }

    cheapest = every_choice.least_cost(sheet)
    found.push(F64(outcome.account.total_cost - cheapest) / F64(cheapest))
  }

  found
}

fn percent(share: F64) -> Text { "{(100.0 * share).to_fixed(3)}%" }

fn measure(sizes: Sizes, costs: Costs) {
  found = excesses(sizes, costs)
  mean = found.sum() / F64(trees)
  worst = found.max() else panic("some trees were measured")
  cheapest = found.count(excess => excess == 0.0)
  Console.print("{sizes.name}, {costs.name}: {cheapest} of {trees} are the cheapest")
  Console.print("  the excess is {percent(mean)} on average, and {percent(worst)} at worst")
  if mean > sizes.allowed_excess { panic("the blanks cost too much") }
  if found.any(excess => excess < 0.0) { panic("the blanks are cheaper than any safe choice") }
}

fn main() {
  for sizes in Sizes.all {
    for costs in Costs.all { measure(sizes, costs) }
  }
}
