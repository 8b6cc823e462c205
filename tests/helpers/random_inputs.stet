// Uneven trees of any size, with random rules, ranges and limits.

import random
import smallcounts { Cost, Figure }
import uncertainty { Range }
import ../checkers/reader { Sheet }

// How often, in a hundred, a random tree's figure is each of these.
pub data Mix { sensitive: Int, must_show: Int, empty: Int }

// Makes a tree of just this many figures. Each is named ? if it's sensitive, ! if it must be shown,
// and otherwise for its cost.
// allow(may-not-terminate): each part is smaller than its total.
pub fn random_tree(edit rng: random.Rng, size: Int, mix: Mix) -> Figure {
  name = if rng.below(100) < mix.sensitive {
    "?"
  } else if rng.below(100) < mix.must_show {
    "!"
  } else {
    "{rng.below(1 << rng.below(12))}"
  }

  if size == 1 {
    return Figure.group(
      name,
      if rng.below(100) < mix.empty { 0 } else { 1 + rng.below(1 << rng.below(40)) },
    )
  }

  // A total may have one part, or up to about twenty.
  largest_part = (size - 1).ceil_div(1 + rng.below(10))
  var parts = List<Figure>(), left = size - 1
  while left > 0 {
    part_size =
      min(left, if rng.below(2) == 0 { largest_part } else { 1 + rng.below(largest_part) })
    parts.push(random_tree(edit rng, part_size, mix))
    left -= part_size
  }

  Figure.total(name, parts)
}

pub fn is_named_sensitive(figure: Figure) -> Bool { figure.name == "?" }

pub fn cost_in_name(figure: Figure) -> Cost {
  if figure.name == "!" { return :must_show }
  if figure.name.to_int() is some(points) and points >= 0 { :points(points) } else { :points(1) }
}

pub fn sheet_from_names(root: Figure) -> Sheet { Sheet.of(root, is_named_sensitive, cost_in_name) }

// How often, in a hundred, a figure has a range and each kind of limit, and how far those reach.
pub data Spread { ranges: Int, limits: Int, reach: Int }

pub fn add_rules(edit rng: random.Rng, edit sheet: Sheet, spread: Spread) {
  for edit line in sheet.lines {
    if line.is_sensitive and rng.below(100) < spread.ranges {
      line.range = around(edit rng, line.count, spread.reach)
    }

    known = around(edit rng, line.count, 3 * spread.reach)
    if rng.below(100) < spread.limits { line.limits.at_least = known.low }
    if rng.below(100) < spread.limits { line.limits.at_most = known.high }
  }
}

fn around(edit rng: random.Rng, count: Int, reach: Int) -> Range {
  Range { low: max(count - rng.below(reach + 1), 0), high: count + rng.below(reach + 1) }
}
