// Deep trees whose totals all have ranges. One that has to go further up needn't go as far down, so
// protecting one total never protects another, and each has to be kept track of.

import random
import smallcounts { Figure }
import uncertainty { Limits, Range }
import ../checkers/reader { Line, Sheet }
import ./shapes { Link }

// How far each range reaches up, from the top of the chain to the bottom.
pub type Trend = rising | falling | scattered

// What the rules say of a figure.
pub type Kind = ordinary | must_show | limited | sensitive_and_limited

pub data Kinds { trend: Trend, top: Kind, groups: Kind, has_limited_totals: Bool }

pub data Chain { root: Figure, sheet: Sheet }

pub fn all_kinds() -> List<Kinds> {
  var all = List<Kinds>()
  for trend in Trend.all {
    for top in Kind.all {
      for groups in Kind.all {
        for has_limited_totals in [false, true] {
          all.push(Kinds { trend, top, groups, has_limited_totals })
        }
      }
    }
  }

  all
}

// Each total has a group before or after the total below it. The ranges are wider than all the
// groups' limits together, so only the ordinary group at the bottom gives them room from below.
pub fn random_chain(edit rng: random.Rng, kinds: Kinds, levels: Size) -> Chain {
  width = 20 * levels
  root = shapes.chain(Figure.group("group", 2 * width), levels, () => Link {
    group: Figure.group("group", group_count),
    is_group_first: rng.below(2) == 1,
  })

  var sheet = Sheet.of(root, _ => false, _ => :points(1)), level = 0
  for row, edit line in sheet.lines {
    if row == 0 {
      give_kind(edit rng, edit line, kinds.top)
    } else if line.end > row + 1 {
      level += 1
      up = match kinds.trend {
        :rising => width * level / levels
        :falling => width - width * level / levels
        :scattered => rng.below(width)
      }

      line.is_sensitive = true
      line.range = Range { low: line.count + up - width, high: line.count + up }
      if kinds.has_limited_totals {
        line.limits = limits_around(edit rng, line.count, reach: width - levels + level)
      }
    } else if line.count == group_count {
      give_kind(edit rng, edit line, kinds.groups)
    }
  }

  Chain { root, sheet }
}

const group_count = 10

fn give_kind(edit rng: random.Rng, edit line: Line, kind: Kind) {
  match kind {
    :ordinary => {}
    :must_show => line.cost = :must_show
    :limited | :sensitive_and_limited => line.limits = limits_around(edit rng, line.count, reach: 0)
  }

  line.is_sensitive = kind == :sensitive_and_limited
}

fn limits_around(edit rng: random.Rng, count: Int, reach: Int) -> Limits {
  Limits { at_least: count - reach - rng.below(4), at_most: count + reach + rng.below(4) }
}
