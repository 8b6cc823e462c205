// A slow model of ranges and known limits, as rule 1 of NOTES.md gives them. It lists every table
// up to some size, and knows nothing about bounds or rooms. A set of rows is a number with one bit
// for each.

import random
import uncertainty { Bounds, Limits, Outcome, Range }
import ./model { Row, World, bit, has }

// No limit is further than this above its count.
const widest_limit = 2

// The tables that differ from the true one in the same rows, and break the limits of the same rows.
// The lists have each row's extremes in those tables.
data Family { differs: Int, breaks: Int, least: List<Int>, greatest: List<Int> }

pub data Survey { world: World, ranges: List<Range?>, limits: List<Limits>, families: List<Family> }

pub fn random_survey(edit rng: random.Rng) -> Survey {
  world = model.random_world(edit rng)
  (range_rate, limit_rate) = (rng.below(4), rng.below(4))
  var ranges = List<Range?>(), limits = List<Limits>()
  for Row { count, .. } in world.rows {
    range = Range { low: rng.below(count + 1), high: count + rng.below(4) }
    ranges.push(if rng.below(3) < range_rate { range } else { none })
    limits.push(Limits {
      at_least: if rng.below(5) < limit_rate { rng.below(count + 1) } else { none },
      at_most: if rng.below(5) < limit_rate { count + rng.below(widest_limit + 1) } else { none },
    })
  }

  // Each figure that has a greatest value reaches it in a table with this many members.
  groups = List.filled_by(world.rows.size, at => at).filter(at => model.is_group(world.rows, at))
  members = world.rows[0].count + widest_limit * groups.size

  var survey = Survey { world, ranges, limits, families: [] }
  var table = List.filled(world.rows.size, 0), families = Map<(Int, Int), Family>()
  survey.add_tables(edit families, edit table, groups.map(at => world.row_and_totals(at)), members)
  survey.families = families.values()
  survey
}

// Tries every way to add up to `members` to the groups, each of which is given with its totals.
fn Survey.add_tables(
  self,
  edit families: Map<(Int, Int), Family>,
  edit table: List<Int>,
  groups: [Int],
  members: Int,
) {
  rows = groups.first() else return @add_table(edit families, table)
  for taken in 0..=members {
    @add_tables(edit families, edit table, groups[1..], members - taken)
    add_to(edit table, rows, 1)
  }

  add_to(edit table, rows, -(members + 1))
}

fn add_to(edit table: List<Int>, rows: Int, members: Int) {
  for at in 0..table.size {
    if has(rows, at) { table[at] += members }
  }
}

fn Survey.add_table(self, edit families: Map<(Int, Int), Family>, table: [Int]) {
  var differs = 0, breaks = 0
  for at, value in table {
    if value != @world.rows[at].count { differs += bit(at) }
    if value < (@limits[at].at_least else 0) or value > (@limits[at].at_most else value) {
      breaks += bit(at)
    }
  }

  edit family = families.get_or_insert_by((differs, breaks), () => Family {
    differs,
    breaks,
    least: table,
    greatest: table,
  })

  for at, value in table {
    family.least[at] = min(family.least[at], value)
    family.greatest[at] = max(family.greatest[at], value)
  }
}

// A row's extremes, in the tables that agree with the `shown` rows and keep the `known` rows'
// limits.
pub fn Survey.bounds_of(self, at: Int, shown: Int, known: Int) -> Bounds {
  var least = @world.rows[at].count, greatest = least
  for family in @families {
    if (family.differs & shown) != 0 or (family.breaks & known) != 0 { continue }
    least = min(least, family.least[at])
    greatest = max(greatest, family.greatest[at])
  }

  Bounds {
    least,
    greatest: if @can_grow_forever(at, shown, known) { none } else { i128(greatest) },
  }
}

// It includes a group that could take any number of members, since nothing caps it or its totals.
fn Survey.can_grow_forever(self, at: Int, shown: Int, known: Int) -> Bool {
  var capped = shown
  for row, limits in @limits {
    if has(known, row) and limits.at_most is not none { capped = capped | bit(row) }
  }

  any group in at..@world.rows.size {
    model.is_group(@world.rows, group)
      and has(@world.row_and_totals(group), at)
      and (@world.row_and_totals(group) & capped) == 0
  }
}

pub fn Survey.exposed_by(self, shown: Int, known: Int) -> Int {
  var exposed = 0
  for at, row in @world.rows {
    if not row.is_sensitive { continue }

    bounds = @bounds_of(at, shown, known)
    greatest = bounds.greatest else i128.max_value()
    has_other_value = bounds.least != row.count or greatest != row.count
    reaches_ends = if @ranges[at] is some(range) {
      bounds.least <= range.low and greatest >= range.high
    } else {
      true
    }

    if not (has_other_value and reaches_ends) { exposed += bit(at) }
  }

  exposed
}

pub fn Survey.protect(self) -> Outcome {
  uncertainty.protect(
    @world.figure(0),
    (_, place) => @world.rows[place.row].is_sensitive,
    (_, place) => @world.rows[place.row].cost,
    range: (_, place) => @ranges[place.row],
    known: (_, place) => @limits[place.row],
  )
}
