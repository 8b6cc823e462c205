// Checks that a deep tree takes about as long as a shallow one with as many figures, whatever the
// rules say of its totals and groups, and so whether it's protected or refused.

import smallcounts { Cost, Figure, Impossible }

const figures = 400_000
const deep_levels = 100_000
const shallow_levels = 10

// Work that's repeated at each level makes the deep tree four or more times slower.
const allowed_ratio = 3

// Each figure is named for what the rules say of it.
type Kind = sensitive | ordinary | must_show

data Kinds { totals: Kind, groups: Kind, last_group: Kind }

// A chain of totals, each with a group beside it. The rest of the figures are groups at the bottom.
fn chain(kinds: Kinds, levels: Size) -> Figure {
  group = Figure.group(kinds.groups.name, 7)
  var parts = List.filled(figures - 2 * levels - 2, group)
  parts.push(Figure.group(kinds.last_group.name, 3))

  for _ in 0..levels {
    total = Figure.total(kinds.totals.name, parts)
    parts = [group]
    parts.push(total)
  }

  Figure.total(Kind.must_show.name, parts)
}

fn cost(figure: Figure) -> Cost {
  if figure.name == Kind.must_show.name { :must_show } else { :points(1) }
}

fn time_to_answer(root: Figure) -> Duration {
  start = Clock.monotonic()
  _ = smallcounts.protect(
    root,
    (figure, _) => figure.name == Kind.sensitive.name,
    (figure, _) => cost(figure),
  ) catch Impossible(_) {}

  Clock.monotonic() - start
}

// A busy machine can slow any one call, so there are three tries.
fn keeps_pace(kinds: Kinds) -> Bool {
  shallow = chain(kinds, shallow_levels)
  deep = chain(kinds, deep_levels)
  for _ in 0..3 {
    (usual, taken) = (time_to_answer(shallow), time_to_answer(deep))
    Console.print("{kinds}: {usual} when shallow, and {taken} when deep")
    if taken <= usual * allowed_ratio { return true }
  }

  false
}

fn main() {
  for totals in Kind.all {
    for groups in Kind.all {
      for last_group in [Kind.sensitive, :must_show] {
        if not keeps_pace(Kinds { totals, groups, last_group }) {
          panic("a deep tree is far slower")
        }
      }
    }
  }
}
