// Checks that a deep tree takes about as long as a shallow one with as many figures, whatever the
// rules say of its totals and groups, and so whether it's protected or refused.

import smallcounts { Cost, Figure, Impossible }
import ../tests/helpers/checking { insist, passes_in_three_tries }
import ../tests/helpers/shapes { Link }

const figures = 400_000
const deep_levels = 100_000
const shallow_levels = 10

// Work that's repeated at each level makes the deep tree four or more times slower.
const allowed_ratio = 3

// Each figure is named for what the rules say of it.
type Kind = sensitive | ordinary | must_show

data Kinds { totals: Kind, groups: Kind, last_group: Kind }

// A chain of totals, each with a group beside it. The rest of the figures are groups at the bottom.
fn tree_of(kinds: Kinds, levels: Size) -> Figure {
  link = Link { total_name: kinds.totals.name, group: Figure.group(kinds.groups.name, 7) }
  var groups = List.filled(figures - 2 * levels - 2, link.group)
  groups.push(Figure.group(kinds.last_group.name, 3))

  var root = shapes.chain(Figure.total(link.total_name, groups), levels, () => link)
  root.name = Kind.must_show.name
  root
}

fn cost(figure: Figure) -> Cost {
  if figure.name == Kind.must_show.name { :must_show } else { :points(1) }
}

fn time_to_answer(root: Figure) -> Duration {
  start = Clock.monotonic()
  _ = smallcounts.protect(
    root,
    (figure, _) => figure.name == Kind.sensitive.name,
    (figure, _) => cost(figure),
  ) catch Impossible(_) {}

  Clock.monotonic() - start
}

fn keeps_pace(kinds: Kinds) -> Bool {
  (shallow, deep) = (tree_of(kinds, shallow_levels), tree_of(kinds, deep_levels))
  (usual, taken) = (time_to_answer(shallow), time_to_answer(deep))
  Console.print("{kinds}: {usual} when shallow, and {taken} when deep")
  taken <= usual * allowed_ratio
}

fn main() {
  for totals in Kind.all {
    for groups in Kind.all {
      for last_group in [Kind.sensitive, :must_show] {
        kinds = Kinds { totals, groups, last_group }
        insist(passes_in_three_tries(() => keeps_pace(kinds)), "a deep tree is far slower")
      }
    }
  }
}
