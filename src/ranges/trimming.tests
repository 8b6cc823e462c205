import ../figures { Figure }
import ../samples { asked, group, last_name, total }
import ./cells { Limits, Range }

fn cells_in(cell: Cell) -> List<Cell> {
  own: List<Cell> = [cell]
  own + cell.parts.flat_map(part => cells_in(part))
}

// Starts with all that may be blank, and lists what's left, each with the row that it covers.
fn trimmed(root: Figure, range: Range?, known: [(Str, Limits)] = []) -> Text {
  top = asked(root, range, known)
  all = cells_in(top)
  result = trim(top, all.map(cell => cell.cost != :must_show))
  all
    .filter(cell => result.is_blank[cell.place.row])
    .map(cell => {
      name = last_name(cell.place)
      if result.covers[cell.place.row] is some(row) { "{name}>{row}" } else { name }
    })
    .join(" ")
}

test "the dearest blanks go first, and on a tie the last" {
  root = total("all!", [group("a?", 1), group("b", 40), group("c", 6), group("d", 6)])
  expect trimmed(root, Range { low: 1, high: 5 }) == "a? c>1"
  expect trimmed(root, Range { low: 1, high: 8 }) == "a? c>1 d>1"
}

test "a blank may be needed for a figure under it, above it or in another total" {
  root = total("all!", [total("a", [group("b?", 2)]), total("c", [group("d", 9), group("e", 3)])])
  expect trimmed(root, Range { low: 0, high: 5 }) == "a>2 b? c>2 e>2"
  expect trimmed(total("a?", [group("b", 1), group("c", 2)]), Range { low: 2, high: 9 }) == "a? b>0"
}

test "a blank that can only go up is no cover for a figure that can't go down" {
  root = total("all!", [group("a?", 1), group("b", 0), group("c", 20)])
  expect trimmed(root, none) == "a? b>1"
  expect trimmed(root, none, [("a?", Limits { at_least: 1 })]) == "a? c>1"
}

test "sensitive figures cover each other, and a blank names the one that needs more" {
  root = total("all!", [group("a?", 1), group("b?", 4), group("c", 9), group("d", 0)])
  known = [
    ("a?", Limits { at_least: 1, at_most: 4 }),
    ("b?", Limits { at_least: 1, at_most: 4 }),
    ("c", Limits { at_most: 9 }),
  ]

  expect trimmed(root, Range { low: 1, high: 4 }, known) == "a? b?"
  expect trimmed(root, Range { low: 0, high: 6 }, known[2..]) == "a? b? c>1"
}
