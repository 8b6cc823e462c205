import ../samples { asked, group, total }
import ./cells { Limits, Range }

fn fullest_reading(root: Figure, cell: Cell) -> Reading {
  read_report(cell, fullest_report(root, cell))
}

fn listed(reading: Reading) -> Text {
  own: List<Text> = ["{reading.bounds.least}..{reading.bounds.greatest.map(n => "{n}") else ""}"]
  (own + reading.parts.map(part => listed(part))).join(" ")
}

fn bounds_in(root: Figure, known: [(Str, Limits)] = []) -> Text {
  listed(fullest_reading(root, asked(root, none, known)))
}

test "blanks share what their total leaves" {
  expect bounds_in(total("all!", [group("a", 1), group("b", 2), group("c!", 40)]))
    == "43..43 0..3 0..3 40..40"
}

test "nothing has a greatest value under a blank grand total" {
  expect bounds_in(total("all", [group("a", 2), group("b!", 10)])) == "10.. 0.. 10..10"
}

test "a figure's limits narrow its siblings, its totals and its cousins" {
  root = total("all!", [total("a", [group("b", 4), group("c!", 1)]), total("d", [group("e", 6)])])
  expect bounds_in(root, [("e", Limits { at_least: 2, at_most: 7 })])
    == "11..11 4..9 3..8 1..1 2..7 2..7"
}

test "limits can add up to more than an Int holds" {
  most = Limits { at_most: Int.max_value() }
  expect bounds_in(total("all", [group("a", 1), group("a", 2)]), [("a", most)])
    .starts_with("0..18446744073709551614 ")
}

fn exposed_rows(root: Figure, range: Range?, known: [(Str, Limits)] = []) -> List<Int> {
  cell = asked(root, range, known)
  exposed_in(cell, fullest_reading(root, cell)).map(place => Int(place.row))
}

test "a figure is protected if it could reach both ends of its range" {
  root = total("all!", [group("a?", 4), group("b", 6)])
  known = [("b", Limits { at_most: 7 })]
  expect exposed_rows(root, Range { low: 3, high: 10 }, known) == []
  expect exposed_rows(root, each(Range { low: 2, high: 10 }, Range { low: 3, high: 11 }), known)
    == [1]
}

test "it needs a different value even if its range is just its count" {
  root = total("all!", [group("a?", 4), group("b!", 6)])
  expect exposed_rows(root, each(none, Range { low: 4, high: 4 })) == [1]
}
