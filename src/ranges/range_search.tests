import ../figures { Figure }
import ../samples { asked, group, total }
import ./cells { Limits, Range }

fn blank_rows(root: Figure, range: Range?, known: [(Str, Limits)] = []) -> List<Int> {
  is_blank = cheap_blanks(asked(root, range, known))
  List.filled_by(is_blank.size, row => row).filter(row => is_blank[row])
}

fn after_a_secret(counts: [Int]) -> Figure {
  secret: List<Figure> = [group("a?", 1)]
  total("all!", secret + counts.map(count => group("b", count)))
}

test "the siblings that add up to just enough are chosen, where a greedy choice would cost more" {
  expect blank_rows(after_a_secret([4, 9, 5, 6, 14]), Range { low: 1, high: 12 }) == [1, 4, 5]
}

test "between siblings that are just alike, the first are withheld" {
  expect blank_rows(after_a_secret([9, 3, 3, 3, 3]), Range { low: 0, high: 6 }) == [1, 3, 4]
}

test "totals are withheld when a range needs more than its own total has" {
  root = total("all!", [
    total("a", [group("b?", 1), group("c", 50)]),
    total("d", [group("e?", 2), group("f", 50)]),
    group("g", 8),
  ])

  expect blank_rows(root, Range { low: 0, high: 60 }) == [1, 2, 4, 5, 6, 7]
}

test "a sibling whose limits leave it too little room is passed over" {
  root = total("all!", [group("a?", 4), group("b", 6), group("c", 20)])
  expect blank_rows(root, Range { low: 1, high: 5 }, [("b", Limits { at_most: 7 })]) == [1, 3]
}

test "a range that needs every sibling is covered, however many candidates are dropped on the way" {
  counts = List.filled_by(60, at => 1 + at * at)
  expect blank_rows(after_a_secret(counts), Range { low: 0, high: 1 + counts.sum() }).size == 61
}
