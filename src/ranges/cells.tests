import ../samples { group, judged, total }

fn complaint(range: Range?, limits: Limits) -> Text {
  root = total("All", [group("A?", 2), group("B", 30)])
  _ = ask(
    root,
    judged(root),
    (_, _) => range,
    (figure, _) => if figure.name == "B" { limits } else { Limits {} },
  ) catch e {
    return "{e}"
  }

  "none"
}

test "a range can't have a negative end, or leave out the count" {
  (low, high) = each((3, 5), (-1, 5), (0, 1), (0, -1), (3, 1), (Int.min_value(), Int.max_value()))
  expect complaint(Range { low, high }, Limits {})
    == "All / A? has a range that goes below zero or leaves out its count"
}

test "nor can known limits" {
  limits = each(
    Limits { at_least: 31 },
    Limits { at_most: 29 },
    Limits { at_least: -1 },
    Limits { at_most: -1 },
    Limits { at_least: 31, at_most: 29 },
  )

  expect complaint(none, limits)
    == "All / B has known limits that go below zero or leave out its count"
}

test "either end may be the count itself, or as far from it as an Int allows" {
  range = Range { low: each(0, 2), high: each(2, Int.max_value()) }
  limits = Limits { at_least: each(0, 30), at_most: each(30, Int.max_value()) }
  expect complaint(range, limits) == "none"
}

test "each rule is asked once, parts before their total, and a range only of a sensitive figure" {
  root = total("all", [total("a?", [group("b", 1), group("c?", 2)]), group("d", 9)])
  var asked = List<Text>(), limited = List<Int>()
  _ = ask(
    root,
    judged(root),
    (figure, place) => {
      asked.push("{figure.name} {place.row}")
      none
    },
    (_, place) => {
      limited.push(place.row)
      Limits {}
    },
  )

  expect asked == ["c? 3", "a? 1"] and limited == [2, 3, 1, 4, 0]
}
