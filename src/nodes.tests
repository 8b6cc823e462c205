fn staff(south: Int, sales: Int) -> Figure {
  regions = [Figure.group("North", 12), Figure.group("South", south)]
  Figure.total("All", [
    Figure { name: "Sales", count: sales, parts: regions },
    Figure.group("IT", 9),
  ])
}

fn judged(figure: Figure) -> Node {
  judge(
    figure,
    (each, _) => each.count < 5,
    (each, place) => {
      if place.depth == 0 { :must_show } else { :points(each.count) }
    },
  )
}

test "each figure gets its place, and the rules' answers" {
  all = judged(staff(south: 2, sales: 14))
  expect all.cost == :must_show and not all.is_sensitive and all.place.row == 0

  south = all.parts[0].parts[1]
  expect south.is_sensitive and south.cost == :points(2) and south.count == 2
  expect south.place.row == 3 and south.place.depth == 2
  expect south.place.names() == ["All", "Sales", "South"]
  expect all.parts[1].place.row == 4 and "{all.parts[1].place}" == "All / IT"
}

fn complaint(figure: Figure) -> Text {
  _ = judged(figure) catch e { return "{e}" }
  "none"
}

test "a negative count is refused before any rule sees it" {
  expect complaint(staff(south: -2, sales: 10)) == "All / Sales / South is negative"
}

test "a total has to equal the sum of its parts" {
  expect complaint(staff(south: 2, sales: each(13, 15))) == "All / Sales isn't the sum of its parts"
}

test "parts can't add up by overflowing" {
  parts = [Int.max_value(), Int.max_value(), 2].map(count => Figure.group("Part", count))
  expect complaint(Figure { name: "All", count: 0, parts }) == "All isn't the sum of its parts"
}

test "the first bad figure is reported, parts before their total, and no rule is asked about it" {
  bad = each(Figure.group("Bad", -1), Figure {
    name: "Bad",
    count: 3,
    parts: [Figure.group("Part", 2)],
  })

  root = Figure {
    name: "All",
    count: -5,
    parts: [Figure.group("Good", 1), bad, Figure.group("Later", -1)],
  }

  var asked = List<Text>()
  _ = judge(
    root,
    (figure, _) => {
      asked.push(figure.name)
      false
    },
    (_, _) => :must_show,
  ) catch e {
    expect "{e}".starts_with("All / Bad ")
    expect asked == if bad.is_total() { ["Good", "Part"] } else { ["Good"] }
    return
  }

  panic("a bad tree was judged")
}
