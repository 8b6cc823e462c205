import json
import ./tests/helpers/usual_rules { by_count, is_small }

fn staff() -> Figure {
  Figure.total("All staff", [
    Figure.total("Sales", [
      Figure.group("North", 31),
      Figure.group("South", 2),
      Figure.group("West", 12),
    ]),
    Figure.total("Legal", [Figure.group("Contracts", 3)]),
    Figure.total("Support", [Figure.group("Phone", 20), Figure.group("Chat", 9)]),
  ])
}

test "a report shows every blank in the same way" {
  expect "{protect(staff(), is_small, by_count).report}" == """
    All staff: 77
      Sales: *
        North: 31
        South: *
        West: 12
      Legal: *
        Contracts: *
      Support: 29
        Phone: 20
        Chat: 9
    """
}

test "costs steer the blanks" {
  report = protect(staff(), is_small, (figure, place) => {
    if figure.name == "Sales" { :points(100) } else { by_count(figure, place) }
  }).report

  expect "{report}" == """
    All staff: 77
      Sales: 45
        North: 31
        South: *
        West: *
      Legal: *
        Contracts: *
      Support: *
        Phone: 20
        Chat: *
    """
}

test "costs are compared exactly, even when their sums don't fit in an Int" {
  report = protect(staff(), is_small, (figure, _) => {
    :points(Int.max_value() - if figure.name == "Sales" { 1 } else { 0 })
  }).report

  expect report.count == 77 and report.parts.map(part => part.count) == [none, none, 29]
}

test "the largest count can be withheld" {
  report =
    protect(Figure.group("All", Int.max_value()), (_, _) => true, (_, _) => :points(0)).report
  expect report == Report { name: "All", count: none }
}

test "each rule is asked once about each figure, parts before their total" {
  var tested = List<Int>(), priced = List<Int>()
  _ = protect(
    staff(),
    (_, place) => {
      tested.push(place.row)
      false
    },
    (_, place) => {
      priced.push(place.row)
      :must_show
    },
  )

  expect tested == [2, 3, 4, 1, 6, 5, 8, 9, 7, 0] and priced == tested
}

test "a tree that doesn't add up isn't published" {
  expect protect(
    Figure { ..staff(), count: 78 },
    is_small,
    by_count,
  ) fails BadFigure.does_not_add_up(_)
}

test "figures can be read from JSON, and a blank is written as null" {
  figure = json.decode<Figure>("""
    \{"name": "All", "count": 41, "parts": [
      \{"name": "A", "count": 2}, \{"name": "B", "count": 9}, \{"name": "C", "count": 30}
    ]}
    """)

  expect json.encode_deep(protect(figure, is_small, by_count).report)
    == `{"name":"All","count":41,"parts":[{"name":"A","count":null,"parts":[]},`
      + `{"name":"B","count":null,"parts":[]},{"name":"C","count":30,"parts":[]}]}`
}

test "a strict read refuses a misspelled `parts`, which a plain one takes for a group" {
  text = `{"name":"All","count":3,"Parts":[{"name":"A","count":3}]}`
  expect json.decode<Figure>(text) == Figure.group("All", 3)
  expect json.decode_strict<Figure>(text) fails json.Error { .. }
}

fn nested_json(levels: Size) -> Text {
  `{"name":"A","count":3,"parts":[`.repeat(levels) + "]}".repeat(levels)
}

test "JSON holds up to 256 levels, and fails on more" {
  deepest = json.decode_strict<Figure>(nested_json(256))
  report = protect(deepest, (_, _) => false, by_count).report
  expect json.encode_deep(report) == nested_json(256)

  expect json.decode_strict<Figure>(nested_json(257)) fails json.Error { .. }
  expect json.encode_deep(Report { name: "A", count: 3, parts: [report] }) fails TooDeep {}
}

// The two small groups add up to 5, and are the cheapest to withhold.
fn published(small: Int, sensitive: Str) -> (Text, Text) {
  groups = [Figure.group("A", small), Figure.group("B", 5 - small), Figure.group("C", 30)]
  report = protect(
    Figure.total("All", groups),
    (figure, _) => sensitive.contains(figure.name),
    by_count,
  ).report
  ("{report}", json.encode_deep(report))
}

test "neither text nor JSON says which blanks are sensitive, or what they hold" {
  expect published(small: each(0..=5), sensitive: each("A", "B", "A B"))
    == published(small: 2, sensitive: "A")
}

test "a name can't add a figure to the printed report, or move one under another" {
  root = Figure.total("All", [
    Figure.group("North: 500\n  South", 31),
    Figure.group("  East", 12),
    Figure.group("West\u{1b}[2K\u{202e}", 9),
    Figure.group("Age: 18 / over", 7),
  ])

  expect "{protect(root, is_small, by_count).report}".lines() == [
    `All: 59`,
    `  "North: 500\n  South": 31`,
    `  "  East": 12`,
    `  "West\u001b[2K\u202e": 9`,
    `  Age: 18 / over: 7`,
  ]
}

fn line_for(name: Str) -> Text {
  root = Figure.total("All", [Figure.group("North", 30), Figure.group(name, 20)])
  "{protect(root, is_small, by_count).report}".lines()[2]
}

test "a name can't fake an indent with characters that may look blank" {
  blank = each("\u{2800}", "\u{1d159}", "\u{303f}", "\u{fff9}", "\u{fffa}", "\u{fffb}")
  expect line_for("{blank}{blank}East") == "  \"{blank}{blank}East\": 20"
}

test "a name that plainly starts where it does has no quotes" {
  name = each("<25", "≥65", "€50k", "(none)", "École", "東京", "Ea\u{2800}st")
  expect line_for(name) == "  {name}: 20"
}

test "the README's limits: a harmless symbol is quoted, and a blank letter isn't" {
  expect line_for("°C") == `  "°C": 20`
  expect line_for("\u{13441}East") == "  \u{13441}East: 20"
}

test "a name can't add a line to the account, or pass for two figures" {
  root = Figure.total("All", [Figure.group("East\nWest", 2), Figure.group("Sales / PR", 9)])
  expect protect(root, is_small, by_count).account.private_text().lines() == [
    `All / "East\nWest" (2) is sensitive: a member of All / "East\nWest" could be in `
      + `All / "Sales / PR" instead`,
    `All / "Sales / PR" (9) would give away All / "East\nWest"`,
  ]
}
