import ./src/samples { all_of, group, last_name, last_names, total }
import ./tests/helpers/usual_rules { is_small }

// Unless these say otherwise, counts of 1 to 4 are sensitive, All must be shown, and any other
// figure costs its count. Figures are picked out by their names.
data Rules {
  range: Range? = none,
  known: List<(Text, Limits)> = [],
  must_show: List<Text> = ["All"],
  only_sensitive: Text? = none,
}

fn outcome_of(root: Figure, rules: Rules) -> Outcome {
  protect(
    root,
    (figure, place) => if rules.only_sensitive is some(name) {
      figure.name == name
    } else {
      is_small(figure, place)
    },
    (figure, _) => if rules.must_show.has(figure.name) {
      :must_show
    } else {
      :points(figure.count)
    },
    range: (_, _) => rules.range,
    known: (figure, _) => rules.known.first_where(entry => entry.0 == figure.name)?.1
      else Limits {},
  )
}

// Lists the blanks, each with its bounds or the figure that it covers, and then their cost.
fn verdict(root: Figure, rules: Rules) -> Text {
  outcome = outcome_of(root, rules) catch Impossible(refusal) {
    (shown, known) = (last_names(refusal.must_show), last_names(refusal.known_limits))
    return "exposed {last_names(refusal.exposed)}, shown [{shown}], known [{known}]"
  }

  blanks = outcome.account.blanks().map(blank => match blank.reason {
    :sensitive(Bounds { least, greatest }) =>
      "{last_name(blank.place)} {least}..{greatest.map(n => "{n}") else ""}"
    :covers(place) => "{last_name(blank.place)} for {last_name(place)}"
  })

  "{blanks.join(", ")} = {outcome.account.total_cost}"
}

fn between(low: Int, high: Int) -> Range { Range { low, high } }

test "a wider range takes another blank, and a narrow one takes the usual ones" {
  root = all_of([1, 2, 6, 40])
  expect verdict(root, Rules { range: between(1, 5) }) == "A 0..9, B 0..9, C for A = 9"
  expect verdict(root, Rules { range: between(1, 3) }) == "A 0..3, B 0..3 = 3"
}

test "an empty group is no cover for a figure that's known not to be empty" {
  root = all_of([1, 0, 20])
  expect verdict(root, Rules {}) == "A 0..1, B for A = 1"
  known: List<(Text, Limits)> = [("A", Limits { at_least: 1 }), ("C", Limits { at_least: 1 })]
  expect verdict(root, Rules { known }) == "A 1..20, C for A = 21"
}

test "a range can take several covers, and is refused if they aren't enough" {
  root = all_of([1, 2, 2, 30])
  rules = Rules { must_show: ["All", "D"], only_sensitive: "A" }
  expect verdict(root, Rules { ..rules, range: between(1, 5) }) == "A 0..5, B for A, C for A = 5"
  expect verdict(root, Rules { ..rules, range: between(1, 6) })
    == "exposed A, shown [All D], known []"
}

test "a range that's wider than its total reaches into another" {
  root = total("All", [
    total("Sales", [group("North", 3), group("South", 4)]),
    total("Support", [group("Phone", 50), group("Chat", 10)]),
  ])

  expect verdict(root, Rules { range: between(0, 10) })
    == "Sales for North, North 0..17, South 0..17, Support for North, Chat for North = 84"
}

test "a cover's known limits can rule it out" {
  rules = Rules { range: between(1, 5), known: [("B", Limits { at_most: 7 })] }
  expect verdict(all_of([4, 6, 20]), rules) == "A 0..24, C for A = 24"
}

test "a figure's own limits can rule out its range" {
  rules = Rules { range: between(1, 5), known: [("A", Limits { at_most: 4 })] }
  expect verdict(all_of([2, 30]), rules) == "exposed A, shown [], known [A]"
}

// Only Legal and South have anything sensitive.
fn company(norths: Size, south_chat: Int) -> Figure {
  var regions = List.filled(norths, total("North", [group("Phone", 20), group("Chat", 30)]))
  regions.push(total("South", [group("SouthPhone", 3), group("SouthChat", south_chat)]))
  total("All", [group("Legal", 2), total("Sales", regions)])
}

test "a refusal blames the total that's in the way, and not the departments beyond it" {
  rules = Rules { range: between(1, 10), must_show: ["All", "Sales", "North", "South"] }
  expect verdict(company(norths: each(1, 1000), south_chat: 4), rules)
    == "exposed Legal SouthPhone SouthChat, shown [All Sales South], known []"
}

test "so does a refusal without ranges or limits, by either call" {
  root = company(norths: 1, south_chat: 9)
  must_show: List<Text> = ["All", "Sales", "North", "South", "SouthChat"]
  expect verdict(root, Rules { must_show })
    == "exposed Legal SouthPhone, shown [All Sales South SouthChat], known []"

  _ = smallcounts.protect(root, is_small, (figure, _) => if must_show.has(figure.name) {
    :must_show
  } else {
    :points(figure.count)
  }) catch smallcounts.Impossible(refusal) {
    expect refusal.exposed.map(last_name) == ["Legal", "SouthPhone"]
    expect refusal.must_show.map(last_name) == ["All", "Sales", "South", "SouthChat"]
    return
  }

  panic("the tree wasn't refused")
}

test "under a blank grand total, a figure has no greatest value" {
  rules = Rules { range: between(0, each(1_000_000_000_000, Int.max_value())), must_show: ["B"] }
  expect verdict(all_of([2, 10]), rules) == "All for A, A 0.. = 14"
  expect outcome_of(all_of([2, 10]), rules).account.private_text() == """
    All (12) would leave All / A unprotected if it were shown
    All / A (2) is sensitive: it could be 0 or more, and has no greatest value
    """
}

test "a bad range or bad limits fail as a bad figure, and name it" {
  root = all_of([2, 30])
  expect outcome_of(root, Rules { range: between(each(3, -1), 5) }) fails BadFigure.bad_range(
    Place { row: 1, .. }
  )
  limits = each(Limits { at_least: 31 }, Limits { at_most: 29 })
  expect outcome_of(root, Rules { known: [("B", limits)] }) fails BadFigure.bad_limits(Place {
    row: 2,
    ..,
  })
}

fn complaint(root: Figure) -> Text {
  _ = outcome_of(root, Rules { range: between(3, 5) }) catch e { return "{e}" }
  "none"
}

test "a bad count is reported in the plain call's words, and before a bad range" {
  expect complaint(all_of([2, -1])) == "All / B is negative"
  expect complaint(Figure { ..all_of([2, 30]), count: 31 }) == "All isn't the sum of its parts"
}

test "many cheap covers are chosen over one dear one" {
  counts = [2, 28, 8, 1697, 7, 37, 12, 6]
  costs: List<smallcounts.Points> = [2, 4, 454, 4520, 2, 7, 1, 1]
  outcome = protect(
    total("All", List.filled_by(counts.size, at => group("SABCDEFG"[at..at + 1], counts[at]))),
    (figure, _) => figure.name == "S",
    (_, place) => if costs.get(place.row - 1) is some(points) {
      :points(points)
    } else {
      :must_show
    },
    range: (_, _) => between(0, 100),
  )

  expect outcome.account.total_cost == 471
  blanks = outcome.account.blanks()
  expect blanks.map(blank => last_name(blank.place)).join("") == "SABDEFG"
  expect blanks[0].reason == :sensitive(Bounds { least: 0, greatest: 100 })
}

test "either rule can be left out" {
  root = all_of([1, 0, 20])
  with_range = protect(
    root,
    (figure, _) => figure.name == "A",
    (figure, _) => :points(figure.count),
    range: (_, _) => between(0, 2),
  )
  with_limits = protect(
    root,
    (figure, _) => figure.name == "A",
    (figure, _) => :points(figure.count),
    known: (figure, _) => Limits { at_least: min(figure.count, 1) },
  )
  expect "{with_range.report}" == "All: 21\n  A: *\n  B: 0\n  C: *"
  expect with_limits.report == with_range.report
}

test "the README's example" {
  staff = total("All staff", [
    group("Legal", 1),
    group("Press", 2),
    group("Interns", 0),
    group("Sales", 6),
    group("Support", 40),
  ])
  outcome = protect(
    staff,
    is_sensitive: (figure, _) => 0 < figure.count < 5,
    cost: (figure, place) => if place.depth == 0 { :must_show } else { :points(figure.count) },
    range: (_, _) => Range { low: 1, high: 5 },
    known: (figure, _) => if figure.count == 0 {
      Limits { at_most: 0 }
    } else {
      Limits { at_least: 1 }
    },
  )

  expect outcome.report.parts.map(part => part.count) == [none, none, 0, none, 40]
  expect outcome.account.private_text() == """
    All staff / Legal (1) is sensitive: it could be 1 to 7
    All staff / Press (2) is sensitive: it could be 1 to 7
    All staff / Sales (6) would leave All staff / Legal unprotected if it were shown
    """
}
