import json
import smallcounts { Figure, Outcome, Report }
import uncertainty { Limits, Range }
import ../src/samples { all_of, group, total }
import ./helpers/usual_rules { by_count, is_small }

fn outcome_of(root: Figure) -> Outcome { smallcounts.protect(root, is_small, by_count) }

fn listed(report: Report) -> Text { "{report}".lines()[1..].map(line => line.trim()).join(", ") }

test "parts are listed from the largest to the smallest, but only if that's asked for" {
  report = outcome_of(all_of([9, 40, 0, 12])).report
  expect listed(report.largest_first()) == "B: 40, D: 12, A: 9, C: 0"
  expect listed(report) == "A: 9, B: 40, C: 0, D: 12"
}

test "a figure takes its parts with it, in the text and in the JSON" {
  report = outcome_of(total("All", [
    total("Sales", [group("North", 6), group("South", 31)]),
    total("Support", [group("Phone", 20), group("Chat", 9), group("Mail", 25)]),
  ])).report.largest_first()

  expect "{report}" == """
    All: 91
      Support: 54
        Mail: 25
        Phone: 20
        Chat: 9
      Sales: 37
        South: 31
        North: 6
    """

  expect json.encode_deep(report)
    == `{"name":"All","count":91,"parts":[{"name":"Support","count":54,"parts":[`
      + `{"name":"Mail","count":25,"parts":[]},{"name":"Phone","count":20,"parts":[]},`
      + `{"name":"Chat","count":9,"parts":[]}]},{"name":"Sales","count":37,"parts":[`
      + `{"name":"South","count":31,"parts":[]},{"name":"North","count":6,"parts":[]}]}]}`
}

test "equal counts keep their order" {
  report = outcome_of(all_of([7, 20, 7, 20], names: "DBCA")).report
  expect listed(report.largest_first()) == "B: 20, A: 20, D: 7, C: 7"
}

test "the account still speaks of the tree as it was given" {
  outcome = outcome_of(total("All", [
    total("Sales", [group("North", 31), group("South", 6), group("West", 2)]),
    total("Support", [group("Phone", 20), group("Chat", 40)]),
  ]))

  expect "{outcome.report.largest_first()}" == """
    All: 99
      Support: 60
        Chat: 40
        Phone: 20
      Sales: 39
        North: 31
        South: *
        West: *
    """

  expect outcome.account.blanks().map(blank => "{blank.place} is row {blank.place.row}")
    == ["All / Sales / South is row 3", "All / Sales / West is row 4"]
  expect outcome.account.total_cost == 8
}

fn with_range(counts: [Int]) -> uncertainty.Outcome {
  uncertainty.protect(all_of(counts), is_small, by_count, range: (_, _) => Range {
    low: 1,
    high: 5,
  })
}

test "a report with ranges is ordered in the same way" {
  outcome = with_range([25, 40, 6, 2, 1])
  expect listed(outcome.report.largest_first()) == "B: 40, A: 25, C: *, D: *, E: *"
  expect outcome.account.total_cost == 9
}

test "a group by itself is one line" {
  expect "{outcome_of(group("All", 12)).report.largest_first()}" == "All: 12"
}

// If the three were listed by count, the last could be no more than 3, and its range reaches 5.
test "blanks go by name, whichever of them is the largest" {
  counts: List<Int> = each([25, 40, 1, 2, 6], [25, 40, 2, 6, 1], [25, 40, 1, 6, 2])
  expect listed(with_range(counts).report.largest_first()) == "B: 40, A: 25, C: *, D: *, E: *"
}

fn with_none_empty(root: Figure) -> uncertainty.Outcome {
  uncertainty.protect(root, is_small, by_count, known: (_, _) => Limits { at_least: 1 })
}

// The blanks add up to 3, so a reader who could tell which is larger would have both.
test "a source that's sorted by size doesn't show through the blanks" {
  (larger, smaller) = each(("Press", "Legal"), ("Legal", "Press"))
  root = total("All", [group("Sales", 40), group(larger, 2), group(smaller, 1)])
  report = with_none_empty(root).report

  expect listed(report) == "Sales: 40, {larger}: *, {smaller}: *"
  expect listed(report.largest_first()) == "Sales: 40, Legal: *, Press: *"
  expect json.encode_deep(report.largest_first())
    == `{"name":"All","count":43,"parts":[{"name":"Sales","count":40,"parts":[]},`
      + `{"name":"Legal","count":null,"parts":[]},{"name":"Press","count":null,"parts":[]}]}`
}

test "blanks go by name with either call, and keep their rows in the account" {
  root = total("All", [
    group("West", 20),
    group("East", 20),
    group("art", 4),
    group("Zone 9", 3),
    group("Zone 10", 2),
    group("Zone", 1),
  ])

  (plain, ranged) = (outcome_of(root), uncertainty.protect(root, is_small, by_count))
  expect listed(each(plain.report, ranged.report).largest_first())
    == "West: 20, East: 20, Zone: *, Zone 10: *, Zone 9: *, art: *"

  place = each(plain.account.blanks()[0].place, ranged.account.blanks()[0].place)
  expect "{place} is row {place.row}" == "All / art is row 3"
}

test "blanks with the same name keep their order" {
  counts: List<Int> = each([7, 9], [9, 7])
  parts =
    counts.map(count => Report { name: "A", count: none, parts: [Report { name: "B", count }] })
  report = Report { name: "All", count: 20, parts }
  expect report.largest_first() == report
}

// The README warns of this. A is at least B's 10, and the blanks add up to 11.
test "a sorted source can still show in which of two equally good covers is withheld" {
  outcome = smallcounts.protect(all_of([10, 10, 1]), is_small, (_, place) => {
    if place.depth == 0 { :must_show } else { :points(1) }
  })

  expect listed(outcome.report.largest_first()) == "B: 10, A: *, C: *"
}

// If B were listed by its count, a reader would find it between 7 and 7, and work out D too.
test "a blank's position doesn't say how it compares with the shown figures" {
  hidden = each(0..=9)
  outcome = smallcounts.protect(
    all_of([7, hidden, 7, 9 - hidden, 0]),
    (figure, _) => figure.name == "B",
    (figure, _) => if "BD".contains(figure.name) { :points(1) } else { :must_show },
  )

  expect listed(outcome.report.largest_first()) == "A: 7, C: 7, E: 0, B: *, D: *"
}

test "a withheld total goes last however large it is, and its own parts are put in order" {
  root = total("All", [
    total("Legal", [group("Contracts", 3)]),
    total("Sales", [group("South", 2), group("West", 12), group("North", 31)]),
    group("Support", 9),
  ])

  outcome = smallcounts.protect(root, is_small, (figure, place) => {
    if figure.name == "Support" { :must_show } else { by_count(figure, place) }
  })

  expect "{outcome.report.largest_first()}" == """
    All: 57
      Support: 9
      Legal: *
        Contracts: *
      Sales: *
        North: 31
        West: 12
        South: *
    """
}

test "a blank that was given first is listed last, and keeps its row" {
  outcome = outcome_of(total("All staff", [
    total("Sales", [group("East", 2), group("North", 31), group("South", 6)]),
    total("Support", [group("Chat", 20), group("Phone", 40)]),
  ]))

  expect listed(outcome.report.largest_first())
    == "Support: 60, Phone: 40, Chat: 20, Sales: 39, North: 31, East: *, South: *"
  expect outcome.account.blanks()[0].place.row == 2
}
