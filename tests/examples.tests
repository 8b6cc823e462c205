// Worked examples of what README.md and NOTES.md say about ties, tight ranges, publishing again,
// large costs and bad input.

import smallcounts { Cost, Figure, Place, Report }
import uncertainty { BadFigure, Impossible, Limits, Range }
import ../src/samples { group, total }
import ./helpers/usual_rules { by_count, is_small }

fn showing_c(figure: Figure, place: Place) -> Cost {
  if figure.name == "C" { :must_show } else { by_count(figure, place) }
}

fn blanks_in(report: Report) -> List<Text> {
  own: List<Text> = if report.count is none { [report.name] } else { [] }
  own + report.parts.flat_map(part => blanks_in(part))
}

// Lists the blanks and their total cost, on which the two calls have to agree.
fn by_both_calls(
  root: Figure,
  is_sensitive: fn(Figure, Place) -> Bool,
  cost: fn(Figure, Place) -> Cost,
) -> Text {
  plain = smallcounts.protect(root, is_sensitive, cost)
  ranged = uncertainty.protect(root, is_sensitive, cost)
  expect plain.report == ranged.report and plain.account.total_cost == ranged.account.total_cost
  "{blanks_in(plain.report).join(" ")} = {plain.account.total_cost}"
}

test "a tie can pass over an empty group that would be as safe and as cheap" {
  root = total("All", [total("S", [group("A", 0), group("B", 2), group("C", 1)]), group("T", 2)])
  expect by_both_calls(
    root,
    (figure, _) => "ST".contains(figure.name),
    (_, place) => if place.depth == 0 { :must_show } else { :points(1) },
  ) == "S B T = 3"
}

fn with_small_total(range: fn(Figure, Place) -> Range?) -> uncertainty.Outcome {
  legal = total("Legal", [group("Contracts", 1), group("Patents", 2)])
  root = total("All", [legal, group("Sales", 6), group("Support", 40)])
  uncertainty.protect(root, is_small, by_count, range, known: (_, _) => Limits { at_least: 1 })
}

test "a total of two groups that are known not to be empty can't reach down to 1" {
  _ = with_small_total((_, _) => Range { low: 1, high: 5 }) catch Impossible(refusal) {
    expect refusal.exposed.map(place => "{place}") == ["All / Legal"]
    expect refusal.must_show.is_empty()
    expect "{refusal}"
      == "can't protect 1 sensitive figure: All / Legal / Contracts has known limits; "
        + "All / Legal / Patents has known limits"
    return
  }

  panic("the tree wasn't refused")
}

test "it can meet a range that starts at its own count" {
  outcome = with_small_total((figure, _) => Range { low: figure.count, high: 5 })
  expect blanks_in(outcome.report) == ["Legal", "Contracts", "Patents", "Sales"]
  expect outcome.account.total_cost == 12
  expect outcome.account.private_text() == """
    All / Legal (3) is sensitive: it could be 2 to 8
    All / Legal / Contracts (1) is sensitive: it could be 1 to 7
    All / Legal / Patents (2) is sensitive: it could be 1 to 7
    All / Sales (6) would leave All / Legal / Contracts unprotected if it were shown
    """
}

// The first two reports show C and B between them, and so give A away.
test "another order can move the blanks, unless what's already published must be shown" {
  (a, b, c) = (group("A", 2), group("B", 9), group("C", 9))
  expect by_both_calls(total("All", [a, b, c]), is_small, by_count) == "A B = 11"
  expect by_both_calls(total("All", [a, c, b]), is_small, by_count) == "A C = 11"
  expect by_both_calls(total("All", [a, c, b]), is_small, showing_c) == "A B = 11"
}

test "stricter rules are refused if what's already published breaks them" {
  root = total("All", [group("A", 4), group("B", 6), group("C", 20)])
  expect by_both_calls(root, is_small, by_count) == "A B = 10"

  _ = uncertainty.protect(
    root,
    is_small,
    showing_c,
    range: (_, _) => Range { low: 1, high: 5 },
    known: (figure, _) => Limits { at_most: if figure.name == "B" { 7 } else { none } },
  ) catch Impossible(refusal) {
    expect refusal.exposed.map(place => "{place}") == ["All / A"]
    expect "{refusal}"
      == "can't protect 1 sensitive figure: All must be shown; All / C must be shown; "
        + "All / B has known limits"
    return
  }

  panic("the tree wasn't refused")
}

test "the total cost is exact, even beyond the largest Int" {
  expect by_both_calls(
    total("All", [group("A", 2), group("B", 9)]),
    is_small,
    (_, place) => if place.depth == 0 { :must_show } else { :points(Int.max_value()) },
  ) == "A B = 18446744073709551614"
}

// A is in row 2, and both its range and its limits leave out its count.
fn protect_bad_a_after_b(limits_of_b: Limits) {
  _ = uncertainty.protect(
    total("All", [group("B", 30), group("A", 2)]),
    is_small,
    by_count,
    range: (_, _) => Range { low: 3, high: 5 },
    known: (figure, _) => match figure.name {
      "A" => Limits { at_least: 3 }
      "B" => limits_of_b
      else => Limits {}
    },
  )
}

test "a bad range is reported before its figure's limits, but after an earlier figure's" {
  expect protect_bad_a_after_b(Limits {}) fails BadFigure.bad_range(Place { row: 2, .. })
  too_high = Limits { at_least: 31 }
  expect protect_bad_a_after_b(too_high) fails BadFigure.bad_limits(Place { row: 1, .. })
}
