import ../figures { Figure }
import ../samples { asked, group, last_names, total }
import ./cells { Limits, Range }
import ./readings

fn refusal(root: Figure, range: Range?, known: [(Str, Limits)] = []) -> Impossible {
  cell = asked(root, range, known)
  report = readings.fullest_report(root, cell)
  explain(cell, readings.exposed_in(cell, readings.read_report(cell, report)))
}

fn verdict(root: Figure, range: Range?, known: [(Str, Limits)] = []) -> Text {
  found = refusal(root, range, known)
  "{last_names(found.must_show)} [{last_names(found.known_limits)}] => {last_names(found.exposed)}"
}

test "a sensitive figure that must be shown is blamed alone, and not for its limits" {
  root = total("all!", [total("a?!", [group("b!", 2)]), group("c!", 9)])
  expect verdict(root, none, [("a?!", Limits { at_least: 2, at_most: 2 })]) == "a?! [] => a?!"
}

test "its siblings aren't blamed in its place, even if its total is blamed for another figure" {
  team = total("team!", [group("b!", 9), group("c?!", 2)])
  expect verdict(total("all!", [group("a?", 2), team]), none) == "all! team! c?! [] => a? c?!"
}

test "the nearest figures are blamed, above a sensitive one and beside it" {
  team = total("team!", [group("a?", 2), total("b!", [group("c!", 7), group("d!", 0)])])
  expect verdict(total("all!", [team, group("e!", 9)]), none) == "team! b! [] => a?"
}

test "a distant figure isn't blamed for its limits" {
  sales = total("sales!", [group("b", 50), total("south!", [group("c?", 3)])])
  known = [("b", Limits { at_least: 50, at_most: 50 })]
  expect verdict(total("all!", [group("a?", 2), sales]), none, known)
    == "all! sales! south! [] => a? c?"
}

test "a total that's below the range is blamed alone" {
  root = total("all!", [group("a?", 2), group("b!", 2), group("c!", 1)])
  expect verdict(root, Range { low: 0, high: 6 }) == "all! [] => a?"
}

test "a shown figure and a known limit can share the blame" {
  root = total("all!", [group("a?", 2), group("b", 9), group("c", 1)])
  known = [("b", Limits { at_least: 8 }), ("c", Limits { at_most: 5 })]
  expect verdict(root, Range { low: 1, high: 5 }, known) == "all! [b] => a?"
}

test "without a range, limits can block one way each" {
  root = total("all!", [group("a?", 1), group("b", 9)])
  known = [("a?", Limits { at_least: 1 }), ("b", Limits { at_least: 9 })]
  expect verdict(root, none, known) == "all! [a? b] => a?"
}

test "a figure isn't blamed if the blame for another exposed figure makes it needless" {
  root = total("all!", [group("a?", 2), total("b!", [group("c?", 1), group("d!", 0)])])
  expect verdict(root, Range { low: 0, high: 4 }) == "all! [] => a? c?"
}

test "the message names both kinds to blame, whatever the numbers are" (small: u32, large: u32) {
  root = total("all!", [group("a?", small), group("b", Int(large) + 1)])
  range = Range { low: small, high: Int(small) + 1 }
  expect "{refusal(root, range, [("b", Limits { at_least: Int(large) + 1 })])}"
    == "can't protect 1 sensitive figure: all! must be shown; all! / b has known limits"
  expect "{refusal(root, range, [("a?", Limits { at_most: small })])}"
    == "can't protect 1 sensitive figure: all! / a? has known limits"
}

test "a name can't move a figure from one kind of blame to the other" {
  root = total("and given the limits of all!", [group("a?", 1), group("b!; c has known limits", 9)])
  expect "{refusal(root, none)}"
    == "can't protect 1 sensitive figure: and given the limits of all! must be shown; "
      + `and given the limits of all! / "b!; c has known limits" must be shown`
}
