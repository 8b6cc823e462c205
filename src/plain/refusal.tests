import ../figures { Figure }
import ../samples { group, judged, last_names, total }

fn verdict(root: Figure) -> Text {
  found = explain(judged(root))
  "{last_names(found.must_show)} => {last_names(found.exposed)}"
}

test "a sensitive figure that must be shown is blamed alone" {
  expect verdict(total("all!", [group("a?!", 2), group("b!", 9)])) == "a?! => a?!"
}

test "a total is given away by its parts" {
  small = total("small?", [group("a!", 1), total("b", [group("c!", 2)])])
  expect verdict(total("all!", [small, group("d!", 9)])) == "a! c! => small?"
}

test "a group is given away by the nearest total and the rest of its parts" {
  team = total("team!", [group("a?", 2), total("b", [group("c!", 7), group("d!", 0)])])
  expect verdict(total("all!", [team, group("e!", 9)])) == "team! c! d! => a?"
}

test "a figure's own parts aren't blamed for a subtraction" {
  small = total("small?", [group("a!", 1), group("b", 2)])
  expect verdict(total("all!", [small, group("c!", 9)])) == "all! c! => small?"
}

test "empty groups are given away when the total is used up" {
  expect verdict(total("all!", [group("a?", 0), group("b", 0), group("c!", 9), group("d!", 0)]))
    == "all! c! => a?"
}

test "every conflict is reported, and a figure that can be protected isn't" {
  expect verdict(total("all!", [
    group("a?", 1),
    total("b!", [group("c?", 2), group("d!", 9)]),
    total("e!", [group("f?", 2), group("g", 9)]),
  ])) == "all! b! d! e! => a? c?"
}

test "the message names the figures to blame, and only counts the exposed ones" {
  found = explain(judged(total("all!", [group("a?", 2), group("b!", 9)])))
  expect "{found}" == "can't protect 1 sensitive figure while showing all!; all! / b!"
}

test "the message does name a sensitive figure that must be shown, since it's to blame" {
  found = explain(judged(total("all", [group("a?!", 2), group("b?", 3), group("c", 9)])))
  expect "{found}" == "can't protect 1 sensitive figure while showing all / a?!"
}

test "the message is the same whatever the counts are" (small: u32, large: u32) {
  found = explain(judged(total("all!", [group("a?", small), group("b!", Int(large) + 1)])))
  expect "{found}" == "can't protect 1 sensitive figure while showing all!; all! / b!"
}
