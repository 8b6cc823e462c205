import ../figures { Figure }
import ../samples { group, judged, total }

fn names_of_blanks(figure: Figure, pattern: Pattern) -> List<Text> {
  var names = List<Text>()
  if pattern.is_blank { names.push(figure.name) }
  for at, part in figure.parts { names += names_of_blanks(part, pattern.parts[at].value) }
  names
}

fn blanks(root: Figure) -> Text? {
  names_of_blanks(root, try cheapest_pattern(judged(root))).join(" ")
}

test "nothing is withheld if nothing is sensitive" {
  expect blanks(total("all", [group("a", 1), group("b", 0)])) == ""
}

test "a lone figure is withheld by itself" { expect blanks(group("a?", each(0, 3))) == "a?" }

test "the cheapest sibling covers a sensitive group, and the first one on a tie" {
  expect blanks(total("all", [group("a", 9), group("b?", 2), group("c", 7), group("d", 7)]))
    == "b? c"
}

test "two sensitive siblings cover each other" {
  expect blanks(total("all", [group("a?", 1), group("b", 9), group("c?", 2)])) == "a? c?"
}

test "empty groups can't cover each other, since neither has a member to give" {
  expect blanks(total("all", [group("a?", 0), group("b?", 0), group("c", 9), group("d", 0)]))
    == "a? b? c"
}

test "an empty sibling can take a member" {
  expect blanks(total("all", [group("a?", 2), group("b", 9), group("c", 0)])) == "a? c"
}

test "a sensitive total needs a blank part as well" {
  small = total("small?", [group("a", 3), group("b", 1)])
  expect blanks(total("all", [small, group("c", 9)])) == "small? b c"
}

test "an only part takes its total with it, and then a cousin" {
  other = total("other", [group("b", 8), group("c", 6)])
  expect blanks(total("all!", [total("lone", [group("a?", 2)]), other])) == "lone a? other c"
}

test "the grand total is withheld if the siblings must be shown" {
  expect blanks(total("all", [group("a?", 2), group("b!", 9)])) == "all a?"
}

test "there's no pattern if the total and the siblings must be shown" {
  expect blanks(total("all!", [group("a?", 2), group("b!", 9)])) is none
}

test "there's no pattern if a sensitive figure must be shown" {
  expect blanks(total("all", [group("a?!", 2), group("b", 9)])) is none
}

test "the part that's cheapest in both roles may do better to take than to give" {
  small = total("small?", [group("empty", 0), group("a", 3)])
  expect blanks(total("all!", [small, group("b", 9)])) == "small? empty b"
}
