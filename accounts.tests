import ./src/figures { Figure }
import ./src/samples { group, judged, total }

fn account_of(root: Figure) -> Account {
  node = judged(root)
  account_for(node, search.cheapest_pattern(node) else panic("the sample can be protected"))
}

test "there's nothing to explain if nothing is withheld" {
  account = account_of(total("all", [group("a", 1), group("b", 9)]))
  expect account.blanks().is_empty() and account.total_cost == 0 and account.private_text() == ""
}

test "a route through a sibling" {
  account = account_of(total("all", [group("a?", 2), group("b", 9), group("c", 12)]))
  expect account.total_cost == 11
  expect account.private_text() == """
    all / a? (2) is sensitive: a member of all / a? could be in all / b instead
    all / b (9) would give away all / a?
    """
}

test "a route through an ancestor and a descendant" {
  small = total("small?", [group("a!", 2), group("b", 1)])
  expect account_of(total("all", [small, group("c!", 9)])).private_text() == """
    all (12) would give away all / small?
    all / small? (3) is sensitive: all / small? / b could have another member
    all / small? / b (1) would give away all / small?
    """
}

test "a blank may be needed only to give empty groups a member" {
  expect account_of(total("all", [group("a?", 0), group("b", 9), group("c?", 0)])).private_text()
    == """
      all / a? (0) is sensitive: a member of all / b could be in all / a? instead
      all / b (9) would give away all / a?
      all / c? (0) is sensitive: a member of all / b could be in all / c? instead
      """
}
