test "a total is the sum of its parts" {
  sales = Figure.total("Sales", [Figure.group("North", 12), Figure.group("South", 2)])
  expect sales.count == 14 and sales.is_total() and sales.adds_up()
  expect not Figure { ..sales, count: 15 }.adds_up()
}

test "a total of nothing is an empty group" {
  expect Figure.total("Nobody", []) == Figure.group("Nobody", 0)
}

test "a total may be as large as an Int, and no larger" {
  most = Figure.group("Most", Int.max_value())
  expect Figure.total("All", [most, Figure.group("Rest", 0)]).count == Int.max_value()
  expect Figure.total("All", [most, Figure.group("Rest", 1)]) fails TooLarge { name: "All" }
}
