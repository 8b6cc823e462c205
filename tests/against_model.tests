import random
import smallcounts { Account, Cost, Impossible, Move }
import ./checkers/model { Row, World, set_of }
import ./checkers/reader { Sheet }

fn check_against_model(world: World) {
  best_price = world.best_price()
  outcome = world.protect() catch Impossible(refusal) {
    expect best_price is none
    return check_refusal(world, refusal)
  }

  shown = model.shown_in(outcome.report)
  expect outcome.report == world.report(shown)
  expect world.exposed_by(shown) == 0
  expect best_price is not none and world.price_of(shown) == best_price
  check_account(world, shown, outcome.account)
}

fn check_account(world: World, shown: Int, account: Account) {
  expect set_of(account.blanks().map(blank => blank.place)) == world.everything() - shown
  expect world.price_of(shown) is some(price) and account.total_cost == price.0

  for blank in account.blanks() {
    at = blank.place.row
    expect blank.count == world.rows[at].count
    expect (blank.reason is :sensitive(_)) == world.rows[at].is_sensitive

    match blank.reason {
      :covers(place) => expect model.has(world.exposed_by(shown + model.bit(at)), place.row)
      :sensitive(move) => {
        changed = changed_by(world, move)
        expect model.has(changed, at) and (changed & shown) == 0
      }
    }
  }
}

fn changed_by(world: World, move: Move) -> Int {
  expect model.is_group(world.rows, move.to.row)
  giver = move.from else return world.row_and_totals(move.to.row)
  expect model.is_group(world.rows, giver.row) and world.rows[giver.row].count > 0
  world.row_and_totals(giver.row) ^ world.row_and_totals(move.to.row)
}

fn check_refusal(world: World, refusal: Impossible) {
  must_show = world.rows_where(row => row.cost == :must_show)
  blamed = set_of(refusal.must_show)
  exposed = set_of(refusal.exposed)
  expect exposed != 0 and exposed == world.exposed_by(must_show)
  expect (blamed & ~must_show) == 0 and world.exposed_by(blamed) == exposed
  expect refusal.must_show.all(place => world.is_near(place.row, exposed))

  // Nothing is blamed wrongly: along with some of the others, each figure gives something away.
  for place in refusal.must_show {
    own = model.bit(place.row)
    expect any others in 0..=blamed {
      (others & ~blamed) == 0 and world.exposed_by(others | own) != world.exposed_by(others)
    }
  }
}

test "random trees agree with the model" (seed: u64) {
  var rng = random.new(seed)
  for _ in 0..100 { check_against_model(model.random_world(edit rng)) }
}

// Each row is empty or not, and is sensitive, ordinary, free to withhold or has to be shown.
fn check_every_tree(depths: [Int]) {
  costs: [Cost; 4] = [:points(1), :points(1), :points(0), :must_show]
  for number in 0..8.pow(depths.size) {
    rows = List.filled_by(depths.size, at => {
      digit = number / 8.pow(at) % 8
      Row {
        depth: depths[at],
        count: digit / 4,
        is_sensitive: digit % 4 == 0,
        cost: costs[digit % 4],
      }
    })

    check_against_model(model.world_of(rows))
  }
}

test "every tree of up to four figures agrees with the model" {
  shapes: List<List<Int>> = [
    [0],
    [0, 1],
    [0, 1, 1],
    [0, 1, 2],
    [0, 1, 1, 1],
    [0, 1, 1, 2],
    [0, 1, 2, 1],
    [0, 1, 2, 2],
    [0, 1, 2, 3],
  ]

  check_every_tree(shapes[each(0..shapes.size)])
}

test "the reader, which checks larger trees, works out just what the model does" (seed: u64) {
  var rng = random.new(seed)
  for _ in 0..10 {
    world = model.random_world(edit rng)
    sheet = Sheet.of(world.figure(0), _ => true, _ => :points(1))
    sensitive = world.rows_where(row => row.is_sensitive)
    for shown in 0..=world.everything() {
      known = sheet.exposed_by(row => model.has(shown, row)).sum(row => model.bit(row))
      expect (known & sensitive) == world.exposed_by(shown)
    }
  }
}
