import random
import ./rooms { any_room }

const span = 24

// Most of these are about as far from no room as each other, so that few are dropped.
fn random_goal(edit rng: random.Rng) -> Room {
  up = rng.below(span)
  Room { up, down: max(span - up - rng.below(4), 0) }
}

fn goals_of(rooms: [Room]) -> Goals {
  var goals = no_goals
  for room in rooms { goals.add(room) }
  goals
}

test "a set is met by just the rooms that meet a plain list of its goals" (seed: u64) {
  var rng = random.new(seed), goals = no_goals, model = List<Room>()
  for _ in 0..20 {
    little = Room { up: rng.below(4), down: rng.below(4) }
    match rng.below(4) {
      0 => {
        used = Room { up: rng.below(1 << rng.below(6)), down: rng.below(1 << rng.below(6)) }
        goals = goals.beyond(used)
        model = model.map(goal => goal.beyond(used))
      }
      1 => {
        room = Room { up: span - rng.below(12), down: span - rng.below(12) }
        goals = goals.within(room)
        model = model.filter(goal => room.has(goal))
      }
      else => {
        more = List.filled_by(rng.below(10), _ => random_goal(edit rng))
        goals = goals.union(goals_of(more).beyond(little))
        model += more.map(goal => goal.beyond(little))
      }
    }

    expect goals.is_empty() == model.is_empty()
    for up in 0..=span {
      for down in 0..=span {
        room = Room { up, down }
        expect goals.is_any_met_by(room) == model.any(goal => room.has(goal))
      }
    }
  }
}

test "unlimited room meets the largest goals, however often it's used" {
  most = Int.max_value()
  largest = [Room { up: most, down: most - 1 }, Room { up: most - 1, down: most }]
  var goals = no_goals
  for _ in 0..300 {
    goals = goals.union(goals_of(largest)).within(any_room).beyond(Room { ..any_room, down: 0 })
  }

  expect goals.is_any_met_by(Room { up: 0, down: most - 1 })
  expect not goals.is_any_met_by(Room { ..any_room, down: most - 2 })
}

fn height_of(tree: Tree) -> Int {
  top = tree else return 0
  1 + max(height_of(top.before), height_of(top.after))
}

test "the tree stays shallow when goals arrive in order" {
  rising = List.filled_by(2000, at => Room { up: 10 * at, down: 2000 - at })
  expect height_of(goals_of(each(rising, rising.reversed())).tree) < 40
}
