// Measures how far figures could be from their true counts without a reader noticing.
//
// A figure joins two sums: that of its own parts, and the one that it's a part of. So it cuts the
// tree in two, and can change only as far as both sides have room for. Seen from a sum, each thing
// that's joined to it is a *branch*: each part, and also the total with all that's beyond it. The
// total's changes are counted in reverse, so that the changes of a sum's branches add up to zero.

import ./cells { Cell }

// How far something can go up, or how far down.
pub data Room { up: i128, down: i128 }

// This stands for no limit. No tree has enough figures for their limits to add up to it.
const unlimited: i128 = 1 << 120

pub const no_room = Room { up: 0, down: 0 }

// What lies above the grand total, and below a group.
pub const any_room = Room { up: unlimited, down: unlimited }

pub fn Room.plus(self, other: Room) -> Room {
  Room { up: min(@up + other.up, unlimited), down: min(@down + other.down, unlimited) }
}

// What's left of this room once the other has been used.
pub fn Room.beyond(self, other: Room) -> Room {
  Room { up: max(@up - other.up, 0), down: max(@down - other.down, 0) }
}

pub fn Room.within(self, other: Room) -> Room {
  Room { up: min(@up, other.up), down: min(@down, other.down) }
}

pub fn Room.or_more(self, other: Room) -> Room {
  Room { up: max(@up, other.up), down: max(@down, other.down) }
}

pub fn Room.has(self, other: Room) -> Bool { @up >= other.up and @down >= other.down }

pub fn Room.reversed(self) -> Room { Room { up: @down, down: @up } }

// The room that a blank has if a reader knows its limits.
pub fn room_of(cell: Cell) -> Room {
  Room {
    up: if cell.limits.at_most is some(most) { most - cell.count } else { unlimited },
    down: cell.count - (cell.limits.at_least else 0),
  }
}

// The room that it would have if a reader didn't.
pub fn room_without_limits(cell: Cell) -> Room { Room { up: unlimited, down: cell.count } }

// The room that a figure has if it's withheld whenever it may be.
pub fn widest_room(cell: Cell) -> Room {
  if cell.cost == :must_show { no_room } else { room_of(cell) }
}

// The room that a figure's range asks for. It's none if the range doesn't go beyond the count, and
// then a sensitive figure only has to be able to move by one, either way.
pub fn room_for_range(cell: Cell) -> Room? {
  range = try cell.range
  room = Room { up: range.high - cell.count, down: cell.count - range.low }
  if room == no_room { none } else { room }
}
