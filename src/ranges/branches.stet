// Sums up a branch of the tree (see rooms.stet) by the room that it has, and the room that its
// sensitive figures still need from the rest. That's all that the rest has to know about it.

import ./cells { Cell }
import ./rooms { Room, any_room, no_room }

// The largest change of one kind that's still needed, and the row of a figure that needs it.
data Demand { amount: Int = 0, row: Size = 0 }

fn larger(first: Demand, second: Demand) -> Demand {
  if second.amount > first.amount { second } else { first }
}

fn Demand.less(self, room: i128) -> Demand {
  if room >= @amount { Demand {} } else { Demand { amount: Int(@amount - room), row: @row } }
}

// How far a branch has to be able to go up, and down. Each figure is judged separately, so only
// the largest demands matter. `either` is for a move by one, that could go up or down.
data Need { up: Demand = Demand {}, down: Demand = Demand {}, either: Demand = Demand {} }

fn need_of(cell: Cell) -> Need {
  if not cell.is_sensitive { return Need {} }

  row = cell.place.row
  room = rooms.room_for_range(cell) else return Need { either: Demand { amount: 1, row } }
  Need { up: Demand { amount: Int(room.up), row }, down: Demand { amount: Int(room.down), row } }
}

fn Need.and_also(self, other: Need) -> Need {
  Need {
    up: larger(@up, other.up),
    down: larger(@down, other.down),
    either: larger(@either, other.either),
  }
}

// What's left of a need, once another branch of the same sum has moved the opposite way.
fn Need.helped_by(self, room: Room) -> Need {
  Need {
    up: @up.less(room.down),
    down: @down.less(room.up),
    either: @either.less(max(room.up, room.down)),
  }
}

// Returns none if the room is too small. Room on only one side settles which way `either` goes.
fn Need.confined_to(self, room: Room) -> Need? {
  need = if room.up == 0 {
    Need { up: @up, down: larger(@down, @either) }
  } else if room.down == 0 {
    Need { up: larger(@up, @either), down: @down }
  } else {
    self
  }

  if room.has(Room { up: need.up.amount, down: need.down.amount }) { need } else { none }
}

fn Need.is_at_most(self, other: Need) -> Bool {
  @up.amount <= other.up.amount
    and @down.amount <= other.down.amount
    and @either.amount <= max(other.either.amount, max(other.up.amount, other.down.amount))
}

// One branch, or several branches of the same sum taken together.
pub type Branch { pub readonly room: Room, need: Need }

pub const no_branch = Branch { room: no_room, need: Need {} }
pub const open_end = Branch { room: any_room, need: Need {} }

pub fn Branch.beside(self, other: Branch) -> Branch {
  Branch {
    room: @room.plus(other.room),
    need: @need.helped_by(other.room).and_also(other.need.helped_by(@room)),
  }
}

// It has all the room that the other has, and needs no more.
pub fn Branch.is_as_good_as(self, other: Branch) -> Bool {
  @room.has(other.room) and @need.is_at_most(other.need)
}

pub fn Branch.ignoring_room_beyond(self, room: Room) -> Branch {
  Branch { room: @room.within(room), need: @need }
}

// Returns the row of a sensitive figure that the branch can't protect by itself.
pub fn Branch.needy_row(self) -> Size? {
  demand = larger(larger(@need.up, @need.down), @need.either)
  if demand.amount > 0 { demand.row } else { none }
}

// Given a figure's parts, returns the branch that it is in its total's sum. It's none if the figure
// leaves too little room for itself, or for a sensitive figure under it.
pub fn Branch.up_through(self, cell: Cell, is_blank: Bool) -> Branch? {
  @through(if is_blank { rooms.room_of(cell) } else { no_room }, need_of(cell))
}

// The same from the other side: given the rest of its total's sum, returns the branch that a figure
// is in its own.
pub fn Branch.down_through(self, cell: Cell, is_blank: Bool) -> Branch? {
  own = need_of(cell)
  @through(if is_blank { rooms.room_of(cell).reversed() } else { no_room }, Need {
    up: own.down,
    down: own.up,
    either: own.either,
  })
}

fn Branch.through(self, gap: Room, own: Need) -> Branch? {
  room = @room.within(gap)
  Branch { room, need: (try own.confined_to(room)).and_also(try @need.confined_to(gap)) }
}
