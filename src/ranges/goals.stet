// A set of rooms, each of which would protect some exposed figure. All that's asked of it is
// whether any is met, so it drops each goal that can't be met without meeting another.
//
// A chain of totals can still leave a goal for each level, and range_refusal.stet keeps a set for
// each figure. So sets share what they have in common, and a change takes logarithmic time and
// memory.

import splitmix
import ./rooms { Room, no_room }

// Each goal is what the tree holds, less `offset`. So all of them can be lowered at once.
pub type Goals { tree: Tree, offset: Room }

// A treap. From first to last, its goals go further up and less far down.
type Tree = Frozen<Fork>?
type Fork { before: Tree, goal: Room, after: Tree }

pub const no_goals = Goals { tree: none, offset: no_room }

pub fn Goals.is_empty(self) -> Bool { @tree is none }

pub fn Goals.is_any_met_by(self, room: Room) -> Bool { has_one_within(@tree, room.plus(@offset)) }

pub fn Goals.add(edit self, goal: Room) {
  if @is_any_met_by(goal) { return }

  held = goal.plus(@offset)
  before = joined(up_to(@tree, held.up - 1), fork(none, held, none))
  @tree = joined(before, down_to(@tree, held.down - 1))
}

// This is only quick if one of the two has at most one goal.
pub fn Goals.union(self, other: Goals) -> Goals {
  has_several = @tree is some(top) and (top.before is not none or top.after is not none)
  var all = if has_several { self } else { other }
  if has_several { all.add_each(other.tree, other.offset) } else { all.add_each(@tree, @offset) }
  all
}

fn Goals.add_each(edit self, tree: Tree, offset: Room) {
  top = tree else return
  @add(top.goal.beyond(offset))
  @add_each(top.before, offset)
  @add_each(top.after, offset)
}

// Keeps just the goals that the room meets. That's often all of them, and then nothing is copied.
pub fn Goals.within(self, room: Room) -> Goals {
  top = @tree else return no_goals
  held = room.plus(@offset)
  if held.has(top.value.first()) and held.has(top.value.last()) { return self }
  Goals { tree: down_to(up_to(@tree, held.up), held.down), offset: @offset }
}

// What's left of each goal, once the room has been used. If that's all that any of them needs in
// one direction, only the one that needs least in the other is kept.
pub fn Goals.beyond(self, room: Room) -> Goals {
  top = @tree else return no_goals
  offset = room.plus(@offset)
  (first, last) = (top.value.first(), top.value.last())
  if last.up <= offset.up { return only(last.beyond(offset)) }
  if first.down <= offset.down { return only(first.beyond(offset)) }
  Goals { tree: @tree, offset }
}

fn only(goal: Room) -> Goals { Goals { tree: fork(none, goal, none), offset: no_room } }

fn fork(take before: Tree, goal: Room, take after: Tree) -> Tree {
  Frozen.of(Fork { before, goal, after })
}

fn Fork.first(self) -> Room {
  if @before is some(next) { next.value.first() } else { @goal }
}

fn Fork.last(self) -> Room {
  if @after is some(next) { next.value.last() } else { @goal }
}

// A fork outranks those under it. Ranks are as good as random, which keeps the tree shallow.
fn Fork.rank(self) -> u64 { splitmix.mix(u64.wrap(@goal.up)) }

fn has_one_within(tree: Tree, room: Room) -> Bool {
  top = tree else return false
  if top.goal.up > room.up { return has_one_within(top.before, room) }
  top.goal.down <= room.down or has_one_within(top.after, room)
}

// The goals that go no further up than this.
fn up_to(tree: Tree, up: i128) -> Tree {
  top = try tree
  if top.goal.up > up { return up_to(top.before, up) }
  fork(top.before, top.goal, up_to(top.after, up))
}

// The goals that go no further down than this.
fn down_to(tree: Tree, down: i128) -> Tree {
  top = try tree
  if top.goal.down > down { return down_to(top.after, down) }
  fork(down_to(top.before, down), top.goal, top.after)
}

// All of the first tree's goals have to come before the second's.
fn joined(first: Tree, second: Tree) -> Tree {
  left = first else return second
  right = second else return first
  if left.value.rank() > right.value.rank() {
    fork(left.before, left.goal, joined(left.after, second))
  } else {
    fork(joined(first, right.before), right.goal, right.after)
  }
}
