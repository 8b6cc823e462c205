// Asks the user's rules for each figure's range and known limits, and checks their answers.

import ../figures { Figure }
import ../nodes { Cost, Node }
import ../places { Place }

// A reader mustn't be able to tell that a figure is above `low`, or that it's below `high`.
pub data Range { low: Int, high: Int }

// What a reader already knows of a figure.
pub data Limits { at_least: Int? = none, at_most: Int? = none }

pub type BadFigure = negative(Place) | does_not_add_up(Place) | bad_range(Place) | bad_limits(Place)

BadFigure is Shown {
  fn text(self) -> Text {
    match self {
      :negative(place) => "{nodes.BadFigure.negative(place)}"
      :does_not_add_up(place) => "{nodes.BadFigure.does_not_add_up(place)}"
      :bad_range(place) => "{place} has a range that goes below zero or leaves out its count"
      :bad_limits(place) => "{place} has known limits that go below zero or leave out its count"
    }
  }
}

// The same complaint, as a case of this module's type.
pub fn widened(complaint: nodes.BadFigure) -> BadFigure {
  match complaint {
    :negative(place) => :negative(place)
    :does_not_add_up(place) => :does_not_add_up(place)
  }
}

// A figure, and all that the four rules say of it. Only a sensitive one can have a range.
pub data Cell {
  place: Place,
  count: Int,
  is_sensitive: Bool,
  cost: Cost,
  range: Range?,
  limits: Limits,
  parts: List<Cell>,
}

// The number of figures in the tree whose top this is.
pub fn Cell.rows(self) -> Int { 1 + @parts.sum(part => part.rows()) }

// Asks about parts before their total. The node is what `nodes.judge` made of the figure.
pub fn ask(
  figure: Figure,
  node: Node,
  range_of: fn(Figure, Place) -> Range?,
  limits_of: fn(Figure, Place) -> Limits,
) -> Cell fails BadFigure {
  claim if succeeds and node.stands_for(figure) {
    result.stands_for(figure) and result.records(figure, node, range_of, limits_of)
  }

  claim if node.stands_for(figure) { succeeds == are_good(figure, node, range_of, limits_of) }

  ask_at(figure, node, range_of, limits_of)
}

// This is apart from `ask`, since a claim can't refer to the last call of a recursive function.
fn ask_at(
  figure: Figure,
  node: Node,
  range_of: fn(Figure, Place) -> Range?,
  limits_of: fn(Figure, Place) -> Limits,
) -> Cell fails BadFigure {
  claim if succeeds and node.stands_for(figure) {
    result.stands_for(figure) and result.records(figure, node, range_of, limits_of)
  }

  claim if node.stands_for(figure) { succeeds == are_good(figure, node, range_of, limits_of) }

  var parts = List<Cell>()
  for at, part in figure.parts {
    parts.push(ask_at(part, node.parts[at], range_of, limits_of))
  }

  Node { place, count, is_sensitive, cost, .. } = node
  range = if is_sensitive { range_of(figure, place) } else { none }
  if range is some(Range { low, high }) and not (0 <= low <= count <= high) {
    fail :bad_range(place)
  }

  limits = limits_of(figure, place)
  if not (0 <= (limits.at_least else 0) <= count <= (limits.at_most else count)) {
    fail :bad_limits(place)
  }

  Cell { place, count, is_sensitive, cost, range, limits, parts }
}

// Neither a range nor limits have a negative end, or leave out the count.
spec fn are_good_bounds(count: Int, range: Range?, limits: Limits) -> Bool {
  count >= 0
    and (if range is some(given) { 0 <= given.low <= count <= given.high })
    and (if limits.at_least is some(least) { 0 <= least <= count })
    and (if limits.at_most is some(most) { count <= most })
}

pub spec fn Cell.has_good_bounds(self) -> Bool { are_good_bounds(@count, @range, @limits) }

// The cell has the figure's shape and counts, and its ranges and limits are good.
pub spec fn Cell.stands_for(self, figure: Figure) -> Bool {
  @count == figure.count
    and @has_good_bounds()
    and @parts.size == figure.parts.size
    and every at in 0..@parts.size { @parts[at].stands_for(figure.parts[at]) }
}

// Each cell holds its node's answers, and what the other two rules answer for its own figure.
pub spec fn Cell.records(
  self,
  figure: Figure,
  node: Node,
  range_of: fn(Figure, Place) -> Range?,
  limits_of: fn(Figure, Place) -> Limits,
) -> Bool {
  @is_sensitive == node.is_sensitive
    and @cost == node.cost
    and @range == (if node.is_sensitive { range_of(figure, node.place) } else { none })
    and @limits == limits_of(figure, node.place)
    and @parts.size == figure.parts.size
    and node.parts.size == figure.parts.size
    and every at in 0..@parts.size {
      @parts[at].records(figure.parts[at], node.parts[at], range_of, limits_of)
    }
}

// The two rules give good answers throughout the tree.
pub spec fn are_good(
  figure: Figure,
  node: Node,
  range_of: fn(Figure, Place) -> Range?,
  limits_of: fn(Figure, Place) -> Limits,
) -> Bool {
  range = if node.is_sensitive { range_of(figure, node.place) } else { none }
  are_good_bounds(figure.count, range, limits_of(figure, node.place))
    and node.parts.size == figure.parts.size
    and every at in 0..figure.parts.size {
      are_good(figure.parts[at], node.parts[at], range_of, limits_of)
    }
}
