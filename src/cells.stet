// Asks the user's rules for each figure's range and known limits, and checks their answers.

import ./figures { Figure }
import ./nodes { Cost, Node }
import ./places { Place }

// A reader mustn't be able to tell that a figure is above `low`, or that it's below `high`.
pub data Range { low: Int, high: Int }

// What a reader already knows of a figure.
pub data Limits { at_least: Int? = none, at_most: Int? = none }

pub type BadFigure = negative(Place) | does_not_add_up(Place) | bad_range(Place) | bad_limits(Place)

BadFigure is Shown {
  fn text(self) -> Text {
    match self {
      :negative(place) => "{nodes.BadFigure.negative(place)}"
      :does_not_add_up(place) => "{nodes.BadFigure.does_not_add_up(place)}"
      :bad_range(place) => "{place} has a range that goes below zero or leaves out its count"
      :bad_limits(place) => "{place} has known limits that go below zero or leave out its count"
    }
  }
}

// The same complaint, as a case of this module's type.
pub fn widened(complaint: nodes.BadFigure) -> BadFigure {
  match complaint {
    :negative(place) => :negative(place)
    :does_not_add_up(place) => :does_not_add_up(place)
  }
}

// A figure, and all that the four rules say of it. Only a sensitive one can have a range.
pub data Cell {
  place: Place,
  count: Int,
  is_sensitive: Bool,
  cost: Cost,
  range: Range?,
  limits: Limits,
  parts: List<Cell>,
}

// The number of figures in the tree whose top this is.
pub fn Cell.rows(self) -> Int { 1 + @parts.sum(part => part.rows()) }

// Asks about parts before their total. The node is what `nodes.judge` made of the figure.
pub fn ask(
  figure: Figure,
  node: Node,
  range_of: fn(Figure, Place) -> Range?,
  limits_of: fn(Figure, Place) -> Limits,
) -> Cell fails BadFigure {
  var parts = List<Cell>()
  for at, part in figure.parts { parts.push(ask(part, node.parts[at], range_of, limits_of)) }

  Node { place, count, is_sensitive, cost, .. } = node
  range = if is_sensitive { range_of(figure, place) } else { none }
  if range is some(Range { low, high }) and not (0 <= low <= count <= high) {
    fail :bad_range(place)
  }

  limits = limits_of(figure, place)
  if not (0 <= (limits.at_least else 0) <= count <= (limits.at_most else count)) {
    fail :bad_limits(place)
  }

  Cell { place, count, is_sensitive, cost, range, limits, parts }
}
