// Checks the user's figures, and records what the user's rules say about each of them.

import ./figures { Figure }
import ./places { Place }

pub type Points = Int where it >= 0

// What's lost by withholding a figure, in any unit, or else that it can't be withheld.
pub type Cost = points(Points) | must_show

pub type BadFigure = negative(Place) | does_not_add_up(Place)

BadFigure is Shown {
  fn text(self) -> Text {
    match self {
      :negative(place) => "{place} is negative"
      :does_not_add_up(place) => "{place} isn't the sum of its parts"
    }
  }
}

pub data Node { place: Place, count: Int, is_sensitive: Bool, cost: Cost, parts: List<Node> }

pub spec fn Node.can_all_be_withheld(self) -> Bool {
  @cost != :must_show and every part in @parts { part.can_all_be_withheld() }
}

// Asks each rule once about each figure, and only after that figure has been checked.
pub fn judge(
  figure: Figure,
  is_sensitive: fn(Figure, Place) -> Bool,
  cost: fn(Figure, Place) -> Cost,
) -> Node fails BadFigure {
  claim if succeeds { result.stands_for(figure) }
  claim fails == not figure.is_consistent()

  var last_row: Size = 0
  judge_at(figure, places.top(figure.name), edit last_row, is_sensitive, cost)
}

fn judge_at(
  figure: Figure,
  take place: Place,
  edit last_row: Size,
  is_sensitive: fn(Figure, Place) -> Bool,
  cost: fn(Figure, Place) -> Cost,
) -> Node fails BadFigure {
  claim if succeeds { result.stands_for(figure) }
  claim fails == not figure.is_consistent()

  var parts = List<Node>()
  for at, part in figure.parts {
    invariant parts.size == at and every i in 0..at {
      figure.parts[i].is_consistent() and parts[i].stands_for(figure.parts[i])
    }

    last_row += 1
    parts.push(judge_at(part, place.part(part.name, last_row), edit last_row, is_sensitive, cost))
  }

  if figure.count < 0 { fail :negative(place) }
  if not figure.adds_up() { fail :does_not_add_up(place) }

  Node {
    count: figure.count,
    is_sensitive: is_sensitive(figure, place),
    cost: cost(figure, place),
    place,
    parts,
  }
}

// The node has the figure's shape and counts.
pub spec fn Node.stands_for(self, figure: Figure) -> Bool {
  @count == figure.count
    and @parts.size == figure.parts.size
    and every at in 0..@parts.size { @parts[at].stands_for(figure.parts[at]) }
}
