// Checks the user's figures, and records what the user's rules say about each of them.

import ./figures { Figure }
import ./places { Place }

pub type Points = Int where it >= 0

// What's lost by withholding a figure, in any unit, or else that it can't be withheld.
pub type Cost = points(Points) | must_show

pub type BadFigure = negative(Place) | does_not_add_up(Place)

BadFigure is Shown {
  fn text(self) -> Text {
    match self {
      :negative(place) => "{place} is negative"
      :does_not_add_up(place) => "{place} isn't the sum of its parts"
    }
  }
}

pub data Node { place: Place, count: Int, is_sensitive: Bool, cost: Cost, parts: List<Node> }

// Asks each rule once about each figure, and only after that figure has been checked.
pub fn judge(
  figure: Figure,
  is_sensitive: fn(Figure, Place) -> Bool,
  cost: fn(Figure, Place) -> Cost,
) -> Node fails BadFigure {
  claim if succeeds { result.stands_for(figure) and result.is_top_of(figure) }
  claim if succeeds { result.records(figure, is_sensitive, cost) }
  claim if succeeds { figure.rows() <= Size.largest() + 1 }
  claim fails == not figure.is_consistent()

  var last_row: Size = 0
  judge_at(figure, places.top(figure.name), edit last_row, is_sensitive, cost)
}

fn judge_at(
  figure: Figure,
  take place: Place,
  edit last_row: Size,
  is_sensitive: fn(Figure, Place) -> Bool,
  cost: fn(Figure, Place) -> Cost,
) -> Node fails BadFigure {
  proved require place.depth <= place.row == last_row
  claim if succeeds { result.stands_for(figure) and identical(result.place, place) }
  claim if succeeds {
    result.places_parts_of(figure) and last_row == place.row + figure.rows() - 1
  }

  claim if succeeds { result.records(figure, is_sensitive, cost) }
  claim fails == not figure.is_consistent()

  var parts = List<Node>()
  for at, part in figure.parts {
    invariant parts.size == at and every i in 0..at {
      figure.parts[i].is_consistent() and parts[i].stands_for(figure.parts[i])
    }

    invariant last_row == place.row + figure.offset_of(at) - 1
    invariant every i in 0..at {
      is_place_of_part(parts[i].place, place, figure, i)
        and parts[i].places_parts_of(figure.parts[i])
    }

    last_row = Size.of(last_row + 1) else places.too_many_figures()
    parts.push(judge_at(part, place.part(part.name, last_row), edit last_row, is_sensitive, cost))
  }

  if figure.count < 0 { fail :negative(place) }
  if not figure.adds_up() { fail :does_not_add_up(place) }

  Node {
    count: figure.count,
    is_sensitive: is_sensitive(figure, place),
    cost: cost(figure, place),
    place,
    parts,
  }
}

// The node has the figure's shape and counts.
pub spec fn Node.stands_for(self, figure: Figure) -> Bool {
  @count == figure.count
    and @parts.size == figure.parts.size
    and every at in 0..@parts.size { @parts[at].stands_for(figure.parts[at]) }
}

// Each node holds what the rules answer for its own figure, at its own place. A rule need have no
// answer for a negative count.
pub spec fn Node.records(
  self,
  figure: Figure,
  is_sensitive: fn(Figure, Place) -> Bool,
  cost: fn(Figure, Place) -> Cost,
) -> Bool {
  figure.count >= 0
    and @is_sensitive == is_sensitive(figure, @place)
    and @cost == cost(figure, @place)
    and @parts.size == figure.parts.size
    and every at in 0..@parts.size { @parts[at].records(figure.parts[at], is_sensitive, cost) }
}

// Every place has the row, the depth and the names that its figure has in this tree.
pub spec fn Node.is_top_of(self, root: Figure) -> Bool {
  @place.row == 0
    and @place.depth == 0
    and @place.lineage() == [root.name]
    and @places_parts_of(root)
}

pub spec fn Node.places_parts_of(self, figure: Figure) -> Bool {
  @parts.size == figure.parts.size and every at in 0..@parts.size {
    is_place_of_part(@parts[at].place, @place, figure, at)
      and @parts[at].places_parts_of(figure.parts[at])
  }
}

spec fn is_place_of_part(place: Place, of_total: Place, total: Figure, at: Int) -> Bool {
  0 <= at < total.parts.size
    and place.row == of_total.row + total.offset_of(at)
    and place.depth == of_total.depth + 1
    and place.lineage() == of_total.lineage() + [total.parts[at].name]
}
