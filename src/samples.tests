// Small trees for tests, whose names say what the rules make of them. A figure is sensitive if its
// name has a ?, and must be shown if it has a !. Any other costs its count.

import ./figures { Figure }
import ./nodes { Cost, Node }
import ./places { Place }
import ./ranges/cells { Cell, Limits, Range }

pub fn group(name: Str, count: Int) -> Figure { Figure.group(name, count) }

pub fn total(name: Str, take parts: List<Figure>) -> Figure { Figure.total(name, parts) }

// A total of groups, each named with one letter.
pub fn all_of(counts: [Int], names: Str = "ABCDE") -> Figure {
  total("All", List.filled_by(counts.size, at => group(names[at..at + 1], counts[at])))
}

pub fn last_name(place: Place) -> Text { place.names()[place.depth] }

pub fn last_names(places: [Place]) -> Text { places.map(last_name).join(" ") }

fn is_marked(figure: Figure) -> Bool { figure.name.contains("?") }

fn marked_cost(figure: Figure) -> Cost {
  if figure.name.contains("!") { :must_show } else { :points(figure.count) }
}

pub fn judged(root: Figure) -> Node {
  nodes.judge(root, (figure, _) => is_marked(figure), (figure, _) => marked_cost(figure))
}

// Gives every sensitive figure the same range, and looks each figure's limits up by its name.
pub fn asked(root: Figure, range: Range? = none, known: [(Str, Limits)] = []) -> Cell {
  cells.ask(
    root,
    judged(root),
    (_, _) => range,
    (figure, _) => known.first_where(entry => entry.0 == figure.name)?.1 else Limits {},
  )
}
