// The rules of the README's examples, which most tests start from.

import smallcounts { Cost, Figure, Place }

pub fn is_small_count(count: Int) -> Bool { 0 < count < 5 }

pub fn is_small(figure: Figure, _place: Place) -> Bool { is_small_count(figure.count) }

// The grand total must be shown, and any other figure costs its count.
pub fn by_count(figure: Figure, place: Place) -> Cost {
  if place.depth == 0 { :must_show } else { :points(figure.count) }
}
