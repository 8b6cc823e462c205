// Large trees of a regular shape.

import smallcounts { Figure }

// `widths` says how many parts each total has, at each level from the top.
// allow(may-not-terminate): there's one width fewer at each level.
pub fn bushy(widths: [Size], next_count: fn() -> Int) -> Figure {
  width = widths.first() else return Figure.group("group", next_count())
  Figure.total("total", List.filled_by(width, _ => bushy(widths[1..], next_count)))
}

// One level of a chain. It's a total whose parts are a group and the rest of the chain.
pub data Link { total_name: Text = "total", group: Figure, is_group_first: Bool = true }

// Builds a chain of totals, from the bottom up.
pub fn chain(take bottom: Figure, levels: Int, next_link: fn() -> Link) -> Figure {
  var top = bottom
  for _ in 0..levels {
    link = next_link()
    var parts: List<Figure> = [link.group]
    parts.insert(if link.is_group_first { 1 } else { 0 }, top)
    top = Figure.total(link.total_name, parts)
  }

  top
}
