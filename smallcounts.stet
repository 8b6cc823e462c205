// Chooses which figures to withhold from a tree of totals, so that no sensitive one can be worked
// out by adding and subtracting the rest.

pub module

import ./src/figures
import ./src/nodes
import ./src/places
import ./src/refusal
import ./src/reports
import ./src/search

pub type Figure = figures.Figure
pub type Place = places.Place
pub type Cost = nodes.Cost
pub type Points = nodes.Points
pub type Report = reports.Report

pub type TooLarge = figures.TooLarge
pub type BadFigure = nodes.BadFigure
pub type Impossible = refusal.Impossible

pub type Outcome { pub readonly report: Report }

// Withholds each sensitive figure, and the cheapest set of others that keeps them all from being
// worked out. Each rule is asked once about each figure, parts before their total.
pub fn protect(
  root: Figure,
  is_sensitive: fn(Figure, Place) -> Bool,
  cost: fn(Figure, Place) -> Cost,
) -> Outcome fails BadFigure | Impossible {
  judged = nodes.judge(root, is_sensitive, cost)
  pattern = search.cheapest_pattern(judged) else fail refusal.explain(judged)
  Outcome { report: reports.publish(root, pattern) }
}
