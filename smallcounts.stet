// Chooses which figures to withhold from a tree of totals, so that no sensitive one can be worked
// out by adding and subtracting the rest.

pub module

import ./src/figures
import ./src/nodes
import ./src/places

pub type Figure = figures.Figure
pub type Place = places.Place
pub type Cost = nodes.Cost
pub type Points = nodes.Points

pub type TooLarge = figures.TooLarge
pub type BadFigure = nodes.BadFigure
