// Compares two screenshots, and sorts their differences into edge smoothing, moved blocks, color
// changes and real changes in content.

pub module

import ./src/geometry
import ./src/grid

pub type Color = grid.Color
pub type Grid = grid.Grid
pub type GridError = grid.GridError
pub type Offset = geometry.Offset
pub type Rect = geometry.Rect
