// Compares two screenshots, and sorts their differences into edge smoothing, moved blocks, color
// changes and real changes in content.

pub module

import ./src/geometry
import ./src/grid
import ./src/marks as marking
import ./src/options as choices

pub type Allowance = choices.Allowance
pub type Color = grid.Color
pub type Counts = marking.Counts
pub type Grid = grid.Grid
pub type GridError = grid.GridError
pub type Mark = marking.Mark
pub type Offset = geometry.Offset
pub type Options = choices.Options
pub type Rect = geometry.Rect
pub type Verdict = marking.Verdict

// Allows any number of pixels in a class.
pub const unlimited: Size = choices.unlimited

pub data Report {
  verdict: Verdict,
  counts: Counts,

  // What became of the position (x, y) is `marks[y][x]`. It's as wide and as tall as the larger of
  // the two pictures in each direction.
  marks: List<List<Mark>>,
}

// Judges how `after` differs from `before`. The two needn't be the same size.
pub fn compare(before: Grid, after: Grid, options: Options = Options {}) -> Report {
  marks = marking.mark_differences(before, after, options)
  counts = Counts.of(marks)
  Report { verdict: counts.verdict(options.allow), counts, marks }
}
