// Compares two screenshots, and sorts their differences into edge smoothing, moved blocks, color
// changes and real changes in content.

pub module

import ./src/geometry
import ./src/grid
import ./src/lemmas
import ./src/marks as marking
import ./src/markup { mark_up, worth_framing }
import ./src/options as choices
import ./src/panes { Judged, judge_as_shown }
import ./src/regions as sorting
import ./src/rules
import ./src/soft_edges { is_smoothed }
import ./src/verdicts

pub type Allowance = choices.Allowance
pub type Color = grid.Color
pub type Counts = marking.Counts
pub type Grid = grid.Grid
pub type GridError = grid.GridError
pub type Kind = sorting.Kind
pub type Mark = marking.Mark
pub type Offset = geometry.Offset
pub type Options = choices.Options
pub type Pane = choices.Pane
pub type PaneReport = verdicts.PaneReport
pub type Percent = choices.Percent
pub type Rect = geometry.Rect
pub type Region = sorting.Region
pub type Verdict = marking.Verdict

// Allows any number of pixels in a class.
pub const unlimited: Size = choices.unlimited

pub data Report {
  // These three sum up the rest and the panes.
  verdict: Verdict,
  counts: Counts,

  // From top to bottom, and then from left to right. At the same corner, the rest's come first, and
  // then each pane's.
  regions: List<Region>,

  // What belongs to no pane, and then each pane, in the order that they were given.
  rest: PaneReport,
  panes: List<PaneReport>,

  // What became of the position (x, y) is `marks[y][x]`. It's as wide and as tall as the larger of
  // the two pictures in each direction.
  marks: List<List<Mark>>,

  // A picture of that size for review. Content is red, color changes are amber, moves are blue,
  // smoothing is green and masked pixels are slate. The panes' edges are purple.
  marked_up: Grid,
}

// Judges how `after` differs from `before`. The two needn't be the same size.
pub fn compare(before: Grid, after: Grid, options: Options = Options {}) -> Report {
  // A color counts only as far as it shows, so the claims go by these two pictures.
  spec first = grid.as_shown(before)
  spec second = grid.as_shown(after)

  // Every differing pixel is either masked or counted in exactly one class.
  claim marking.are_faithful(result.marks, first, second, options)
  claim result.counts.tallies(result.marks)
  claim result.counts.differing == rules.differing_count(first, second, options.color_tolerance)
  claim result.counts.differing
    == result.counts.masked
      + result.counts.smoothing
      + result.counts.moved
      + result.counts.color
      + result.counts.content

  // Fully transparent pixels always match, and alphas that exceed the tolerance never do.
  claim every y in 0..min(before.height, after.height) {
    every x in 0..min(before.width, after.width) {
      (was, now) = (Int(before.rows[y][x].alpha), Int(after.rows[y][x].alpha))
      if result.marks[y][x] == :same {
        (now - was).abs() <= options.color_tolerance
      } else {
        was > 0 or now > 0
      }
    }
  }

  // The regions' counts add up to their classes'.
  claim sorting.counted(result.regions, :smoothing) == result.counts.smoothing
  claim sorting.counted(result.regions, :moved) == result.counts.moved
  claim sorting.counted(result.regions, :color) == result.counts.color
  claim sorting.counted(result.regions, :content) == result.counts.content

  // Each pixel of a class lies where a region of that class is, or where it was.
  claim every y, row in result.marks {
    every x, mark in row {
      mark is :same | :masked or sorting.is_in_region(result.regions, mark, x, y)
    }
  }

  // Outside pushed rows, a pixel only passes as smoothing if it's on an edge that was blended anew.
  claim every y, row in result.marks {
    every x, mark in row {
      if mark == :smoothing and not sorting.is_in_pushed_region(result.regions, mark, x, y) {
        is_smoothed(first, second, x, y, options.color_tolerance, options.smoothing_strength)
      }
    }
  }

  // With a strength of 0, nothing is smoothing.
  claim if options.smoothing_strength == 0 {
    result.counts.smoothing == 0 and every region in result.regions { region.kind != :smoothing }
  }

  // A region is called moved only if its contents match at the reported offset.
  claim every region in result.regions {
    if region.kind == :moved {
      rules.matches_at(first, second, region.area, region.offset, options.color_tolerance)
    }
  }

  // No region has gone further than the limits allow, and a moved one has gone somewhere. So with a
  // radius of 0, only pushed rows move, and with a shift of 0 as well, nothing does.
  claim every region in result.regions {
    if region.kind == :moved {
      region.offset != Offset {}
        and region.offset.dx.abs() <= options.search_radius
        and region.offset.dy.abs() <= options.search_radius + options.max_row_shift
    } else {
      region.offset.dx == 0 and region.offset.dy.abs() <= options.max_row_shift
    }
  }

  // With a shift of 0, the only strips are the rows and columns that one picture lacks.
  claim every region in result.regions {
    if options.max_row_shift == 0 and region.kind is :inserted | :removed {
      region.area.x >= min(before.width, after.width)
        or region.area.y >= min(before.height, after.height)
    }
  }

  // It passes exactly when no class is over its allowance.
  claim (result.verdict == :passed)
    == (result.counts.smoothing <= options.allow.smoothing
      and result.counts.moved <= options.allow.moved
      and result.counts.color <= options.allow.color
      and result.counts.content <= options.allow.content)

  // Ignored changes never fail it, and with nothing allowed, no other change gets through.
  spec is_all_ignored = rules.are_all_ignored(first, second, options)
  claim if is_all_ignored { result.verdict == :passed }
  claim if options.allow == Allowance { smoothing: 0, moved: 0, color: 0, content: 0 } {
    is_all_ignored or result.verdict == :failed
  }

  Judged { marks, shares } = judge_as_shown(before, after, options)
  reports = verdicts.report_on(shares, options)
  regions = reports.flat_map(each => each.regions).sorted_by(each => (each.area.y, each.area.x))
  framed = reports.flat_map(each => worth_framing(each.regions))
  marked_up = mark_up(after, marks, framed, options.panes.map(pane => pane.area))
  Report {
    verdict: if reports.all(each => each.verdict == :passed) { :passed } else { :failed },
    counts: marking.total(reports.map(each => each.counts)),
    regions,
    rest: reports[0],
    panes: copy reports[1..],
    marks,
    marked_up,
  }
}
