// Compares two screenshots, and sorts their differences into edge smoothing, moved blocks, color
// changes and real changes in content.

pub module

import ./src/geometry
import ./src/grid
import ./src/marks as marking
import ./src/markup { mark_up, worth_framing }
import ./src/options as choices
import ./src/pane_rules { owner, pixels_in, settings, tally_in, with_rest }
import ./src/panes { Judged, judge_as_shown }
import ./src/proofs/reports as lemmas
import ./src/regions as sorting
import ./src/rules
import ./src/verdicts

pub type Allowance = choices.Allowance
pub type Color = grid.Color
pub type Counts = marking.Counts
pub type Grid = grid.Grid
pub type GridError = grid.GridError
pub type Kind = sorting.Kind
pub type Mark = marking.Mark
pub type Offset = geometry.Offset
pub type Options = choices.Options
pub type Pane = choices.Pane
pub type PaneReport = verdicts.PaneReport
pub type Percent = choices.Percent
pub type Rect = geometry.Rect
pub type Region = sorting.Region
pub type Verdict = verdicts.Verdict

// Allows any number of pixels in a class.
pub const unlimited: Size = choices.unlimited

pub data Report {
  // These three sum up the rest and the panes.
  verdict: Verdict,
  counts: Counts,

  // From top to bottom, and then from left to right. At the same corner, the rest's come first, and
  // then each pane's.
  regions: List<Region>,

  // What belongs to no pane, and then each pane, in the order that they were given.
  rest: PaneReport,
  panes: List<PaneReport>,

  // What became of the position (x, y) is `marks[y][x]`. It's as wide and as tall as the larger of
  // the two pictures in each direction.
  marks: List<List<Mark>>,

  // A picture of that size for review. Content is red, color changes are amber, moves are blue,
  // smoothing is green and masked pixels are slate. The panes' edges are purple.
  marked_up: Grid,
}

// Judges how `after` differs from `before`. The two needn't be the same size.
pub fn compare(before: Grid, after: Grid, options: Options = Options {}) -> Report {
  // A color counts only as far as it shows, so the claims go by these two pictures.
  spec first = grid.as_shown(before)
  spec second = grid.as_shown(after)

  // The rest comes first in both of these lists.
  spec panes = with_rest(options)
  spec parts = [result.rest] + result.panes
  claim parts.size == panes.size and every at, part in parts { part.name == panes[at].name }

  // Every differing pixel is either masked or counted in exactly one class.
  claim pane_rules.marks_each_difference(result.marks, first, second, options)
  claim result.counts.tallies(result.marks)
  claim result.counts.differing
    == result.counts.masked
      + result.counts.smoothing
      + result.counts.moved
      + result.counts.color
      + result.counts.content

  // It's counted by the one pane that it belongs to, and the report's counts are the panes' sums.
  claim every at, part in parts {
    tolerance = settings(panes[at], options).color_tolerance
    part.counts.differing == pane_rules.differing_in(first, second, panes, at, tolerance)
      and every mark: Mark {
        mark == :same or pixels_in(part.counts, mark) == tally_in(result.marks, panes, at, mark)
      }
  }

  claim result.counts.differing == parts.sum(part => part.counts.differing)
  claim every mark: Mark {
    pixels_in(result.counts, mark) == parts.sum(part => pixels_in(part.counts, mark))
      and every part in parts {
        0 <= pixels_in(part.counts, mark) <= pixels_in(result.counts, mark)
      }
  }

  // Fully transparent pixels always match, and alphas that exceed the tolerance never do.
  claim every y in 0..min(before.height, after.height) {
    every x in 0..min(before.width, after.width) {
      (was, now) = (Int(before.rows[y][x].alpha), Int(after.rows[y][x].alpha))
      if result.marks[y][x] == :same {
        (now - was).abs() <= pane_rules.tolerance_at(options, x, y)
      } else {
        was > 0 or now > 0
      }
    }
  }

  // The report's regions are the panes', and their counts add up to their classes'.
  claim is_permutation(result.regions, parts.flat_map(part => part.regions))
  claim result.regions == sorting.in_reading_order(parts.flat_map(part => part.regions))
  claim every class: Mark {
    class is :same | :masked
      or (sorting.counted(result.regions, class) == pixels_in(result.counts, class)
        and every part in parts {
          sorting.counted(part.regions, class) == pixels_in(part.counts, class)
        })
  }

  // Each pixel of a class lies where one of its pane's regions of that class is, or where it was.
  claim every y, row in result.marks {
    every x, mark in row {
      mark is :same | :masked or sorting.is_in_region(parts[owner(panes, x, y)].regions, mark, x, y)
    }
  }

  // Outside pushed rows, a pixel only passes as smoothing if it's on an edge that was blended anew.
  claim every y, row in result.marks {
    every x, mark in row {
      at = owner(panes, x, y)
      own = settings(panes[at], options)
      if mark == :smoothing and not sorting.is_in_pushed_region(parts[at].regions, mark, x, y) {
        pane_rules.is_smoothed_within(
          panes[at].area,
          first,
          second,
          x,
          y,
          own.color_tolerance,
          own.smoothing_strength,
        )
      }
    }
  }

  // With a strength of 0, nothing is smoothing.
  claim every at, part in parts {
    if settings(panes[at], options).smoothing_strength == 0 {
      part.counts.smoothing == 0 and every region in part.regions { region.kind != :smoothing }
    }
  }

  // A region is called moved only if its contents match at the reported offset.
  claim every at, part in parts {
    tolerance = settings(panes[at], options).color_tolerance
    every region in part.regions {
      if region.kind == :moved {
        rules.matches_at(first, second, region.area, region.offset, tolerance)
      }
    }
  }

  // No region has gone further than the limits allow, and a moved one has gone somewhere. So with a
  // radius of 0, only pushed rows move, and with a shift of 0 as well, nothing does.
  claim every at, part in parts {
    own = settings(panes[at], options)
    every region in part.regions {
      if region.kind == :moved {
        region.offset != Offset {}
          and region.offset.dx.abs() <= own.search_radius
          and region.offset.dy.abs() <= own.search_radius + own.max_row_shift
      } else {
        region.offset.dx == 0 and region.offset.dy.abs() <= own.max_row_shift
      }
    }
  }

  // With a shift of 0, the only strips are the rows and columns that one picture lacks.
  claim every at, part in parts {
    every region in part.regions {
      if settings(panes[at], options).max_row_shift == 0 and region.kind is :inserted | :removed {
        pane_rules.is_past_either(region, before, after, panes[at].area)
      }
    }
  }

  // It passes exactly when the rest and every pane do, and they fail exactly when a class is over.
  claim (result.verdict == :passed) == every part in parts { part.verdict == :passed }
  claim verdicts.follow_the_allowances(parts, panes, options.allow)

  // Those that share the comparison's allowance never pass more than it, together.
  claim every class: Mark {
    not pane_rules.is_over(verdicts.passed_together(parts, panes, class), class, options.allow)
  }

  // Ignored changes never fail it, and with nothing allowed, no other change gets through.
  spec is_all_ignored = pane_rules.are_all_ignored(first, second, options)
  spec nothing = Allowance { smoothing: 0, moved: 0, color: 0, content: 0 }
  claim if is_all_ignored { result.verdict == :passed }
  claim if every pane in panes { settings(pane, options).allow == nothing } {
    is_all_ignored or result.verdict == :failed
  }

  Judged { marks, shares } = judge_as_shown(before, after, options)
  reports = verdicts.report_on(shares, options)
  counts = marking.total(reports.map(each => each.counts))
  regions = sorting.in_reading_order(reports.flat_map(each => each.regions))
  prove [reports[0]] + reports[1..] == reports
  proof lemmas.shares_add_up(marks, shares, reports, counts, first, second, options)
  proof lemmas.each_share_is_right(shares, reports, marks, first, second, options)
  proof lemmas.regions_add_up(reports, regions, counts)
  proof lemmas.alphas_are_respected(marks, before, after, options)
  proof lemmas.classes_are_empty_if_all_is_ignored(marks, first, second, options)
  proof verdicts.allowances_are_kept(reports, panes, options.allow)
  proof verdicts.nothing_allowed_passes_nothing(reports, panes, options)
  framed = reports.flat_map(each => worth_framing(each.regions))
  marked_up = mark_up(after, marks, framed, options.panes.map(pane => pane.area))
  Report {
    verdict: if reports.all(each => each.verdict == :passed) { :passed } else { :failed },
    counts,
    regions,
    rest: reports[0],
    panes: copy reports[1..],
    marks,
    marked_up,
  }
}
