// The terms for claims about panes. Like those in rules.stet, they call none of the code that they
// judge.
import ./geometry { Offset, Rect }
import ./grid { Grid, as_cut }
import ./marks { Counts, Mark }
import ./options { Allowance, Options, Pane }
import ./regions { Region, counted }
import ./rules { is_differing, is_ignored, matches_at }
import ./soft_edges { is_smoothed }

// The rest is like a first pane that covers everything and sets nothing.
pub spec fn with_rest(options: Options) -> [Pane] {
  [Pane { name: "", area: Rect { x: 0, y: 0, width: 1 << 56, height: 1 << 56 } }] + options.panes
}

// A position belongs to the last pane that covers it, or else to the rest, whose index is 0.
pub spec fn owner(panes: [Pane], x: Int, y: Int) -> Int {
  claim result == 0 or (0 < result < panes.size and panes[result].area.covers(x, y))
  claim every at in result + 1..panes.size { not panes[at].area.covers(x, y) }

  if panes.size <= 1 { return 0 }
  last = panes.size - 1
  if panes[last].area.covers(x, y) { last } else { owner(panes[..last], x, y) }
}

// What a pane doesn't set, it takes from the comparison.
pub spec fn settings(pane: Pane, options: Options) -> Options {
  Options {
    color_tolerance: pane.color_tolerance else options.color_tolerance,
    ignore: options.ignore,
    allow: pane.allow else options.allow,
    merge_gap: pane.merge_gap else options.merge_gap,
    smoothing_strength: pane.smoothing_strength else options.smoothing_strength,
    search_radius: pane.search_radius else options.search_radius,
    max_row_shift: pane.max_row_shift else options.max_row_shift,
  }
}

pub spec fn tolerance_at(options: Options, x: Int, y: Int) -> Int {
  panes = with_rest(options)
  settings(panes[owner(panes, x, y)], options).color_tolerance
}

// Every position has a mark. It's `:same` unless the pixel differs at its pane's tolerance, and
// then it's `:masked` if the caller asked to ignore it, and otherwise a class.
pub spec fn marks_each_difference(
  marks: [List<Mark>],
  before: Grid,
  after: Grid,
  options: Options,
) -> Bool {
  marks.size == max(before.height, after.height) and every y, row in marks {
    row.size == max(before.width, after.width) and every x, mark in row {
      (mark != :same) == is_differing(before, after, x, y, tolerance_at(options, x, y))
        and (mark == :masked) == (mark != :same and is_ignored(options.ignore, x, y))
    }
  }
}

// How many of the positions that belong to a pane have a mark.
pub spec fn tally_in(marks: [List<Mark>], panes: [Pane], at: Int, wanted: Mark) -> Int {
  range_list(0, marks.size).sum(y => {
    range_list(0, marks[y].size).count(x => owner(panes, x, y) == at and marks[y][x] == wanted)
  })
}

// How many of them differ.
pub spec fn differing_in(before: Grid, after: Grid, panes: [Pane], at: Int, tolerance: Int) -> Int {
  range_list(0, max(before.height, after.height)).sum(y => {
    range_list(0, max(before.width, after.width))
      .count(x => owner(panes, x, y) == at and is_differing(before, after, x, y, tolerance))
  })
}

pub spec fn are_all_ignored(before: Grid, after: Grid, options: Options) -> Bool {
  every y in 0..max(before.height, after.height) {
    every x in 0..max(before.width, after.width) {
      not is_differing(before, after, x, y, tolerance_at(options, x, y))
        or is_ignored(options.ignore, x, y)
    }
  }
}

// A pixel is smoothed once both pictures are cut to an area.
pub spec fn is_smoothed_within(
  area: Rect,
  before: Grid,
  after: Grid,
  x: Int,
  y: Int,
  tolerance: Int,
  strength: Int,
) -> Bool {
  was = as_cut(before, area) else return false
  now = as_cut(after, area) else return false
  (across, down) = (x - max(area.x, 0), y - max(area.y, 0))
  is_smoothed(was, now, across, down, tolerance, strength)
}

// The region starts past the columns or the rows that both pictures have in an area.
pub spec fn is_past_either(region: Region, before: Grid, after: Grid, area: Rect) -> Bool {
  region.area.x >= min(min(before.width, after.width), area.x + area.width)
    or region.area.y >= min(min(before.height, after.height), area.y + area.height)
}

pub spec fn pixels_in(counts: Counts, class: Mark) -> Int {
  match class {
    :same => 0
    :masked => counts.masked
    :smoothing => counts.smoothing
    :moved => counts.moved
    :color => counts.color
    :content => counts.content
  }
}

pub spec fn is_over(count: Int, class: Mark, allow: Allowance) -> Bool {
  match class {
    :same | :masked => false
    :smoothing => count > allow.smoothing
    :moved => count > allow.moved
    :color => count > allow.color
    :content => count > allow.content
  }
}

pub spec fn differ_only_in_shifts(a: Options, b: Options) -> Bool {
  a == Options { ..b, max_row_shift: a.max_row_shift, panes: a.panes }
    and a.panes.size == b.panes.size
    and every at, pane in a.panes {
      pane == Pane { ..b.panes[at], max_row_shift: pane.max_row_shift }
    }
}
