// How what holds of each pair of cut pictures comes to hold of the whole.
part of panes

// What `judge_all` gives, in terms of the whole pictures.
pub spec fn is_rightly_judged(
  marks: [List<Mark>],
  shares: [Share],
  before: Grid,
  after: Grid,
  options: Options,
) -> Bool {
  panes = with_rest(options)
  shares.size == panes.size
    and has_size(marks, max(before.width, after.width), max(before.height, after.height))
    and (every y, row in marks {
      every x, mark in row {
        at = owner(panes, x, y)
        is_right_mark(
          mark,
          x,
          y,
          shares[at].regions,
          before,
          after,
          panes[at].area,
          settings(panes[at], options),
        )
      }
    })
    and every at, share in shares {
      is_right_share(share, before, after, panes[at].area, settings(panes[at], options))
        and counts_its_own(share.counts, marks, before, after, at, options)
    }
}

pub spec fn has_size(marks: [List<Mark>], width: Int, height: Int) -> Bool {
  marks.size == height and every row in marks { row.size == width }
}

pub spec fn is_right_mark(
  mark: Mark,
  x: Int,
  y: Int,
  regions: [Region],
  before: Grid,
  after: Grid,
  area: Rect,
  own: Options,
) -> Bool {
  (mark != :same) == is_differing(before, after, x, y, own.color_tolerance)
    and (mark == :masked) == (mark != :same and is_ignored(own.ignore, x, y))
    and has_its_reason(mark, x, y, regions, before, after, area, own)
}

pub spec fn has_its_reason(
  mark: Mark,
  x: Int,
  y: Int,
  regions: [Region],
  before: Grid,
  after: Grid,
  area: Rect,
  own: Options,
) -> Bool {
  (mark is :same | :masked or is_in_region(regions, mark, x, y))
    and (mark != :smoothing
      or is_in_pushed_region(regions, mark, x, y)
      or is_smoothed_within(area, before, after, x, y, own.color_tolerance, own.smoothing_strength))
}

pub spec fn is_right_share(
  share: Share,
  before: Grid,
  after: Grid,
  area: Rect,
  own: Options,
) -> Bool {
  Share { counts, regions } = share
  counts.differing
      == counts.masked + counts.smoothing + counts.moved + counts.color + counts.content
    and (every class: Mark {
      pixels_in(counts, class) >= 0
        and (class is :same | :masked or counted(regions, class) == pixels_in(counts, class))
    })
    and every region in regions { is_right_region(region, before, after, area, own) }
}

pub spec fn is_right_region(
  region: Region,
  before: Grid,
  after: Grid,
  area: Rect,
  own: Options,
) -> Bool {
  Region { kind, offset, .. } = region
  if kind == :moved {
    offset != Offset {}
      and goes_at_most(offset, own.search_radius, own.search_radius + own.max_row_shift)
      and matches_at(before, after, region.area, offset, own.color_tolerance)
  } else {
    goes_at_most(offset, 0, own.max_row_shift)
      and (kind != :smoothing or own.smoothing_strength > 0)
      and (kind is not (:inserted | :removed)
        or own.max_row_shift > 0
        or is_past_either(region, before, after, area))
  }
}

pub spec fn counts_its_own(
  counts: Counts,
  marks: [List<Mark>],
  before: Grid,
  after: Grid,
  at: Int,
  options: Options,
) -> Bool {
  panes = with_rest(options)
  0 <= at < panes.size
    and counts.differing
      == differing_in(before, after, panes, at, settings(panes[at], options).color_tolerance)
    and every mark: Mark {
      mark == :same or pixels_in(counts, mark) == tally_in(marks, panes, at, mark)
    }
}

spec fn as_window(before: Grid, after: Grid, area: Rect) -> Rect {
  match (as_cut(before, area), as_cut(after, area)) {
    (none, none) => nowhere
    (was, now) => Rect {
      x: max(area.x, 0),
      y: max(area.y, 0),
      width: max(was?.width else 0, now?.width else 0),
      height: max(was?.height else 0, now?.height else 0),
    }
  }
}

spec fn is_in_any(panes: [Pane], x: Int, y: Int) -> Bool {
  any pane in panes { pane.area.covers(x, y) }
}

spec fn are_settings_of(
  own: Options,
  pane: Pane,
  later: [Pane],
  window: Rect,
  options: Options,
) -> Bool {
  wanted = settings(pane, options)
  own.color_tolerance == wanted.color_tolerance
    and own.smoothing_strength == wanted.smoothing_strength
    and own.search_radius == wanted.search_radius
    and own.max_row_shift == wanted.max_row_shift
    and every y in 0..window.height {
      every x in 0..window.width {
        is_ignored(own.ignore, x, y)
          == (is_ignored(options.ignore, window.x + x, window.y + y)
            or is_in_any(later, window.x + x, window.y + y))
      }
    }
}

// What's known of two cut pictures, either of which may have no pixels.
spec fn is_sorting_of(
  marks: [List<Mark>],
  regions: [Region],
  before: Grid?,
  after: Grid?,
  own: Options,
) -> Bool {
  adds_up(marks, regions) and match (before, after) {
    (some(was), some(now)) => are_faithful(marks, was, now, own)
      and (every region in regions {
        is_sound(region.kind, region.area, region.offset, was, now, own)
          and (own.smoothing_strength > 0 or region.kind != :smoothing)
      })
      and every y, row in marks {
        every x, mark in row {
          mark != :smoothing
            or is_in_pushed_region(regions, mark, x, y)
            or is_smoothed(was, now, x, y, own.color_tolerance, own.smoothing_strength)
        }
      }
    (some(only), none) | (none, some(only)) => covers_strip(marks, only, own.ignore)
      and (every region in regions {
        region.offset == Offset {}
          and (region.kind == :content
            or (region.kind is :inserted | :removed and region.area.x == 0 and region.area.y == 0))
      })
      and every row in marks {
        every mark in row { mark != :smoothing }
      }
    (none, none) => marks.size == 0 and regions.size == 0
  }
}

spec fn are_placed(regions: [Region], local: [Region], window: Rect) -> Bool {
  regions.size == local.size
    and every at, region in regions { is_placed(region, local[at], window) }
}

spec fn is_placed(region: Region, local: Region, window: Rect) -> Bool {
  region == Region { ..local, area: Rect { ..local.area, x: region.area.x, y: region.area.y } }
    and region.area.x == local.area.x + window.x
    and region.area.y == local.area.y + window.y
}

spec fn is_cleared(marks: [List<Mark>], was: [List<Mark>], areas: [Rect]) -> Bool {
  marks.size == was.size and every y, row in was {
    marks[y].size == row.size and every x, mark in row {
      marks[y][x] == if is_ignored(areas, x, y) { Mark.same } else { mark }
    }
  }
}

// The first rows of a piece have been pasted into a window.
spec fn is_pasted(
  marks: [List<Mark>],
  was: [List<Mark>],
  piece: [List<Mark>],
  window: Rect,
  rows: Int,
) -> Bool {
  has_size(piece, window.width, window.height) and marks.size == was.size and every y, row in was {
    marks[y].size == row.size and every x, mark in row {
      marks[y][x]
        == if window.covers(x, y) and y < window.y + rows {
          mark_at(piece, window, x, y)
        } else {
          mark
        }
    }
  }
}

// The mark that a piece has for a position of the whole picture.
spec fn mark_at(piece: [List<Mark>], window: Rect, x: Int, y: Int) -> Mark {
  (across, down) = (x - window.x, y - window.y)
  if 0 <= down < piece.size and 0 <= across < piece[down].size {
    piece[down][across]
  } else {
    Mark.same
  }
}

// A pane's marks and regions, before the later panes are cleared from them.
spec fn is_uncleared(
  marks: [List<Mark>],
  regions: [Region],
  before: Grid,
  after: Grid,
  area: Rect,
  own: Options,
) -> Bool {
  window = as_window(before, after, area)
  has_size(marks, window.width, window.height)
    and (every class: Mark {
      class is :same | :masked or counted(regions, class) == tally(marks, class)
    })
    and (every region in regions { is_right_region(region, before, after, area, own) })
    and every y, row in marks {
      every x, mark in row {
        (mark != :same)
            == is_differing(before, after, window.x + x, window.y + y, own.color_tolerance)
          and (mark == :masked) == (mark != :same and is_ignored(own.ignore, x, y))
          and has_its_reason(mark, window.x + x, window.y + y, regions, before, after, area, own)
      }
    }
}

// What `judge_pane` gives.
spec fn is_piece(
  piece: [List<Mark>],
  share: Share,
  before: Grid,
  after: Grid,
  pane: Pane,
  later: [Pane],
  options: Options,
) -> Bool {
  opaque

  (window, own) = (as_window(before, after, pane.area), settings(pane, options))
  has_size(piece, window.width, window.height)
    and share.counts.tallies(piece)
    and is_right_share(share, before, after, pane.area, own)
    and every y, row in piece {
      every x, mark in row {
        if is_in_any(later, window.x + x, window.y + y) {
          mark == :same
        } else {
          is_right_mark(
            mark,
            window.x + x,
            window.y + y,
            share.regions,
            before,
            after,
            pane.area,
            own,
          )
        }
      }
    }
}

// Each position has the mark that its owner gave it, or `:same` if that hasn't been judged yet.
spec fn is_made_of(
  marks: [List<Mark>],
  pieces: [Marks],
  before: Grid,
  after: Grid,
  panes: [Pane],
) -> Bool {
  pieces.size <= panes.size
    and has_size(marks, max(before.width, after.width), max(before.height, after.height))
    and every y, row in marks {
      every x, mark in row {
        at = owner(panes, x, y)
        mark
          == if at < pieces.size {
            mark_at(pieces[at], as_window(before, after, panes[at].area), x, y)
          } else {
            Mark.same
          }
      }
    }
}

proof fn cuts_speak_for_the_whole(
  marks: [List<Mark>],
  local: [Region],
  regions: [Region],
  before: Grid,
  after: Grid,
  area: Rect,
  own: Options,
) {
  require is_sorting_of(marks, local, as_cut(before, area), as_cut(after, area), own)
  require are_placed(regions, local, as_window(before, after, area))

  claim is_uncleared(marks, regions, before, after, area, own)

  prove every at, region in regions { is_right_region(region, before, after, area, own) } by {
    if as_cut(before, area) is some(was)
        and as_cut(after, area) is some(now)
        and region.kind == :moved {
      a_move_matches_in_the_whole(
        region,
        local[at],
        was,
        now,
        before,
        after,
        area,
        own.color_tolerance,
      )
    }
  }
}

proof fn placing_keeps_counts(regions: [Region], local: [Region], window: Rect, class: Mark) {
  require are_placed(regions, local, window)

  claim counted(regions, class) == counted(local, class)
}

proof fn a_move_matches_in_the_whole(
  region: Region,
  local: Region,
  was: Grid,
  now: Grid,
  before: Grid,
  after: Grid,
  area: Rect,
  tolerance: Int,
) {
  require as_cut(before, area) == was and as_cut(after, area) == now
  require is_placed(region, local, as_window(before, after, area))
  require matches_at(was, now, local.area, local.offset, tolerance)

  claim matches_at(before, after, region.area, region.offset, tolerance)
}

proof fn later_panes_are_left_out(
  uncleared: [List<Mark>],
  marks: [List<Mark>],
  share: Share,
  before: Grid,
  after: Grid,
  pane: Pane,
  later: [Pane],
  options: Options,
  own: Options,
) {
  spec window = as_window(before, after, pane.area)

  require is_uncleared(uncleared, share.regions, before, after, pane.area, own)
  require are_settings_of(own, pane, later, window, options)
  require has_size(marks, window.width, window.height) and every y, row in marks {
    every x, mark in row {
      mark == if is_in_any(later, window.x + x, window.y + y) { Mark.same } else { uncleared[y][x] }
    }
  }

  require share.counts.tallies(marks)
  require share.counts.differing
    == share.counts.masked
      + share.counts.smoothing
      + share.counts.moved
      + share.counts.color
      + share.counts.content

  claim is_piece(marks, share, before, after, pane, later, options)

  prove every class: Mark {
    class is :same | :masked or tally(marks, class) == tally(uncleared, class)
  } by {
    if class is not (:same | :masked) { same_places_give_the_same_tally(marks, uncleared, class) }
  }

  prove every class: Mark { tally(marks, class) >= 0 }
}

proof fn same_places_give_the_same_tally(a: [List<Mark>], b: [List<Mark>], class: Mark) {
  require a.size == b.size and every y, row in a {
    b[y].size == row.size and every x, mark in row { (mark == class) == (b[y][x] == class) }
  }

  claim tally(a, class) == tally(b, class)
}

proof fn one_more_piece(
  earlier: [List<Mark>],
  marks: [List<Mark>],
  pieces: [Marks],
  piece: Marks,
  share: Share,
  before: Grid,
  after: Grid,
  options: Options,
) {
  spec panes = with_rest(options)
  spec at = pieces.size

  require 0 < at < panes.size and is_made_of(earlier, pieces, before, after, panes)
  require is_piece(piece, share, before, after, panes[at], panes[at + 1..], options)

  spec window = as_window(before, after, panes[at].area)

  require is_pasted(marks, earlier, piece, window, window.height)

  claim is_made_of(marks, pieces + [piece], before, after, panes)

  prove every y, row in marks {
    every x, mark in row {
      if owner(panes, x, y) == at {
        mark == mark_at(piece, window, x, y)
      } else {
        mark == earlier[y][x]
      }
    }
  }
}

proof fn a_piece_marks_only_its_own(
  piece: [List<Mark>],
  share: Share,
  before: Grid,
  after: Grid,
  at: Int,
  options: Options,
  x: Int,
  y: Int,
) {
  spec panes = with_rest(options)

  require 0 <= at < panes.size
  require 0 <= x < max(before.width, after.width) and 0 <= y < max(before.height, after.height)
  require is_piece(piece, share, before, after, panes[at], panes[at + 1..], options)

  spec window = as_window(before, after, panes[at].area)
  spec mark = mark_at(piece, window, x, y)
  claim if window.covers(x, y) { owner(panes, x, y) >= at }
  claim if owner(panes, x, y) == at {
    is_right_mark(
      mark,
      x,
      y,
      share.regions,
      before,
      after,
      panes[at].area,
      settings(panes[at], options),
    )
  } else {
    mark == :same
  }
}

proof fn pieces_give_the_whole(
  marks: [List<Mark>],
  pieces: [Marks],
  shares: [Share],
  before: Grid,
  after: Grid,
  options: Options,
) {
  spec panes = with_rest(options)

  require shares.size == panes.size and pieces.size == panes.size
  require is_made_of(marks, pieces, before, after, panes)
  require every at in 0..panes.size {
    is_piece(pieces[at], shares[at], before, after, panes[at], panes[at + 1..], options)
  }

  claim is_rightly_judged(marks, shares, before, after, options)

  prove every at, share in shares {
    is_right_share(share, before, after, panes[at].area, settings(panes[at], options))
      and counts_its_own(share.counts, marks, before, after, at, options)
  } by {
    a_piece_counts_its_own(marks, pieces[at], share, before, after, at, options)
  }
}

proof fn a_piece_counts_its_own(
  marks: [List<Mark>],
  piece: [List<Mark>],
  share: Share,
  before: Grid,
  after: Grid,
  at: Int,
  options: Options,
) {
  spec panes = with_rest(options)

  require 0 <= at < panes.size
  require is_piece(piece, share, before, after, panes[at], panes[at + 1..], options)

  spec window = as_window(before, after, panes[at].area)
  spec width = max(before.width, after.width)
  spec height = max(before.height, after.height)

  require has_size(marks, width, height) and every y, row in marks {
    every x, mark in row {
      owner(panes, x, y) != at or mark == mark_at(piece, window, x, y)
    }
  }

  claim is_right_share(share, before, after, panes[at].area, settings(panes[at], options))
  claim counts_its_own(share.counts, marks, before, after, at, options)

  tolerance = settings(panes[at], options).color_tolerance
  prove has_size(piece, window.width, window.height) and share.counts.tallies(piece)
  prove every y in 0..height {
    every x in 0..width {
      (mark_at(piece, window, x, y) != :same)
        == (owner(panes, x, y) == at and is_differing(before, after, x, y, tolerance))
    }
  } by {
    a_piece_marks_only_its_own(piece, share, before, after, at, options, x, y)
  }

  count_in_window(
    piece,
    window,
    width,
    height,
    mark => mark != :same,
    (x, y) => {
      owner(panes, x, y) == at and is_differing(before, after, x, y, tolerance)
    },
  )

  prove every wanted: Mark {
    wanted == :same or tally(piece, wanted) == tally_in(marks, panes, at, wanted)
  } by {
    if wanted != :same {
      count_in_window(
        piece,
        window,
        width,
        height,
        mark => mark == wanted,
        (x, y) => { owner(panes, x, y) == at and has_mark(marks, x, y, wanted) },
      )
    }
  }
}

spec fn has_mark(marks: [List<Mark>], x: Int, y: Int, wanted: Mark) -> Bool {
  0 <= y < marks.size and 0 <= x < marks[y].size and marks[y][x] == wanted
}

// Counting in a piece is the same as counting in the whole picture, if nothing outside it counts.
proof fn count_in_window(
  piece: [List<Mark>],
  window: Rect,
  width: Int,
  height: Int,
  counts_mark: fn(Mark) -> Bool,
  counts_position: fn(Int, Int) -> Bool,
) {
  require 0 <= window.x and window.x + window.width <= width and 0 <= window.y and 0 <= height
  require has_size(piece, window.width, piece.size) and not counts_mark(:same)
  require every y in 0..height {
    every x in 0..width {
      counts_position(x, y) == counts_mark(mark_at(piece, window, x, y))
    }
  }

  claim piece[..min(max(height - window.y, 0), piece.size)].sum(row => row.count(counts_mark))
    == range_list(0, height).sum(y => range_list(0, width).count(x => counts_position(x, y)))

  decreases height

  if height > 0 {
    count_in_window(piece, window, width, height - 1, counts_mark, counts_position)
    down = height - 1 - window.y
    row: [Mark] = if 0 <= down < piece.size { piece[down] } else { [] }
    count_in_row(row, window.x, width, counts_mark, x => counts_position(x, height - 1))
  }
}

proof fn count_in_row(
  row: [Mark],
  left: Int,
  width: Int,
  counts_mark: fn(Mark) -> Bool,
  counts_column: fn(Int) -> Bool,
) {
  require 0 <= left and 0 <= width
  require every x in 0..width {
    counts_column(x) == (0 <= x - left < row.size and counts_mark(row[x - left]))
  }

  claim row[..min(max(width - left, 0), row.size)].count(counts_mark)
    == range_list(0, width).count(counts_column)
  decreases width

  if width > 0 {
    count_in_row(row, left, width - 1, counts_mark, counts_column)
  }
}
