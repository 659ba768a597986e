// Judges the rest and each pane on its own, and puts their marks together.
part proofs/panes, proofs/pane_pairs

import ./geometry { Offset, Rect, nowhere }
import ./grid { Grid, as_cut, as_shown, cut, is_opaque, multiplied_by_alpha }
import ./marks { Counts, Mark, Marks, are_faithful, covers_strip, tally, tally_is_zero_if_absent }
import ./options { Options, Pane, rest_pane }
import ./pane_rules {
  differ_only_in_shifts, differing_in, is_past_either, is_smoothed_within, owner, pixels_in,
  settings, tally_in, with_rest,
}
import ./regions { Region, counted, is_in_pushed_region, is_in_region, is_sound }
import ./rules { goes_at_most, has_pixel, is_differing, is_ignored, matches_at, pixels_match }
import ./safeguards/overlays { Overlay }
import ./soft_edges { is_smoothed }
import ./stages {
  Sorted, adds_up, alignment_is_needless, has_no_real_change, sort_differences, sort_strip,
}

// What one pane, or the rest, has of the differences.
pub data Share { counts: Counts, regions: List<Region> }

// The first share is the rest's.
pub data Judged { marks: Marks, shares: List<Share> }

// Every step after this sees colors that are multiplied by alpha. Opaque pictures need no copies.
pub fn judge_as_shown(before: Grid, after: Grid, options: Options) -> Judged {
  claim is_rightly_judged(result.marks, result.shares, as_shown(before), as_shown(after), options)
  claim come_from_each_pane(result.shares, as_shown(before), as_shown(after), options)

  if is_opaque(before) and is_opaque(after) { return judge_all(before, after, options) }
  judge_all(multiplied_by_alpha(before), multiplied_by_alpha(after), options)
}

fn judge_all(before: Grid, after: Grid, options: Options) -> Judged {
  claim is_rightly_judged(result.marks, result.shares, before, after, options)
  claim come_from_each_pane(result.shares, before, after, options)

  var marks = Marks(), shares = List<Share>()
  panes = [rest_pane()] + options.panes
  spec var pieces: [Marks] = []
  for at, pane in panes {
    invariant shares.size == at and pieces.size == at

    // Each position has its owner's mark, or is `:same` until that pane's turn.
    invariant at == 0 or is_made_of(marks, pieces, before, after, panes)

    (own_marks, share) = judge_pane(before, after, pane, panes[at + 1..], options)
    spec earlier = marks
    spec piece = own_marks
    if at == 0 {
      // The rest's marks cover both pictures.
      marks = own_marks
    } else {
      paste(edit marks, own_marks, window_of(before, after, pane.area))
      proof one_more_piece(earlier, marks, pieces, piece, share, before, after, options)
    }

    shares.push(share)
    spec pieces = pieces + [piece]
  }

  proof pieces_give_the_whole(marks, pieces, shares, before, after, options)
  Judged { marks, shares }
}

// The marks cover the pane's window, and are `:same` wherever a later pane is.
fn judge_pane(
  before: Grid,
  after: Grid,
  pane: Pane,
  later: [Pane],
  options: Options,
) -> (Marks, Share) {
  claim is_piece(result.0, result.1, before, after, pane, later, options)

  window = window_of(before, after, pane.area)
  own = settings_of(pane, later, window, options)
  sorted =
    sort_within(before, after, pane.area, own, overlays_on(pane.area, window, later, options))
  regions = placed(sorted.regions, window)
  proof cuts_speak_for_the_whole(
    sorted.marks, sorted.regions, regions, before, after, pane.area, own,
  )
  spec uncleared = sorted.marks
  marks = cleared(take sorted.marks, seen_through(window, later.map(each => each.area)))
  share = Share { counts: Counts.of(marks), regions }
  proof later_panes_are_left_out(uncleared, marks, share, before, after, pane, later, options, own)
  (marks, share)
}

// The smallest rectangle around the pixels that the pictures have in an area.
fn window_of(before: Grid, after: Grid, area: Rect) -> Rect {
  claim result == as_window(before, after, area)

  before.bounds().overlap(area).hull(after.bounds().overlap(area))
}

// The options for comparing pictures that are cut to a window of a pane.
fn settings_of(pane: Pane, later: [Pane], window: Rect, options: Options) -> Options {
  claim are_settings_of(result, pane, later, window, options)

  Options {
    color_tolerance: pane.color_tolerance else options.color_tolerance,
    ignore: seen_through(window, options.ignore + later.map(each => each.area)),
    merge_gap: pane.merge_gap else options.merge_gap,
    smoothing_strength: pane.smoothing_strength else options.smoothing_strength,
    search_radius: pane.search_radius else options.search_radius,
    max_row_shift: pane.max_row_shift else options.max_row_shift,
  }
}

// Their row shifts are left out, so a dispute ends the same way whatever those are.
fn overlays_on(area: Rect, window: Rect, later: [Pane], options: Options) -> List<Overlay> {
  // Only the rest has every pane after it. It sees the whole of both pictures, so nothing can cross
  // into a pane from out of its sight, even if that pane starts at a negative position.
  is_rest = later.size == options.panes.size
  var overlays = List<Overlay>()
  for at, pane in later {
    shared = window.overlap(pane.area)
    if shared.is_empty() { continue }
    overlays.push(Overlay {
      area: shared.shifted(Offset { dx: -window.x, dy: -window.y }),
      options: Options { ..settings_of(pane, later[at + 1..], shared, options), max_row_shift: 0 },

      // This goes by the rectangles, since the pane can't know what the pictures have out there.
      reaches_outside: not is_rest and not area.encloses(pane.area),
    })
  }

  overlays
}

// The parts of some areas that are in a window, measured from its corner.
fn seen_through(window: Rect, areas: [Rect]) -> List<Rect> {
  claim every y in 0..window.height {
    every x in 0..window.width {
      is_ignored(result, x, y) == is_ignored(areas, window.x + x, window.y + y)
    }
  }

  areas
    .map(area => window.overlap(area))
    .filter(part => not part.is_empty())
    .map(part => part.shifted(Offset { dx: -window.x, dy: -window.y }))
}

fn sort_within(
  before: Grid,
  after: Grid,
  area: Rect,
  options: Options,
  overlays: [Overlay],
) -> Sorted {
  claim is_sorting_of(
    result.marks,
    result.regions,
    as_cut(before, area),
    as_cut(after, area),
    options,
  )

  // This saves the rest from copying both pictures.
  whole = before.bounds().hull(after.bounds())
  if whole.overlap(area) == whole { return sort_differences(before, after, options, overlays) }

  match (cut(before, area), cut(after, area)) {
    (some(was), some(now)) => sort_differences(was, now, options, overlays)
    (some(was), none) => sort_strip(:removed, was, options)
    (none, some(now)) => sort_strip(:inserted, now, options)
    (none, none) => Sorted { marks: [], regions: [] }
  }
}

// Gives regions their positions in the whole picture.
fn placed(regions: [Region], window: Rect) -> List<Region> {
  claim are_placed(result, regions, window)

  corner = Offset { dx: window.x, dy: window.y }
  regions.map(region => Region { ..region, area: region.area.shifted(corner) })
}

fn cleared(take marks: Marks, areas: [Rect]) -> Marks {
  claim is_cleared(result, old marks, areas)

  for area in areas { clear(edit marks, area) }

  marks
}

fn clear(edit marks: Marks, area: Rect) {
  claim marks.size == (old marks).size and every y, row in old marks {
    marks[y].size == row.size and every x, mark in row {
      marks[y][x] == if area.covers(x, y) { Mark.same } else { mark }
    }
  }

  for y in area.y..area.bottom() { marks[y][area.x..area.right()].fill(:same) }
}

fn paste(edit marks: Marks, piece: Marks, window: Rect) {
  proved require has_size(piece, window.width, window.height)

  claim is_pasted(marks, old marks, piece, window, window.height)

  for y, row in piece { marks[window.y + y][window.x..window.right()].copy_from(row) }
}
