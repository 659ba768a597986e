// Judges the rest and each pane on its own, and puts their marks together.
import ./disputes { Overlay }
import ./geometry { Offset, Rect }
import ./grid { Grid, cut, is_opaque, multiplied_by_alpha }
import ./marks { Counts, Marks }
import ./options { Options, Pane, rest_pane }
import ./regions { Region }
import ./stages { Sorted, sort_differences, sort_strip }

// What one pane, or the rest, has of the differences.
pub data Share { counts: Counts, regions: List<Region> }

// The first share is the rest's.
pub data Judged { marks: Marks, shares: List<Share> }

// Every step after this sees colors that are multiplied by alpha. Opaque pictures need no copies.
pub fn judge_as_shown(before: Grid, after: Grid, options: Options) -> Judged {
  if is_opaque(before) and is_opaque(after) { return judge_all(before, after, options) }
  judge_all(multiplied_by_alpha(before), multiplied_by_alpha(after), options)
}

fn judge_all(before: Grid, after: Grid, options: Options) -> Judged {
  var marks = Marks(), shares = List<Share>()
  panes = [rest_pane()] + options.panes
  for at, pane in panes {
    (own_marks, share) = judge_pane(before, after, pane, panes[at + 1..], options)
    shares.push(share)
    if at == 0 {
      marks = own_marks
    } else {
      paste(edit marks, own_marks, window_of(before, after, pane.area))
    }
  }

  Judged { marks, shares }
}

// The marks cover the pane's window, and are `:same` wherever a later pane is.
fn judge_pane(
  before: Grid,
  after: Grid,
  pane: Pane,
  later: [Pane],
  options: Options,
) -> (Marks, Share) {
  window = window_of(before, after, pane.area)
  settings = settings_of(pane, later, window, options)
  var sorted = sort_within(before, after, pane.area, settings, overlays_on(window, later, options))
  for hole in seen_through(window, later.map(each => each.area)) { clear(edit sorted.marks, hole) }
  corner = Offset { dx: window.x, dy: window.y }
  regions = sorted.regions.map(region => Region { ..region, area: region.area.shifted(corner) })
  counts = Counts.of(sorted.marks)
  (take sorted.marks, Share { counts, regions })
}

// The smallest rectangle around the pixels that the pictures have in an area.
fn window_of(before: Grid, after: Grid, area: Rect) -> Rect {
  before.bounds().overlap(area).hull(after.bounds().overlap(area))
}

// The options for comparing pictures that are cut to a window of a pane.
fn settings_of(pane: Pane, later: [Pane], window: Rect, options: Options) -> Options {
  Options {
    color_tolerance: pane.color_tolerance else options.color_tolerance,
    ignore: seen_through(window, options.ignore + later.map(each => each.area)),
    merge_gap: pane.merge_gap else options.merge_gap,
    smoothing_strength: pane.smoothing_strength else options.smoothing_strength,
    search_radius: pane.search_radius else options.search_radius,
    max_row_shift: pane.max_row_shift else options.max_row_shift,
  }
}

// Their rows aren't aligned, so a dispute ends the same way whatever the row shifts are.
fn overlays_on(window: Rect, later: [Pane], options: Options) -> List<Overlay> {
  var overlays = List<Overlay>()
  for at, pane in later {
    shared = window.overlap(pane.area)
    if shared.is_empty() { continue }
    overlays.push(Overlay {
      area: shared.shifted(Offset { dx: -window.x, dy: -window.y }),
      options: Options { ..settings_of(pane, later[at + 1..], shared, options), max_row_shift: 0 },
    })
  }

  overlays
}

// The parts of some areas that are in a window, measured from its corner.
fn seen_through(window: Rect, areas: [Rect]) -> List<Rect> {
  areas
    .map(area => window.overlap(area))
    .filter(part => not part.is_empty())
    .map(part => part.shifted(Offset { dx: -window.x, dy: -window.y }))
}

fn sort_within(
  before: Grid,
  after: Grid,
  area: Rect,
  options: Options,
  overlays: [Overlay],
) -> Sorted {
  // This saves the rest from copying both pictures.
  whole = before.bounds().hull(after.bounds())
  if whole.overlap(area) == whole { return sort_differences(before, after, options, overlays) }

  match (cut(before, area), cut(after, area)) {
    (some(was), some(now)) => sort_differences(was, now, options, overlays)
    (some(was), none) => sort_strip(:removed, was, options)
    (none, some(now)) => sort_strip(:inserted, now, options)
    (none, none) => Sorted { marks: [], regions: [] }
  }
}

fn clear(edit marks: Marks, area: Rect) {
  for y in area.y..area.bottom() { marks[y][area.x..area.right()].fill(:same) }
}

fn paste(edit marks: Marks, piece: Marks, window: Rect) {
  for y, row in piece { marks[window.y + y][window.x..window.right()].copy_from(row) }
}
