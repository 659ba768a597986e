// Sorts the differences within one band of rows.
import ./band { Band }
import ./clean_moves { find_clean_moves }
import ./coverage { Coverage }
import ./geometry { Offset, Rect, is_in }
import ./groups { Group, add_pixel, group_runs, pixel_count, runs_where }
import ./marks { Marks, is_all_content }
import ./moves { Move, find_move }
import ./options { BandOptions, Percent }
import ./recolor { is_recolored }
import ./regions { Finding, Kind }
import ./rules { matches_at }
import ./scrolls { find_scroll, middle }
import ./smoothing { is_softened }
import ./soft_edges { are_smoothed }

// Many pixels of a changed word look softened, but seldom more than seven in eight.
const soft_pixels_per_hard = 7

pub fn changed_runs(band: Band, marks: Marks) -> List<Rect> {
  claim if band.shift == 0 {
    every run in result { is_all_content(marks, run) }
  }

  runs_where([band.area], (x, y) => {
    // Marks compare each position with itself, so they only describe a band that stayed in place.
    if band.shift == 0 { marks[y][x] == :content } else { band.has_changed(x, y) }
  })
}

pub fn examine(band: Band, marks: Marks, options: BandOptions) -> List<Finding> {
  claim every finding in result {
    finding.suits(band, options.search_radius)
      and finding.holds_its_parts()
      and finding.hides_no_change(
        band.before, band.after, band.tolerance, options.smoothing_strength,
      )
  }

  claim if band.shift == 0 {
    every finding in result { not finding.is_real() or finding.has_content(marks) }
  }

  changes = changed_runs(band, marks)
  groups = group_runs(changes, options.merge_gap)
  var findings = List<Finding>(), used = Coverage(band.area), moved = Coverage(band.area)
  for move in clean_moves(band, groups, marks, options) {
    for end in [move.from, move.to()] {
      used.add(end)
      moved.add(end)
    }

    findings.push(moved_finding(band, move, move.from, move.to()))
  }

  // What's left is tried a group at a time, for moves that aren't clean.
  for group in groups {
    if group.runs.any(run => used.touches(run)) or is_all_soft(band, group.runs, options) {
      continue
    }

    (move, old_part, new_part) = search_nearby(band, group, options.search_radius) else continue

    // If two moves could share an end, a block that was duplicated or lost would count as moved.
    ends = [move.from, move.to()]
    if ends.any(end => used.touches(end)) { continue }
    for end in ends { used.add(end) }
    for area in [old_part, new_part] { moved.add(area) }
    findings.push(moved_finding(band, move, old_part, new_part))
  }

  rest = runs_where(changes, (x, y) => not moved.has(x, y))
  prove every run in rest { run.height == 1 and run.width > 0 }
  prove if band.shift == 0 {
    every run in rest { is_all_content(marks, run) }
  }

  for group in group_runs(rest, options.merge_gap) {
    findings.append(classify(band, group, options))
  }

  findings
}

// A block that only differs by smoothing, or in ignored areas, is left out.
pub fn clean_moves(band: Band, groups: [Group], marks: Marks, options: BandOptions) -> List<Move> {
  claim every move in result { move.is_sound(band, options.search_radius) }

  moves = if band.shift != 0 or not options.has_ignored_areas {
    find_clean_moves(band, groups, options.search_radius)
  } else {
    with_ignored = runs_where([band.area], (x, y) => marks[y][x] != :same)
    find_clean_moves(band, group_runs(with_ignored, options.merge_gap), options.search_radius)
  }

  moves.filter(move => not [move.from, move.to()].all(area => {
    is_all_soft(band, changed_runs(Band { ..band, area }, marks), options)
  }))
}

pub fn moved_finding(band: Band, move: Move, old_part: Rect, new_part: Rect) -> Finding {
  proved require band.shows_move(move.from, move.offset)

  claim matches_at(band.before, band.after, result.area, result.offset, band.tolerance)

  offset = Offset { dx: move.offset.dx, dy: move.offset.dy + band.shift }
  parts: List<Rect> = [old_part.shifted(band.offset().reversed()), new_part]
  Finding { kind: :moved, area: move.to(), offset, parts, push: band.shift }
}

// Returns a move that accounts for a group, and the area that it explains in each picture.
fn search_nearby(band: Band, group: Group, radius: Size) -> (Move, Rect, Rect)? {
  claim if result is some((move, old_part, new_part)) {
    move.from.includes(old_part) and move.from.includes_shifted(new_part, move.offset.reversed())
  }

  claim if result is some((move, _, _)) { move.is_sound(band, radius) }

  if find_move(band, group, radius) is some(move) { return (move, move.from, move.to()) }
  scroll = try find_scroll(band, group, radius)
  (scroll, middle(scroll), middle(scroll))
}

fn is_all_soft(band: Band, runs: [Rect], options: BandOptions) -> Bool {
  runs.all(run => run.all_pixels((x, y) => is_softened(band, x, y, options.smoothing_strength)))
}

// A real change takes its soft fringe with it. But in a group that's nearly all smoothing, such as
// a paragraph with one new letter, the real changes get regions of their own.
fn classify(band: Band, group: Group, options: BandOptions) -> List<Finding> {
  proved require group.runs.size > 0
  proved require every run in group.runs {
    run.height == 1 and run.width > 0 and group.area.includes(run)
  }

  claim every finding in result {
    finding.suits(band, options.search_radius)
      and finding.holds_its_parts()
      and finding.hides_no_change(
        band.before, band.after, band.tolerance, options.smoothing_strength,
      )
  }

  // A real change starts at one of the group's pixels.
  claim every finding in result {
    if band.shift == 0 and finding.is_real() {
      finding.parts.first() is some(part)
        and part.covers(part.x, part.y)
        and is_in(group.runs, part.x, part.y)
    }
  }

  (soft, hard) = split_by_softness(band, group.runs, options.smoothing_strength)
  if pixel_count(soft) <= pixel_count(hard) * soft_pixels_per_hard {
    return [real_change(band, group)]
  }

  var findings = group_runs(hard, options.merge_gap).map(core => real_change(band, core))
  findings.push(finding_of(band, Group { area: group.area, runs: soft }, :smoothing))
  findings
}

// Returns the pixels that are softened, and the rest.
fn split_by_softness(band: Band, runs: [Rect], strength: Percent) -> (List<Rect>, List<Rect>) {
  proved require every run in runs { run.height == 1 }

  claim every run in result.1 {
    run.width > 0 and run.height == 1 and is_in(runs, run.x, run.y)
  }

  claim every part in result.0 + result.1 {
    every x in part.x..part.x + part.width { is_in(runs, x, part.y) }
  }

  claim strength > 0 or result.0.is_empty()
  claim if band.shift == 0 {
    are_smoothed(result.0, band.before, band.after, band.tolerance, strength)
  }

  var soft = List<Rect>(), hard = List<Rect>()
  for run in runs {
    invariant every each in soft { each.height == 1 }

    for x in run.x..run.right() {
      invariant every each in soft { each.height == 1 }

      if is_softened(band, x, run.y, strength) {
        add_pixel(edit soft, x, run.y)
      } else {
        add_pixel(edit hard, x, run.y)
      }
    }
  }

  (soft, hard)
}

fn real_change(band: Band, take group: Group) -> Finding {
  proved require every run in group.runs { group.area.includes(run) }

  kind: Kind = if is_recolored(band, group.runs) { :color } else { :content }
  finding_of(band, group, kind)
}

fn finding_of(band: Band, take group: Group, kind: Kind) -> Finding {
  proved require every run in group.runs { group.area.includes(run) }

  claim result.holds_its_parts()

  parts = band.positions(take group.runs)
  is_notable = kind != :smoothing
  Finding { kind, area: group.area, offset: band.offset(), parts, push: band.shift, is_notable }
}
