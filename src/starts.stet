// What a group of differences says about a clean move that it's part of.
//
// A block's first difference, in reading order, has the background just above it. That tells ink
// from background, and so where to look for the other end of the move.
import ./band { Band }
import ./geometry { Offset, Rect, nowhere }
import ./grid { Color }
import ./groups { Group }
import ./moves { Seed }
import ./noise { noise_in }
import ./rules { goes_at_most }
import ./versions { Version }

// The backgrounds that a group may be on. There's usually one. Its first pixel was uncovered or
// covered, so one of that pixel's own colors is the background, unless a soft edge lies over it.
pub fn backgrounds(band: Band, group: Group) -> List<Color> {
  run = group.runs[0]
  own: List<Color> = [band.old_color(run.x, run.y), band.new_color(run.x, run.y)]
  row = flat_row_above(band, run) else return own
  above = fade_above(band, row.x, row.y)
  farthest = above[above.size - 1]

  // If it has no ink on the likeliest one, another guess could only pass a faint change as a move.
  if is_within(band, group, farthest, band.tolerance) { return [] }

  // A soft edge that moved has changed a little all around. A lone speck is on the color it's in.
  if is_within(band, group, above[0], 2 * Int(band.tolerance))
      and noise_in(band, [band.around(group.area, 2)]).pixel_count == 0 {
    return [above[0]]
  }

  var found = own.filter(color => above.has(color))
  found.push_unique(farthest)
  for color in above {
    if not found.any(each => band.are_alike(each, color)) { found.push(color) }
  }

  found
}

// The nearest row above a run that's all one color in both pictures, and a pixel wider on each
// side.
fn flat_row_above(band: Band, run: Rect) -> Rect? {
  for y in reverse band.area.y..run.y {
    row = band.area.overlap(Rect(run.x - 1, y, run.width + 2, 1))
    if is_all(band, row, band.old_color(row.x, y)) { return row }
  }

  none
}

// With a tolerance, a flat row may be a soft edge that doesn't differ. This returns a pixel's
// color, and those that it fades through on the way up.
fn fade_above(band: Band, x: Int, bottom: Int) -> List<Color> {
  var colors: List<Color> = [band.old_color(x, bottom)]
  for y in reverse band.area.y..bottom {
    (color, below) = (band.old_color(x, y), band.old_color(x, y + 1))
    if band.tolerance == 0 or not band.are_alike(color, below) { break }
    if color != below { colors.push(color) }
  }

  colors
}

fn is_all(band: Band, area: Rect, color: Color) -> Bool {
  area.all_pixels((x, y) => {
    band.are_alike(band.old_color(x, y), color) and band.are_alike(band.new_color(x, y), color)
  })
}

// Whether most pixels at some distance from a group have changed a little, within the tolerance.
pub fn is_amid_noise(band: Band, group: Group, distance: Size) -> Bool {
  sides = band.around(group.area, distance).outline()
  noise_in(band, sides).pixel_count * 2 > sides.sum(side => side.width * side.height)
}

// With a tolerance, a group may have no ink at all, or only faint ink, which can match a pixel that
// passes for the background.
pub type Strength = blank | faint | clear

// A group's ink on some background.
pub data Start { seed: Seed, strength: Strength }

pub fn Start.new(band: Band, group: Group, background: Color) -> Start {
  var old_ink = nowhere, new_ink = nowhere
  for run in group.runs {
    old_ink = old_ink.hull(trimmed(run, x => has_left(band, x, run.y, background)))
    new_ink = new_ink.hull(trimmed(run, x => has_arrived(band, x, run.y, background)))
  }

  seed = Seed { background, old_ink, new_ink }
  strength: Strength = if is_within(band, group, background, band.tolerance) {
    :blank
  } else if is_within(band, group, background, 2 * Int(band.tolerance)) {
    :faint
  } else {
    :clear
  }

  Start { seed, strength }
}

fn is_within(band: Band, group: Group, background: Color, limit: Int) -> Bool {
  group.runs.all(run => run.all_pixels((x, y) => {
    max(band.old_color(x, y).distance(background), band.new_color(x, y).distance(background))
      <= limit
  }))
}

// The part of a run from the first pixel that's wanted to the last.
fn trimmed(run: Rect, is_wanted: fn(Int) -> Bool) -> Rect {
  var left = run.x, right = run.right()
  while left < right and not is_wanted(left) { left += 1 }
  while left < right and not is_wanted(right - 1) { right -= 1 }
  Rect.between(left, run.y, right, run.bottom())
}

// Whether a differing pixel is in its block's new place.
fn has_arrived(band: Band, x: Int, y: Int, background: Color) -> Bool {
  not band.are_alike(band.new_color(x, y), background)
}

// Whether it's in the old place. With a tolerance, both of its colors may pass for the background,
// and it still has to be in one.
fn has_left(band: Band, x: Int, y: Int, background: Color) -> Bool {
  not band.are_alike(band.old_color(x, y), background) or not has_arrived(band, x, y, background)
}

// The offsets within a radius that would explain a group's first pixel.
pub fn likely_offsets(band: Band, group: Group, background: Color, radius: Size) -> List<Offset> {
  claim every offset in result { goes_at_most(offset, radius, radius) }

  Rect { x, y, .. } = group.runs[0]
  version: Version = if has_left(band, x, y, background) { :old } else { :new }
  ink = band.color(version, x, y)
  nearby = band.around(Rect(x, y, 1, 1), radius)
  var offsets = List<Offset>()
  for row in nearby.y..nearby.bottom() {
    for at, color in band.row(version.other(), row)[nearby.x..nearby.right()] {
      if not band.are_alike(color, ink) { continue }
      away = Offset { dx: nearby.x + at - x, dy: row - y }
      offsets.push(version.way_out(away))
    }
  }

  offsets
}
