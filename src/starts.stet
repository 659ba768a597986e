// Where the search for a block that moved cleanly starts.
//
// A block's first difference, in reading order, has the background just above it. That tells ink
// from background, and so whether the pixel left or arrived.
import ./band { Band }
import ./geometry { Offset, Rect }
import ./grid { Color }
import ./groups { Group }
import ./search { pixel_moved }

// A group's first pixel, and the backgrounds that it may be on. There's usually one.
pub data Start { x: Int, y: Int, backgrounds: List<Color> }

// The pixel was either uncovered or covered, so one of its own colors is the background, and the
// rows above say which. Only under a soft edge might it be neither.
pub fn Start.new(band: Band, group: Group) -> Start {
  run = group.runs[0]
  above = colors_above(band, run)
  own = [band.old_color(run.x, run.y), band.new_color(run.x, run.y)]
  var backgrounds = own.filter(color => above.is_empty() or has_like(band, above, color))
  if above.last() is some(farthest) { backgrounds.push_unique(farthest) }
  for color in above {
    if not has_like(band, backgrounds, color) { backgrounds.push(color) }
  }

  Start { x: run.x, y: run.y, backgrounds }
}

// The color of the nearest flat row above a run. With a tolerance, that may be a soft edge that
// doesn't differ, so the colors that it fades through follow.
fn colors_above(band: Band, run: Rect) -> List<Color> {
  var colors = List<Color>()
  for y in reverse band.area.y..run.y {
    row = band.area.overlap(Rect(run.x - 1, y, run.width + 2, 1))
    color = band.old_color(row.x, y)
    if colors.last() is some(below) {
      if band.tolerance == 0 or not band.are_alike(color, below) { break }
      if color != below { colors.push(color) }
    } else if is_all(band, row, color) {
      colors.push(color)
    }
  }

  colors
}

fn is_all(band: Band, area: Rect, color: Color) -> Bool {
  area.all_pixels((x, y) => {
    band.are_alike(band.old_color(x, y), color) and band.are_alike(band.new_color(x, y), color)
  })
}

fn has_like(band: Band, colors: [Color], color: Color) -> Bool {
  colors.any(each => band.are_alike(each, color))
}

// Whether a differing pixel is in its block's new place.
pub fn has_arrived(band: Band, x: Int, y: Int, background: Color) -> Bool {
  not band.are_alike(band.new_color(x, y), background)
}

// Whether it's in the old place. With a tolerance, both of its colors may pass for the background,
// and it still has to be in one.
pub fn has_left(band: Band, x: Int, y: Int, background: Color) -> Bool {
  not band.are_alike(band.old_color(x, y), background) or not has_arrived(band, x, y, background)
}

// Whether a move could explain the pixel. This rules out most, and quickly.
pub fn Start.allows(self, band: Band, offset: Offset, background: Color) -> Bool {
  if not has_like(band, @backgrounds, background) { return false }
  step = if has_left(band, @x, @y, background) { Offset {} } else { offset }
  (x, y) = (@x - step.dx, @y - step.dy)
  band.area.has(x, y)
    and band.area.has(x + offset.dx, y + offset.dy)
    and pixel_moved(band, x, y, offset)
}

// All the offsets within a radius that it allows, from the shortest up.
pub fn Start.offsets(self, band: Band, radius: Size, background: Color) -> List<Offset> {
  is_old = has_left(band, @x, @y, background)
  ink = if is_old { band.old_color(@x, @y) } else { band.new_color(@x, @y) }
  reach = min(radius, max(band.area.width, band.area.height))
  nearby = band.area.overlap(Rect(@x, @y, 1, 1).grown(reach))
  var offsets = List<Offset>()
  for y in nearby.y..nearby.bottom() {
    other = if is_old { band.after.rows[y][..] } else { band.before.rows[y - band.shift][..] }
    for at, color in other[nearby.x..nearby.right()] {
      if not band.are_alike(color, ink) { continue }
      away = Offset { dx: nearby.x + at - @x, dy: y - @y }
      offsets.push(if is_old { away } else { away.reversed() })
    }
  }

  offsets.sorted_by(offset => offset.length())
}
