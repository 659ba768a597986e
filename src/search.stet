// The search for the offset that a block has moved by.
import ./band { Band }
import ./geometry { Offset, Rect }
import ./rules { goes_at_most }

// Returns the shortest offset that passes a test, going at most `radius` along each axis.
pub fn nearest_offset(band: Band, radius: Size, fits: fn(Offset) -> Bool) -> Offset? {
  claim if result is some(offset) { offset != Offset {} and goes_at_most(offset, radius, radius) }

  reach_x = min(radius, band.area.width - 1)
  reach_y = min(radius, band.area.height - 1)
  for distance in 1..=reach_x + reach_y {
    rise = min(distance, reach_y)
    for dy in -rise..=rise {
      dx = distance - dy.abs()
      if dx > reach_x { continue }
      if fits(Offset { dx, dy }) { return Offset { dx, dy } }
      if dx > 0 and fits(Offset { dx: -dx, dy }) { return Offset { dx: -dx, dy } }
    }
  }

  none
}

// Tries areas at one offset after another. The pixel that spoiled the last try usually spoils the
// next, so it's looked at first. Otherwise a pattern with one flaw would be scanned at every
// offset.
pub type Matcher { culprits: [(Int, Int); 2] }

// The first pixel of `suspect` is the first to be looked at.
pub fn Matcher.new(suspect: Rect) -> Matcher { Matcher { culprits: [(suspect.x, suspect.y); 2] } }

// Whether all that was in `from` is now `offset` further on, within the band.
pub fn Matcher.has_moved(edit self, band: Band, from: Rect, offset: Offset) -> Bool {
  claim if result { band.shows_move(from, offset) }

  if not band.area.encloses(from) or not band.area.encloses(from.shifted(offset)) { return false }
  for (x, y) in @culprits {
    if from.has(x, y) and not pixel_moved(band, x, y, offset) { return false }
    (old_x, old_y) = (x - offset.dx, y - offset.dy)
    if from.has(old_x, old_y) and not pixel_moved(band, old_x, old_y, offset) { return false }
  }

  from.all_pixels((x, y) => {
    if pixel_moved(band, x, y, offset) { return true }
    @culprits = [(x, y), (x + offset.dx, y + offset.dy)]
    false
  })
}

// The same, for an area that has grown from a part that's known to have moved.
pub fn Matcher.has_rest_moved(
  edit self,
  band: Band,
  from: Rect,
  known: Rect,
  offset: Offset,
) -> Bool {
  proved require band.shows_move(known, offset)

  claim if result { band.shows_move(from, offset) }

  from.without(known).all(part => @has_moved(band, part, offset))
}

fn pixel_moved(band: Band, x: Int, y: Int, offset: Offset) -> Bool {
  claim result == band.shows_pixel_move(x, y, offset)

  band.are_alike(band.old_color(x, y), band.new_color(x + offset.dx, y + offset.dy))
}
