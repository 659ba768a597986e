// The search for the offset that a block has moved by.
import ./band { Band }
import ./geometry { Offset }

// Returns the shortest offset that passes a test, going at most `radius` along each axis.
pub fn nearest_offset(band: Band, radius: Size, fits: fn(Offset) -> Bool) -> Offset? {
  reach_x = min(radius, band.area.width - 1)
  reach_y = min(radius, band.area.height - 1)
  for distance in 1..=reach_x + reach_y {
    rise = min(distance, reach_y)
    for dy in -rise..=rise {
      dx = distance - dy.abs()
      if dx > reach_x { continue }
      if fits(Offset { dx, dy }) { return Offset { dx, dy } }
      if dx > 0 and fits(Offset { dx: -dx, dy }) { return Offset { dx: -dx, dy } }
    }
  }

  none
}
