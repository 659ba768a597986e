// Measures the changes that are within the tolerance, and so aren't differences.
import ./band { Band }
import ./geometry { Rect }

// How many pixels changed within the tolerance, and how far apart their changes are. Noise goes
// both ways, so it has no spread if they only got lighter, or only darker.
pub data Noise { pixel_count: Int, spread: Int }

pub fn noise_in(band: Band, areas: [Rect]) -> Noise {
  var lowest = 0, highest = 0, pixel_count = 0
  for area in areas {
    for y in area.y..area.bottom() {
      old_row = band.row(:old, y)[area.x..area.right()]
      new_row = band.row(:new, y)[area.x..area.right()]

      // This is asked at every offset that a speck matches at, and most rows near one are
      // untouched.
      if old_row == new_row { continue }
      for at, was in old_row {
        now = new_row[at]
        if was == now or not band.are_alike(was, now) { continue }
        pixel_count += 1
        for channel, level in was.channels() {
          change = Int(now.channels()[channel]) - Int(level)
          (lowest, highest) = (min(lowest, change), max(highest, change))
        }
      }
    }
  }

  Noise { pixel_count, spread: if lowest < 0 < highest { highest - lowest } else { 0 } }
}
