// Helpers that draw the pictures for the other tests.
import shotjudge { Color, Grid, Kind, Rect, Report }

pub const white = Color(255, 255, 255)
pub const black = Color(0, 0, 0)
pub const red = Color(220, 30, 30)
pub const blue = Color(30, 60, 220)

pub fn gray(level: u8) -> Color { Color(level, level, level) }

// A white page with some boxes painted on it, in order.
pub fn page(width: Int, height: Int, boxes: [(Rect, Color)] = []) -> Grid {
  var grid = Grid.filled(width, height, white)
  for (area, color) in boxes { grid.fill(area, color) }
  grid
}

pub fn found(report: Report) -> List<(Kind, Rect)> {
  report.regions.map(region => (region.kind, region.area))
}
