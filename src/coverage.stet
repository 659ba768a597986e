// A set of pixels within some bounds, which grows a rectangle at a time.
import ./geometry { Rect }

pub type Coverage { bounds: Rect, rows: List<List<Bool>> }

pub fn Coverage.new(bounds: Rect) -> Coverage {
  Coverage { bounds, rows: List.filled(bounds.height, List.filled(bounds.width, false)) }
}

pub fn Coverage.add(edit self, area: Rect) {
  left = area.x - @bounds.x
  for y in area.y..area.bottom() { @rows[y - @bounds.y][left..left + area.width].fill(true) }
}

pub fn Coverage.has(self, x: Int, y: Int) -> Bool { @rows[y - @bounds.y][x - @bounds.x] }

pub fn Coverage.touches(self, area: Rect) -> Bool { not area.all_pixels((x, y) => not @has(x, y)) }
