// Rows of the two pictures, laid over each other so that they can be compared pixel by pixel.
import ./geometry { Offset, Rect }
import ./grid { Color, Grid }

pub data Band { before: read Grid, after: read Grid, area: Rect, tolerance: u8 }

pub fn Band.old_color(self, x: Int, y: Int) -> Color { @before.rows[y][x] }
pub fn Band.new_color(self, x: Int, y: Int) -> Color { @after.rows[y][x] }

pub fn Band.are_alike(self, a: Color, b: Color) -> Bool { a.distance(b) <= @tolerance }

pub fn Band.has_changed(self, x: Int, y: Int) -> Bool {
  not @are_alike(@old_color(x, y), @new_color(x, y))
}

// Whether all that was in `from` is now `offset` further on, within the band.
pub fn Band.has_moved(self, from: Rect, offset: Offset) -> Bool {
  @area.encloses(from) and @area.encloses(from.shifted(offset)) and from.all_pixels((x, y) => {
    @are_alike(@old_color(x, y), @new_color(x + offset.dx, y + offset.dy))
  })
}
