// Rows of the two pictures, laid over each other so that they can be compared pixel by pixel.
import ./geometry { Rect }
import ./grid { Color, Grid }

pub data Band { before: read Grid, after: read Grid, area: Rect, tolerance: u8 }

pub fn Band.old_color(self, x: Int, y: Int) -> Color { @before.rows[y][x] }
pub fn Band.new_color(self, x: Int, y: Int) -> Color { @after.rows[y][x] }

pub fn Band.are_alike(self, a: Color, b: Color) -> Bool { a.distance(b) <= @tolerance }

pub fn Band.has_changed(self, x: Int, y: Int) -> Bool {
  not @are_alike(@old_color(x, y), @new_color(x, y))
}
