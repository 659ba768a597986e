// Rows of the two pictures, laid over each other so that they can be compared pixel by pixel.
import ./alignment { Stretch }
import ./geometry { Offset, Rect }
import ./grid { Color, Grid }
import ./rules { pixels_match }
import ./versions { Version }

// Positions are those of the second picture. In the first, the same rows are `shift` higher.
pub data Band { before: read Grid, after: read Grid, area: Rect, shift: Int, tolerance: u8 }

pub fn Band.new(before: Grid, after: Grid, rows: Stretch, tolerance: u8) -> Band {
  area = Rect(0, rows.top, min(before.width, after.width), rows.height)
  Band { before, after, area, shift: rows.shift, tolerance }
}

pub fn Band.offset(self) -> Offset { Offset { dy: @shift } }

// The positions that some areas of the band take up, in either picture.
pub fn Band.positions(self, take areas: List<Rect>) -> List<Rect> {
  if @shift != 0 {
    areas.append(areas.map(area => area.shifted(@offset().reversed())))
  }

  areas
}

// The part of the band that's within a radius of an area. The radius may be unlimited.
pub fn Band.around(self, area: Rect, radius: Size) -> Rect {
  @area.overlap(area.grown(min(radius, max(@area.width, @area.height))))
}

pub fn Band.old_color(self, x: Int, y: Int) -> Color { @before.rows[y - @shift][x] }
pub fn Band.new_color(self, x: Int, y: Int) -> Color { @after.rows[y][x] }

pub fn Band.color(self, version: Version, x: Int, y: Int) -> Color {
  if version == :old { @old_color(x, y) } else { @new_color(x, y) }
}

pub fn Band.row(self, version: Version, y: Int) -> [Color] {
  if version == :old { @before.rows[y - @shift][..] } else { @after.rows[y][..] }
}

// The picture in which pushed rows are lower down. Only there can they be past the other's end.
pub fn Band.lower_version(self) -> Version {
  if @shift > 0 { :new } else { :old }
}

pub fn Band.are_alike(self, a: Color, b: Color) -> Bool { a.distance(b) <= @tolerance }

pub fn Band.has_changed(self, x: Int, y: Int) -> Bool {
  claim result == not pixels_match(@before, x, y - @shift, @after, x, y, @tolerance)

  not @are_alike(@old_color(x, y), @new_color(x, y))
}

// All that was in `from` is now `offset` further on.
pub spec fn Band.shows_move(self, from: Rect, offset: Offset) -> Bool {
  every y in from.y..from.y + from.height {
    every x in from.x..from.x + from.width { @shows_pixel_move(x, y, offset) }
  }
}

pub spec fn Band.shows_pixel_move(self, x: Int, y: Int, offset: Offset) -> Bool {
  pixels_match(@before, x, y - @shift, @after, x + offset.dx, y + offset.dy, @tolerance)
}
