// Pictures in memory, and their colors.
import ./geometry { Rect }
import ./rules { shown_color }

// Red, green and blue aren't yet multiplied by alpha, as in a PNG.
pub data Color { red: u8, green: u8, blue: u8, alpha: u8 }

pub fn Color.new(red: u8, green: u8, blue: u8, alpha: u8 = 255) -> Color {
  Color { red, green, blue, alpha }
}

pub fn Color.channels(self) -> [u8; 4] { [@red, @green, @blue, @alpha] }

// The largest difference in any one channel. This is what a color tolerance limits, once both
// colors are multiplied by their alphas.
pub fn Color.distance(self, other: Color) -> u8 {
  max(
    max(apart(@red, other.red), apart(@green, other.green)),
    max(apart(@blue, other.blue), apart(@alpha, other.alpha)),
  )
}

fn apart(a: u8, b: u8) -> u8 { max(a, b) - min(a, b) }

// Roughly how light it looks, whatever its alpha.
pub fn Color.brightness(self) -> u8 { u8((2 * Int(@red) + 5 * Int(@green) + Int(@blue)) / 8) }

pub type GridError =
  | no_pixels(width: Int, height: Int)
  | wrong_byte_count(width: Int, height: Int, pixel_size: Int, given: Int)

pub GridError is Shown {
  fn text(self) -> Text {
    match self {
      :no_pixels(width, height) => "a {width}x{height} grid has no pixels"
      :wrong_byte_count(width, height, pixel_size, given) =>
        "{given} bytes aren't {width}x{height} pixels of {pixel_size} bytes each"
    }
  }
}

// A picture with at least one pixel. The pixel at (x, y) is `rows[y][x]`.
pub type Grid {
  pub readonly width: Size,
  pub readonly height: Size,
  pub readonly rows: List<List<Color>>,
}
  claim @width > 0 and @height > 0
  claim @rows.size == @height and every row in @rows { row.size == @width }

pub fn Grid.filled(width: Int, height: Int, color: Color) -> Grid fails GridError {
  Grid.filled_by(width, height, (_, _) => color)
}

// Calls `color_at(x, y)` for each pixel. It can read any other layout, such as BGRA or padded rows.
pub fn Grid.filled_by(width: Int, height: Int, color_at: fn(Int, Int) -> Color) -> Grid
    fails GridError {
  // An empty screenshot comes from a capture that went wrong, and two of them would pass as equal.
  if width < 1 or height < 1 { fail GridError.no_pixels(width, height) }

  rows = List.filled_by(height, y => List.filled_by(width, x => color_at(x, y)))
  Grid { width, height, rows }
}

// Reads pixels of four bytes each, row by row from the top, with no padding between rows.
pub fn Grid.from_rgba(width: Int, height: Int, bytes: [u8]) -> Grid fails GridError {
  claim never panics

  decode(width, height, bytes, 4)
}

// The same, for opaque pixels of three bytes each.
pub fn Grid.from_rgb(width: Int, height: Int, bytes: [u8]) -> Grid fails GridError {
  claim never panics

  decode(width, height, bytes, 3)
}

fn decode(width: Int, height: Int, bytes: [u8], pixel_size: Int) -> Grid {
  require 3 <= pixel_size <= 4

  if width.checked_mul(height)?.checked_mul(pixel_size) != bytes.size {
    fail GridError.wrong_byte_count(width, height, pixel_size, bytes.size)
  }

  Grid.filled_by(width, height, (x, y) => {
    pixel = bytes.chunk(y * width + x, pixel_size)
    Color(pixel[0], pixel[1], pixel[2], if pixel_size == 4 { pixel[3] } else { 255 })
  })
}

pub fn Grid.to_rgba(self) -> List<u8> {
  var bytes = List<u8>()
  for row in @rows {
    for color in row { bytes.extend(color.channels()) }
  }

  bytes
}

pub fn Grid.bounds(self) -> Rect { Rect(0, 0, @width, @height) }

// Paints the part of an area that's inside the grid.
pub fn Grid.fill(edit self, area: Rect, color: Color) {
  claim never panics

  inside = @bounds().overlap(area)
  for y in inside.y..inside.bottom() {
    for x in inside.x..inside.right() { @rows[y][x] = color }
  }
}

// The part of a picture that's inside an area, if it has any.
pub fn cut(picture: Grid, area: Rect) -> Grid? {
  claim result == as_cut(picture, area)

  inside = picture.bounds().overlap(area)
  if inside.is_empty() { return none }

  rows = picture.rows[inside.y..inside.bottom()].map(row => copy row[inside.x..inside.right()])
  Grid { width: inside.width, height: inside.height, rows }
}

// The same as `cut`, for claims.
pub spec fn as_cut(picture: Grid, area: Rect) -> Grid? {
  (left, right) = (max(area.x, 0), min(area.x + area.width, picture.width))
  (top, bottom) = (max(area.y, 0), min(area.y + area.height, picture.height))
  if left >= right or top >= bottom { return none }

  rows = picture.rows[top..bottom].map(row => row[left..right])
  Grid { width: right - left, height: bottom - top, rows }
}

// The picture that every judgment goes by. It's not in rules.stet, which can't build a Grid.
pub spec fn as_shown(picture: Grid) -> Grid {
  Grid { ..picture, rows: picture.rows.map(row => row.map(color => shown_color(color))) }
}

pub fn is_opaque(picture: Grid) -> Bool {
  claim if result { as_shown(picture) == picture }

  picture.rows.all(row => row.all(color => color.alpha == 255))
}

pub fn multiplied_by_alpha(picture: Grid) -> Grid {
  claim never panics
  claim result == as_shown(picture)

  Grid { ..picture, rows: picture.rows.map(row => row.map(color => multiplied(color))) }
}

fn multiplied(color: Color) -> Color {
  claim result == shown_color(color)

  Color { red, green, blue, alpha } = color
  Color(scaled(red, alpha), scaled(green, alpha), scaled(blue, alpha), alpha)
}

// Rounds to the nearest level.
fn scaled(level: u8, alpha: u8) -> u8 { u8((Int(level) * alpha + 127) / 255) }
