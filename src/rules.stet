// The terms that the package's claims are written in. They're worded from the specification, and
// call none of the code that they judge.
import ./geometry { Offset, Rect }
import ./grid { Color, Grid }

// What a pixel counts as. Its red, green and blue count only as far as they show.
pub spec fn shown_color(color: Color) -> Color {
  Color {
    ..color,
    red: shown_level(color.red, color.alpha),
    green: shown_level(color.green, color.alpha),
    blue: shown_level(color.blue, color.alpha),
  }
}

// The level times the alpha, over 255, to the nearest level.
spec fn shown_level(level: u8, alpha: u8) -> u8 {
  (whole, rest) = (Int(level) * alpha / 255, Int(level) * alpha % 255)
  u8(if 2 * rest < 255 { whole } else { whole + 1 })
}

// The two are the same, but for the colors that their fully transparent pixels hold.
pub spec fn differ_only_where_hidden(a: Grid, b: Grid) -> Bool {
  a.width == b.width and a.height == b.height and every y, row in a.rows {
    every x, color in row {
      color == b.rows[y][x] or (color.alpha == 0 and b.rows[y][x].alpha == 0)
    }
  }
}

pub spec fn is_within(a: Color, b: Color, tolerance: Int) -> Bool {
  (Int(a.red) - Int(b.red)).abs() <= tolerance
    and (Int(a.green) - Int(b.green)).abs() <= tolerance
    and (Int(a.blue) - Int(b.blue)).abs() <= tolerance
    and (Int(a.alpha) - Int(b.alpha)).abs() <= tolerance
}

pub spec fn has_pixel(picture: Grid, x: Int, y: Int) -> Bool {
  0 <= y < picture.rows.size and 0 <= x < picture.rows[y].size
}

pub spec fn is_differing(before: Grid, after: Grid, x: Int, y: Int, tolerance: Int) -> Bool {
  if has_pixel(before, x, y) and has_pixel(after, x, y) {
    not is_within(before.rows[y][x], after.rows[y][x], tolerance)
  } else {
    has_pixel(before, x, y) != has_pixel(after, x, y)
  }
}

pub spec fn is_ignored(areas: [Rect], x: Int, y: Int) -> Bool {
  any area in areas {
    area.x <= x < area.x + area.width and area.y <= y < area.y + area.height
  }
}

// Each pixel of `area` is in the second picture, and matches the one `offset` back in the first.
pub spec fn matches_at(
  before: Grid,
  after: Grid,
  area: Rect,
  offset: Offset,
  tolerance: Int,
) -> Bool {
  every y in area.y..area.y + area.height {
    every x in area.x..area.x + area.width {
      pixels_match(before, x - offset.dx, y - offset.dy, after, x, y, tolerance)
    }
  }
}

pub spec fn pixels_match(
  before: Grid,
  old_x: Int,
  old_y: Int,
  after: Grid,
  x: Int,
  y: Int,
  tolerance: Int,
) -> Bool {
  has_pixel(before, old_x, old_y)
    and has_pixel(after, x, y)
    and is_within(before.rows[old_y][old_x], after.rows[y][x], tolerance)
}

pub spec fn goes_at_most(offset: Offset, across: Int, down: Int) -> Bool {
  -across <= offset.dx <= across and -down <= offset.dy <= down
}
