// Words of 11-pixel DejaVu Sans as Cairo draws them. A hex digit says how much ink a pixel has.
import shotjudge { Color, Grid, Rect }

pub const sum_38 = """
  ..121.........................121.....21..
  .7ebdc.......................adce6..4dbd8.
  2e1..2...........11..2.......1..3f..c5.1e2
  3e1....1e...e.1e9be5abe3........2e..c5.1e2
  .aea71.1e...e.1f4.5f2.79......7bd4..2cad6.
  ..26bd11e...e.1f..2d..4b......137d1.9a36d1
  .....d51e..1e.1e..2d..4b.........d41f1..b5
  22..1e3.e1.5e.1e..2d..4b.....2..2e2.e3.1d4
  3ddbe8..7db8e.1e..2d..4b.....dcce6..5dbd9.
  ..12.....11...................12......21..
  """

// The same words, 0.4 of a pixel further right.
pub const sum_38_nudged = """
  ...22..........................21.....12..
  .3dcce3......................5dcdb1.1cccc2
  .b6..11...........2..11......1...b6.6b..98
  .c6.....a5..95.aacda6cd8.........b5.6b..97
  .5ec83..a5..95.aa..e8.1e......2bd9...9cbb1
  ..159e5.a5..95.a6..c4..d2......25d4.4d54c5
  .....7b.a5..a5.a5..b4..d2........7a.a7..5b
  .4...99.87.1d5.a5..b4..d2....2...a7.89..8a
  .adbdc2.2dbbb5.a5..b4..d2....8dcea1.1cccd2
  ...21.....1...................121.....11..
  """

pub const sum_88 = """
  ..121..........................21.....21..
  .7ebdc.......................4dbd8..4dbd8.
  2e1..2...........11..2.......c5.1e2.c5.1e2
  3e1....1e...e.1e9be5abe3.....c5.1e2.c5.1e2
  .aea71.1e...e.1f4.5f2.79.....2cad6..2cad6.
  ..26bd11e...e.1f..2d..4b.....9a36d1.9a36d1
  .....d51e..1e.1e..2d..4b....1f1..b51f1..b5
  22..1e3.e1.5e.1e..2d..4b.....e3.1d4.e3.1d4
  3ddbe8..7db8e.1e..2d..4b.....5dbd9..5dbd9.
  ..12.....11....................21.....21..
  """

// Blends lettering into a grid, with its top left corner at (left, top).
pub fn write(edit grid: Grid, left: Int, top: Int, lettering: Str, ink: Color) {
  for y, line in lettering.lines() {
    for x, digit in line.bytes {
      cover = digit.to_digit(16) else continue
      paper = grid.rows[top + y][left + x]
      color = Color(
        mix(paper.red, ink.red, cover),
        mix(paper.green, ink.green, cover),
        mix(paper.blue, ink.blue, cover),
      )

      grid.fill(Rect(left + x, top + y, 1, 1), color)
    }
  }
}

fn mix(paper: Int, ink: Int, cover: Int) -> u8 { u8((paper * (15 - cover) + ink * cover) / 15) }

// A white page of 64x32 with some lettering on it.
pub fn label(lettering: Str, ink: Color = Color(0, 0, 0), left: Int = 8, top: Int = 8) -> Grid {
  var grid = Grid.filled(64, 32, Color(255, 255, 255))
  write(edit grid, left, top, lettering, ink)
  grid
}
