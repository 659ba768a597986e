// Helpers that draw the pictures for the other tests, and read their reports.
import random
import shotjudge { Allowance, Color, Grid, Kind, Options, Rect, Region, Report, unlimited }

pub const white = Color(255, 255, 255)
pub const black = Color(0, 0, 0)
pub const red = Color(220, 30, 30)
pub const dark_red = Color(200, 0, 0)
pub const blue = Color(30, 60, 220)

pub const moves_allowed = Options { allow: Allowance { moved: unlimited } }

pub fn gray(level: u8) -> Color { Color(level, level, level) }

// A white page with some boxes painted on it, in order.
pub fn page(width: Int, height: Int, boxes: [(Rect, Color)] = []) -> Grid {
  var grid = Grid.filled(width, height, white)
  for (area, color) in boxes { grid.fill(area, color) }
  grid
}

// A white page of 100x100 with black boxes.
pub fn boxes(areas: [Rect]) -> Grid { page(100, 100, areas.map(area => (area, black))) }

// Paints a texture in which every pixel is random. It depends on the seed, and not on where it is.
pub fn speckle(edit grid: Grid, area: Rect, seed: Int) {
  var rng = random.new(seed)
  for y in area.y..area.bottom() {
    for x in area.x..area.right() {
      grid.fill(Rect(x, y, 1, 1), Color(u8(rng.below(200)), u8(rng.below(256)), u8(rng.below(256))))
    }
  }
}

// A taller picture, with `height` rows of one color put in at `top`.
pub fn with_strip(grid: Grid, top: Int, height: Int, color: Color) -> Grid {
  Grid.filled_by(grid.width, grid.height + height, (x, y) => {
    if y < top {
      grid.rows[y][x]
    } else if y < top + height {
      color
    } else {
      grid.rows[y - height][x]
    }
  })
}

// Says what README.md does about the four levels that a pixel is judged by.
pub fn shown(color: Color) -> Color {
  levels = color.channels().map(level => nearest(F64(level) * F64(color.alpha) / 255.0))
  Color(levels[0], levels[1], levels[2], color.alpha)
}

fn nearest(level: F64) -> u8 { u8(level.round().to_int() else panic("a level is finite")) }

pub fn repainted(grid: Grid, new_color: fn(Color) -> Color) -> Grid {
  Grid.filled_by(grid.width, grid.height, (x, y) => new_color(grid.rows[y][x]))
}

// The same picture, with the lowest `bits` bits of each level that it shows scrambled. No color can
// show more than its alpha.
pub fn with_noise(grid: Grid, bits: Int, seed: u64) -> Grid {
  var rng = random.new(seed)
  repainted(grid, color => {
    levels = shown(color).channels().map(level => level ^ u8(rng.below(1 << bits)))
    alpha = levels[3]
    stored = levels.map(level => nearest(F64(min(level, alpha)) * 255.0 / F64(max(alpha, 1))))
    Color(stored[0], stored[1], stored[2], alpha)
  })
}

pub fn lines(regions: [Region]) -> List<Text> { regions.map(region => "{region}") }

pub fn kinds(report: Report) -> List<Kind> { report.regions.map(region => region.kind) }

pub fn found(report: Report) -> List<(Kind, Rect)> {
  report.regions.map(region => (region.kind, region.area))
}

pub fn all_but_moves(report: Report) -> List<(Kind, Rect)> {
  found(report).filter(((kind, _)) => kind != :moved)
}

// Each moved region's area, and how far right and down it went.
pub fn moves(report: Report) -> List<(Rect, Int, Int)> {
  report.regions
    .filter(region => region.kind == :moved)
    .map(region => (region.area, region.offset.dx, region.offset.dy))
}

// How many pixels there are of each color.
pub fn census(grid: Grid) -> Map<Color, Int> {
  var tally = Map<Color, Int>()
  for color in grid.rows.flatten() { tally.increment(color) }
  tally
}

test "noise changes what shows by no more than its bits" (color: Color, seed: u64) {
  bits = each(0..4)
  noisy = with_noise(Grid.filled(1, 1, color), bits, seed).rows[0][0]
  expect shown(noisy).distance(shown(color)) < (1 << bits)
}
