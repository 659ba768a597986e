// Finds how far the ink that a group touches goes. A clean move takes all of it, at any offset.
//
// With a tolerance, a background is partly a guess. After a wrong one, the rest of a gradient is
// ink. Its extent shows that it has no room to move, without growing a block across it.
import ./geometry { Offset, Rect }
import ./grid { Color, Grid }

const tile_size = 32

// A scan of a whole side would cost too much, so it's only tried at each eighth of its length. The
// middle comes first, since ink near the background has to be followed a pixel at a time.
const eighths = [4, 2, 6, 1, 3, 5, 7, 0, 8]

// In the order of `Rect.without`.
const ways_out = [Offset { dy: -1 }, Offset { dy: 1 }, Offset { dx: -1 }, Offset { dx: 1 }]

// The lowest and highest level of each channel.
data Levels { low: [u8; 4] = [255; 4], high: [u8; 4] = [0; 4] }

// How far a color is from the nearest that has such levels.
fn Levels.distance(self, color: Color) -> u8 {
  own = color.channels()
  color.distance(
    Color(
      own[0].clamp(@low[0], @high[0]),
      own[1].clamp(@low[1], @high[1]),
      own[2].clamp(@low[2], @high[2]),
      own[3].clamp(@low[3], @high[3]),
    )
  )
}

// The part of one picture that's in a band. It learns its tiles' levels as it needs them.
pub type Terrain { picture: read Grid, bounds: Rect, tolerance: u8, tiles: List<List<Levels?>> }

pub fn Terrain.new(picture: Grid, bounds: Rect, tolerance: u8) -> Terrain {
  row: List<Levels?> = List.filled(bounds.width.ceil_div(tile_size), none)
  Terrain { picture, bounds, tolerance, tiles: List.filled(bounds.height.ceil_div(tile_size), row) }
}

// A rectangle that any block around `start` has to enclose, if it has only background around it.
pub fn Terrain.extent(edit self, start: Rect, background: Color) -> Rect {
  var area = start
  while not area.is_empty() {
    was = area
    for side, way in ways_out {
      edge = @bounds.overlap(area.grown(1)).without(area)[side]
      if edge.is_empty() { continue }
      for eighth in eighths {
        x = edge.x + (edge.width - 1) * eighth / 8
        y = edge.y + (edge.height - 1) * eighth / 8
        if area.has(x, y) or not @is_ink(x, y, background) { continue }
        area = area.hull(@end_of_ink(x, y, way, background))
        break
      }
    }

    if area == was { break }
  }

  area
}

fn Terrain.is_ink(self, x: Int, y: Int, background: Color) -> Bool {
  @picture.rows[y][x].distance(background) > @tolerance
}

// Follows ink in a straight line to its last pixel. A tile that's all ink is crossed at once.
fn Terrain.end_of_ink(
  edit self,
  start_x: Int,
  start_y: Int,
  way: Offset,
  background: Color,
) -> Rect {
  var x = start_x, y = start_y
  while @bounds.has(x, y) {
    (left, top) = (x - @bounds.x, y - @bounds.y)
    var steps = 1
    if @levels_at(left, top).distance(background) > @tolerance {
      within = (if way.dx != 0 { left } else { top }) % tile_size
      steps = if way.dx + way.dy < 0 { within + 1 } else { tile_size - within }
    } else if not @is_ink(x, y, background) {
      break
    }

    (x, y) = (x + steps * way.dx, y + steps * way.dy)
  }

  // The last tile may have been cut short.
  Rect(min(x - way.dx, @bounds.right() - 1), min(y - way.dy, @bounds.bottom() - 1), 1, 1)
}

// The levels of the tile that has a pixel, which is measured from the corner of the bounds.
fn Terrain.levels_at(edit self, left: Int, top: Int) -> Levels {
  (column, row) = (left / tile_size, top / tile_size)
  if @tiles[row][column] is some(known) { return known }

  tile = Rect(@bounds.x + column * tile_size, @bounds.y + row * tile_size, tile_size, tile_size)
  area = @bounds.overlap(tile)
  var levels = Levels {}
  for line in @picture.rows[area.y..area.bottom()] {
    for color in line[area.x..area.right()] {
      for channel, level in color.channels() {
        levels.low[channel] = min(levels.low[channel], level)
        levels.high[channel] = max(levels.high[channel], level)
      }
    }
  }

  @tiles[row][column] = levels
  levels
}
