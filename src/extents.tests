import random
import ./groups { runs_where }

fn gray(level: Int) -> Color { Color(u8(level), u8(level), u8(level)) }

// A pixel at a time, with no tiles and no pixel of a side left out.
fn slow_extent(picture: Grid, bounds: Rect, start: Rect, background: Color, tolerance: u8) -> Rect {
  var area = start, was = Rect(0, 0, 0, 0)
  while area != was {
    was = area
    for side in bounds.overlap(was.grown(1)).without(was) {
      ink = runs_where([side], (x, y) => picture.rows[y][x].distance(background) > tolerance)
      area = area.hull(Rect.around(ink))
    }
  }

  area
}

// If it did, a move that has room would be ruled out.
test "an extent never reaches past the ink" (seed: u64) {
  var rng = random.new(seed), picture = Grid.filled(100, 100, gray(200))
  for _ in 0..rng.between(1, 6) {
    box = Rect(rng.between(-9, 90), rng.between(-9, 90), rng.between(1, 90), rng.between(1, 90))
    picture.fill(box, gray([0, 195, 196, 200, 204, 205][rng.below(6)]))
  }

  bounds = Rect.between(0, rng.below(20), 100, 100 - rng.below(20))
  var terrain = Terrain(picture, bounds, 4)
  for _ in 0..4 {
    start = Rect(rng.below(99), rng.between(20, 78), 2, 2)
    found = terrain.extent(start, gray(200))
    expect found.encloses(start)
    expect slow_extent(picture, bounds, start, gray(200), 4).encloses(found)
  }
}

test "on a gradient, an extent is all that's on its side of the background" {
  picture = Grid.filled_by(90, 100, (_, y) => gray(100 + y))
  var terrain = Terrain(picture, picture.bounds(), 4)
  expect terrain.extent(Rect(40, 60, 1, 1), gray(110)) == Rect(0, 15, 90, 85)
}
