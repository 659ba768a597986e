// For each sign of a changed shape, a pair of pictures that shows no other.
import random
import ./alignment { Stretch }
import ./grid { Color, Grid }
import ./groups { runs_where }

type Sign = unmatched_edge | scrambled | outline | lone_edge

fn signs(before: Grid, after: Grid) -> List<Sign> {
  band = Band(before, after, Stretch.in_place(before, after), 0)
  runs = runs_where([band.area], (x, y) => band.has_changed(x, y))
  steps = Steps.of(band, runs)
  found = Sign.all.filter(sign => match sign {
    :unmatched_edge => steps.has_unmatched_edge(0)
    :scrambled => steps.are_scrambled()
    :outline => stands_on_gradient(band, runs)
    :lone_edge => has_lone_edge(band, runs)
  })

  expect is_recolored(band, runs) == found.is_empty()
  found
}

// Red rises by some levels at each pixel, and a box in the middle has some more blue.
fn tile(slope: Int, green: u8, box: u8) -> Grid {
  Grid.filled_by(20, 20, (x, y) => {
    Color(u8(slope * (x + y)), green, if Rect(5, 5, 10, 10).has(x, y) { 100 + box } else { 100 })
  })
}

// No two neighbors are equal.
fn texture(seed: Int) -> Grid {
  var rng = random.new(seed)
  Grid.filled_by(20, 20, (x, y) => Color(0, u8(4 * rng.below(4) + 2 * ((x + y) % 2)), 0))
}

test "a faint box that appears on flat paper only has an unmatched edge" {
  expect signs(tile(0, 60, 0), tile(0, 60, 10)) == [:unmatched_edge]
}

test "a faint texture that replaces another is only scrambled" {
  expect signs(texture(1), texture(2)) == [:scrambled]
}

test "a faint box that appears on a gradient only shows by its outline" {
  expect signs(tile(1, 60, 0), tile(1, 60, 25)) == [:outline]
}

// Eight more levels of green leave each brightness rounded the same way, so no step is reversed.
test "a sharp box that appears on a recolored gradient only shows by its lone edge" {
  expect signs(tile(1, 60, 0), tile(1, 68, 40)) == [:lone_edge]
}

test "a recolored gradient that keeps its box shows no sign of a changed shape" {
  expect signs(tile(1, 60, 40), tile(1, 68, 40)) == []
}
