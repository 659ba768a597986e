// Finds a sharp edge anywhere among the changed pixels, where the other picture runs smoothly.
import ../band { Band }
import ../geometry { Rect }
import ../groups { pixel_count }
import ./trio { Trio }

// A sharp edge bends by at least this much.
const sharp_bend = 40

// A gradient's grain bends by no more than this.
const max_grain = 12

// An edge that keeps more than a twelfth of its bend has only faded, however much grain there is.
const faded_share = 12

// A shape that's kept may meet its own color on a gradient, and so lose a little of its outline.
const least_lone_bends = 4

// Whether one picture has enough sharp bends that the other lacks.
pub fn has_lone_edge(band: Band, runs: [Rect]) -> Bool {
  sharp = max(sharp_bend, 2 * Int(band.tolerance) + 2)
  var before = Bends {}, after = Bends {}
  for run in runs {
    for x in run.x..run.right() {
      for (dx, dy) in [(1, 0), (0, 1)] {
        (left, top) = (x - dx, run.y - dy)
        if not band.area.has(left, top) or not band.area.has(x + dx, run.y + dy) { continue }

        was = Trio.of(at => band.old_color(left + at * dx, top + at * dy)).bend()
        now = Trio.of(at => band.new_color(left + at * dx, top + at * dy)).bend()
        before.add(was, now, sharp)
        after.add(now, was, sharp)
      }
    }
  }

  // A single pixel only has two bends.
  max(before.missing(), after.missing()) >= min(least_lone_bends, 2 * pixel_count(runs))
}

// One picture's bends.
data Bends {
  // How many there are of each slight size, where the other picture has a sharp edge.
  at_edges: [Int; max_grain + 1] = [0; max_grain + 1],

  // The sum and number of those where it has none.
  total: Int = 0,
  count: Int = 0,
}

fn Bends.add(edit self, size: Int, other: Int, sharp: Int) {
  if other <= max_grain {
    (@total, @count) = (@total + size, @count + 1)
  } else if other >= sharp and size <= min(other / faded_share, max_grain) {
    @at_edges[size] += 1
  }
}

// How many of the other picture's sharp bends are only rounding here, or grain, which goes up to
// about twice its mean.
fn Bends.missing(self) -> Int {
  grain = (2 * @total / max(@count, 1)).clamp(1, max_grain)
  @at_edges[..=grain].sum()
}
