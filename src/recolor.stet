// Tells a change of color from a change of content. New colors leave every edge where it was.
import ./band { Band }
import ./geometry { Rect }
import ./grid { Color }
import ./groups { pixel_count }

const sides = [(-1, 0), (1, 0), (0, -1), (0, 1)]

// In paler colors, the small steps of a soft edge round away to nothing. So a step only counts as
// an edge of its own if it's more than a sixteenth of the group's strongest.
const faint_share = 16

// A shadow that gets darker is steeper too. A shape's edge has to outdo a gradient by more.
const clear_step = 16

// A bend is how much one step differs from the next. A sharp edge bends by at least this much.
const sharp_bend = 40

// A gradient's grain bends by no more than this. An edge that keeps more than a twelfth of its bend
// has only faded, however much grain there is.
const max_grain = 12
const faded_share = 12

// A shape that's kept may meet its own color on a gradient, and so lose a little of its outline.
const least_lone_bends = 4

// The steps between neighboring pixels in one picture.
data Edges {
  strongest: Int = 0,

  // The strongest where the other picture is flat.
  strongest_unmatched: Int = 0,
}

fn Edges.add(edit self, step: u8, is_matched: Bool) {
  @strongest = max(@strongest, step)
  if not is_matched { @strongest_unmatched = max(@strongest_unmatched, step) }
}

// Each side of a step may be off by the tolerance, and rounding adds one more.
fn Edges.are_matched(self, tolerance: u8) -> Bool {
  @strongest_unmatched <= 2 * Int(tolerance) + 1 + @strongest / faint_share
}

// Whether some changed pixels draw the same shapes in both pictures.
pub fn is_recolored(band: Band, runs: [Rect]) -> Bool {
  var before = Edges {}, after = Edges {}, steps = 0, kept = 0, reversed = 0
  for run in runs {
    for x in run.x..run.right() {
      (was, now) = (band.old_color(x, run.y), band.new_color(x, run.y))
      for (dx, dy) in sides {
        if not band.area.has(x + dx, run.y + dy) { continue }
        (near_was, near_now) =
          (band.old_color(x + dx, run.y + dy), band.new_color(x + dx, run.y + dy))
        was_edge = not band.are_alike(was, near_was)
        is_edge = not band.are_alike(now, near_now)
        before.add(was.distance(near_was), is_edge)
        after.add(now.distance(near_now), was_edge)
        steps += 1
        if was_edge and is_edge {
          if is_lighter(was, near_was) == is_lighter(now, near_now) {
            kept += 1
          } else {
            reversed += 1
          }
        }
      }
    }
  }

  // Two unrelated textures both have edges everywhere, but about half of them run the other way.
  is_scrambled = min(kept, reversed) * 4 > steps
  before.are_matched(band.tolerance)
    and after.are_matched(band.tolerance)
    and not is_scrambled
    and not stands_on_gradient(band, runs)
    and not has_lone_edge(band, runs)
}

// A gradient isn't flat anywhere, so its steps would match those of a shape that only one picture
// has. But it doesn't bend, and a sharp edge does.
fn has_lone_edge(band: Band, runs: [Rect]) -> Bool {
  sharp = max(sharp_bend, 2 * Int(band.tolerance) + 2)
  var before = Bends {}, after = Bends {}
  for run in runs {
    for x in run.x..run.right() {
      for (dx, dy) in [(1, 0), (0, 1)] {
        if not band.area.has(x - dx, run.y - dy) or not band.area.has(x + dx, run.y + dy) {
          continue
        }

        was = bend(at => band.old_color(x + at * dx, run.y + at * dy))
        now = bend(at => band.new_color(x + at * dx, run.y + at * dy))
        before.add(was, now, sharp)
        after.add(now, was, sharp)
      }
    }
  }

  // A single pixel only has two bends.
  max(before.missing(), after.missing()) >= min(least_lone_bends, 2 * pixel_count(runs))
}

// One picture's bends.
data Bends {
  // How many there are of each slight size, where the other picture has a sharp edge.
  at_edges: [Int; max_grain + 1] = [0; max_grain + 1],

  // The sum and number of those where it has none.
  total: Int = 0,
  count: Int = 0,
}

fn Bends.add(edit self, size: Int, other: Int, sharp: Int) {
  if other <= max_grain {
    (@total, @count) = (@total + size, @count + 1)
  } else if other >= sharp and size <= min(other / faded_share, max_grain) {
    @at_edges[size] += 1
  }
}

// How many of the other picture's sharp bends are only rounding here, or grain, which goes up to
// about twice its mean.
fn Bends.missing(self) -> Int {
  grain = (2 * @total / max(@count, 1)).clamp(1, max_grain)
  @at_edges[..=grain].sum()
}

// The largest bend that three pixels in a line have in any channel.
fn bend(color_at: fn(Int) -> Color) -> Int {
  (a, b, c) = (color_at(-1).channels(), color_at(0).channels(), color_at(1).channels())
  var most = 0
  for channel in 0..4 {
    most = max(most, (Int(a[channel]) - 2 * Int(b[channel]) + Int(c[channel])).abs())
  }

  most
}

// A gradient has a step between any two pixels, so it would match any shape's outline. This says
// whether most of the outline is only a gradient in one picture, and stands out in the other.
fn stands_on_gradient(band: Band, runs: [Rect]) -> Bool {
  var outline = 0, on_gradient = 0
  for run in runs {
    for x in run.x..run.right() {
      for (dx, dy) in sides {
        if not band.area.has(x + 2 * dx, run.y + 2 * dy) or band.has_changed(x + dx, run.y + dy) {
          continue
        }

        was = Slope.of(at => band.old_color(x + at * dx, run.y + at * dy))
        now = Slope.of(at => band.new_color(x + at * dx, run.y + at * dy))
        (weak, strong) = if was.step < now.step { (was, now) } else { (now, was) }
        outline += 1
        stands_out = strong.step > 2 * (weak.step + band.tolerance) + clear_step
        if weak.is_even() and stands_out { on_gradient += 1 }
      }
    }
  }

  on_gradient * 2 > outline
}

// The two steps between three pixels in a line.
data Slope { step: Int, next: Int }

fn Slope.of(color_at: fn(Int) -> Color) -> Slope {
  Slope { step: color_at(0).distance(color_at(1)), next: color_at(1).distance(color_at(2)) }
}

// A gradient's steps only differ by rounding.
fn Slope.is_even(self) -> Bool { (@step - @next).abs() <= 1 }

// Alpha breaks a tie, since a black mask or shadow is drawn in nothing else. More of it counts as
// lighter, as it does in any other ink once that's multiplied by alpha.
fn is_lighter(a: Color, b: Color) -> Bool { (a.brightness(), a.alpha) > (b.brightness(), b.alpha) }
