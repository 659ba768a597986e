// Finds a shape on a gradient that didn't change, by the outline of the changed pixels.
import ../band { Band }
import ../geometry { Rect }
import ./steps { neighbors }
import ./trio { Trio }

// A shadow that gets darker is steeper too. A shape's edge has to outdo a gradient by more.
const clear_step = 16

// Whether most of the outline is only a gradient in one picture, and stands out in the other.
pub fn stands_on_gradient(band: Band, runs: [Rect]) -> Bool {
  var outline = 0, on_gradient = 0
  for run in runs {
    for x in run.x..run.right() {
      for (dx, dy) in neighbors {
        if not band.area.has(x + 2 * dx, run.y + 2 * dy) or band.has_changed(x + dx, run.y + dy) {
          continue
        }

        was = Trio.of(at => band.old_color(x + at * dx, run.y + at * dy))
        now = Trio.of(at => band.new_color(x + at * dx, run.y + at * dy))
        (weak, strong) = if was.first_step() < now.first_step() { (was, now) } else { (now, was) }
        outline += 1
        stands_out = strong.first_step() > 2 * (weak.first_step() + band.tolerance) + clear_step
        if stands_out and weak.has_even_steps() { on_gradient += 1 }
      }
    }
  }

  on_gradient * 2 > outline
}
