// Compares the steps from each changed pixel to its four neighbors, in the two pictures.
import ../band { Band }
import ../geometry { Rect }
import ../grid { Color }

pub const neighbors = [(-1, 0), (1, 0), (0, -1), (0, 1)]

// In paler colors, the small steps of a soft edge round away to nothing. So a step only counts as
// an edge of its own if it's more than a sixteenth of the group's strongest.
const faint_share = 16

// One pass over the pixels gathers this for two signs.
pub type Steps {
  before: Edges,
  after: Edges,
  count: Int,

  // Of those that are edges in both pictures, how many keep their lighter side, and how many don't.
  kept: Int,
  reversed: Int,
}

pub fn Steps.of(band: Band, runs: [Rect]) -> Steps {
  var before = Edges {}, after = Edges {}, count = 0, kept = 0, reversed = 0
  for run in runs {
    for x in run.x..run.right() {
      (was, now) = (band.old_color(x, run.y), band.new_color(x, run.y))
      for (dx, dy) in neighbors {
        if not band.area.has(x + dx, run.y + dy) { continue }
        (near_was, near_now) =
          (band.old_color(x + dx, run.y + dy), band.new_color(x + dx, run.y + dy))
        was_edge = not band.are_alike(was, near_was)
        is_edge = not band.are_alike(now, near_now)
        before.add(was.distance(near_was), is_edge)
        after.add(now.distance(near_now), was_edge)
        count += 1
        if was_edge and is_edge {
          if is_lighter(was, near_was) == is_lighter(now, near_now) {
            kept += 1
          } else {
            reversed += 1
          }
        }
      }
    }
  }

  Steps { before, after, count, kept, reversed }
}

// Whether either picture has an edge where the other is flat.
pub fn Steps.has_unmatched_edge(self, tolerance: u8) -> Bool {
  not @before.are_matched(tolerance) or not @after.are_matched(tolerance)
}

// Two unrelated textures both have edges everywhere, but about half of them run the other way.
pub fn Steps.are_scrambled(self) -> Bool { min(@kept, @reversed) * 4 > @count }

// The steps of one picture.
data Edges {
  strongest: Int = 0,

  // The strongest where the other picture is flat.
  strongest_unmatched: Int = 0,
}

fn Edges.add(edit self, step: u8, is_matched: Bool) {
  @strongest = max(@strongest, step)
  if not is_matched { @strongest_unmatched = max(@strongest_unmatched, step) }
}

// Each side of a step may be off by the tolerance, and rounding adds one more.
fn Edges.are_matched(self, tolerance: u8) -> Bool {
  @strongest_unmatched <= 2 * Int(tolerance) + 1 + @strongest / faint_share
}

// Alpha breaks a tie, since a black mask or shadow is drawn in nothing else. More of it counts as
// lighter, as it does in any other ink once that's multiplied by alpha.
fn is_lighter(a: Color, b: Color) -> Bool { (a.brightness(), a.alpha) > (b.brightness(), b.alpha) }
