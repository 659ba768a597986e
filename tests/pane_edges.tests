// Like boxes on both sides of a pane's edge, for the tests of moves that reach over it.
import random { Rng }
import shotjudge { Grid, Pane, Rect }
import ./drawing { black, page }

pub const right = Pane { name: "right", area: Rect(50, 0, 50, 100) }

// The first is just outside the pane, and is the nearer to the second.
pub const outside = Rect(38, 10, 10, 10)
pub const near = Rect(52, 10, 10, 10)
pub const far = Rect(74, 10, 10, 10)

// Two pictures of 48x32 with a few boxes of one size. Each may move, appear or vanish.
pub fn like_boxes(edit rng: Rng) -> (Grid, Grid) {
  var before = page(48, 32), after = page(48, 32)
  (width, height) = (rng.between(1, 6), rng.between(1, 6))
  for _ in 0..rng.between(2, 4) {
    (x, y) = (rng.between(9, 33), rng.between(9, 17))
    moved = Rect(x + rng.between(-9, 9), y + rng.between(-9, 9), width, height)
    if rng.chance(0.75) { before.fill(Rect(x, y, width, height), black) }
    if rng.chance(0.75) { after.fill(moved, black) }
  }

  (before, after)
}
