// Judges large pictures that are as awkward as can be, and prints the times. To run it:
// stet build slow/awkward.stet -o tmp/awkward && tmp/awkward
import random
import shotjudge { Grid, Rect }
import /test/judging { black, judge, white }

fn noise(seed: Int) -> Grid {
  Grid.from_rgb(3840, 2160, random.new(seed).bytes(3840 * 2160 * 3))
}

fn pattern(is_ink: fn(Int, Int) -> Bool) -> Grid {
  Grid.filled_by(3840, 2160, (x, y) => if is_ink(x, y) { black } else { white })
}

fn main() {
  blank = pattern((_, _) => false)
  judge("4K, noise", noise(1), noise(2), [:content])
  judge("4K, inverted", blank, pattern((_, _) => true), [:color])
  judge("4K, dots", blank, pattern((x, y) => x % 10 == 0 and y % 10 == 0), [:content])
  judge("4K, diagonals", blank, pattern((x, y) => (x + y) % 24 == 0), [:content])

  (field, flaw) = (Rect(100, 100, 3600, 1960), Rect(3000, 2000, 4, 4))
  board = pattern((x, y) => (x + y) % 2 == 0 and field.has(x, y))
  flawed = pattern((x, y) => (x + y) % 2 == 1 and field.grown(40).has(x, y) and not flaw.has(x, y))
  judge("4K, shifted checkerboard with a flaw", board, flawed, [:content])

  stripes = pattern((x, _) => x % 4 == 0 and 100 < x < 3700)
  broken = pattern((x, y) => x % 4 == 1 and 101 < x < 3701 and not flaw.has(x, y))
  judge("4K, shifted stripes with a flaw", stripes, broken, [:content])
}
