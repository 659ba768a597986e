// With a tolerance, faint changes mustn't take far longer on a gradient than on a flat gray. Times
// are only compared with each other, so this holds on a slow machine too.
import shotjudge { Color, Counts, Grid, Options, compare }

const max_slowdown = 30

// Shorter times are mostly noise.
const least_measured = 40ms

data TooSlow { name: Text }
data WrongCounts { found: Counts }

type Paper = flat | downward

fn Paper.level(self, _x: Int, y: Int, _width: Int, height: Int) -> Int {
  match self {
    :flat => 128
    :downward => 60 + y * 160 / height
  }
}

type Change = lighter_specks

fn Change.at(self, x: Int, y: Int, is_after: Bool) -> Int {
  is_speck = is_after and x % 40 == 20 and y % 40 == 20
  match self {
    :lighter_specks => 6 * Int(is_speck)
  }
}

fn pair(width: Int, height: Int, paper: Paper, change: Change) -> List<Grid> {
  [false, true].map(is_after => Grid.filled_by(width, height, (x, y) => {
    level = u8(paper.level(x, y, width, height) + change.at(x, y, is_after))
    Color(level, level, level)
  }))
}

fn timed(pictures: [Grid]) -> (Duration, Counts) {
  start = Clock.monotonic()
  counts = compare(pictures[0], pictures[1], Options { color_tolerance: 4 }).counts
  (Clock.monotonic() - start, counts)
}

// It gets three tries, since other work on the machine can slow any one of them.
fn check(width: Int, height: Int, paper: Paper, change: Change) -> Counts {
  name = "{width}x{height}, {paper}, {change}"
  (flat, pictures) = (pair(width, height, :flat, change), pair(width, height, paper, change))
  for _ in 0..3 {
    ((usual, _), (taken, counts)) = (timed(flat), timed(pictures))
    Console.print("{name}: {taken.ms()} ms, against {usual.ms()} ms")
    if taken <= max(usual, least_measured) * max_slowdown { return counts }
  }

  fail TooSlow { name }
}

fn main() {
  for (width, height, specks) in [(1920, 1080, 1296), (3840, 2160, 5184)] {
    found = check(width, height, :downward, :lighter_specks)
    if found != (Counts { differing: specks, color: specks }) { fail WrongCounts { found } }
  }
}
