// A tolerance or a merge gap mustn't make a comparison many times slower. Times are only compared
// with each other, so this holds on a slow machine too.
import shotjudge { Color, Grid, Options, Rect, compare, unlimited }
import ./judging { white }

const max_slowdown = 10

// Shorter times are mostly noise.
const least_measured = 20ms

data TooSlow { name: Text }

type Paper = plain | gradient
type Change = specks | nudged_box | hatching

fn picture(width: Int, height: Int, paper: Paper, change: Change, is_after: Bool) -> Grid {
  Grid.filled_by(width, height, (x, y) => {
    is_ink = match change {
      :specks => is_after and x % 20 == 3 and y % 20 < 4
      :hatching => is_after and (x + y) % 2 == 0
      :nudged_box => Rect(width / 2 + 3 * Int(is_after), height - 60, 8, 40).has(x, y)
    }

    level = u8(y * 255 / height)
    if is_ink {
      Color(220, 30, 30)
    } else if paper == :plain {
      white
    } else {
      Color(level, level, level)
    }
  })
}

fn time_of(before: Grid, after: Grid, options: Options) -> Duration {
  start = Clock.monotonic()
  if compare(before, after, options).verdict == :passed { panic("each pair has a real change") }
  Clock.monotonic() - start
}

// It gets three tries, since other work on the machine can slow any one of them.
fn check(width: Int, height: Int, paper: Paper, change: Change, options: Options) {
  name = "{width}x{height}, {paper}, {change}, tolerance {options.color_tolerance}, gap {options.merge_gap}"
  before = picture(width, height, paper, change, false)
  after = picture(width, height, paper, change, true)
  unaligned = Options { ..options, max_row_shift: 0 }
  for _ in 0..3 {
    usual = time_of(before, after, Options { max_row_shift: 0 })
    taken = time_of(before, after, unaligned)
    Console.print("{name}: {taken.ms()} ms, against {usual.ms()} ms")
    if taken <= max(usual, least_measured) * max_slowdown { return }
  }

  fail TooSlow { name }
}

fn main() {
  choices = [
    Options { color_tolerance: 1 },
    Options { color_tolerance: 8 },
    Options { merge_gap: 0 },
    Options { merge_gap: unlimited },
  ]

  for (width, height) in [(1920, 1080), (480, 540), (40, 8000)] {
    for paper in Paper.all {
      for change in Change.all {
        // The other changes cover the page, so they'd make this a long wait.
        if width > 1000 and change != :nudged_box { continue }
        for options in choices { check(width, height, paper, change, options) }
      }
    }
  }
}
