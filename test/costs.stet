// A tolerance or a merge gap mustn't make a comparison many times slower.
import shotjudge { Color, Grid, Options, Rect, unlimited }
import ./judging { white }
import ./timing { Limit, check_speed, timed }

const limit = Limit { max_slowdown: 10, least_measured: 20ms }

type Paper = plain | gradient
type Change = specks | nudged_box | hatching

fn picture(width: Int, height: Int, paper: Paper, change: Change, is_after: Bool) -> Grid {
  Grid.filled_by(width, height, (x, y) => {
    is_ink = match change {
      :specks => is_after and x % 20 == 3 and y % 20 < 4
      :hatching => is_after and (x + y) % 2 == 0
      :nudged_box => Rect(width / 2 + 3 * Int(is_after), height - 60, 8, 40).has(x, y)
    }

    level = u8(y * 255 / height)
    if is_ink {
      Color(220, 30, 30)
    } else if paper == :plain {
      white
    } else {
      Color(level, level, level)
    }
  })
}

// Rows aren't aligned, since only the searches within them are timed.
fn time_of(before: Grid, after: Grid, options: Options) -> Duration {
  run = timed(before, after, Options { ..options, max_row_shift: 0 })
  if run.report.verdict == :passed { panic("each pair has a real change") }
  run.time
}

fn check(width: Int, height: Int, paper: Paper, change: Change, options: Options) {
  name = "{width}x{height}, {paper}, {change}, tolerance {options.color_tolerance}, gap {options.merge_gap}"
  before = picture(width, height, paper, change, false)
  after = picture(width, height, paper, change, true)
  check_speed(
    name,
    limit,
    () => time_of(before, after, Options {}),
    () => time_of(before, after, options),
  )
}

fn main() {
  choices = [
    Options { color_tolerance: 1 },
    Options { color_tolerance: 8 },
    Options { merge_gap: 0 },
    Options { merge_gap: unlimited },
  ]

  for (width, height) in [(1920, 1080), (480, 540), (40, 8000)] {
    for paper in Paper.all {
      for change in Change.all {
        // The other changes cover the page, so they'd make this a long wait.
        if width > 1000 and change != :nudged_box { continue }
        for options in choices { check(width, height, paper, change, options) }
      }
    }
  }
}
