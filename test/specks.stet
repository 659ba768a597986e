// With a tolerance, faint changes mustn't take far longer on a gradient than on a flat gray.
import random
import shotjudge { Color, Counts, Grid, Options }
import ./timing { Limit, check_speed, timed }

const limit = Limit { max_slowdown: 30, least_measured: 40ms }
const tolerant = Options { color_tolerance: 4 }

data WrongCounts { found: Counts }

type Paper = flat | downward | upward | across | diagonal | round | there_and_back

fn Paper.level(self, x: Int, y: Int, width: Int, height: Int) -> Int {
  match self {
    :flat => 128
    :downward => 60 + y * 160 / height
    :upward => 220 - y * 160 / height
    :across => 60 + x * 160 / width
    :diagonal => 60 + (x + y) * 160 / (width + height)
    :round => 60 + ((x - width / 2).pow(2) + (y - height / 2).pow(2)).isqrt() * 160 / width
    :there_and_back => 60 + (2 * y - height).abs() * 160 / height
  }
}

type Change = lighter_specks | darker_specks | noise

fn Change.at(self, x: Int, y: Int, is_after: Bool) -> Int {
  is_speck = is_after and x % 40 == 20 and y % 40 == 20
  match self {
    :lighter_specks => 6 * Int(is_speck)
    :darker_specks => -6 * Int(is_speck)
    :noise => {
      // Four coins give a spread of one level. One pixel in 4,096 is further off.
      bits = random.new((y * 10_000 + x) * 2 + Int(is_after)).next()
      Int((bits & 15).count_ones()) - 2 + 4 * Int(bits >> 52 == 0)
    }
  }
}

fn pair(width: Int, height: Int, paper: Paper, change: Change) -> List<Grid> {
  [false, true].map(is_after => Grid.filled_by(width, height, (x, y) => {
    level = u8(paper.level(x, y, width, height) + change.at(x, y, is_after))
    Color(level, level, level)
  }))
}

fn check(width: Int, height: Int, paper: Paper, change: Change) -> Counts {
  name = "{width}x{height}, {paper}, {change}"
  (flat, pictures) = (pair(width, height, :flat, change), pair(width, height, paper, change))
  var counts = Counts {}
  check_speed(
    name,
    limit,
    () => timed(flat[0], flat[1], tolerant).time,
    () => {
      run = timed(pictures[0], pictures[1], tolerant)
      counts = run.report.counts
      run.time
    },
  )

  counts
}

fn main() {
  for (width, height, specks) in [(1920, 1080, 1296), (3840, 2160, 5184)] {
    found = check(width, height, :downward, :lighter_specks)
    if found != (Counts { differing: specks, color: specks }) { fail WrongCounts { found } }
  }

  for paper in Paper.all {
    for change in Change.all { _ = check(1280, 720, paper, change) }
  }
}
