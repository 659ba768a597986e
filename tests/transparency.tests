// A color counts only as far as it shows.
import shotjudge { Allowance, Color, Counts, Grid, Options, Rect, compare, unlimited }
import ./drawing { found, moves, white }

const clear = Color(0, 0, 0, 0)
const hidden_white = Color(255, 255, 255, 0)
const azure = Color(0, 90, 220)
const box = Rect(10, 10, 12, 12)

fn boxed(paper: Color = clear, ink: Color = azure, area: Rect = box, height: Int = 40) -> Grid {
  var grid = Grid.filled(40, height, paper)
  grid.fill(area, ink)
  grid
}

test "transparent backgrounds match, whatever colors they hide" {
  report = compare(boxed(hidden_white), boxed())
  expect report.verdict == :passed and report.counts == Counts {} and report.regions.is_empty()
}

test "a box on a transparent background that's a quarter of a pixel over is smoothing" {
  var after = boxed()
  after.fill(Rect(10, 10, 1, 12), Color { ..azure, alpha: 191 })
  after.fill(Rect(22, 10, 1, 12), Color { ..azure, alpha: 64 })
  report = compare(boxed(), after)
  expect report.verdict == :passed and report.counts == Counts { differing: 24, smoothing: 24 }
}

test "a hidden color doesn't keep a move from being found" {
  place = Rect { ..box, x: 15 }
  options = Options { allow: Allowance { moved: unlimited } }
  report = compare(boxed(hidden_white), boxed(area: place), options)
  expect report.verdict == :passed and report.counts == Counts { differing: 120, moved: 120 }
  expect report.regions.size == 1 and moves(report) == [(place, 5, 0)]
}

test "a hidden color isn't counted with a box's new color" {
  report = compare(boxed(hidden_white), boxed(ink: Color(200, 0, 0)))
  expect report.verdict == :failed and report.counts == Counts { differing: 144, color: 144 }
  expect found(report) == [(:color, box)]
}

test "a box that turns fully transparent is content" {
  report = compare(boxed(), boxed(ink: Color { ..azure, alpha: 0 }))
  expect report.verdict == :failed and report.counts == Counts { differing: 144, content: 144 }
  expect found(report) == [(:content, box)]
}

test "a row that only one picture has differs, even if it's transparent" {
  report = compare(boxed(), boxed(height: 41))
  expect report.verdict == :failed and report.counts == Counts { differing: 40, content: 40 }
}

fn is_match(a: Color, b: Color, tolerance: u8) -> Bool {
  options = Options { color_tolerance: tolerance }
  compare(Grid.filled(1, 1, a), Grid.filled(1, 1, b), options).counts.differing == 0
}

test "the tolerance limits the levels that show" {
  (a, b, least) = each(
    (Color(200, 0, 0, 10), Color(0, 0, 200, 10), u8(8)),
    (white, Color(252, 252, 252, 252), u8(6)),
  )

  expect is_match(a, b, least) and not is_match(a, b, least - 1)
}

test "what shows is rounded to the nearest level, and alpha counts as it is" {
  trace_of_black = Color(0, 0, 0, 1)
  expect is_match(trace_of_black, Color(127, 0, 0, 1), 0)
  expect not is_match(trace_of_black, Color(128, 0, 0, 1), 0)
  expect not is_match(trace_of_black, clear, 0)
}
