// A color counts only as far as it shows.
import random { Rng }
import shotjudge { Color, Counts, Grid, Options, Rect, compare }
import ./drawing { dark_red, found, kinds, moves, moves_allowed, repainted, shown, white }
import ./scenes { any_options, pushed, scene }

const clear = Color(0, 0, 0, 0)
const hidden_white = Color(255, 255, 255, 0)
const azure = Color(0, 90, 220)
const box = Rect(10, 10, 12, 12)

fn boxed(paper: Color = clear, ink: Color = azure, area: Rect = box, height: Int = 40) -> Grid {
  var grid = Grid.filled(40, height, paper)
  grid.fill(area, ink)
  grid
}

test "transparent backgrounds match, whatever colors they hide" {
  report = compare(boxed(hidden_white), boxed())
  expect report.verdict == :passed and report.counts == Counts {} and report.regions.is_empty()
}

test "a box on a transparent background that's a quarter of a pixel over is smoothing" {
  var after = boxed()
  after.fill(Rect(10, 10, 1, 12), Color { ..azure, alpha: 191 })
  after.fill(Rect(22, 10, 1, 12), Color { ..azure, alpha: 64 })
  report = compare(boxed(), after)
  expect report.verdict == :passed and report.counts == Counts { differing: 24, smoothing: 24 }
}

test "a hidden color doesn't keep a move from being found" {
  place = Rect { ..box, x: 15 }
  report = compare(boxed(hidden_white), boxed(area: place), moves_allowed)
  expect report.verdict == :passed and report.counts == Counts { differing: 120, moved: 120 }
  expect report.regions.size == 1 and moves(report) == [(place, 5, 0)]
}

test "a hidden color isn't counted with a box's new color" {
  report = compare(boxed(hidden_white), boxed(ink: dark_red))
  expect report.verdict == :failed and report.counts == Counts { differing: 144, color: 144 }
  expect found(report) == [(:color, box)]
}

test "a box that turns fully transparent is content" {
  report = compare(boxed(), boxed(ink: Color { ..azure, alpha: 0 }))
  expect report.verdict == :failed and report.counts == Counts { differing: 144, content: 144 }
  expect found(report) == [(:content, box)]
}

test "a row that only one picture has differs, even if it's transparent" {
  report = compare(boxed(), boxed(height: 41))
  expect report.verdict == :failed and report.counts == Counts { differing: 40, content: 40 }
}

fn is_match(a: Color, b: Color, tolerance: u8) -> Bool {
  options = Options { color_tolerance: tolerance }
  compare(Grid.filled(1, 1, a), Grid.filled(1, 1, b), options).counts.differing == 0
}

test "the tolerance limits the levels that show" {
  (a, b, least) = each(
    (Color(200, 0, 0, 10), Color(0, 0, 200, 10), u8(8)),
    (white, Color(252, 252, 252, 252), u8(6)),
  )

  expect is_match(a, b, least) and not is_match(a, b, least - 1)
}

test "what shows is rounded to the nearest level, and alpha counts as it is" {
  trace_of_black = Color(0, 0, 0, 1)
  expect is_match(trace_of_black, Color(127, 0, 0, 1), 0)
  expect not is_match(trace_of_black, Color(128, 0, 0, 1), 0)
  expect not is_match(trace_of_black, clear, 0)
}

test "two pixels match just when the levels that they show do" (a: Color, b: Color) {
  gap = shown(a).distance(shown(b))
  expect is_match(a, b, gap) and (gap == 0 or not is_match(a, b, gap - 1))
}

fn any_color(edit rng: Rng, top: Int = 256) -> Color {
  Color(u8(rng.below(top)), u8(rng.below(top)), u8(rng.below(top)))
}

// Takes away a scene's white paper, and leaves the rest at some alpha.
fn cut_out(grid: Grid, alpha: u8) -> Grid {
  repainted(grid, color => if color == white { clear } else { Color { ..color, alpha } })
}

// Each pixel gets other bytes, if they show the same.
fn disguised(grid: Grid, edit rng: Rng) -> Grid {
  repainted(grid, color => {
    reach = 256 / (Int(color.alpha) + 1)
    levels = color.channels().map(level => level ^ u8(rng.below(reach)))
    other = Color(levels[0], levels[1], levels[2], color.alpha)
    if shown(other) == shown(color) { other } else { color }
  })
}

test "pictures that show the same get the same judgment, in pushed rows too" (seed: u64) {
  var rng = random.new(seed)
  (first, second) = scene(edit rng)
  (short, tall) = pushed(first, second, edit rng)
  (alpha, options) = (u8([255, 100, 20][rng.below(3)]), any_options(edit rng))
  for pair in [(first, second), (short, tall)] {
    (before, after) = (cut_out(pair.0, alpha), cut_out(pair.1, alpha))
    report = compare(before, after, options)
    other = compare(disguised(before, edit rng), disguised(after, edit rng), options)
    expect other.marks == report.marks and other.regions == report.regions
    if alpha == 255 { expect other.marked_up == report.marked_up }
  }
}

type Shape = disc | ring | square | diamond
data Icon { shape: Shape, radius: Int, ink: Color }

fn any_icon(edit rng: Rng) -> Icon {
  Icon { shape: Shape.all[rng.below(4)], radius: rng.between(5, 10), ink: any_color(edit rng) }
}

// The point is in quarters of a pixel from the icon's middle.
fn Icon.covers(self, x: Int, y: Int) -> Bool {
  (reach, from_middle) = (4 * @radius, (x * x + y * y).isqrt())
  match @shape {
    :disc => from_middle < reach
    :ring => reach - 12 <= from_middle < reach
    :square => max(x.abs(), y.abs()) < reach
    :diamond => x.abs() + y.abs() < reach
  }
}

// Draws it with soft edges, some quarters of a pixel right of the middle.
fn Icon.drawn(self, quarters: Int = 0) -> Grid {
  Grid.filled_by(32, 24, (x, y) => {
    var cover = 0
    for at in 0..16 {
      cover += Int(@covers(4 * x + at % 4 - 64 - quarters, 4 * y + at / 4 - 48))
    }

    if cover == 0 { clear } else { Color { ..@ink, alpha: u8(255 * cover / 16) } }
  })
}

fn on_black(grid: Grid) -> Grid {
  repainted(grid, color => Color { ..shown(color), alpha: 255 })
}

// An edge of 1 or 3 levels can't be halved, so such ink may fail on any paper. See README's Limits.
test "an icon that's drawn a fraction of a pixel over passes, as it does on black" (seed: u64) {
  var rng = random.new(seed)
  icon = any_icon(edit rng)
  (before, after) = (icon.drawn(), icon.drawn([-2, -1, 1, 2][rng.below(4)]))
  verdict = compare(before, after).verdict
  expect verdict == compare(on_black(before), on_black(after)).verdict
  expect verdict == :passed or icon.ink.channels().any(level => level is 1 | 3)
}

test "an icon that turns fully transparent is content, and so is one that comes back" (seed: u64) {
  var rng = random.new(seed)
  soft = any_icon(edit rng).drawn()
  seen = each(soft, repainted(soft, color => if color.alpha == 255 { color } else { clear }))
  unseen = repainted(seen, color => Color { ..color, alpha: 0 })
  expect kinds(compare(seen, unseen)) == [:content] and kinds(compare(unseen, seen)) == [:content]
}

// In a dark ink, many of its steps round away in every channel but alpha.
test "a soft shadow in a new ink is a color change" (seed: u64) {
  var rng = random.new(seed)
  (top, slope) = ([16, 40, 100, 256][rng.below(4)], rng.between(1, 8))
  shadows = List.filled_by(2, _ => {
    ink = any_color(edit rng, top)
    Grid.filled_by(24, 24, (x, y) => {
      Color { ..ink, alpha: u8(200 - slope * ((x - 12).abs() + (y - 12).abs())) }
    })
  })

  options = Options { smoothing_strength: 0 }
  expect kinds(compare(shadows[0], shadows[1], options)).all(kind => kind == :color)
}
