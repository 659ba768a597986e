// A move hides nothing that appeared or vanished, even with a tolerance or ignored areas.
import random { Rng }
import shotjudge { Allowance, Color, Grid, Offset, Options, Rect, compare, unlimited }
import ./before_joining { unjoined }
import ./drawing { all_but_moves, black, blue, found, gray, page, red, white, with_noise }
import ./scenes

const tolerant = Options { color_tolerance: 8, allow: Allowance { moved: unlimited } }

// The first passes for the white page, and the second doesn't. They pass for each other.
const pale = gray(247)
const faint = gray(243)

// Its edges are within twice the tolerance, so it's a color change, as it is on a blank page.
test "a faint box hasn't moved from a paler one that's still there" {
  (kept, gained) = (Rect(19, 28, 14, 12), Rect(30, 10, 13, 10))
  before = page(60, 60, [(kept, pale)])
  after = with_noise(page(60, 60, [(kept, pale), (gained, faint)]), each(0, 1), 1)
  for report in [compare(before, after, tolerant), compare(after, before, tolerant)] {
    expect found(report) == [(:color, gained)]
    expect report.counts.color == 130 and report.verdict == :failed
  }
}

test "a faint box hasn't moved from a paler one, though a block beside it moved by that offset" {
  (kept, gained) = (Rect(10, 30, 4, 4), Rect(30, 30, 4, 4))
  before = page(60, 60, [(Rect(10, 10, 15, 18), black), (kept, pale)])
  after = page(60, 60, [(Rect(30, 10, 15, 18), black), (kept, pale), (gained, faint)])
  for report in [compare(before, after, tolerant), compare(after, before, tolerant)] {
    expect gained.all_pixels((x, y) => report.marks[y][x] == :content)
  }
}

test "a faint box hasn't moved from a paler one, though one pixel got lighter and another darker" {
  (kept, gained) = (Rect(19, 28, 14, 12), Rect(30, 10, 13, 10))
  before = page(60, 60, [(kept, pale), (Rect(16, 8, 2, 1), gray(100))])
  var after = copy before
  after.fill(gained, faint)
  after.fill(Rect(16, 8, 1, 1), gray(98))
  after.fill(Rect(17, 8, 1, 1), gray(102))
  for report in [compare(before, after, tolerant), compare(after, before, tolerant)] {
    expect found(report) == [(:color, gained)]
  }
}

fn fading_bar(length: Size) -> Grid {
  Grid.filled_by(60, 20, (x, y) => {
    if Rect(5, 5, length, 6).has(x, y) { gray(u8(255 - 4 * (x - 5))) } else { white }
  })
}

test "a bar that fades in from the background, and grows, hasn't moved" {
  (short, long) = (fading_bar(40), fading_bar(42))
  for report in [compare(short, long, tolerant), compare(long, short, tolerant)] {
    expect found(report) == [(:content, Rect(45, 5, 2, 6))]
  }
}

test "a faint box that did leave its place has moved" {
  before = page(60, 60, [(Rect(19, 28, 13, 10), each(faint, pale))])
  after = page(60, 60, [(Rect(30, 10, 13, 10), faint)])
  for report in [compare(before, after, tolerant), compare(after, before, tolerant)] {
    expect all_but_moves(report) == [] and report.counts.moved >= 130
  }
}

fn any_box(edit rng: Rng) -> Rect {
  Rect(rng.between(-2, 36), rng.between(-2, 36), rng.between(1, 14), rng.between(1, 14))
}

fn any_options(tolerance: Int, edit rng: Rng) -> Options {
  Options {
    color_tolerance: u8(tolerance),
    ignore: List.filled_by(rng.below(3), _ => any_box(edit rng)),
    merge_gap: [0, 1, 8][rng.below(3)],
    smoothing_strength: [0, 60][rng.below(2)],
    max_row_shift: [0, 1000][rng.below(2)],
  }
}

// Whatever moves leaves its place, so it makes some pixels lighter if it makes others darker.
test "if a picture only got darker, or only lighter, moves don't explain it" (seed: u64) {
  var rng = random.new(seed)
  (paper, tolerance) = ([255, 128][rng.below(2)], rng.between(1, 20))
  shades =
    List.filled_by(4, _ => gray(u8(min(paper + rng.between(-3 * tolerance, tolerance), 255))))
  var light = Grid.filled(40, 40, gray(u8(paper)))
  for _ in 0..rng.between(1, 5) { light.fill(any_box(edit rng), shades[rng.below(4)]) }

  var stains = page(40, 40)
  for _ in 0..rng.between(1, 2) { stains.fill(any_box(edit rng), shades[rng.below(4)]) }
  dark = Grid.filled_by(40, 40, (x, y) => gray(min(light.rows[y][x].red, stains.rows[y][x].red)))

  options = any_options(tolerance, edit rng)
  for counts in [compare(light, dark, options).counts, compare(dark, light, options).counts] {
    expect counts.moved == 0 or counts.content + counts.color > 0
  }
}

test "a few specks of noise don't let moves explain a larger box that appeared" (seed: u64) {
  var rng = random.new(seed)
  tolerance = rng.between(2, 20)
  (paper, ink) = (128, rng.between(tolerance + 1, 2 * tolerance))
  gained = Rect(rng.below(28), rng.below(8), rng.between(7, 12), rng.between(7, 12))
  var before = Grid.filled(40, 40, gray(u8(paper)))
  before.fill(
    Rect(rng.below(28), rng.between(20, 28), 12, 12),
    gray(u8(paper - rng.between(1, tolerance))),
  )

  var after = copy before
  after.fill(gained, gray(u8(paper - ink)))
  for _ in 0..rng.between(2, 12) {
    (x, y) = (rng.below(40), rng.below(40))
    after.fill(
      Rect(x, y, 1, 1),
      gray(u8(before.rows[y][x].red + rng.between(-tolerance, tolerance))),
    )
  }

  options = Options { ..any_options(tolerance, edit rng), ignore: [] }
  for counts in [compare(before, after, options).counts, compare(after, before, options).counts] {
    expect counts.content + counts.color > 0
  }
}

// The colors are far apart, so those of the picture without its noise can be counted exactly. An
// ignored pixel is counted too, if a piece is said to start or end there.
fn expect_no_gain_or_loss(seed: u64) {
  var rng = random.new(seed), before = page(40, 40), after = page(40, 40)
  var options = any_options(rng.between(3, 40), edit rng)
  for _ in 0..rng.between(1, 4) {
    from = Rect { ..any_box(edit rng), width: 3, height: [3, 6][rng.below(2)] }
    to = from.shifted(Offset { dx: 4 * rng.between(-2, 2), dy: 4 * rng.between(-2, 2) })
    color = [black, black, red, blue][rng.below(4)]
    if rng.chance(0.85) { before.fill(from, color) }
    if rng.chance(0.85) { after.fill(to, color) }
    if rng.chance(0.3) { options.ignore.push([from, to][rng.below(2)]) }
  }

  noisy = with_noise(after, rng.below(3), seed)
  report = compare(before, noisy, options)
  if report.counts.content + report.counts.color > 0 { return }

  pieces = unjoined(before, noisy, options).regions
  var gained = Map<Color, Int>()
  for y, row in report.marks {
    for x, mark in row {
      is_in_move = pieces.any(each => each.area.has(x, y) or each.source().has(x, y))
      if mark == :masked and not is_in_move { continue }
      gained.get_or_insert(after.rows[y][x], 0) += 1
      gained.get_or_insert(before.rows[y][x], 0) -= 1
    }
  }

  expect gained.all((_, count) => count == 0)
}

test "if moves explain all that isn't ignored, they gained and lost no pixel" (seed: u64) {
  expect_no_gain_or_loss(seed)
}

test "moves gain and lose no pixel if an ignored box came or went between two joined pieces" {
  expect_no_gain_or_loss(each(12_628, 16_289))
}

// Otherwise a banner would pass wherever moves are allowed.
test "if rows were pushed, some pixels are counted as content" (seed: u64) {
  var rng = random.new(seed)
  (first, second) = scenes.scene(edit rng)
  (short, tall) = scenes.pushed(first, second, edit rng)
  options = scenes.any_options(edit rng)
  for (before, after) in [(first, second), (second, first), (short, tall), (tall, short)] {
    report = compare(before, after, options)
    if report.counts.content == 0 {
      expect report.marks == compare(before, after, Options { ..options, max_row_shift: 0 }).marks
    }
  }
}
