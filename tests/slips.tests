// A column that slips up or down, beside a sidebar that stays put.
import random { Rng }
import shotjudge { Color, Grid, Offset, Options, Rect, Report, compare }
import ./drawing {
  all_but_moves, black, blue, found, kinds, moves_allowed, page, red, speckle, white, with_strip,
}

const amber = Color(255, 200, 0)

fn layout(sidebar: [Rect], column: [Rect], slip: Int, height: Int = 160) -> Grid {
  boxes = column.map(bar => bar.shifted(Offset { dy: slip })) + sidebar
  page(120, height, boxes.map(box => (box, black)))
}

fn three_bars(slip: Int) -> Grid {
  bars = [Rect(50, 14, 50, 6), Rect(50, 24, 30, 10), Rect(50, 38, 30, 10)]
  layout([Rect(4, 26, 20, 4)], bars, slip)
}

fn four_bars(slip: Int) -> Grid {
  bars = [Rect(50, 15, 30, 6), Rect(50, 27, 40, 4), Rect(50, 35, 30, 6), Rect(50, 45, 30, 10)]
  layout([Rect(4, 18, 10, 10), Rect(4, 32, 20, 6)], bars, slip)
}

fn expect_only_slip(report: Report, slip: Int, pixels: Int) {
  expect all_but_moves(report) == [] and report.verdict == :passed
  expect report.counts.differing == pixels and report.counts.moved == pixels
  expect report.regions.all(region => region.offset == Offset { dy: slip })
}

test "a column that slips down has only moved" {
  expect_only_slip(compare(three_bars(0), three_bars(1), moves_allowed), 1, 220)
}

test "a column that slips up has only moved" {
  expect_only_slip(compare(three_bars(1), three_bars(0), moves_allowed), -1, 220)
}

test "a column that slips past two sidebar items has only moved" {
  expect_only_slip(compare(four_bars(0), four_bars(3), moves_allowed), 3, 780)
}

test "a new square below a slip is reported as itself" {
  var after = three_bars(1)
  after.fill(Rect(100, 120, 6, 6), black)
  report = compare(three_bars(0), after, moves_allowed)
  expect all_but_moves(report) == [(:content, Rect(100, 120, 6, 6))]
  expect report.counts.moved == 220 and report.counts.content == 36 and report.verdict == :failed
}

test "a banner that pushes the page less than the search radius is still a strip" {
  report = compare(three_bars(0), with_strip(three_bars(0), 0, 8, amber), moves_allowed)
  expect all_but_moves(report) == [(:inserted, Rect(0, 0, 120, 8))]
  expect report.counts.moved == 2200 and report.counts.content == 960 and report.verdict == :failed
}

test "a small banner is a strip in a window of fixed height too" {
  var after = three_bars(8)
  after.fill(each(Rect(0, 0, 120, 8), Rect(40, 0, 80, 8)), amber)
  options = Options { merge_gap: each(0, 8) }
  expect found(compare(three_bars(0), after, options)).has((:inserted, Rect(0, 0, 120, 8)))
  expect found(compare(after, three_bars(0), options)).has((:removed, Rect(0, 0, 120, 8)))
}

test "a blank strip is content if the picture grew" {
  report = compare(three_bars(0), with_strip(three_bars(0), 0, 8, white), moves_allowed)
  expect all_but_moves(report) == [(:inserted, Rect(0, 14, 120, 8))] and report.verdict == :failed
}

test "a slip that's longer than the search radius is a strip" {
  report = compare(three_bars(0), three_bars(each(33, 60)), moves_allowed)
  expect kinds(report).has(:inserted) and report.verdict == :failed
}

test "a slip doesn't change a true strip above or below it" {
  (slip, top, height) = (each(-3, -1, 1, 3), each(0, 100, 160), each(8, 40))
  var before = three_bars(0), after = three_bars(slip)
  if each(false, true) { (before, after) = (four_bars(0), four_bars(slip)) }
  after = with_strip(after, top, height, amber)
  expect all_but_moves(compare(before, after)) == [(:inserted, Rect(0, top, 120, height))]
  expect all_but_moves(compare(after, before)) == [(:removed, Rect(0, top, 120, height))]
}

test "a blank strip below a slip is still content" {
  var before = three_bars(0), after = three_bars(each(-1, 1))
  speckle(edit before, Rect(0, 120, 120, 10), 1)
  speckle(edit after, Rect(0, 120, 120, 10), 1)
  report = compare(before, with_strip(after, 100, 8, white), moves_allowed)
  expect all_but_moves(report) == [(:inserted, Rect(0, 120, 120, 8))] and report.verdict == :failed
}

test "two blank strips that push whole rows aren't taken for a slip and one strip" {
  after = with_strip(with_strip(three_bars(0), 36, 4, white), 0, 4, white)
  expect all_but_moves(compare(three_bars(0), after)).map(((kind, area)) => (kind, area.height))
    == [(:inserted, 4), (:inserted, 4)]
}

// Boxes below each other, within rows 34 to 110. Few sizes are used, so that many rows look alike.
fn any_boxes(edit rng: Rng, left: Int, least_width: Int) -> List<Rect> {
  var boxes = List<Rect>(), top = 34 + rng.below(12)
  for _ in 0..=rng.below(4) {
    box = Rect(left, top, least_width + 10 * rng.below(3), 4 + 2 * rng.below(4))
    boxes.push(box)
    top = box.bottom() + 2 + rng.below(7)
  }

  boxes
}

// Something appears, vanishes, is recolored or is replaced, below all that a slip can reach.
fn add_unrelated_change(edit rng: Rng, edit before: Grid, edit after: Grid) {
  area = Rect(rng.below(110), 152 + rng.below(48), 1 + rng.below(60), 1 + rng.below(12))
  match rng.below(4) {
    0 => after.fill(area, red)
    1 => before.fill(area, red)
    2 => {
      before.fill(area, red)
      after.fill(area, blue)
    }
    else => {
      speckle(edit before, area, 1)
      speckle(edit after, area, 2)
    }
  }
}

test "a slip that moves explain is never a strip, whatever changed in other rows" (seed: u64) {
  var rng = random.new(seed)
  (sidebar, column) = (any_boxes(edit rng, 4, 10), any_boxes(edit rng, 50, 30))
  reach = [3, 8, 32][rng.below(3)]
  slip = rng.below(2 * reach + 1) - reach
  var before = layout(sidebar, column, 0, 200), after = layout(sidebar, column, slip, 200)
  unaligned = compare(before, after, Options { max_row_shift: 0 })
  if unaligned.counts.moved < unaligned.counts.differing { return }
  expect compare(before, after).regions == unaligned.regions

  add_unrelated_change(edit rng, edit before, edit after)
  expect compare(before, after).regions
    == compare(before, after, Options { max_row_shift: 0 }).regions
}
