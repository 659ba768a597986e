import shotjudge { Color, Grid, Offset, Options, Rect, compare }
import ./drawing {
  black, blue, dark_red, found, gray, kinds, moves, moves_allowed, page, red, speckle, with_noise,
  with_strip,
}
import ./lettering { sum_38, sum_38_nudged, write }

// A header, then a banner of some height, and a picture that the banner pushes down.
fn article(height: Int, banner: Size) -> Grid {
  var grid = page(96, height, [(Rect(0, 0, 96, 10), blue), (Rect(0, 10, 96, banner), red)])
  speckle(edit grid, Rect(30, 20 + banner, 60, 30), 1)
  grid
}

test "an inserted strip is content, and what it pushed down has moved" {
  report = compare(article(100, 0), article(140, 40), moves_allowed)
  expect found(report) == [(:inserted, Rect(0, 10, 96, 40)), (:moved, Rect(0, 50, 96, 90))]
  expect report.regions[1].offset == Offset { dy: 40 }
  expect report.counts.content == 96 * 40 and report.verdict == :failed
}

test "a removed strip is placed in the first picture" {
  report = compare(article(140, 40), article(100, 0))
  expect found(report) == [(:removed, Rect(0, 10, 96, 40)), (:moved, Rect(0, 10, 96, 90))]
  expect report.regions[1].offset == Offset { dy: -40 }
}

test "in a window of fixed height, rows are pushed off the bottom" {
  report = compare(article(100, 0), article(100, 40))
  expect kinds(report) == [:inserted, :moved, :removed]
  expect moves(report) == [(Rect(0, 50, 96, 50), 0, 40)]
}

test "a change within the pushed rows is cut out of the move" {
  var before = article(100, 0)
  before.fill(Rect(5, 70, 4, 4), black)
  expect found(compare(before, article(140, 40))) == [
    (:inserted, Rect(0, 10, 96, 40)),
    (:moved, Rect(0, 50, 96, 60)),
    (:moved, Rect(0, 110, 5, 4)),
    (:content, Rect(5, 110, 4, 4)),
    (:moved, Rect(9, 110, 87, 4)),
    (:moved, Rect(0, 114, 96, 26)),
  ]
}

test "a lost dot is reported even if its twin was pushed into its place" {
  var before = article(200, 0), after = article(200, 40)
  speckle(edit before, Rect(30, 130, 60, 20), 2)
  speckle(edit after, Rect(30, 170, 60, 20), 2)
  for top in [70, 110] { before.fill(Rect(5, top, 4, 4), black) }
  after.fill(Rect(5, 110, 4, 4), black)
  expect found(compare(before, after)).has((:content, Rect(5, 150, 4, 4)))
}

test "rows are aligned through noise that's within the tolerance" (seed: u32) {
  noisy = with_noise(article(140, 40), 2, seed)
  report = compare(article(100, 0), noisy, Options { color_tolerance: 3 })
  expect found(report) == [(:inserted, Rect(0, 10, 96, 40)), (:moved, Rect(0, 50, 96, 90))]
}

test "rows are aligned through new smoothing" {
  var before = page(400, 30), after = page(400, 70, [(Rect(0, 0, 400, 40), red)])
  write(edit before, 9, 9, sum_38, black)
  write(edit after, 9, 49, sum_38_nudged, black)
  expect kinds(compare(before, after)).filter(kind => kind != :moved) == [:inserted, :smoothing]
}

test "an ignored column doesn't upset the alignment" {
  video = Rect(0, 0, 28, 100)
  var before = article(100, 0), after = article(100, 40)
  speckle(edit before, video, 2)
  speckle(edit after, video, 3)
  expect kinds(compare(before, after, Options { ignore: [video] })) == [:inserted, :moved, :removed]
}

test "a sidebar that stays put isn't reported" {
  var before = article(100, 0), after = article(100, 40)
  speckle(edit before, Rect(0, 0, 12, 100), 2)
  speckle(edit after, Rect(0, 0, 12, 100), 2)

  // The last ten rows are the same in both, so the blank rows that were lost come before them.
  expect found(compare(before, after)) == [
    (:inserted, Rect(0, 10, 96, 40)),
    (:removed, Rect(0, 50, 96, 40)),
    (:moved, Rect(12, 50, 84, 40)),
  ]
}

test "blocks that move up or down on their own aren't taken for strips" {
  var before = page(60, 90), after = page(60, 90)
  for (from, to) in [(5, 10), (35, 38), (70, 66)] {
    speckle(edit before, Rect(9, from, 30, 10), from)
    speckle(edit after, Rect(9, to, 30, 10), from)
  }

  report = compare(before, after)
  expect moves(report).map(move => move.2) == [5, 3, -4] and report.regions.size == 3
}

test "a block that moves within the pushed rows has its whole offset" {
  var before = article(100, 0), after = article(140, 40)
  speckle(edit before, Rect(5, 70, 9, 9), 2)
  speckle(edit after, Rect(8, 112, 9, 9), 2)
  report = compare(before, after)
  expect moves(report).has((Rect(8, 112, 9, 9), 3, 42)) and report.counts.content == 96 * 40
}

test "a stripe inserted among stripes isn't taken for new colors" {
  before = Grid.filled_by(8, 8, (_, y) => gray(u8(30 * y)))
  after = Grid.filled_by(8, 8, (_, y) => if y == 2 { red } else { gray(u8(30 * (y - Int(y > 2)))) })
  expect kinds(compare(before, after)) == [:inserted, :moved, :removed]
}

test "equal lines that trade their smoothing aren't taken for a shift" {
  var before = page(60, 200), after = page(60, 200)
  for line in 0..4 {
    write(edit before, 9, 9 + 50 * line, if line % 2 == 0 { sum_38 } else { sum_38_nudged }, black)
    write(edit after, 9, 9 + 50 * line, if line % 2 == 1 { sum_38 } else { sum_38_nudged }, black)
  }

  expect compare(before, after).verdict == :passed
}

// Three bars and a square, below a banner of some height.
fn bars(banner: Size, square: Rect) -> Grid {
  lines = [Rect(0, 2, 50, 2), Rect(0, 30, 40, 2), Rect(0, 55, 20, 2)].map(line => (line, black))
  var grid = with_strip(page(60, 60, lines), 0, banner, Color(255, 200, 0))
  grid.fill(square, dark_red)
  grid
}

test "a block that moves within the pushed rows counts only its own pixels" {
  square = Rect(20, 28, 6, 6)
  report = compare(bars(0, Rect(10, 20, 6, 6)), bars(8, square), moves_allowed)
  expect report.counts.content == 480 and report.counts.moved == 840 and report.verdict == :failed
  moved = report.regions.filter(region => region.kind == :moved)
  expect moved.sum(region => region.pixel_count) == 840
  expect moves(report).has((square, 10, 8))
  expect moved.filter(region => region.area == square).map(region => region.pixel_count) == [72]
}

test "the place that a block left isn't content, even in rows that only one picture has" {
  (dx, dy) = (each(2, 12), each(-6, 0, 1))
  (short, tall) = (bars(0, Rect(35, 52, 6, 6)), bars(8, Rect(35 + dx, 60 + dy, 6, 6)))
  expect compare(short, tall).counts.content == 480 and compare(tall, short).counts.content == 480
}
