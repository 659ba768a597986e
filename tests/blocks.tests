// A block of several pieces that moves cleanly, beside a sidebar that stays put.
import shotjudge { Grid, Offset, Options, Rect, Report, compare }
import ./drawing { all_but_moves, black, dark_red, gray, moves_allowed, page, white, with_strip }

const first_price = Rect(100, 44, 10, 10)
const labels = [Rect(50, 44, 20, 6), Rect(50, 74, 14, 6)]
const lines = [Rect(46, 60, 70, 1), Rect(46, 90, 70, 1)]
const orders: List<Rect> = labels + [first_price, Rect(100, 74, 12, 10)] + lines
const two_boxes = [Rect(66, 56, 30, 10), Rect(86, 70, 10, 10)]

fn layout(pieces: [Rect], dx: Int = 0, dy: Int = 0) -> Grid {
  boxes = pieces.map(piece => piece.shifted(Offset { dx, dy })) + [Rect(2, 50, 6, 4)]
  page(160, 160, boxes.map(box => (box, black)))
}

// It's compared in both orders, with row alignment on and off.
fn expect_only_move(pieces: [Rect], dx: Int, dy: Int, pixels: Int) {
  options = Options { ..moves_allowed, max_row_shift: each(1000, 0) }
  (before, after, offset) = (layout(pieces), layout(pieces, dx, dy), Offset { dx, dy })
  expect_all_moved(compare(before, after, options), offset, pixels)
  expect_all_moved(compare(after, before, options), offset.reversed(), pixels)
}

fn expect_all_moved(report: Report, offset: Offset, pixels: Int) {
  expect report.verdict == :passed
  expect report.counts.differing == pixels and report.counts.moved == pixels
  expect report.regions.all(region => region.kind == :moved and region.offset == offset)
}

test "a table that's one pixel lower has only moved" { expect_only_move(orders, 0, 1, 392) }

test "a small box that moves with a large one has only moved" {
  expect_only_move(two_boxes, -3, 0, 120)
}

test "a line and a square that move down together have only moved" {
  expect_only_move([Rect(54, 64, 60, 1), Rect(54, 82, 6, 6)], 0, 12, 192)
}

test "two boxes that move clear of their old places have only moved" {
  expect_only_move([Rect(84, 68, 30, 10), Rect(54, 54, 20, 6)], -10, -16, 840)
}

test "a new square far from a moved block is reported as itself" {
  var after = layout(two_boxes, -3, 0)
  after.fill(Rect(140, 10, 6, 6), dark_red)
  report = compare(layout(two_boxes), after, moves_allowed)
  expect report.counts.moved == 120 and report.counts.content == 36 and report.verdict == :failed
  expect all_but_moves(report) == [(:content, Rect(140, 10, 6, 6))]
}

test "a table passes at every offset within the search radius" {
  set_time_limit(120s)
  (before, options) = (layout(orders), Options { ..moves_allowed, merge_gap: each(8, 0) })
  for dy in -32..=32 {
    for dx in -32..=32 {
      report = compare(before, layout(orders, dx, dy), options)
      expect_all_moved(report, Offset { dx, dy }, report.counts.differing)
    }
  }
}

test "a price that's missing from a moved table is content" {
  var after = layout(orders, 0, 3)
  after.fill(first_price.shifted(Offset { dy: 3 }), white)
  report = compare(layout(orders), after, moves_allowed)
  expect report.verdict == :failed
  expect first_price.all_pixels((x, y) => report.marks[y][x] == :content)
}

test "a block that moves further than the search radius is content" {
  options = Options { ..moves_allowed, search_radius: 2 }
  report = compare(layout(two_boxes), layout(two_boxes, -3, 0), options)
  expect report.counts.differing == 120 and report.counts.content == 120
  expect report.verdict == :failed
}

test "a piece isn't paired with a twin that appeared or vanished nearer by" {
  (before, twin) = (layout(two_boxes), Rect(86, 92, 10, 10))
  var after = layout(two_boxes, 32, each(0, -10))
  after.fill(twin, black)
  for report in [compare(before, after), compare(after, before)] {
    expect all_but_moves(report) == [(:content, twin)]
  }
}

test "two like squares that move different ways each keep their own partner" {
  before = layout([Rect(60, 60, 4, 4), Rect(95, 90, 4, 4)])
  after = layout([Rect(30, each(50, 75), 4, 4), Rect(75, 70, 4, 4)])
  expect compare(before, after, moves_allowed).verdict == :passed
  expect compare(after, before, moves_allowed).verdict == :passed
}

test "a box that grew by as many rows as a table slipped is reported as itself" {
  (slip, top) = (each(1, 3, 12), each(20, 50))
  var before = layout(orders), after = layout(orders, 0, slip)
  before.fill(Rect(130, top, 24, 20), dark_red)
  after.fill(Rect(130, top, 24, 20 + slip), dark_red)
  for report in [compare(before, after), compare(after, before)] {
    expect all_but_moves(report) == [(:content, Rect(130, top + 20, 24, slip))]
  }
}

test "a table is still moved if the picture grew at the bottom" {
  (dx, dy) = each((0, 15), (3, 4), (-20, 1), (0, -3))
  (short, tall) = (layout(orders), with_strip(layout(orders, dx, dy), 160, 8, white))
  expect all_but_moves(compare(short, tall)) == [(:inserted, Rect(0, 160, 160, 8))]
  expect all_but_moves(compare(tall, short)) == [(:removed, Rect(0, 160, 160, 8))]
}

test "a wide bar that didn't push a table isn't taken for a banner" {
  var after = layout(orders, 0, each(1, 3, 12))
  after.fill(Rect(10, 4, 140, 8), dark_red)
  expect all_but_moves(compare(layout(orders), after)) == [(:content, Rect(10, 4, 140, 8))]
}

test "a faint line that goes from darker than its background to lighter hasn't moved" {
  paper = (Rect(0, 0, 30, 30), gray(128))
  line = Rect(5, 9, 20, 1)
  before = page(30, 30, [paper, (line, gray(125))])
  after = page(30, 30, [paper, (line, gray(131))])
  expect compare(before, after, Options { color_tolerance: 3 }).counts.moved == 0
}

test "a faint box that appears over the corner of another hasn't moved" {
  before = page(30, 30, [(Rect(0, 0, 30, 30), gray(128)), (Rect(7, 23, 9, 4), gray(124))])
  var after = copy before
  after.fill(Rect(15, 26, 5, 2), gray(136))
  expect compare(before, after, Options { color_tolerance: 8 }).counts.moved == 0
}
