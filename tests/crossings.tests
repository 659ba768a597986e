// Where two panes overlap in part, a block that crosses the overlap's edge is content in the first.
import random
import shotjudge { Grid, Offset, Options, Pane, Rect, compare }
import ./drawing { blue, boxes, census, lines, moves_allowed, page, speckle, with_strip }
import ./pane_edges { far, like_boxes, near, outside, right }

const left = Pane { name: "left", area: Rect(0, 0, 70, 100) }
const lenient = Options { ..moves_allowed, panes: [left, right] }

test "a block that vanished or appeared doesn't pass for a copy that moved in the later pane" {
  (two, one) = (boxes([outside, far]), boxes([near]))
  for report in [compare(two, one, lenient), compare(one, two, lenient)] {
    expect report.panes.map(pane => pane.verdict) == [:failed, :passed]
    expect lines(report.panes[0].regions) == ["content: 10x10 at (38, 10), 100 pixels"]
    expect report.verdict == :failed and report.panes[1].counts.moved == 200
  }
}

test "a block that did cross into an overlap is content, since the pane can't tell" {
  (a, b) = (boxes([outside]), boxes([near]))
  for report in [compare(a, b, lenient), compare(b, a, lenient)] {
    expect lines(report.panes[0].regions) == ["content: 10x10 at (38, 10), 100 pixels"]
  }
}

test "a block that stays clear of two panes' overlap has moved" {
  report = compare(boxes([Rect(10, 10, 10, 10)]), boxes([Rect(24, 10, 10, 10)]), lenient)
  expect report.verdict == :passed
  expect lines(report.panes[0].regions) == ["moved: 10x10 at (24, 10), offset (14, 0), 200 pixels"]
}

test "a block that lies on an overlap's edge crosses it, unless it slides along it" {
  box = boxes([Rect(45, 10, 10, 10)])
  expect lines(compare(box, boxes([Rect(47, 10, 10, 10)]), lenient).panes[0].regions)
    == ["content: 2x10 at (45, 10), 20 pixels"]
  expect lines(compare(box, boxes([Rect(45, 12, 10, 10)]), lenient).panes[0].regions)
    == ["moved: 10x10 at (45, 12), offset (0, 2), 20 pixels"]
}

test "pieces on both sides of an overlap haven't crossed it by being joined" {
  band = Pane { name: "band", area: Rect(-5, 40, 200, 10) }
  before = boxes([Rect(10, 10, 9, 9), Rect(30, 70, 6, 6), Rect(20, 43, 4, 4)])
  after = boxes([Rect(12, 11, 9, 9), Rect(32, 71, 6, 6), Rect(22, 44, 4, 4)])
  report = compare(before, after, Options { ..lenient, panes: [left, band] })
  expect report.verdict == :passed
  expect lines(report.panes[0].regions) == ["moved: 26x66 at (12, 11), offset (2, 1), 82 pixels"]
}

test "a clean move past an overlap is found, even if a still twin lies there" {
  stripe = Pane { name: "stripe", area: Rect(27, -5, 10, 200) }
  twin = Rect(30, 10, 4, 4)
  (before, after) = (boxes([Rect(20, 10, 4, 4), twin]), boxes([twin, Rect(40, 10, 4, 4)]))
  report = compare(before, after, Options { ..lenient, panes: [left, stripe] })
  expect report.verdict == :passed and report.counts.moved == 32
}

test "a block still moves out of the rest, or into a pane that lies wholly inside its own" {
  panes: List<Pane> = each(
    [Pane { ..right, area: Rect(50, -9, 999, 999) }],
    [left, Pane { ..right, area: Rect(50, 0, 20, 100) }],
  )

  report = compare(boxes([outside]), boxes([near]), Options { ..lenient, panes })
  expect lines(report.regions)[0] == "moved: 10x10 at (52, 10), offset (14, 0), 100 pixels"
}

test "a pane reaches outside another even where the pictures have no pixels" {
  panes: List<Pane> = [left, Pane { ..right, area: Rect(50, 0, 20, 101) }]
  report = compare(boxes([outside]), boxes([near]), Options { ..lenient, panes })
  expect lines(report.panes[0].regions) == ["content: 10x10 at (38, 10), 100 pixels"]
}

// A box between two photos.
fn article(box: Rect) -> Grid {
  var picture = boxes([box])
  speckle(edit picture, Rect(0, 0, 100, 20), 1)
  speckle(edit picture, Rect(0, 80, 100, 20), 2)
  picture
}

const footer = Pane { name: "footer", area: Rect(50, 30, 50, 999) }
const column = Pane { name: "column", area: Rect(0, 0, 70, 999) }

test "pushed rows may cross into an overlap" {
  before = article(Rect(38, 40, 10, 10))
  after = with_strip(before, 5, 15, blue)
  report = compare(before, after, Options { panes: [column, footer] })
  expect report.panes[0].regions.map(region => region.kind) == [:inserted, :moved]
}

test "a block that crosses into an overlap by its own move within pushed rows is content" {
  from = Rect(38, 40, 10, 10)
  after = with_strip(article(Rect(52, 40, 10, 10)), 5, 15, blue)
  report = compare(article(from), after, Options { panes: [column, footer] })
  expect from.all_pixels((x, y) => report.marks[y][x] == :content)
  expect lines(report.panes[0].regions).has("content: 10x10 at (38, 40), 100 pixels")
}

test "a lone block is content exactly when it crosses an overlap's edge" (seed: u64) {
  var rng = random.new(seed)
  from = Rect(rng.between(8, 24), rng.between(8, 24), rng.between(1, 8), rng.between(1, 8))
  offset = Offset { dx: rng.between(-7, 7), dy: rng.between(-7, 7) }
  var before = page(40, 40), after = page(40, 40)
  speckle(edit before, from, 1)
  speckle(edit after, from.shifted(offset), 1)

  later = Rect(rng.between(10, 30), rng.between(-9, 30), 99, rng.between(1, 30))
  panes = [Rect(0, 0, 40, 40), later].map(area => Pane { name: "", area })
  counts = compare(before, after, Options { smoothing_strength: 0, panes }).panes[0].counts
  stays = from.all_pixels((x, y) => later.has(x, y) == later.has(x + offset.dx, y + offset.dy))
  expect counts.differing == if stays { counts.moved } else { counts.content }
}

test "if moves explain everything in panes that overlap in part, no pixel was gained or lost" (
  seed: u64,
) {
  var rng = random.new(seed)
  (before, after) = like_boxes(edit rng)
  edge = rng.between(14, 26)
  areas = [Rect(0, 0, edge + rng.between(1, 12), 32), Rect(edge, 0, 99, 32)]
  panes = areas.map(area => Pane { name: "", area })
  options = Options {
    merge_gap: [0, 1, 8][rng.below(3)],
    panes: if rng.chance(0.5) { panes } else { panes.reversed() },
  }

  counts = compare(before, after, options).counts
  if counts.moved == counts.differing { expect census(before) == census(after) }
}
