// A pane's edge doesn't let a move hide something that appeared or vanished.
import random
import shotjudge { Allowance, Grid, Options, Pane, Rect, compare, unlimited }
import ./drawing { black, census, found, page }

const right = Pane { name: "right", area: Rect(50, 0, 50, 100) }
const lenient = Options { allow: Allowance { moved: unlimited }, panes: [right] }

// The first is just outside the pane, and is the nearer to the second.
const outside = Rect(38, 10, 10, 10)
const near = Rect(52, 10, 10, 10)
const far = Rect(74, 10, 10, 10)

fn boxes(areas: [Rect]) -> Grid { page(100, 100, areas.map(area => (area, black))) }

test "two copies of a block haven't both moved to one place, or from it" {
  (two, one) = (boxes([outside, far]), boxes([near]))
  for report in [compare(two, one, lenient), compare(one, two, lenient)] {
    expect report.verdict == :failed and report.rest.counts.content == 100
    expect found(report)[0] == (:content, outside)
    expect report.panes[0].verdict == :passed and report.panes[0].counts.moved == 200
  }
}

test "nor if one pane lies on another, or has an unrelated change that it allows" {
  (two, one) = (boxes([outside, far]), boxes([near, Rect(80, 80, 3, 2)]))
  page_pane = Pane { name: "page", area: Rect(5, 5, 90, 90) }
  clock = Pane { ..right, allow: Allowance { moved: unlimited, content: 6 } }
  report = compare(two, one, Options { ..lenient, panes: [page_pane, clock] })
  expect report.panes.map(pane => (pane.verdict, pane.counts.content))
    == [(:failed, 100), (:passed, 6)]
}

test "the move stands if the later pane reports a copy of the block" {
  report = compare(boxes([outside, far]), boxes([near, Rect(74, 45, 10, 10)]), lenient)
  expect report.rest.counts.moved == 100 and report.panes[0].counts.content == 100
}

test "only the disputed move is lost" {
  before = boxes([outside, far, Rect(5, 60, 8, 8)])
  report = compare(before, boxes([near, Rect(15, 60, 8, 8)]), lenient)
  expect report.rest.regions.map(region => region.kind) == [:content, :moved]
}

// Each pane is inside the one before it. crossings.tests has those that overlap in part.
test "if moves explain everything in every pane, no pixel was gained or lost" (seed: u64) {
  var rng = random.new(seed)
  var before = page(48, 32), after = page(48, 32)
  (width, height) = (rng.between(1, 6), rng.between(1, 6))
  for _ in 0..rng.between(2, 4) {
    (x, y) = (rng.between(9, 33), rng.between(9, 17))
    moved = Rect(x + rng.between(-9, 9), y + rng.between(-9, 9), width, height)
    if rng.chance(0.75) { before.fill(Rect(x, y, width, height), black) }
    if rng.chance(0.75) { after.fill(moved, black) }
  }

  outer = Rect(rng.between(10, 30), 0, 99, 99)
  inner = Rect(outer.x + rng.below(12), rng.below(16), 50, 50)
  panes = [outer, inner][..rng.between(1, 2)].map(area => Pane { name: "", area })
  counts = compare(before, after, Options { merge_gap: [0, 1, 8][rng.below(3)], panes }).counts
  if counts.moved == counts.differing { expect census(before) == census(after) }
}
