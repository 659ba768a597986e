// A pane's edge doesn't let a move hide something that appeared or vanished.
import random
import shotjudge { Allowance, Options, Pane, Rect, compare, unlimited }
import ./drawing { boxes, census, found, moves_allowed, page }
import ./pane_edges { far, like_boxes, near, outside, right }

const lenient = Options { ..moves_allowed, panes: [right] }

test "two copies of a block haven't both moved to one place, or from it" {
  (two, one) = (boxes([outside, far]), boxes([near]))
  for report in [compare(two, one, lenient), compare(one, two, lenient)] {
    expect report.verdict == :failed and report.rest.counts.content == 100
    expect found(report)[0] == (:content, outside)
    expect report.panes[0].verdict == :passed and report.panes[0].counts.moved == 200
  }
}

test "two copies haven't moved to one place if a pane lies on another, or allows another change" {
  (two, one) = (boxes([outside, far]), boxes([near, Rect(80, 80, 3, 2)]))
  page_pane = Pane { name: "page", area: Rect(5, 5, 90, 90) }
  clock = Pane { ..right, allow: Allowance { moved: unlimited, content: 6 } }
  report = compare(two, one, Options { ..lenient, panes: [page_pane, clock] })
  expect report.panes.map(pane => (pane.verdict, pane.counts.content))
    == [(:failed, 100), (:passed, 6)]
}

test "a move into a later pane stands if that pane reports a copy of the block" {
  report = compare(boxes([outside, far]), boxes([near, Rect(74, 45, 10, 10)]), lenient)
  expect report.rest.counts.moved == 100 and report.panes[0].counts.content == 100
}

test "a move that a later pane disputes is lost, and another beside it stands" {
  before = boxes([outside, far, Rect(5, 60, 8, 8)])
  report = compare(before, boxes([near, Rect(15, 60, 8, 8)]), lenient)
  expect report.rest.regions.map(region => region.kind) == [:content, :moved]
}

// Each pane is inside the one before it. crossings.tests has those that overlap in part.
test "if moves explain everything in every pane, no pixel was gained or lost" (seed: u64) {
  var rng = random.new(seed)
  (before, after) = like_boxes(edit rng)
  outer = Rect(rng.between(10, 30), 0, 99, 99)
  inner = Rect(outer.x + rng.below(12), rng.below(16), 50, 50)
  panes = [outer, inner][..rng.between(1, 2)].map(area => Pane { name: "", area })
  counts = compare(before, after, Options { merge_gap: [0, 1, 8][rng.below(3)], panes }).counts
  if counts.moved == counts.differing { expect census(before) == census(after) }
}
