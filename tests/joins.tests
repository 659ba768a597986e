// Pieces that moved together are one region, as far as the rectangle around them matches.
import shotjudge { Allowance, Color, Offset, Options, Pane, Rect, compare }
import ./drawing { boxes, found, gray, lines, moves, white }

const three = [Rect(10, 10, 20, 6), Rect(60, 40, 8, 8), Rect(20, 70, 30, 4)]

fn moved(areas: [Rect], dx: Int, dy: Int = 0) -> List<Rect> {
  areas.map(area => area.shifted(Offset { dx, dy }))
}

test "boxes that move together are one region, whatever the merge gap" {
  (before, after) = (boxes(three), boxes(moved(three, 3)))
  options = Options { merge_gap: each(8, 0) }
  expect lines(compare(before, after, options).regions)
    == ["moved: 58x64 at (13, 10), offset (3, 0), 108 pixels"]
  expect lines(compare(after, before, options).regions)
    == ["moved: 58x64 at (10, 10), offset (-3, 0), 108 pixels"]
  expect compare(before, after, Options { allow: Allowance { moved: 108 } }).verdict == :passed
  expect compare(before, after, Options { allow: Allowance { moved: 107 } }).verdict == :failed
}

test "a joined region has one frame, instead of its pieces'" {
  rows = compare(boxes(three), boxes(moved(three, 3))).marked_up.rows
  expect [rows[50][11], rows[10][72], rows[8][40]] == [Color(0, 80, 230); 3]
  expect [rows[12][34], rows[38][61]] == [white, white]
}

test "boxes that move down together are joined" {
  expect lines(compare(boxes(three), boxes(moved(three, -2, 5))).regions)
    == ["moved: 58x64 at (8, 15), offset (-2, 5), 536 pixels"]
  expect lines(compare(boxes(three), boxes(moved(three, 0, 1))).regions)
    == ["moved: 58x64 at (10, 11), offset (0, 1), 116 pixels"]
}

test "each offset has its own region" {
  upper: List<Rect> = [Rect(10, 10, 20, 6), Rect(60, 20, 8, 8)]
  lower: List<Rect> = [Rect(15, 60, 12, 5), Rect(65, 75, 10, 10)]
  expect lines(compare(boxes(upper + lower), boxes(moved(upper, 3) + moved(lower, -4))).regions)
    == [
      "moved: 58x18 at (13, 10), offset (3, 0), 84 pixels",
      "moved: 60x25 at (11, 60), offset (-4, 0), 120 pixels",
    ]
}

test "regions that aren't moves aren't joined" {
  after = boxes(moved(three, 3) + [Rect(10, 92, 3, 2), Rect(80, 92, 3, 2)])
  expect lines(compare(boxes(three), after).regions) == [
    "moved: 58x64 at (13, 10), offset (3, 0), 108 pixels",
    "content: 3x2 at (10, 92), 6 pixels",
    "content: 3x2 at (80, 92), 6 pixels",
  ]
}

test "regions are only joined within one pane, or within the rest" {
  four = [Rect(10, 10, 10, 6), Rect(20, 60, 8, 8), Rect(60, 20, 12, 5), Rect(75, 70, 6, 10)]
  (before, after) = (boxes(four), boxes(moved(four, 2)))
  expect lines(compare(before, after).regions)
    == ["moved: 71x70 at (12, 10), offset (2, 0), 116 pixels"]

  report =
    compare(before, after, Options { panes: [Pane { name: "", area: Rect(50, 0, 50, 100) }] })
  expect lines(report.rest.regions) == ["moved: 18x58 at (12, 10), offset (2, 0), 56 pixels"]
  expect lines(report.panes[0].regions) == ["moved: 21x60 at (62, 20), offset (2, 0), 60 pixels"]
  expect report.regions == report.rest.regions + report.panes[0].regions
}

test "two columns are each joined, but not across a divider that stayed still" {
  cells = [Rect(10, 10, 10, 6), Rect(70, 10, 12, 5), Rect(20, 60, 8, 8), Rect(75, 70, 6, 10)]
  divider: List<Rect> = [Rect(50, 0, 1, 100)]
  expect moves(compare(boxes(divider + cells), boxes(divider + moved(cells, 2))))
    == [(Rect(12, 10, 18, 58), 2, 0), (Rect(72, 10, 12, 70), 2, 0)]
}

test "pieces aren't joined around a change, even if it's ignored or in a later pane" {
  change = Rect(40, 56, 3, 2)
  options = each(
    Options {},
    Options { ignore: [change] },
    Options { panes: [Pane { name: "", area: change }] },
  )

  expect moves(compare(boxes(three), boxes(moved(three, 3) + [change]), options))
    == [(Rect(13, 10, 58, 38), 3, 0), (Rect(23, 70, 30, 4), 3, 0)]
}

test "what's between joined pieces only has to match within their pane's tolerance" {
  var after = boxes(moved(three, 3))
  after.fill(Rect(40, 56, 3, 2), gray(250))
  (tolerance, count) = each((u8(5), 1), (u8(4), 2))
  pane = Pane { name: "", area: Rect(5, 5, 90, 90), color_tolerance: tolerance }
  expect moves(compare(boxes(three), after, Options { panes: [pane] })).size == count
}

test "a joined region is listed by its own corner, and after a real change that has it too" {
  pair: List<Rect> = [Rect(80, 10, 8, 8), Rect(24, 70, 30, 4)]
  before = boxes(pair + [Rect(20, 10, 3, 2)])
  expect found(compare(before, boxes(moved(pair, -4)), Options { search_radius: 4 }))
    == [(:content, Rect(20, 10, 3, 2)), (:moved, Rect(20, 10, 64, 64))]
}
