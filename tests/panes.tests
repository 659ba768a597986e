// Each pane is judged on its own.
import shotjudge {
  Allowance, Color, Counts, Grid, Options, Pane, PaneReport, Rect, Report, compare, unlimited,
}
import ./drawing { black, boxes, dark_red, gray, lines, moves_allowed, page, white }
import ./pane_edges { near, outside, right }

const left = Pane { name: "left", area: Rect(0, 0, 50, 100) }
const list = Pane { name: "list", area: Rect(30, 0, 70, 10_000) }

const purple = Color(170, 70, 200)

fn is_untouched(pane: PaneReport) -> Bool {
  pane.verdict == :passed and pane.counts == Counts {} and pane.regions.is_empty()
}

fn old_list() -> Grid {
  sidebar = [12, 32, 52].map(y => Rect(5, y, 20, 6))
  boxes(sidebar + [10, 20, 30, 40].map(size => Rect(40, size, size, 10)))
}

// The list has gained a row, and the sidebar's top box starts at `x`.
fn new_list(x: Int = 5) -> Grid {
  sidebar: List<Rect> = [Rect(x, 12, 20, 6), Rect(5, 32, 20, 6), Rect(5, 52, 20, 6)]
  bars = [20, 30, 40].map(size => Rect(40, size + 10, size, 10))
  var picture = boxes(sidebar + bars + [Rect(40, 10, 10, 10)])
  picture.fill(Rect(40, 20, 50, 10), dark_red)
  picture
}

test "a list beside a sidebar gains a row" {
  report = compare(old_list(), new_list(), Options { panes: [list] })
  expect is_untouched(report.rest) and report.verdict == :failed
  expect report.panes.map(pane => (pane.name, pane.verdict)) == [("list", :failed)]
  expect report.panes[0].counts == Counts { differing: 1100, content: 500, moved: 600 }
  expect lines(report.panes[0].regions) == [
    "inserted: 70x10 at (30, 20), 500 pixels",
    "moved: 70x70 at (30, 30), offset (0, 10), 600 pixels",
    "removed: 70x10 at (30, 90), 0 pixels",
  ]

  expect compare(old_list(), new_list()).counts.content == 860
}

test "a pane may turn its own row alignment off" {
  report = compare(old_list(), new_list(), Options { panes: [Pane { ..list, max_row_shift: 0 }] })
  expect lines(report.panes[0].regions) == ["content: 50x40 at (40, 20), 1,100 pixels"]
}

test "a change in the sidebar is the rest's" {
  report = compare(old_list(), new_list(7), Options { panes: [list] })
  expect report.panes == compare(old_list(), new_list(), Options { panes: [list] }).panes
  expect report.rest.verdict == :failed
  expect lines(report.rest.regions) == ["moved: 20x6 at (7, 12), offset (2, 0), 24 pixels"]
  expect report.regions == report.rest.regions + report.panes[0].regions
}

test "a moved region only loses its frame to a strip in its own pane" {
  rows = compare(old_list(), new_list(7), Options { panes: [list] }).marked_up.rows
  expect rows[10][15] == Color(0, 80, 230)
  expect rows[5][29..32] == [white, purple, white]

  // The frame of the list's pushed rows would start here.
  expect rows[60][28] == white
}

test "a pane's outermost pixels are drawn, unless they differ or a frame is there" {
  under = Pane { name: "under", area: Rect(-3, 1, 10, 99) }
  over = Pane { name: "over", area: Rect(4, 0, 6, 4) }
  after = page(11, 9, [(Rect(6, 6, 1, 1), black), (Rect(2, 1, 1, 1), black)])
  options = Options { ignore: [Rect(2, 1, 1, 1)], panes: [under, over] }
  symbols = Map.of_pairs([(white, "."), (purple, "o"), (Color(205, 0, 25), "#")])
  rows = compare(page(11, 9), after, options).marked_up.rows
  expect rows.map(row => row.map(color => symbols.get(color) else "?").join("")) == [
    "....oooooo.",
    "oo?oooo..o.",
    "o...o.o..o.",
    "o...oooooo.",
    "o...#####..",
    "o...#.o.#..",
    "o...#.#.#..",
    "o...#.o.#..",
    "oooo#####..",
  ]
}

test "a pane has its own tolerance, or else the comparison's" {
  areas = [Rect(10, 10, 10, 10), Rect(60, 10, 10, 10)]
  before = page(100, 100, areas.map(area => (area, gray(100))))
  after = page(100, 100, areas.map(area => (area, gray(108))))
  one_box = Counts { differing: 100, color: 100 }

  lenient = compare(before, after, Options { panes: [Pane { ..right, color_tolerance: 8 }] })
  expect is_untouched(lenient.panes[0]) and lenient.counts == one_box
  expect lenient.rest.verdict == :failed

  exact = Pane { ..right, color_tolerance: 0 }
  strict = compare(before, after, Options { color_tolerance: 8, panes: [exact] })
  expect is_untouched(strict.rest)
  expect strict.panes[0].verdict == :failed and strict.panes[0].counts == one_box

  expect compare(before, after, Options { color_tolerance: 8, panes: [right] }).counts == Counts {}
}

fn verdicts(allowed: Size, take panes: List<Pane>) -> Text {
  after = boxes([Rect(10, 10, 3, 2), Rect(60, 10, 3, 2)])
  report = compare(boxes([]), after, Options { allow: Allowance { content: allowed }, panes })
  expect report.counts == Counts { differing: 12, content: 12 }
  expect report.panes[panes.size - 1].counts.content == 6
  "{report.verdict}: {report.rest.verdict} {report.panes.map(pane => "{pane.verdict}").join(" ")}"
}

test "the rest and the panes share the comparison's allowance" {
  expect verdicts(12, [right]) == "passed: passed passed"
  expect verdicts(11, [right]) == "failed: failed failed"
  expect verdicts(11, [left, right]) == "failed: passed failed failed"
}

test "a pane with its own allowance neither uses the comparison's nor gets it" {
  expect verdicts(6, [Pane { ..right, allow: Allowance { content: 6 } }]) == "passed: passed passed"
  expect verdicts(1000, [Pane { ..right, allow: Allowance { content: 5 } }])
    == "failed: passed failed"
}

test "where panes overlap, a position belongs to the last" {
  clock = Pane { name: "clock", area: Rect(60, 5, 20, 20), allow: Allowance { content: unlimited } }
  after = boxes([Rect(65, 10, 10, 10), Rect(60, 60, 3, 2)])
  options = Options { ignore: [Rect(70, 0, 30, 15)] }

  on_top = compare(boxes([]), after, Options { ..options, panes: [right, clock] })
  expect on_top.counts.differing == 106
  expect on_top.panes.map(pane => (pane.verdict, pane.counts)) == [
    (:failed, Counts { differing: 6, content: 6 }),
    (:passed, Counts { differing: 100, masked: 25, content: 75 }),
  ]

  beneath = compare(boxes([]), after, Options { ..options, panes: [clock, right] })
  expect is_untouched(beneath.panes[0])
  expect beneath.panes[1].counts == Counts { differing: 106, masked: 25, content: 81 }
}

test "a block that crosses a pane's edge appears or vanishes in that pane" {
  (before, after) = (boxes([outside]), boxes([near]))
  expect compare(before, after).counts == Counts { differing: 200, moved: 200 }

  one_box = Counts { differing: 100, content: 100 }
  halves = compare(before, after, Options { panes: [left, right] })
  expect halves.panes.map(pane => pane.counts) == [one_box, one_box] and halves.counts.moved == 0

  half = compare(before, after, Options { panes: [right] })
  expect half.panes[0].counts == one_box
  expect lines(half.rest.regions) == ["moved: 10x10 at (52, 10), offset (14, 0), 100 pixels"]
}

test "a pane that only one picture has is a strip, and one that neither has passes" {
  foot = Pane { name: "foot", area: Rect(-10, 100, 60, 10_000) }
  beyond = Pane { name: "beyond", area: Rect(200, 0, 10, 10) }
  (old_height, new_height, kind) = each((100, 120, "inserted"), (120, 100, "removed"))
  report = compare(page(100, old_height), page(100, new_height), Options { panes: [foot, beyond] })
  expect is_untouched(report.panes[1])
  expect lines(report.rest.regions) == ["{kind}: 100x20 at (0, 100), 1,000 pixels"]
  expect lines(report.panes[0].regions) == ["{kind}: 50x20 at (0, 100), 1,000 pixels"]
  expect report.regions == report.rest.regions + report.panes[0].regions
}

test "a pane that covers everything gets what a comparison with no panes does" {
  all = Pane { name: "all", area: Rect(0, 0, 10_000, 10_000) }
  plain = compare(old_list(), new_list())
  report = compare(old_list(), new_list(), Options { panes: [all] })
  expect (report.verdict, report.counts) == (plain.verdict, plain.counts)
  expect report.marks == plain.marks and report.regions == plain.regions
  expect report.panes == [PaneReport { ..plain.rest, name: "all" }] and is_untouched(report.rest)
}

test "a pane's merge gap groups its own differences, and not the rest's" {
  dots = boxes([10, 17, 60, 67].map(x => Rect(x, 10, 3, 3)))
  (merge_gap, expected): (Size, List<Text>) = each(
    (3, ["content: 3x3 at (60, 10), 9 pixels", "content: 3x3 at (67, 10), 9 pixels"]),
    (4, ["content: 10x3 at (60, 10), 18 pixels"]),
  )

  options = Options { panes: [Pane { ..right, merge_gap }] }
  for report in [compare(boxes([]), dots, options), compare(dots, boxes([]), options)] {
    expect lines(report.rest.regions) == ["content: 10x3 at (10, 10), 18 pixels"]
    expect lines(report.panes[0].regions) == expected and report.verdict == :failed
  }
}

// A box moves 3 to the right within a pane, or back, and the comparison allows any move.
fn nudged_in(pane: Pane) -> Report {
  (a, b) = (boxes([Rect(60, 10, 10, 10)]), boxes([Rect(63, 10, 10, 10)]))
  options = Options { ..moves_allowed, panes: [pane] }
  if each(false, true) { compare(b, a, options) } else { compare(a, b, options) }
}

test "a pane that sets nothing may move as much as the comparison allows" {
  report = nudged_in(right)
  expect report.verdict == :passed and report.counts == Counts { differing: 60, moved: 60 }
}

test "a class that a pane's allowance doesn't name gets the default, and not the comparison's" {
  report = nudged_in(Pane { ..right, allow: Allowance { content: 60 } })
  expect report.verdict == :failed and report.counts == Counts { differing: 60, moved: 60 }
}

test "a move past a pane's own search radius is content" {
  report = nudged_in(Pane { ..right, allow: Allowance { content: 60 }, search_radius: 2 })
  expect report.verdict == :passed
  expect lines(report.regions) == ["content: 13x10 at (60, 10), 60 pixels"]
}
