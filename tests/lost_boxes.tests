// Pushed rows hide nothing that appeared or vanished.
import random { Rng }
import shotjudge { Allowance, Grid, Offset, Options, Pane, Rect, Report, compare, unlimited }
import ./drawing { black, blue, dark_red, lines, page, red, speckle }

fn picture(height: Int, banner: Rect, boxes: [Rect]) -> Grid {
  page(100, height, [(banner, blue)] + boxes.map(box => (box, black)))
}

const no_banner = Rect(0, 0, 0, 0)

fn allowing(content: Size) -> Options { Options { allow: Allowance { moved: unlimited, content } } }

fn content_of(report: Report) -> List<Text> {
  lines(report.regions.filter(region => region.kind == :content))
}

fn all_but_moved_lines(report: Report) -> List<Text> {
  lines(report.regions.filter(region => region.kind != :moved))
}

// Four lines, which a banner of some height has pushed down, and some boxes.
fn article(height: Int, banner: Rect, boxes: [Rect]) -> Grid {
  text = [(10, 50), (30, 60), (140, 30), (150, 60)]
  picture(height, banner, text.map(((y, width)) => Rect(30, y + banner.height, width, 4)) + boxes)
}

const column_banner = Rect(25, 0, 75, 40)
const sidebar_box = Rect(5, 100, 8, 8)

test "a box that's lost from pushed rows hasn't moved to its twin in a still sidebar" {
  short = article(160, no_banner, [sidebar_box, Rect(30, 60, 8, 8)])
  long = article(200, column_banner, [sidebar_box])
  options = Options { ..allowing(3000), ignore: each([], [Rect(0, 0, 25, 200)]) }
  (lost, gained) = (compare(short, long, options), compare(long, short, options))
  expect content_of(lost) == ["content: 8x8 at (30, 100), offset (0, 40), 64 pixels"]
  expect content_of(gained) == ["content: 8x8 at (30, 60), offset (0, -40), 64 pixels"]
  for report in [lost, gained] {
    expect report.verdict == :failed and report.counts.content == 3064
    expect report.regions.all(region => region.offset.dx == 0)
  }
}

test "if a box was only pushed beside its still twin, the banner is all the content" {
  short = article(160, no_banner, [sidebar_box, Rect(30, 60, 8, 8)])
  long = article(200, column_banner, [sidebar_box, Rect(30, 100, 8, 8)])
  for report in [compare(short, long, allowing(3000)), compare(long, short, allowing(3000))] {
    expect report.verdict == :passed and report.counts.content == 3000
  }
}

test "a still twin doesn't link a lost box to a new one that's beyond the search radius" {
  short = article(160, no_banner, [sidebar_box, Rect(30, 45, 8, 8)])
  long = article(200, column_banner, [sidebar_box, Rect(30, 150, 8, 8)])
  expect content_of(compare(short, long)) == [
    "content: 8x8 at (30, 85), offset (0, 40), 40 pixels",
    "content: 8x8 at (30, 150), offset (0, 40), 32 pixels",
  ]
}

test "a lost box hasn't moved to a twin that slipped in an ignored sidebar" {
  short = article(160, no_banner, [sidebar_box, Rect(30, 60, 8, 8)])
  long = article(200, column_banner, [sidebar_box.shifted(Offset { dy: each(-12, -2, 3) })])
  options = Options { ignore: [Rect(0, 0, 25, 200)] }
  for report in [compare(short, long, options), compare(long, short, options)] {
    expect report.counts.content == 3064
  }
}

test "a box in pushed rows can move into an ignored area" {
  short = article(160, no_banner, [Rect(30, 60, 8, 8)])
  long = article(200, column_banner, [sidebar_box])
  options = Options { ignore: [Rect(0, 0, 25, 200)] }
  for report in [compare(short, long, options), compare(long, short, options)] {
    expect report.counts.content == 3000
  }
}

test "a box that did move is still found between still twins" {
  twins = [Rect(13, 70, 6, 6), Rect(13, 150, 6, 6)]
  short = article(160, no_banner, twins + [Rect(30, 85, 6, 6)])
  long = article(200, column_banner, twins + [Rect(each(30, 42), 105, 6, 6)])
  for report in [compare(short, long, allowing(3000)), compare(long, short, allowing(3000))] {
    expect report.verdict == :passed
  }
}

test "a lost box is counted even if its twin was pushed into its place" {
  short = article(160, no_banner, [Rect(91, 55, 8, 8), Rect(91, 95, 8, 8)])
  long = article(200, column_banner, [Rect(91, 95, 8, 8)])
  for report in [compare(short, long), compare(long, short)] {
    expect report.counts.content == 3064 and report.marks[55][91] == :content
  }
}

const wide_banner = Rect(0, 0, 100, 40)

test "a box that's lost from pushed rows counts on top of the banner" {
  (short, long) = (article(160, no_banner, [Rect(5, 50, 8, 8)]), article(200, wide_banner, []))
  report = compare(short, long, allowing(4000))
  expect report.verdict == :failed and report.counts.content == 4064
  expect all_but_moved_lines(report) == [
    "inserted: 100x40 at (0, 0), 4,000 pixels",
    "content: 8x8 at (5, 90), offset (0, 40), 64 pixels",
  ]
  expect compare(long, short, allowing(4000)).verdict == :failed
}

test "a box that's lost where the banner now is gets a region, but adds nothing to the count" {
  (short, long) = (article(160, no_banner, [Rect(5, 20, 8, 8)]), article(200, wide_banner, []))
  report = compare(short, long, allowing(4000))
  expect report.verdict == :passed and report.counts.content == 4000
  expect all_but_moved_lines(report) == [
    "inserted: 100x40 at (0, 0), 3,936 pixels",
    "content: 8x8 at (5, 60), offset (0, 40), 64 pixels",
  ]
  expect compare(long, short, allowing(4000)).verdict == :passed
}

test "an ignored area doesn't follow a recolored box that was pushed out of it" {
  (was, now) = (Rect(5, 60, 8, 8), Rect(5, 100, 8, 8))
  short = article(160, no_banner, [was])
  var long = article(200, wide_banner, [])
  long.fill(now, dark_red)
  strip = "inserted: 100x40 at (0, 0), 4,000 pixels"

  old_place = Options { ..allowing(4000), ignore: [was] }
  seen = compare(short, long, old_place)
  expect all_but_moved_lines(seen) == [strip, "color: 8x8 at (5, 100), offset (0, 40), 64 pixels"]
  expect seen.verdict == :failed and compare(long, short, old_place).verdict == :failed

  both_places = Options { ..allowing(4000), ignore: [was, now] }
  unseen = compare(short, long, both_places)
  expect all_but_moved_lines(unseen) == [strip]
  expect unseen.verdict == :passed and compare(long, short, both_places).verdict == :passed
}

test "a box that's lost beside a pane hasn't moved to a twin that the pane's banner pushed" {
  before =
    picture(200, no_banner, [Rect(38, 70, 10, 10), Rect(52, 30, 10, 10), Rect(55, 120, 40, 4)])
  after = picture(200, Rect(50, 0, 50, 40), [Rect(52, 70, 10, 10), Rect(55, 160, 40, 4)])
  pane = Pane { name: "", area: Rect(50, 0, 50, 200), allow: allowing(unlimited).allow }
  options = Options { ..allowing(0), panes: [pane] }
  for report in [compare(before, after, options), compare(after, before, options)] {
    expect report.panes[0].verdict == :passed and report.rest.verdict == :failed
    expect lines(report.rest.regions) == ["content: 10x10 at (38, 70), 100 pixels"]
  }
}

test "a box that's lost beside a pane is content after a long push, whatever the pane's shift is" {
  (lost, line) = (Rect(38, 1270, 10, 10), Rect(55, 120, 40, 4))
  before = picture(1400, no_banner, [lost, Rect(52, 30, 10, 10), line])
  after = picture(1400, Rect(50, 0, 50, 1240), [Rect(52, 1270, 10, 10), Rect { ..line, y: 1360 }])
  pane = Pane { name: "", area: Rect(50, 0, 50, 1400), max_row_shift: each(0, 2000) }
  expect compare(before, after, Options { panes: [pane] }).rest.counts.content == 100
}

test "two boxes that became one at a pane's edge haven't both moved, if the page was pushed" {
  push = each(15, 40)
  rules: List<Rect> = [Rect(0, 10, 100, 4), Rect(0, 80, 100, 4)]
  short = picture(100, no_banner, rules + [Rect(38, 40, 10, 10), Rect(74, 40, 10, 10)])
  boxes = (rules + [Rect(52, 40, 10, 10)]).map(box => box.shifted(Offset { dy: push }))
  long = picture(100 + push, Rect(0, 0, 100, push), boxes)
  options = Options {
    ..allowing(100 * push),
    panes: [Pane { name: "", area: Rect(50, 0, 50, 1000) }],
  }

  (lost, gained) = (compare(short, long, options), compare(long, short, options))
  places = [lost, gained].flat_map(report => report.regions.filter(each => each.kind == :content))
  expect places.map(each => (each.area, each.offset.dy))
    == [(Rect(38, 40 + push, 10, 10), push), (Rect(38, 40, 10, 10), -push)]
  expect lost.verdict == :failed and gained.verdict == :failed
}

data Scene { short: Grid, long: Grid, options: Options }

// A page of like boxes that's pushed by a banner, and gains or loses one. The others stay still, go
// along, or also make a move of their own. They're on a lattice, so they often land on each other.
fn any_scene(edit rng: Rng) -> Scene {
  push = [10, 20, 40, 15][rng.below(4)]
  banner = [Rect(0, 0, 100, push), Rect(22, 0, 78, push)][rng.below(2)]
  var short = page(100, 170), long = page(100, 170 + push * rng.below(2), [(banner, blue)])
  for (top, look) in [(0, 1), (45, 2), (80, 3), (115, 4)] {
    speckle(edit short, Rect(66, top, 34, 12), look)
    speckle(edit long, Rect(66, top + push, 34, 12), look)
  }

  var options = Options { merge_gap: [0, 8][rng.below(2)] }
  var slip = Offset {}
  if rng.chance(0.3) {
    options.ignore.push(Rect(0, 0, 22, 999))
    long.fill(Rect(rng.between(8, 20), rng.between(40, 165), 2, 2), red)
    slip.dx = -rng.below(3)
  }

  for _ in 0..rng.below(4) {
    box = Rect(13, 10 * rng.between(if banner.x == 0 { 4 } else { 0 }, 16), 6, 6)
    short.fill(box, black)
    long.fill(box.shifted(slip), black)
  }

  var taken = Set<(Bool, Rect)>()
  for at in 0..rng.between(1, 4) {
    from = Rect(25 + 10 * rng.below(4), 40 + 10 * rng.below(8), 6, 6)
    (across, down) = [(0, push), (0, push), (0, 0), (10, push), (0, push + 10)][rng.below(5)]
    to = from.shifted(Offset { dx: if from.x < 55 { across } else { 0 }, dy: down })
    if not taken.add((false, from)) or not taken.add((true, to)) { continue }
    is_lost = rng.chance(0.5)
    if at > 0 or is_lost { short.fill(from, black) }
    if at > 0 or not is_lost { long.fill(to, black) }
  }

  Scene { short, long, options }
}

fn is_black(grid: Grid, x: Int, y: Int) -> Bool {
  grid.bounds().has(x, y) and grid.rows[y][x] == black
}

// No box is under the banner, so the banner's own pixels can't stand in for it. A strip that has
// a box is content too, even if it has no pixel to count there, since a twin is in the same place.
fn expect_a_box_is_content(short: Grid, long: Grid, options: Options) {
  for report in [compare(short, long, options), compare(long, short, options)] {
    strips = report.regions.filter(region => region.kind is :inserted | :removed)
    expect not long.bounds().all_pixels((x, y) => {
      (was, now) = (is_black(short, x, y), is_black(long, x, y))
      is_in_strip = was and now and x > 22 and strips.any(strip => strip.area.has(x, y))
      not is_in_strip and (was == now or report.marks[y][x] != :content)
    })
  }
}

test "if a pushed page has one box more or less, some of a box is content" (seed: u64) {
  var rng = random.new(seed)
  Scene { short, long, options } = any_scene(edit rng)
  expect_a_box_is_content(short, long, options)
}

// A column, some rows or a card, whose edges are between the boxes. A second lies inside it.
fn any_panes(edit rng: Rng) -> List<Pane> {
  (x, y) = (22 + 10 * rng.below(4), 38 + 10 * rng.below(8))
  area = [
    Rect(x, 0, 999, 999),
    Rect(0, 0, x, 999),
    Rect(0, y, 999, 999),
    Rect(x - 20, y, 10 * rng.between(3, 5), 10 * rng.between(2, 7)),
  ][rng.below(4)]

  outer = Pane { name: "", area, max_row_shift: if rng.chance(0.15) { 0 } else { none } }
  inner = Pane { name: "", area: area.overlap(Rect(x + 10, y + 10, 999, 999)) }
  if rng.chance(0.7) { [outer] } else { [outer, inner] }
}

// Few scenes have a twin in the right place, so each run draws several.
test "a pushed page's lost or new box is content, wherever the panes' edges are" (seed: u64) {
  set_time_limit(120s)
  var rng = random.new(seed)
  for _ in 0..3 {
    Scene { short, long, options } = any_scene(edit rng)
    expect_a_box_is_content(short, long, Options { ..options, panes: any_panes(edit rng) })
  }
}

test "a lost or new box is content if a banner only pushed a pane, and the rest stayed still" (
  seed: u64,
) {
  var rng = random.new(seed)
  push = [10, 15, 40][rng.below(3)]
  var before = page(100, 170), after = page(100, 170, [(Rect(42, 0, 58, push), blue)])
  for (top, look) in [(0, 1), (45, 2), (80, 3)] {
    speckle(edit before, Rect(66, top, 34, 12), look)
    speckle(edit after, Rect(66, top + push, 34, 12), look)
  }

  var places = List.filled_by(16, at => Rect(25 + 10 * (at % 4), 40 + 20 * (at / 4), 6, 6))
  rng.shuffle(edit places)
  for at, box in places[..rng.between(2, 5)] {
    before.fill(box, black)
    if at > 0 {
      after.fill(box.shifted(Offset { dy: push * Int(box.x > 42) }), black)
    }
  }

  pane = Pane { name: "", area: Rect(42, 0, 58, 170) }
  expect_a_box_is_content(before, after, Options { panes: [pane] })
}

test "a box that was pushed into a pane hasn't also moved there from inside it" {
  short = article(160, no_banner, [Rect(91, 45, 8, 8), Rect(91, 75, 8, 8)])
  long = article(200, column_banner, [Rect(91, 85, 8, 8)])
  options = Options { ..allowing(3000), panes: [Pane { name: "", area: Rect(90, 65, 10, 40) }] }
  for report in [compare(short, long, options), compare(long, short, options)] {
    expect report.verdict == :failed and report.counts.content == 3064
  }
}
