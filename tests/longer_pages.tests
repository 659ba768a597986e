// Pushed rows are judged alike, whether or not they land in rows that only one picture has.
import random { Rng }
import shotjudge { Allowance, Color, Grid, Kind, Offset, Options, Rect, Report, compare, unlimited }
import ./drawing { all_but_moves, black, dark_red, gray, lines, page, speckle, white }

const green = Color(0, 160, 0)
const pale_green = Color(170, 220, 170)

// The content that's allowed is the new row.
const lenient = Options { allow: Allowance { moved: unlimited, content: 160 } }

// Each row has an icon, and a bar of its own width.
fn list(widths: [Int], extras: [(Rect, Color)] = []) -> Grid {
  var picture = page(100, 20 * widths.size)
  for row, width in widths {
    picture.fill(Rect(5, 20 * row + 6, 8, 8), green)
    picture.fill(Rect(30, 20 * row + 8, width, 4), black)
  }

  for (area, color) in extras { picture.fill(area, color) }
  picture
}

fn short_list() -> Grid { list([20, 50, 30, 60, 40]) }
fn long_list(extras: [(Rect, Color)]) -> Grid { list([20, 10, 50, 30, 60, 40], extras) }

fn changes(report: Report) -> List<Text> {
  lines(report.regions.filter(each => each.kind is :smoothing | :color | :content))
}

test "a soft edge in the last row of a list that grew is smoothing" {
  long = long_list([(Rect(13, 106, 1, 8), pale_green)])
  (grew, shrank) = (compare(short_list(), long, lenient), compare(long, short_list(), lenient))
  expect changes(grew) == ["smoothing: 1x8 at (13, 106), offset (0, 20), 8 pixels"]
  expect changes(shrank) == ["smoothing: 1x8 at (13, 86), offset (0, -20), 8 pixels"]
  expect grew.verdict == :passed and shrank.verdict == :passed
}

test "a recolored icon in the last row of a list that grew is a color change" {
  long = long_list([(Rect(5, 106, 8, 8), dark_red)])
  (grew, shrank) = (compare(short_list(), long, lenient), compare(long, short_list(), lenient))
  expect changes(grew) == ["color: 8x8 at (5, 106), offset (0, 20), 64 pixels"]
  expect changes(shrank) == ["color: 8x8 at (5, 86), offset (0, -20), 64 pixels"]
  for report in [grew, shrank] {
    expect report.verdict == :failed and report.counts.content == 160
  }
}

test "the blank margin beside a soft edge in the last row of a list that grew isn't content" {
  long = long_list([(Rect(30, 112, 40, 1), gray(170))])
  for report in [compare(short_list(), long, lenient), compare(long, short_list(), lenient)] {
    expect report.verdict == :passed and report.counts.content == 160
  }
}

test "a new dot beside a soft edge in the last row of a list that grew is content" {
  long = long_list([(Rect(30, 112, 40, 1), gray(170)), (Rect(25, 116, 1, 1), black)])
  (grew, shrank) = (compare(short_list(), long, lenient), compare(long, short_list(), lenient))
  expect changes(grew).filter(line => line.starts_with("content"))
    == ["content: 1x1 at (25, 116), offset (0, 20), 1 pixel"]
  for report in [grew, shrank] {
    expect report.verdict == :failed and report.counts.content == 161
  }
}

test "a longer link in a footer is content only where it grew" {
  short = list([20, 50, 30, 60, 40], [(Rect(88, 96, 4, 2), black)])
  long = long_list([(Rect(88, 116, 9, 2), black)])
  expect all_but_moves(compare(short, long))[1..] == [(:content, Rect(92, 116, 5, 2))]
  expect all_but_moves(compare(long, short))[1..] == [(:content, Rect(92, 96, 5, 2))]
}

test "a lost icon is one region, though the like icons above it landed on each other" {
  extras = [(Rect(5, 46, 8, 8), dark_red), (Rect(5, 86, 8, 8), white)]
  (short, long) = (titled([20, 50, 30, 60, 40], []), titled([20, 10, 50, 30, 60, 40], extras))
  expect changes(compare(short, long)) == [
    "color: 8x8 at (5, 46), offset (0, 20), 64 pixels",
    "content: 8x8 at (5, 86), offset (0, 20), 64 pixels",
  ]
}

// A soft edge, a new color, a lost icon, a dot or a link, in a row whose bar has some width.
fn any_change(row: Int, width: Int, edit rng: Rng) -> (Rect, Color) {
  top = 20 * row
  [
    (Rect(13, top + 6, 1, 8), pale_green),
    (Rect(30, top + 12, width, 1), gray(170)),
    (Rect(5, top + 6, 8, 8), dark_red),
    (Rect(5, top + 6, 8, 8), white),
    (Rect(rng.between(15, 27), top + rng.between(2, 17), 1, 1), black),
    (Rect(88, top + 15, rng.between(2, 9), 2), black),
  ][rng.below(6)]
}

// Each smoothing, color or content region, as it would be if its rows were pushed further.
fn pushed_changes(report: Report, push: Int, moves_area: Bool) -> List<(Kind, Rect, Int)> {
  report.regions.filter(each => each.kind is :smoothing | :color | :content).map(each => {
    (each.kind, each.area.shifted(Offset { dy: push * Int(moves_area) }), each.offset.dy + push)
  })
}

// With bars alone, rows are so alike that the strip may be put at a changed one.
fn titled(widths: [Int], extras: [(Rect, Color)]) -> Grid {
  var picture = list(widths, extras)
  for row, width in widths { speckle(edit picture, Rect(30, 20 * row + 1, 50, 4), width) }
  picture
}

// What's right comes from the same changes to a list that gained no rows.
test "a change has the same class and area wherever it's pushed to" (seed: u64) {
  var rng = random.new(seed), widths: List<Int> = [20, 26, 32, 38, 44, 50, 56]
  rng.shuffle(edit widths)
  gained = [8, 12, 16][..rng.between(1, 3)]
  extras = List.filled_by(rng.between(1, 2), _ => {
    row = rng.between(3, 6)
    any_change(row, widths[row], edit rng)
  })

  push = 20 * gained.size
  (short, changed) = (titled(widths, []), titled(widths, extras))
  long = titled(
    widths[..1] + gained + widths[1..],
    extras.map(((area, color)) => (area.shifted(Offset { dy: push }), color)),
  )

  in_place = Options { max_row_shift: 0 }
  expect pushed_changes(compare(short, long), 0, true)
    == pushed_changes(compare(short, changed, in_place), push, true)
  expect pushed_changes(compare(long, short), 0, false)
    == pushed_changes(compare(changed, short, in_place), -push, false)
}

// The sidebar is left of the list, and a banner of some height pushes only the list.
fn beside_list(banner: Size, sidebar: [Rect]) -> Grid {
  widths = [20, 50, 30, 60, 40]
  bars = List.filled_by(5, row => Rect(30, banner + 20 * row + 8, widths[row], 4))
  page(100, 100 + banner, (bars + sidebar + [Rect(30, 0, 70, banner)]).map(area => (area, black)))
}

test "a still sidebar adds no content, however near its boxes are to the end" (seed: u64) {
  var rng = random.new(seed)
  (banner, box) = (rng.between(10, 45), Rect(5, rng.between(48, 96), 4, 4))
  (short, long) = (beside_list(0, [box]), beside_list(banner, [box]))
  expect all_but_moves(compare(short, long)) == [(:inserted, Rect(0, 0, 100, banner))]
  expect all_but_moves(compare(long, short)) == [(:removed, Rect(0, 0, 100, banner))]
}

test "what a still sidebar gains in the extra rows is content" {
  (box, gained) = (Rect(5, 85, 4, 4), Rect(5, each(102, 110, 125, 134), 6, 4))
  var short = beside_list(0, [box]), long = beside_list(40, [box])
  long.fill(gained, dark_red)
  for report in [compare(short, long), compare(long, short)] {
    expect gained.all_pixels((x, y) => report.marks[y][x] == :content)
    expect report.regions.all(each => each.kind != :content or each.area.height <= 40)
  }
}
