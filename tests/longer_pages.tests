// Pushed rows are judged alike, whether or not they land in rows that only one picture has.
import shotjudge { Allowance, Color, Grid, Options, Rect, Report, compare, unlimited }
import ./drawing { all_but_moves, black, gray, page }

const green = Color(0, 160, 0)
const pale_green = Color(170, 220, 170)
const dark_red = Color(200, 0, 0)

// The content that's allowed is the new row.
const lenient = Options { allow: Allowance { moved: unlimited, content: 160 } }

// Each row has an icon, and a bar of its own width.
fn list(widths: [Int], extras: [(Rect, Color)] = []) -> Grid {
  var picture = page(100, 20 * widths.size)
  for row, width in widths {
    picture.fill(Rect(5, 20 * row + 6, 8, 8), green)
    picture.fill(Rect(30, 20 * row + 8, width, 4), black)
  }

  for (area, color) in extras { picture.fill(area, color) }
  picture
}

fn short_list() -> Grid { list([20, 50, 30, 60, 40]) }
fn long_list(extras: [(Rect, Color)]) -> Grid { list([20, 10, 50, 30, 60, 40], extras) }

fn changes(report: Report) -> List<Text> {
  report.regions.filter(each => each.kind is :smoothing | :color | :content).map(each => "{each}")
}

test "a soft edge in the last row of a list that grew is smoothing" {
  long = long_list([(Rect(13, 106, 1, 8), pale_green)])
  (grew, shrank) = (compare(short_list(), long, lenient), compare(long, short_list(), lenient))
  expect changes(grew) == ["smoothing: 1x8 at (13, 106), offset (0, 20), 8 pixels"]
  expect changes(shrank) == ["smoothing: 1x8 at (13, 86), offset (0, -20), 8 pixels"]
  expect grew.verdict == :passed and shrank.verdict == :passed
}

test "a recolored icon there is a color change" {
  long = long_list([(Rect(5, 106, 8, 8), dark_red)])
  (grew, shrank) = (compare(short_list(), long, lenient), compare(long, short_list(), lenient))
  expect changes(grew) == ["color: 8x8 at (5, 106), offset (0, 20), 64 pixels"]
  expect changes(shrank) == ["color: 8x8 at (5, 86), offset (0, -20), 64 pixels"]
  for report in [grew, shrank] {
    expect report.verdict == :failed and report.counts.content == 160
  }
}

test "the blank margin beside a soft edge there isn't content" {
  long = long_list([(Rect(30, 112, 40, 1), gray(170))])
  for report in [compare(short_list(), long, lenient), compare(long, short_list(), lenient)] {
    expect report.verdict == :passed and report.counts.content == 160
  }
}

test "a new dot beside that edge is content" {
  long = long_list([(Rect(30, 112, 40, 1), gray(170)), (Rect(25, 116, 1, 1), black)])
  (grew, shrank) = (compare(short_list(), long, lenient), compare(long, short_list(), lenient))
  expect changes(grew).filter(line => line.starts_with("content"))
    == ["content: 1x1 at (25, 116), offset (0, 20), 1 pixel"]
  for report in [grew, shrank] {
    expect report.verdict == :failed and report.counts.content == 161
  }
}

test "a longer link in a footer is content only where it grew" {
  short = list([20, 50, 30, 60, 40], [(Rect(88, 96, 4, 2), black)])
  long = long_list([(Rect(88, 116, 9, 2), black)])
  expect all_but_moves(compare(short, long))[1..] == [(:content, Rect(92, 116, 5, 2))]
  expect all_but_moves(compare(long, short))[1..] == [(:content, Rect(92, 96, 5, 2))]
}
