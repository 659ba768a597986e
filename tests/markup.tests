import shotjudge { Color, Grid, Options, Rect, compare }
import ./drawing { black, gray, page, red, speckle, white }

test "each class is drawn in its own color, and what didn't change is faded" {
  (still, recolored, ignored) = (Rect(5, 5, 4, 4), Rect(25, 5, 4, 4), Rect(95, 5, 4, 4))
  before = page(110, 14, [(still, black), (recolored, red), (Rect(45, 5, 5, 5), black)])
  after = page(110, 14, [
    (still, black),
    (Rect(9, 5, 1, 4), gray(170)),
    (recolored, black),
    (Rect(51, 5, 5, 5), black),
    (Rect(75, 5, 3, 3), black),
    (ignored, black),
  ])

  row = compare(before, after, Options { ignore: [ignored] }).marked_up.rows[6]
  expect row[0] == white and row[5] == gray(190)
  expect row[9] == Color(113, 206, 133)
  expect row[25] == Color(200, 115, 0)
  expect row[45] == Color(220, 236, 255) and row[51] == Color(0, 80, 230)
  expect row[95] == Color(90, 100, 110)

  // The frame stands one pixel clear of its region.
  expect row[72..76] == [white, Color(205, 0, 25), white, Color(205, 0, 25)]
}

test "the marked-up picture covers both grids" {
  picture = compare(page(9, 2), page(2, 9)).marked_up
  expect (picture.width, picture.height) == (9, 9)
  expect picture.rows[0][8] == Color(255, 165, 165) and picture.rows[8][8] == white
}

test "rows that a strip pushed have no frame" {
  var before = page(40, 30), after = page(40, 30, [(Rect(0, 0, 40, 5), red)])
  speckle(edit before, Rect(9, 5, 20, 15), 1)
  speckle(edit after, Rect(9, 10, 20, 15), 1)
  report = compare(before, after)
  expect report.counts.moved > 0 and report.marked_up.rows[15][0] == white
}

test "a transparent background is drawn as white paper, and the grid keeps its bytes" {
  bytes: List<u8> = [0, 0, 0, 0, 200, 200, 200, 128]
  picture = Grid.from_rgba(2, 1, bytes)
  expect compare(picture, picture).marked_up.rows[0] == [white, gray(247)]
  expect picture.to_rgba() == bytes
}

fn drawn(color: Color) -> Color {
  picture = Grid.filled(1, 1, color)
  compare(picture, picture).marked_up.rows[0][0]
}

// The two are rounded at different steps.
test "any color is drawn as it looks on white paper, to within a level" (color: Color) {
  levels = color.channels().map(level => u8(255 - (255 - Int(level)) * color.alpha / 255))
  expect drawn(color).distance(drawn(Color(levels[0], levels[1], levels[2]))) <= 1
}
