// A thin line in a new color looks much like smoothing, and mustn't pass as that.
import shotjudge { Color, Grid, Options, Rect, compare }
import ./drawing { black, found, gray, white }

const field = Rect(10, 10, 60, 20)

fn outlined(paper: Color, outline: Color, inside: Color) -> Grid {
  var grid = Grid.filled(80, 40, paper)
  grid.fill(field.grown(1), outline)
  grid.fill(field, inside)
  grid
}

test "an outline's new color isn't excused by a change in the ignored area inside it" {
  (before, after) = (outlined(white, gray(120), gray(200)), outlined(white, black, gray(240)))
  expect found(compare(before, after, Options { ignore: [field] })) == [(:color, field.grown(1))]
}

test "nor by paper that changed within the tolerance" {
  (before, after) = (outlined(gray(247), gray(64), gray(247)), outlined(white, black, white))
  expect found(compare(before, after, Options { color_tolerance: 8 })) == [(:color, field.grown(1))]
}
