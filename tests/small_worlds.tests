// Rules 6 and 9 aren't proved, so they're tried on every picture of a few small kinds.
import shotjudge { Color, Grid, Options, Rect, compare }
import ./drawing { black, gray, white }

// The color of one of a pattern's cells. A pattern is a number, with a digit for each cell.
fn cell(pattern: Int, at: Int, colors: [Color]) -> Color {
  colors[pattern / colors.size.pow(at) % colors.size]
}

fn with_block(pattern: Int, left: Int, top: Int) -> Grid {
  Grid.filled_by(7, 8, (x, y) => {
    if not Rect(left, top, 3, 2).has(x, y) { return white }
    cell(pattern, (y - top) * 3 + x - left, [white, black, gray(128)])
  })
}

test "every 3x2 block of three colors is found, wherever it moves to on a small page" {
  set_time_limit(120s)
  options = Options { merge_gap: each(0, 8), smoothing_strength: 0 }
  for pattern in 0..729 {
    before = with_block(pattern, 2, 3)
    for place in 0..35 {
      counts = compare(before, with_block(pattern, place % 5, place / 5), options).counts
      expect counts.moved == counts.differing
    }
  }
}

// Each shade passes for the next at a tolerance of 8, and for no other.
fn with_line(pattern: Int) -> Grid {
  Grid.filled_by(6, 3, (x, y) => {
    if not Rect(1, 1, 4, 1).has(x, y) { return white }
    cell(pattern, x - 1, [white, gray(247), gray(241), gray(233), gray(226)])
  })
}

test "no line of four faint pixels is explained by moves if it only got darker or lighter" {
  set_time_limit(120s)
  options = Options { color_tolerance: 8, merge_gap: each(0, 8), smoothing_strength: 0 }
  lines = List.filled_by(625, with_line)
  for light in lines {
    for dark in lines {
      if not Rect(1, 1, 4, 1).all_pixels((x, y) => dark.rows[y][x].red <= light.rows[y][x].red) {
        continue
      }

      for counts in [compare(light, dark, options).counts, compare(dark, light, options).counts] {
        expect counts.moved == 0 or counts.moved < counts.differing
      }
    }
  }
}
