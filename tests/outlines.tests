// A thin line in a new color looks much like smoothing, and mustn't pass as that.
import random { Rng }
import shotjudge { Color, Grid, Options, Rect, compare }
import ./drawing { black, found, gray, kinds, red, speckle, white, with_strip }
import ./lettering { label, sum_38, sum_38_nudged }

const field = Rect(10, 10, 60, 20)

fn outlined(paper: Color, outline: Color, inside: Color) -> Grid {
  var grid = Grid.filled(80, 40, paper)
  grid.fill(field.grown(1), outline)
  grid.fill(field, inside)
  grid
}

test "an outline's new color isn't excused by a change in the ignored area inside it" {
  (before, after) = (outlined(white, gray(120), gray(200)), outlined(white, black, gray(240)))
  expect found(compare(before, after, Options { ignore: [field] })) == [(:color, field.grown(1))]
}

test "an outline's new color isn't excused by paper that changed within the tolerance" {
  (before, after) = (outlined(gray(247), gray(64), gray(247)), outlined(white, black, white))
  expect found(compare(before, after, Options { color_tolerance: 8 })) == [(:color, field.grown(1))]
}

fn any_color(low: Int, high: Int, edit rng: Rng) -> Color {
  levels = List.filled_by(3, _ => u8(rng.between(low, high)))
  if rng.chance(0.5) { gray(levels[0]) } else { Color(levels[0], levels[1], levels[2]) }
}

// The line is darker than all around it, so neither of its colors is a blend.
test "a recolored line fails, whatever changed that the caller overlooks" (seed: u64) {
  var rng = random.new(seed)
  (tolerance, level) = (rng.below(25), rng.between(160, 230))
  (old_ink, new_ink) = (any_color(0, 130, edit rng), any_color(0, 130, edit rng))
  if old_ink.distance(new_ink) <= tolerance { return }

  is_ignored = rng.chance(0.5)
  pictures = [old_ink, new_ink].map(ink => {
    paper = any_color(level, level + tolerance, edit rng)
    outlined(paper, ink, if is_ignored { any_color(140, 255, edit rng) } else { paper })
  })

  var options = Options { color_tolerance: u8(tolerance), smoothing_strength: rng.between(20, 100) }
  if is_ignored { options.ignore.push(field) }
  expect compare(pictures[0], pictures[1], options).verdict == :failed
}

test "new smoothing passes with any tolerance, and wherever an ignored area cuts it" (seed: u64) {
  var rng = random.new(seed)
  ignored = Rect(rng.below(50), rng.below(18), rng.below(30), rng.below(12))
  options = Options { color_tolerance: u8(rng.below(40)), ignore: [ignored] }
  expect compare(label(sum_38), label(sum_38_nudged), options).verdict == :passed
}

test "a white field on a dark page has changed color if its gray outline turns red" {
  report = compare(outlined(gray(20), gray(128), white), outlined(gray(20), red, white))
  expect found(report) == [(:color, field.grown(1))] and report.verdict == :failed
}

test "a pink ring that appears around a black box is content" {
  report = compare(outlined(white, white, black), outlined(white, Color(255, 110, 110), black))
  expect found(report) == [(:content, field.grown(1))]
}

// A line across or down a page, between two surfaces. The photo below is for aligning rows by.
fn divided(colors: [Color; 3], is_upright: Bool) -> Grid {
  var grid =
    Grid.filled_by(60, 70, (x, y) => colors[((if is_upright { x } else { y }) - 30).sign() + 1])
  speckle(edit grid, Rect(0, 60, 60, 10), 1)
  grid
}

test "a line between two grays doesn't take on a hue by smoothing, even in pushed rows" (
  seed: u64,
) {
  var rng = random.new(seed)
  grays = List.filled_by(3, _ => gray(u8(rng.below(256))))
  hue = any_color(0, 255, edit rng)
  if max(hue.red, max(hue.green, hue.blue)) - min(hue.red, min(hue.green, hue.blue)) < 40 { return }

  is_upright = rng.chance(0.5)
  plain = divided([grays[0], grays[rng.below(3)], grays[2]], is_upright)
  tinted = divided([grays[0], hue, grays[2]], is_upright)
  options = Options { color_tolerance: u8(rng.below(9)), smoothing_strength: rng.between(20, 100) }
  after = with_strip(tinted, 0, 5 * rng.below(2), red)
  for report in [compare(plain, after, options), compare(after, plain, options)] {
    expect report.verdict == :failed and kinds(report).any(kind => kind is :color | :content)
  }
}

// As an LCD screen draws it, with red a third of a pixel to the left and blue a third to the right.
fn with_fringes(grid: Grid) -> Grid {
  Grid.filled_by(grid.width, grid.height, (x, y) => {
    row = grid.rows[y]
    (left, here, right) = (row[max(x - 1, 0)], row[x], row[min(x + 1, grid.width - 1)])
    Color(
      u8((2 * Int(here.red) + left.red) / 3),
      here.green,
      u8((2 * Int(here.blue) + right.blue) / 3),
    )
  })
}

test "letters that gain colored fringes are only smoothed" {
  text = label(each(sum_38, sum_38_nudged))
  counts = compare(text, with_fringes(text), Options { color_tolerance: each(0, 8, 30) }).counts
  expect counts.differing > 100 and counts.smoothing == counts.differing
}
