// A thin line in a new color looks much like smoothing, and mustn't pass as that.
import random { Rng }
import shotjudge { Color, Grid, Options, Rect, compare }
import ./drawing { black, found, gray, red, white }
import ./lettering { label, sum_38, sum_38_nudged }

const field = Rect(10, 10, 60, 20)

fn outlined(paper: Color, outline: Color, inside: Color) -> Grid {
  var grid = Grid.filled(80, 40, paper)
  grid.fill(field.grown(1), outline)
  grid.fill(field, inside)
  grid
}

test "an outline's new color isn't excused by a change in the ignored area inside it" {
  (before, after) = (outlined(white, gray(120), gray(200)), outlined(white, black, gray(240)))
  expect found(compare(before, after, Options { ignore: [field] })) == [(:color, field.grown(1))]
}

test "nor by paper that changed within the tolerance" {
  (before, after) = (outlined(gray(247), gray(64), gray(247)), outlined(white, black, white))
  expect found(compare(before, after, Options { color_tolerance: 8 })) == [(:color, field.grown(1))]
}

fn any_color(low: Int, high: Int, edit rng: Rng) -> Color {
  levels = List.filled_by(3, _ => u8(rng.between(low, high)))
  if rng.chance(0.5) { gray(levels[0]) } else { Color(levels[0], levels[1], levels[2]) }
}

// The line is darker than all around it, so neither of its colors is a blend.
test "a recolored line fails, whatever changed that the caller overlooks" (seed: u64) {
  var rng = random.new(seed)
  (tolerance, level) = (rng.below(25), rng.between(160, 230))
  (old_ink, new_ink) = (any_color(0, 130, edit rng), any_color(0, 130, edit rng))
  if old_ink.distance(new_ink) <= tolerance { return }

  is_ignored = rng.chance(0.5)
  pictures = [old_ink, new_ink].map(ink => {
    paper = any_color(level, level + tolerance, edit rng)
    outlined(paper, ink, if is_ignored { any_color(140, 255, edit rng) } else { paper })
  })

  var options = Options { color_tolerance: u8(tolerance), smoothing_strength: rng.between(20, 100) }
  if is_ignored { options.ignore.push(field) }
  expect compare(pictures[0], pictures[1], options).verdict == :failed
}

test "new smoothing passes with any tolerance, and wherever an ignored area cuts it" (seed: u64) {
  var rng = random.new(seed)
  ignored = Rect(rng.below(50), rng.below(18), rng.below(30), rng.below(12))
  options = Options { color_tolerance: u8(rng.below(40)), ignore: [ignored] }
  expect compare(label(sum_38), label(sum_38_nudged), options).verdict == :passed
}

test "a white field on a dark page has changed color if its gray outline turns red" {
  report = compare(outlined(gray(20), gray(128), white), outlined(gray(20), red, white))
  expect found(report) == [(:color, field.grown(1))] and report.verdict == :failed
}

test "a pink ring that appears around a black box is content" {
  report = compare(outlined(white, white, black), outlined(white, Color(255, 110, 110), black))
  expect found(report) == [(:content, field.grown(1))]
}
