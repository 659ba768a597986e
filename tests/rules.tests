// The rules in NOTES.md, on generated scenes. The checks read the bytes that a picture shows, and
// share no code with the package.
import random
import shotjudge { Grid, Mark, Options, Rect, Report, compare, unlimited }
import ./drawing { census, repainted, shown }
import ./scenes { any_options, paint, pushed, scene }

data Raw { width: Int, height: Int, bytes: List<u8> }

fn Raw.new(grid: Grid) -> Raw {
  Raw { width: grid.width, height: grid.height, bytes: repainted(grid, shown).to_rgba() }
}

fn Raw.at(self, x: Int, y: Int) -> [u8]? {
  if 0 <= x < @width and 0 <= y < @height { @bytes.chunk(y * @width + x, 4) } else { none }
}

fn are_close(a: [u8]?, b: [u8]?, tolerance: u8) -> Bool {
  if a is some(first) and b is some(second) {
    [0, 1, 2, 3].all(i => (Int(first[i]) - Int(second[i])).abs() <= tolerance)
  } else {
    a is none and b is none
  }
}

fn expect_full_account(before: Raw, after: Raw, options: Options, report: Report) {
  expect report.marks.size == max(before.height, after.height)
  for y, row in report.marks {
    expect row.size == max(before.width, after.width)
    for x, mark in row {
      differs = not are_close(before.at(x, y), after.at(x, y), options.color_tolerance)
      is_ignored = options.ignore.any(r => r.x <= x < r.x + r.width and r.y <= y < r.y + r.height)
      expect (mark != :same) == differs and (mark == :masked) == (differs and is_ignored)
    }
  }

  (marks, counts, allow) = (report.marks.flatten(), report.counts, options.allow)
  expect counts.differing == marks.count(mark => mark != :same)
  expect counts.masked == marks.count(mark => mark == :masked)
  classes = [
    (Mark.smoothing, counts.smoothing, allow.smoothing),
    (Mark.moved, counts.moved, allow.moved),
    (Mark.color, counts.color, allow.color),
    (Mark.content, counts.content, allow.content),
  ]

  for (class, count, _) in classes {
    expect count == marks.count(mark => mark == class)
    expect count == report.regions.filter(r => r.kind.class == class).sum(r => r.pixel_count)
  }

  expect (report.verdict == :passed) == classes.all(((_, count, limit)) => count <= limit)
}

// No region counts more pixels than its two places have in its class, or fewer than only it has.
fn expect_own_pixels(report: Report) {
  var most = List.filled(report.regions.size, 0), least = List.filled(report.regions.size, 0)
  for y, row in report.marks {
    for x, mark in row {
      if mark is :same | :masked { continue }
      var owners = List<Int>()
      for at, region in report.regions {
        if region.kind.class == mark
            and (region.area.has(x, y)
              or region.area.has(x + region.offset.dx, y + region.offset.dy)) {
          owners.push(at)
        }
      }

      expect owners.size > 0
      for at in owners { most[at] += 1 }
      if owners is [at] { least[at] += 1 }
    }
  }

  for at, region in report.regions { expect least[at] <= region.pixel_count <= most[at] }
}

fn expect_true_moves(before: Raw, after: Raw, tolerance: u8, report: Report) {
  for region in report.regions.filter(each => each.kind == :moved) {
    (area, dx, dy) = (region.area, region.offset.dx, region.offset.dy)
    expect (dx, dy) != (0, 0) and area.width > 0 and area.height > 0
    for y in area.y..area.y + area.height {
      for x in area.x..area.x + area.width {
        expect after.at(x, y) is not none
        expect are_close(before.at(x - dx, y - dy), after.at(x, y), tolerance)
      }
    }
  }
}

test "every differing pixel is accounted for, and every move matches" (seed: u64) {
  var rng = random.new(seed)
  (before, after) = scene(edit rng)
  options = any_options(edit rng)
  report = compare(before, after, options)
  expect_full_account(Raw(before), Raw(after), options, report)
  expect_true_moves(Raw(before), Raw(after), options.color_tolerance, report)
}

test "regions come from top to bottom, and then from left to right" (seed: u64) {
  var rng = random.new(seed)
  (before, after) = scene(edit rng)
  regions = compare(before, after, any_options(edit rng)).regions
  expect regions.map(region => (region.area.y, region.area.x)).is_sorted()
}

test "a region counts only pixels where it is or where it was" (seed: u64) {
  var rng = random.new(seed)
  (before, after) = scene(edit rng)
  expect_own_pixels(compare(before, after, any_options(edit rng)))

  (short, tall) = pushed(before, after, edit rng)
  expect_own_pixels(compare(short, tall, Options { merge_gap: 1 }))
  expect_own_pixels(compare(tall, short, Options { merge_gap: 1 }))
}

test "a higher tolerance never finds more pixels" (seed: u64, a: u8, b: u8) {
  var rng = random.new(seed)
  (before, after) = scene(edit rng)
  strict = compare(before, after, Options { color_tolerance: min(a, b) })
  lenient = compare(before, after, Options { color_tolerance: max(a, b) })
  expect lenient.counts.differing <= strict.counts.differing
}

test "changes that are all in ignored areas pass" (seed: u64) {
  var rng = random.new(seed)
  (before, _) = scene(edit rng)
  options = any_options(edit rng)
  var after = copy before
  for area in options.ignore { paint(edit after, area, rng.below(12)) }
  report = compare(before, after, options)
  expect report.verdict == :passed and report.regions.is_empty()
}

test "if moves and smoothing explain everything, aligning rows changes nothing" (seed: u64) {
  var rng = random.new(seed)
  (before, after) = scene(edit rng)
  var options = Options { ..any_options(edit rng), max_row_shift: 0 }

  // Pictures of two heights only get past the condition if their extra rows are ignored.
  options.ignore.push(Rect(0, min(before.height, after.height), 99, 99))
  unaligned = compare(before, after, options)
  if unaligned.counts.content == 0 and unaligned.counts.color == 0 {
    aligned = compare(before, after, Options { ..options, max_row_shift: unlimited })
    expect aligned.regions == unaligned.regions and aligned.counts == unaligned.counts
  }
}

test "if moves explain everything, no pixel of any color was gained or lost" (seed: u64) {
  var rng = random.new(seed)
  (before, after) = scene(edit rng)
  options = Options { ..any_options(edit rng), color_tolerance: 0, ignore: [] }
  counts = compare(before, after, options).counts
  if counts.moved == counts.differing {
    expect census(repainted(before, shown)) == census(repainted(after, shown))
  }
}
