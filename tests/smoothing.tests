import random
import shotjudge { Allowance, Color, Grid, Options, Rect, Region, compare }
import ./drawing { black, found, gray, kinds, lines, page, shown }
import ./lettering { label, sum_38, sum_38_nudged, sum_88, write }
import ./scenes { pushed, scene }

const box = (Rect(2, 2, 5, 6), black)

test "a hard edge that gains a gray fringe is smoothing, which passes unless it's limited" {
  (before, after) = (page(12, 10, [box]), page(12, 10, [box, (Rect(7, 2, 1, 6), gray(150))]))
  report = compare(before, after)
  expect found(report) == [(:smoothing, Rect(7, 2, 1, 6))] and report.verdict == :passed
  expect compare(after, before).counts.smoothing == 6
  expect compare(before, after, Options { allow: Allowance { smoothing: 5 } }).verdict == :failed
  expect compare(before, after, Options { smoothing_strength: 0 }).counts.smoothing == 0
}

test "a thin line that's spread over two pixels is smoothing" {
  sharp = page(9, 9, [(Rect(4, 0, 1, 9), black)])
  spread = page(9, 9, [(Rect(4, 0, 2, 9), gray(128))])
  expect found(compare(sharp, spread)) == [(:smoothing, Rect(4, 0, 2, 9))]
}

test "text that's drawn part of a pixel further on is smoothing" {
  counts = compare(label(sum_38), label(sum_38_nudged)).counts
  expect counts.differing > 150 and counts.smoothing == counts.differing
}

test "real changes at an edge aren't smoothing" {
  (before, after) = each(
    (page(12, 10, [box]), page(12, 10, [(Rect(2, 2, 6, 6), black)])),
    (page(12, 10), page(12, 10, [(Rect(4, 4, 1, 1), gray(250))])),
    (page(9, 9, [(Rect(4, 0, 1, 9), black)]), page(9, 9, [(Rect(4, 0, 1, 9), gray(10))])),
    (label(sum_38), label(sum_38, gray(40))),
    (label(sum_38), label(sum_38, left: 9)),
    (label(sum_38), label(sum_88)),
  )

  for report in [compare(before, after), compare(after, before)] {
    expect report.verdict == :failed and report.counts.smoothing == 0
  }
}

test "one changed digit is picked out of a paragraph that's smoothed anew" {
  var before = page(60, 50), after = page(60, 50)
  for line in 0..4 {
    write(edit before, 5, 2 + 11 * line, if line == 2 { sum_88 } else { sum_38 }, black)
    write(edit after, 5, 2 + 11 * line, sum_38_nudged, black)
  }

  report = compare(before, after)
  expect kinds(report) == [:smoothing, :content]
  expect Rect(33, 24, 7, 10).encloses(report.regions[1].area)
}

// The picture as it's drawn some eighths of a pixel further right.
fn resampled(grid: Grid, eighths: Int) -> Grid {
  Grid.filled_by(grid.width, grid.height, (x, y) => {
    (here, left) = (grid.rows[y][x].channels(), grid.rows[y][max(x - 1, 0)].channels())
    mixed = List.filled_by(4, i => u8((Int(here[i]) * (8 - eighths) + Int(left[i]) * eighths) / 8))
    Color(mixed[0], mixed[1], mixed[2], mixed[3])
  })
}

// Says what README.md does about a smoothed pixel, in rows that were pushed down by `shift`.
fn looks_smoothed(before: Grid, after: Grid, x: Int, y: Int, shift: Int, options: Options) -> Bool {
  [0, 1, 2, 3].all(channel => {
    var olds = List<Int>(), news = List<Int>()
    for near_y in y - 1..=y + 1 {
      for near_x in x - 1..=x + 1 {
        if before.bounds().has(near_x, near_y - shift) and after.bounds().has(near_x, near_y) {
          olds.push(shown(before.rows[near_y - shift][near_x]).channels()[channel])
          news.push(shown(after.rows[near_y][near_x]).channels()[channel])
        }
      }
    }

    was = Int(shown(before.rows[y - shift][x]).channels()[channel])
    now = Int(shown(after.rows[y][x]).channels()[channel])
    change = (now - was).abs()
    limits = [olds, news].map(levels => contrast(levels) * options.smoothing_strength)
    is_slight =
      limits.any(limit => change * 100 <= limit) and limits.all(limit => change * 100 <= 3 * limit)
    is_blend = contrast(olds + [now]) == contrast(olds) and contrast(news + [was]) == contrast(news)
    opposite = List.filled_by(olds.size, i => (olds[i] - news[i]) * (now - was).sign())
    change <= options.color_tolerance
      or (is_slight and (is_blend or opposite.any(each => 8 * each >= change)))
  })
}

fn contrast(levels: [Int]) -> Int {
  sorted = levels.sorted()
  sorted[sorted.size - 1] - sorted[0]
}

// Whether a region says that a position changed, in rows that were pushed down by `shift`.
fn reports_change(region: Region, x: Int, y: Int, shift: Int) -> Bool {
  is_only_pushed = region.kind == :moved and (region.offset.dx, region.offset.dy) == (0, shift)
  region.kind is :content | :color | :moved
    and not is_only_pushed
    and (region.area.has(x, y) or region.source().has(x, y - shift))
}

// This covers pushed rows, which the claim about smoothing leaves out.
test "whatever isn't smoothed in a smoothing region is reported by another" (seed: u64) {
  var rng = random.new(seed)
  (first, second) = scene(edit rng)
  soft = resampled(if rng.chance(0.5) { first } else { second }, rng.between(1, 4))
  (short, tall) = pushed(first, soft, edit rng)
  options = Options {
    color_tolerance: u8(5 * rng.below(2)),
    merge_gap: [0, 1, 8][rng.below(3)],
    smoothing_strength: [20, 60, 100][rng.below(3)],
  }

  for (before, after) in [(first, soft), (short, tall), (tall, short)] {
    regions = compare(before, after, options).regions
    for region in regions.filter(each => each.kind == :smoothing) {
      shift = region.offset.dy
      is_sound = region.area.all_pixels((x, y) => {
        looks_smoothed(before, after, x, y, shift, options)
          or regions.any(other => reports_change(other, x, y, shift))
      })

      expect is_sound
    }
  }
}

test "a fringe of just the strength's share of its edge is smoothing, and one more isn't" {
  (strength, most) = each((20, 51), (60, 153), (99, 252))
  for change in [most, most + 1] {
    after = page(12, 10, [box, (Rect(7, 2, 1, 6), gray(u8(255 - change)))])
    report = compare(page(12, 10, [box]), after, Options { smoothing_strength: strength })
    expect (report.verdict == :passed) == (change == most)
  }
}

test "a faint dot on blank paper fails, however much smoothing is around it" {
  dot = Rect(35, 12, 1, 1)
  var after = label(sum_38_nudged)
  after.fill(dot, each(gray(254), gray(128), black))
  report = compare(label(sum_38), after)
  expect report.marks[dot.y][dot.x] is :color | :content and report.verdict == :failed
}

test "a real change takes up to seven softened pixels for each of its own, and no more" {
  (width, expected): (Size, List<Text>) = each(
    (7, ["content: 7x5 at (10, 20), 8 pixels"]),
    (8, ["smoothing: 8x5 at (10, 20), 8 pixels", "content: 1x1 at (12, 24), 1 pixel"]),
  )

  bar = (Rect(10, 10, 20, 10), black)
  plain = page(100, 100, [bar])
  dotted = page(100, 100, [bar, (Rect(10, 20, width, 1), gray(170)), (Rect(12, 24, 1, 1), black)])
  for report in [compare(plain, dotted), compare(dotted, plain)] {
    expect lines(report.regions) == expected and report.verdict == :failed
  }
}
