// No pictures and no options make `compare` panic.
import random { Rng }
import shotjudge { Color, Grid, Options, Pane, Rect, compare, unlimited }
import ./drawing { black, gray, page, red, white }

const inks = [white, white, white, black, red, gray(250), gray(128), Color(0, 0, 0, 0)]

fn expect_regions_in_their_pictures(before: Grid, after: Grid, options: Options) {
  for region in compare(before, after, options).regions {
    expect not region.area.is_empty()
    expect before.bounds().hull(after.bounds()).encloses(region.area)
    if region.kind is not (:content | :removed) { expect after.bounds().encloses(region.area) }
    if region.kind is not (:content | :inserted) {
      expect before.bounds().encloses(region.source())
    }
  }
}

// Some lines are cut out, some are put in and some are replaced.
fn edited(take lines: List<Int>, edit rng: Rng) -> List<Int> {
  for _ in 0..rng.below(6) {
    (at, line) = (rng.below(lines.size), rng.below(12) * rng.below(2))
    lines.remove_range(at, min(at + rng.below(4), lines.size - 1))
    for _ in 0..rng.below(4) { lines.insert(at, line) }
  }

  lines
}

// Rows repeat, and are edited in many places, so an alignment has many strips to straighten. There
// may be a sidebar that stays put.
test "a page with many strips gets a report, however narrow or short it is" (seed: u64) {
  var rng = random.new(seed)
  width = [1, 2, 5, 12][rng.below(4)]
  looks = List.filled_by(12, look => List.filled_by(13, _ => inks[rng.below(8) * min(look, 1)]))
  old_lines = List.filled_by([1, 3, 12, 40][rng.below(4)], _ => max(rng.between(-6, 11), 0))
  (new_lines, sidebar) = (edited(old_lines, edit rng), rng.below(width) * rng.below(2))
  before = Grid.filled_by(width, old_lines.size, (x, y) => looks[old_lines[y]][x])
  height = if rng.chance(0.4) { old_lines.size } else { new_lines.size }
  after = Grid.filled_by(width + Int(rng.chance(0.1)), height, (x, y) => {
    line = if x < sidebar { old_lines.get(y) } else { new_lines.get(y) }
    looks[line else 0][x]
  })

  limits = List.filled_by(3, _ => [0, 1, 2, 5, 32, unlimited][rng.below(6)])
  options = Options {
    color_tolerance: u8([0, 0, 5, 127, 254, 255][rng.below(6)]),
    ignore: List.filled_by(rng.below(3), _ => {
      Rect(rng.between(-2, width), rng.between(-2, height), rng.below(14), rng.below(9))
    }),
    merge_gap: limits[0],
    smoothing_strength: [0, 60, 100][rng.below(3)],
    search_radius: limits[1],
    max_row_shift: limits[2],
  }

  expect_regions_in_their_pictures(before, after, options)
  expect_regions_in_their_pictures(after, before, options)
}

test "an ignored area may be as large and as far off as its type allows" {
  corner = each(Int.min_value(), 3 - unlimited, 0, Int.max_value() - 1, Int.max_value())
  size: Size = each(0, 1, unlimited)
  area = each(Rect(corner, 0, size, 9), Rect(0, corner, 9, size), Rect(corner, corner, size, size))
  report = compare(page(9, 9), page(9, 9, [(area, black)]), Options { ignore: [area] })
  expect report.verdict == :passed and report.counts.masked == report.counts.differing
}

test "a pane, and an ignored area in it, may be as large and as far off as their types allow" {
  corner = each(Int.min_value(), 3 - unlimited, 0, Int.max_value() - 1, Int.max_value())
  size: Size = each(0, 1, unlimited)
  area = each(Rect(corner, 0, size, 9), Rect(0, corner, 9, size), Rect(corner, corner, size, size))
  (before, after) = (page(9, 9), page(9, 9, [(area, black)]))
  panes: List<Pane> = [Pane { name: "near", area: Rect(1, 1, 5, 5) }, Pane { name: "far", area }]
  report = compare(before, after, Options { panes })
  expect report.panes[1].counts.differing == compare(before, after).counts.differing
  expect report.panes[1].counts == report.counts
  expect compare(before, after, Options { ignore: [area], panes: [panes[0]] }).verdict == :passed
}
