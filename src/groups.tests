import random

type Gap = Int where 0 <= it <= 4

// The plain way: spread the lowest label between near pixels, until nothing changes.
fn plain_groups(pixels: [(Int, Int)], gap: Int) -> List<List<(Int, Int)>> {
  var labels = List.filled_by(pixels.size, i => i), changed = true
  while changed {
    changed = false
    for i, a in pixels {
      for j, b in pixels {
        if (a.0 - b.0).abs() <= gap + 1 and (a.1 - b.1).abs() <= gap + 1 and labels[j] < labels[i] {
          labels[i] = labels[j]
          changed = true
        }
      }
    }
  }

  var groups = Map<Int, List<(Int, Int)>>()
  for i, pixel in pixels { groups.get_or_insert(labels[i], []).push(pixel) }
  groups.values()
}

test "groups are those that the plain way finds" (seed: u32, gap: Gap) {
  var rng = random.new(seed)
  density = rng.float() / F64((gap + 1) * (gap + 1))
  pixels = List.filled_by(320, i => (i % 20, i / 20)).filter(_ => rng.chance(density))
  runs = runs_where([Rect(0, 0, 20, 16)], (x, y) => pixels.has((x, y)))
  found = group_runs(runs, gap).map(group => {
    group.runs.flat_map(run => List.filled_by(run.width, i => (run.x + i, run.y)))
  })

  expect found == plain_groups(pixels, gap)
}

test "a group's area fits its runs" {
  runs = [Rect(4, 0, 2, 1), Rect(1, 1, 3, 1), Rect(9, 1, 1, 1)]
  expect group_runs(runs, 0).map(group => group.area) == [Rect(1, 0, 5, 2), Rect(9, 1, 1, 1)]
  expect group_runs(runs, 1 << 56).map(group => group.area) == [Rect(1, 0, 9, 2)]
}

test "the index finds just the groups that have a pixel in an area" (seed: u32, gap: Gap) {
  var rng = random.new(seed)
  bounds = Rect(0, 5, 20, 16)
  pixels = List.filled_by(30, _ => (rng.below(20), 5 + rng.below(16)))
  groups = group_runs(runs_where([bounds], (x, y) => pixels.has((x, y))), gap)
  area = bounds.overlap(Rect(rng.below(20), rng.below(21), rng.below(20), rng.below(16)))
  found = GroupIndex(bounds, groups).within(area)
  for at, group in groups {
    expect found.has(at) == group.runs.any(run => not area.overlap(run).is_empty())
  }
}
