// Generates pairs of pictures, and options to compare them with.
import random { Rng }
import shotjudge { Allowance, Color, Grid, Options, Pane, Rect, unlimited }
import ./drawing { black, blue, gray, page, red, speckle, white, with_strip }

const palette = [black, red, blue, white, gray(128), gray(250), Color(220, 30, 30, 240)]

fn any_rect(edit rng: Rng) -> Rect {
  Rect(rng.below(34) - 4, rng.below(34) - 4, rng.below(14), rng.below(14))
}

pub fn paint(edit grid: Grid, area: Rect, look: Int) {
  if palette.get(look) is some(color) {
    grid.fill(area, color)
  } else {
    speckle(edit grid, area, look)
  }
}

// Two pictures of some shapes, which may move, change or vanish, with rows cut out or put in.
pub fn scene(edit rng: Rng) -> (Grid, Grid) {
  (width, height) = (1 + rng.below(36), 1 + rng.below(36))
  new_width = if rng.chance(0.1) { 1 + rng.below(36) } else { width }
  var before = page(width, height), after = page(new_width, height)
  for _ in 0..rng.below(8) {
    (area, look) = (any_rect(edit rng), rng.below(12))
    paint(edit before, area, look)
    nudged = Rect { ..area, x: area.x + rng.below(9) - 4, y: area.y + rng.below(9) - 4 }
    match rng.below(8) {
      0 => {}
      1 => paint(edit after, area, rng.below(12))
      2..=4 => paint(edit after, nudged, look)
      else => paint(edit after, area, look)
    }
  }

  var rows = after.to_rgba().chunks(4 * new_width).map(row => row.list())
  for _ in 0..rng.below(3) {
    (at, is_cut, level) = (rng.below(rows.size), rng.chance(0.5), u8(255 - 99 * rng.below(2)))
    for _ in 0..rng.below(4) {
      if not is_cut {
        rows.insert(at, List.filled(4 * new_width, level))
      } else if at + 1 < rows.size {
        _ = rows.remove(at)
      }
    }
  }

  noise = if rng.chance(0.2) { 4 } else { 1 }
  (before, Grid.from_rgba(new_width, rows.size, rows.flatten().map(n => n ^ u8(rng.below(noise)))))
}

// With a banner above the shapes and a picture below them, they change within pushed rows.
pub fn pushed(before: Grid, after: Grid, edit rng: Rng) -> (Grid, Grid) {
  var short = with_strip(before, before.height, 6, white)
  var tall = with_strip(after, after.height, 6, white)
  speckle(edit short, Rect(0, before.height, 36, 6), 1)
  speckle(edit tall, Rect(0, after.height, 36, 6), 1)
  (short, with_strip(tall, 0, 1 + rng.below(8), blue))
}

pub fn any_options(edit rng: Rng) -> Options {
  limits = List.filled_by(4, _ => [0, 20, unlimited][rng.below(3)])
  Options {
    color_tolerance: u8([0, 0, 3, 5, 40, 255][rng.below(6)]),
    ignore: List.filled_by(rng.below(3), _ => any_rect(edit rng)),
    allow: Allowance {
      smoothing: limits[0],
      moved: limits[1],
      color: limits[2],
      content: limits[3],
    },
    merge_gap: [0, 1, 8, unlimited][rng.below(4)],
    smoothing_strength: [0, 60, 100][rng.below(3)],
    search_radius: [0, 5, unlimited][rng.below(3)],
    max_row_shift: [0, 2, unlimited][rng.below(3)],
  }
}

// Each takes some of its settings from other options. They often overlap, or reach outside.
pub fn any_panes(edit rng: Rng) -> List<Pane> {
  List.filled_by(rng.below(5), _ => {
    own = any_options(edit rng)
    Pane {
      name: ["a", "b", ""][rng.below(3)],
      area: Rect(rng.between(-6, 26), rng.between(-6, 26), rng.below(40), rng.below(40)),
      color_tolerance: if rng.chance(0.4) { own.color_tolerance } else { none },
      allow: if rng.chance(0.4) { own.allow } else { none },
      merge_gap: if rng.chance(0.4) { own.merge_gap } else { none },
      smoothing_strength: if rng.chance(0.4) { own.smoothing_strength } else { none },
      search_radius: if rng.chance(0.4) { own.search_radius } else { none },
      max_row_shift: if rng.chance(0.4) { own.max_row_shift } else { none },
    }
  })
}
