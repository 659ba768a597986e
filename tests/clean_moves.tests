// Blocks that move cleanly, on generated pages. Each move is clean by the way that it's drawn.
import random { Rng }
import shotjudge { Color, Grid, Kind, Offset, Options, Rect, Region, Report, compare, unlimited }
import ./drawing {
  all_but_moves, black, blue, census, gray, red, speckle, white, with_noise, with_strip,
}
import ./lettering { sum_38, write }

const palette = [white, black, blue, gray(128)]

data Scene { before: Grid, after: Grid, paper: Color, from: Rect, to: Rect, options: Options }

// Few shapes and colors are used, so that many pieces look alike. They may overlap.
fn scatter(edit grid: Grid, count: Int, colors: [Color], edit rng: Rng) {
  sizes = [1, 3, 3, 8, 30]
  for _ in 0..count {
    (x, y) = (rng.between(-2, grid.width - 1), rng.between(-2, grid.height - 1))
    var area = Rect(x, y, sizes[rng.below(5)], sizes[rng.below(5)])
    (color, step) = (colors[rng.below(colors.size)], rng.between(2, 12))
    pitch = if rng.chance(0.5) { Offset { dx: step } } else { Offset { dy: step } }
    for _ in 0..[1, 1, 4][rng.below(3)] {
      grid.fill(area, color)
      area = area.shifted(pitch)
    }
  }
}

fn paste(edit grid: Grid, block: Grid, place: Rect) {
  for y, row in block.rows {
    for x, color in row { grid.fill(Rect(place.x + x, place.y + y, 1, 1), color) }
  }
}

// Things that stay put may come within a pixel of the block, and it may touch the picture's edges.
fn any_scene(edit rng: Rng) -> Scene {
  (paper, reach) = (palette[rng.below(4)], [1, 4, 32][rng.below(3)])
  offset = Offset {
    dx: rng.between(-reach, reach) * rng.below(2),
    dy: rng.between(-reach, reach) * min(rng.below(4), 1),
  }

  var block = Grid.filled(rng.between(1, 50), rng.between(1, 50), paper)
  scatter(edit block, rng.between(1, 8), palette, edit rng)
  if rng.chance(0.2) {
    speckle(edit block, Rect(rng.below(20), rng.below(20), 9, 9), 1)
  }

  margins = List.filled_by(4, _ => [0, 1, 12, 30][rng.below(4)])
  (left, top) = (margins[0] + max(-offset.dx, 0), margins[1] + max(-offset.dy, 0))
  from = Rect(left, top, block.width, block.height)
  to = from.shifted(offset)
  both = from.hull(to)
  var before = Grid.filled(both.right() + margins[2], both.bottom() + margins[3], paper)
  scatter(edit before, rng.below(12), palette, edit rng)
  for place in [from, to] { before.fill(place.grown(1), paper) }
  var after = copy before
  paste(edit before, block, from)
  paste(edit after, block, to)

  options = Options {
    merge_gap: [0, 1, 8, 20][rng.below(4)],
    search_radius: [reach, 32][rng.below(2)],
    max_row_shift: [0, 1000][rng.below(2)],
  }

  Scene { before, after, paper, from, to, options }
}

fn expect_only_moves(report: Report) {
  expect report.counts.content == 0 and report.counts.color == 0
  expect report.regions.all(region => region.kind is :moved | :smoothing)
}

test "if one block moved cleanly, nothing else is reported" (seed: u64) {
  var rng = random.new(seed)
  Scene { before, after, options, .. } = any_scene(edit rng)
  expect_only_moves(compare(before, after, options))
  expect_only_moves(compare(before, after, Options { ..options, merge_gap: unlimited }))

  ignore = Rect(rng.below(before.width), rng.below(before.height), rng.below(30), rng.below(30))
  expect_only_moves(compare(before, after, Options { ..options, ignore: [ignore] }))
}

test "a clean move is found through noise that's within the tolerance" (seed: u64) {
  var rng = random.new(seed)
  Scene { before, after, options, .. } = any_scene(edit rng)
  tolerant = Options { ..options, color_tolerance: 3 }
  expect_only_moves(compare(before, with_noise(after, 2, rng.next()), tolerant))
}

// Some lettering above a card with a shadow, before and after a short move.
fn soft_scene(edit rng: Rng) -> (Grid, Grid) {
  var block = Grid.filled(60, 50, white)
  write(edit block, rng.below(15), rng.below(8), sum_38, black)
  (card, step) = (Rect(10 + rng.below(20), 28, 20, 10), rng.between(1, 12))
  for ring in reverse 1..9 {
    block.fill(card.grown(ring), gray(u8(255 - (9 - ring) * step)))
  }

  block.fill(card, white)

  var before = Grid.filled(70, 60, white), after = Grid.filled(70, 60, white)
  paste(edit before, block, Rect(5, 5, 60, 50))
  paste(edit after, block, Rect(rng.between(1, 9), rng.between(1, 9), 60, 50))
  (before, after)
}

// Where a soft edge lands on itself, it may be ink and still not differ.
test "a clean move of lettering and shadows is found with any tolerance" (seed: u64) {
  var rng = random.new(seed)
  (before, after) = soft_scene(edit rng)
  options = Options { color_tolerance: u8(rng.below(25)), merge_gap: 8 * rng.below(2) }
  expect_only_moves(compare(before, after, options))
}

// Noise can make some of a shadow seem to have come from nowhere.
test "lettering and shadows still move through noise of up to half the tolerance" (seed: u64) {
  var rng = random.new(seed)
  ((before, after), bits) = (soft_scene(edit rng), rng.between(1, 3))
  options = Options { color_tolerance: u8((2 << bits) - 2 + rng.below(10)) }
  expect_only_moves(compare(before, with_noise(after, bits, seed), options))
}

test "a clean move doesn't hide a piece that appeared or vanished in the block" (seed: u64) {
  var rng = random.new(seed)
  Scene { before, after, to, options, .. } = any_scene(edit rng)
  piece = Rect(to.x + rng.below(to.width), to.y + rng.below(to.height), 3, 3)
  var changed = copy after
  changed.fill(piece, palette[rng.below(4)])
  if census(changed) == census(after) { return }
  for report in [compare(before, changed, options), compare(changed, before, options)] {
    expect report.counts.moved < report.counts.differing
  }
}

// The other changes are in a color of their own, so they can't be taken for pieces of the block.
// What's right for them comes from the same page with the block left where it was.
fn expect_change_beside_move(seed: u64, allows_banner: Bool) {
  var rng = random.new(seed)
  Scene { before, after, from, to, options, .. } = any_scene(edit rng)
  var changed = copy before
  scatter(edit changed, rng.between(1, 3), [red], edit rng)
  near = [from, to].map(place => place.grown(options.merge_gap + 1))
  (still, moved) = (splice(before, changed, near), splice(after, changed, near))

  is_reversed = rng.chance(0.5)
  alone = compare_in_order(before, still, options, is_reversed)
  var together = compare_in_order(before, moved, options, is_reversed)

  // A banner isn't an unrelated change, since it may have pushed the block. Beside one, the move is
  // only promised with row alignment off.
  if allows_banner and alone.regions.any(change => is_banner(change, together)) {
    together = compare_in_order(before, moved, Options { ..options, max_row_shift: 0 }, is_reversed)
  }

  for y, row in together.marks {
    for x, mark in row {
      if from.has(x, y) or to.has(x, y) {
        expect mark is :same | :moved | :smoothing
      } else {
        expect mark == alone.marks[y][x]
      }
    }
  }
}

fn compare_in_order(a: Grid, b: Grid, options: Options, is_reversed: Bool) -> Report {
  if is_reversed { compare(b, a, options) } else { compare(a, b, options) }
}

// Whether a change has just the rows of one of a report's strips, and more than half of its width.
fn is_banner(change: Region, report: Report) -> Bool {
  report.regions.any(strip => {
    strip.kind is :inserted | :removed
      and (change.area.y, change.area.height) == (strip.area.y, strip.area.height)
      and change.area.width * 2 > strip.area.width
  })
}

test "a change beyond the merge gap is itself, and the block is still moved" (seed: u64) {
  expect_change_beside_move(seed, true)
}

test "a change beside a move is itself, though a strip would cut it in two or make it a banner" {
  expect_change_beside_move(each(137_375, 141_770, 162_597, 177_029, 322_995, 524_623), false)
}

fn expect_strip_beside_move(seed: u64) {
  var rng = random.new(seed)
  Scene { before, after, paper, options, .. } = any_scene(edit rng)
  (top, height) = ([20, before.height + 80][rng.below(2)], [3, 8, 40][rng.below(3)])
  (short, tall) = (framed(before, paper), with_strip(framed(after, paper), top, height, red))
  aligned = Options { ..options, max_row_shift: 1000 }
  strip = Rect(0, top, before.width, height)
  expect real_changes(compare(short, tall, aligned)) == [(:inserted, strip)]
  expect real_changes(compare(tall, short, aligned)) == [(:removed, strip)]
}

test "a true strip above or below a block is itself, and the block is still moved" (seed: u64) {
  expect_strip_beside_move(seed)
}

test "a strip beside a moved block is itself, though the block's rows match others by chance" {
  expect_strip_beside_move(each(7341, 8171, 11_418, 11_756, 11_914, 17_817, 17_979, 18_703, 48_672))
}

// Adds 50 rows above and below, with a photo at each end.
fn framed(grid: Grid, paper: Color) -> Grid {
  var tall = with_strip(with_strip(grid, grid.height, 50, paper), 0, 50, paper)
  speckle(edit tall, Rect(0, 0, grid.width, 10), 2)
  speckle(edit tall, Rect(0, tall.height - 10, grid.width, 10), 3)
  tall
}

fn real_changes(report: Report) -> List<(Kind, Rect)> {
  all_but_moves(report).filter(((kind, _)) => kind != :smoothing)
}

fn splice(inside: Grid, outside: Grid, areas: [Rect]) -> Grid {
  Grid.filled_by(inside.width, inside.height, (x, y) => {
    if areas.any(area => area.has(x, y)) { inside.rows[y][x] } else { outside.rows[y][x] }
  })
}
