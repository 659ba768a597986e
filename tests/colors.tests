import random { Rng }
import shotjudge { Allowance, Color, Grid, Kind, Options, Rect, Verdict, compare, unlimited }
import ./drawing { black, blue, found, gray, kinds, page, red, repainted, speckle, white }
import ./lettering { label, sum_38, sum_88, write }

const face = Rect(4, 4, 56, 20)

fn button(color: Color, lettering: Str, ink: Color = white) -> Grid {
  var grid = page(64, 32, [(face, color)])
  write(edit grid, 10, 9, lettering, ink)
  grid
}

test "a button in a new color is a color change" {
  report = compare(button(blue, sum_38), button(red, sum_38))
  expect found(report) == [(:color, face)] and report.verdict == :failed
  expect report.counts.color == report.counts.differing
}

test "a button that goes from light on dark to dark on light is a color change" {
  expect kinds(compare(button(blue, sum_38), button(gray(235), sum_38, black))) == [:color]
}

test "text in a new color is a color change, soft edges and all" {
  options = Options { color_tolerance: each(0, 12) }
  expect kinds(compare(label(sum_38), label(sum_38, each(red, gray(40), gray(150))), options))
    == [:color]
}

test "a new background is a color change" {
  var after = Grid.filled(64, 32, gray(240))
  write(edit after, 8, 8, sum_38, black)
  expect found(compare(label(sum_38), after)) == [(:color, Rect(0, 0, 64, 32))]
}

test "a new color doesn't hide a new label" {
  expect kinds(compare(button(blue, sum_38), button(red, sum_88))) == [:content]
}

test "a shape that appears, vanishes or grows is content" {
  (before, after) = each(
    (page(64, 32), page(64, 32, [(face, gray(252))])),
    (button(blue, sum_38), button(blue, sum_38, blue)),
    (page(64, 32, [(face, red)]), page(64, 32, [(face.grown(2), red)])),
  )

  expect kinds(compare(before, after)) == [:content] and kinds(compare(after, before)) == [:content]
}

test "a tinted texture is a color change, and another texture is content" {
  var before = page(12, 12), other = page(12, 12)
  speckle(edit before, Rect(0, 0, 12, 12), 1)
  speckle(edit other, Rect(0, 0, 12, 12), 2)
  darker = Grid.from_rgba(12, 12, before.to_rgba().map(level => level / 2))
  expect kinds(compare(before, darker)) == [:color] and kinds(compare(before, other)) == [:content]
}

test "a box that appears on a diagonal gradient is content" {
  before = Grid.filled_by(64, 32, (x, y) => gray(u8(100 + x + y)))
  var after = copy before
  after.fill(face, red)
  expect kinds(compare(before, after)) == [:content] and kinds(compare(after, before)) == [:content]
}

test "on any gradient, a new box is content, and a recolored one is a color change" (seed: u64) {
  var rng = random.new(seed)
  most = [8, 12, 32][rng.below(3)]
  (across, down) = (rng.between(-most, most), rng.between(-most, most))
  bare =
    Grid.filled_by(30, 30, (x, y) => gray(u8((1024 + (x - 15) * across + (y - 15) * down) / 8)))
  box = Rect(rng.between(-3, 20), rng.between(-3, 20), rng.between(4, 20), rng.between(4, 20))
  var with_red = copy bare, with_blue = copy bare
  with_red.fill(box, red)
  with_blue.fill(box, blue)

  options = Options { color_tolerance: u8(rng.below(4) * rng.below(2)) }
  expect kinds(compare(bare, with_red, options)) == [:content]
  expect kinds(compare(with_red, bare, options)) == [:content]
  expect kinds(compare(with_red, with_blue, options)) == [:color]
}

const tile = Rect(20, 20, 60, 60)
const middle = Rect(35, 35, 30, 30)

fn tiled(green: u8, has_box: Bool) -> Grid {
  Grid.filled_by(100, 100, (x, y) => {
    is_white = not tile.has(x, y) or (has_box and middle.has(x, y))
    if is_white { white } else { Color(u8(x + y - 40), green, 200) }
  })
}

const new_theme = Options { allow: Allowance { color: unlimited } }

test "a box that vanishes from a gradient is content, even if the gradient is recolored" {
  (with_box, without) = (tiled(60, true), tiled(each(62, 160), false))
  for report in [compare(with_box, without, new_theme), compare(without, with_box, new_theme)] {
    expect report.verdict == :failed and found(report) == [(:content, tile)]
  }
}

test "a recolored gradient that keeps its box is a color change" {
  report = compare(tiled(60, true), tiled(each(62, 160), true), new_theme)
  expect report.verdict == :passed and report.counts.color == 2700
}

test "a box that's lost from a recolored gradient is content from a contrast of 40 levels" {
  (level, kind, verdict) =
    each((u8(240), Kind.content, Verdict.failed), (u8(239), Kind.color, Verdict.passed))
  var with_box = tiled(60, false)
  with_box.fill(middle, Color(59, 60, level))
  without = tiled(62, false)
  for report in [compare(with_box, without, new_theme), compare(without, with_box, new_theme)] {
    expect found(report) == [(kind, tile)] and report.regions[0].pixel_count == 3600
    expect report.verdict == verdict
  }
}

// A tile at the edge of a white page. Its gradient is far from white, and may be grainy.
fn any_gradient(way: Int, grain: Int, edit rng: Rng) -> Grid {
  ends = List.filled_by(2, _ => [rng.between(3, 130), rng.between(3, 252), rng.between(3, 252)])
  var grains = random.new(1)
  Grid.filled_by(49, 32, (x, y) => {
    if x == 48 { return white }
    along = [x + y, 2 * y, 3 * x / 2, ((x - 24).pow(2) * 4 + (y - 16).pow(2) * 4).isqrt()][way]
    levels = [0, 1, 2].map(at => {
      u8((ends[0][at] * (80 - along) + ends[1][at] * along) / 80 + grains.between(-grain, grain))
    })

    Color(levels[0], levels[1], levels[2])
  })
}

// A box of any size, a lower part, or lettering with soft edges.
fn with_shape(take picture: Grid, seed: u64) -> Grid {
  var rng = random.new(seed)
  (x, y) = (rng.between(2, 5), rng.between(2, 18))
  match rng.below(3) {
    0 => picture.fill(Rect(x, y, rng.between(1, 40), rng.between(1, 12)), white)
    1 => picture.fill(Rect(0, y, 47, 32), white)
    else => write(edit picture, x, y, sum_38, white)
  }

  picture
}

test "whatever a gradient's new colors are, a shape that only one picture has is content" (
  seed: u64,
) {
  var rng = random.new(seed)
  (way, grain) = (rng.below(4), [0, 0, 1, 3][rng.below(4)])
  (first, second) = (any_gradient(way, grain, edit rng), any_gradient(way, grain, edit rng))
  options = Options { color_tolerance: u8([0, 0, 4][rng.below(3)]), max_row_shift: 0 }
  shaped = with_shape(first, seed)
  expect compare(shaped, second, options).counts.content > 0
  expect compare(second, shaped, options).counts.content > 0
}

// These colors keep every step, and which of two neighbors is the lighter.
test "a gradient in new colors is a color change if both pictures have its shape" (seed: u64) {
  var rng = random.new(seed)
  first = any_gradient(rng.below(4), [0, 0, 1, 3][rng.below(4)], edit rng)
  redder = u8(4 * rng.between(1, 25))
  second = repainted(first, color => {
    if color == white { white } else { Color { ..color, red: color.red + redder } }
  })

  // Rows of a downward gradient can match their neighbors' new colors, and so be taken for pushed.
  options = Options { max_row_shift: 0 }
  expect compare(with_shape(first, seed), with_shape(second, seed), options).counts.content == 0
}

// A texture in one channel of a gray picture. No two neighbors are equal, even at half its depth.
fn channel_texture(channel: Int, seed: u64, depth: Int = 2) -> Grid {
  var rng = random.new(seed)
  Grid.filled_by(24, 24, (x, y) => {
    var levels: [u8; 4] = [128, 128, 128, 255]
    levels[channel] = u8((2 * rng.below(64) + (x + y) % 2) * depth)
    Color(levels[0], levels[1], levels[2], levels[3])
  })
}

test "an alpha mask that's replaced by another is content" {
  expect kinds(compare(channel_texture(3, 1), channel_texture(3, 2))) == [:content]
}

test "in any one channel, another texture is content, and a fainter one is a color change" (
  seed: u64,
) {
  channel = each(0..4)
  before = channel_texture(channel, seed)
  expect kinds(compare(before, channel_texture(channel, seed +% 1))) == [:content]
  expect kinds(compare(before, channel_texture(channel, seed, depth: 1))) == [:color]
}
