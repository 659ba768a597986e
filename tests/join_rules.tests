// Joining on generated scenes, against a slow model that starts from the separate pieces.
import random { Rng }
import shotjudge { Grid, Kind, Offset, Options, Rect, Region, compare }
import ./before_joining { unjoined }
import ./drawing { black, page, repainted, shown }
import ./scenes { any_options, pushed, scene }

fn around(a: Rect, b: Rect) -> Rect {
  (left, top) = (min(a.x, b.x), min(a.y, b.y))
  Rect(left, top, max(a.right(), b.right()) - left, max(a.bottom(), b.bottom()) - top)
}

fn can_join(a: Region, b: Region, before: Grid, after: Grid, tolerance: u8) -> Bool {
  Offset { dx, dy } = a.offset
  (a.kind, b.kind, a.offset) == (Kind.moved, Kind.moved, b.offset)
    and around(a.area, b.area).all_pixels((x, y) => {
      before.rows[y - dy][x - dx].distance(after.rows[y][x]) <= tolerance
    })
}

fn place_in_list(region: Region) -> (Int, Int, Int) {
  (region.area.y, region.area.x, Int(region.kind))
}

fn slowly_joined(pieces: [Region], before: Grid, after: Grid, tolerance: u8) -> List<Region> {
  var regions = List<Region>()
  for piece in pieces {
    if regions.find_where(each => can_join(each, piece, before, after, tolerance)) is some(at) {
      regions[at].area = around(regions[at].area, piece.area)
      regions[at].pixel_count += piece.pixel_count
    } else {
      regions.push(piece)
    }
  }

  regions.sorted_by(place_in_list)
}

fn expect_as_modeled(before: Grid, after: Grid, options: Options) {
  (was, now) = (repainted(before, shown), repainted(after, shown))
  pieces = unjoined(before, after, options)
  report = compare(before, after, options)
  expect report.marks == pieces.marks
  expect pieces.regions.map(place_in_list).is_sorted()
  expect report.regions == slowly_joined(pieces.regions, was, now, options.color_tolerance)
  for at, a in report.regions {
    expect not report.regions[..at].any(b => can_join(a, b, was, now, options.color_tolerance))
  }

  expect compare(before, after, options).regions == report.regions
}

// Many small boxes. Most move by one of two offsets, and some stay, appear or vanish.
fn scattered(edit rng: Rng) -> (Grid, Grid) {
  var before = page(70, 70), after = page(70, 70)
  offsets = List.filled_by(2, _ => Offset { dx: rng.between(-2, 2), dy: rng.between(-2, 2) })
  for _ in 0..rng.between(2, 24) {
    box = Rect(rng.below(68), rng.below(68), rng.between(1, 5), [1, 2, 3, 15][rng.below(4)])
    fate = rng.below(12)
    if fate != 0 { before.fill(box, black) }
    match fate {
      0..=2 => after.fill(box, black)
      3 => {}
      else => after.fill(box.shifted(offsets[Int(fate == 4)]), black)
    }
  }

  (before, after)
}

test "scattered pieces are joined until no two could be, and no pixel's class changes" (seed: u64) {
  var rng = random.new(seed)
  (before, after) = scattered(edit rng)
  expect_as_modeled(before, after, Options { merge_gap: rng.below(3), search_radius: 4 })
}

test "the pieces of any scene are joined as the model says, in pushed rows too" (seed: u64) {
  var rng = random.new(seed)
  (before, after) = scene(edit rng)
  expect_as_modeled(before, after, any_options(edit rng))

  (short, tall) = pushed(before, after, edit rng)
  expect_as_modeled(short, tall, Options { merge_gap: 1 })
  expect_as_modeled(tall, short, Options { merge_gap: 1 })
}
