// Each search keeps within the limit that the caller set.
import random
import shotjudge { Grid, Options, Rect, compare }
import ./drawing { all_but_moves, black, blue, page, speckle, with_strip }
import ./scenes { any_options, pushed, scene }

fn expect_within_limits(before: Grid, after: Grid, options: Options) {
  (radius, shift) = (options.search_radius, options.max_row_shift)
  shared = before.bounds().overlap(after.bounds())
  for region in compare(before, after, options).regions {
    reach = if region.kind == :moved { radius } else { 0 }
    expect region.offset.dx.abs() <= reach and region.offset.dy.abs() <= reach + shift
    match region.kind {
      :moved => expect radius > 0 or shift > 0
      :smoothing => expect options.smoothing_strength > 0
      :inserted | :removed => expect shift > 0 or shared.overlap(region.area).is_empty()
      :color | :content => {}
    }
  }
}

test "no region goes past a limit, and a limit of 0 turns its search off" (seed: u64) {
  var rng = random.new(seed)
  (before, after) = scene(edit rng)
  (short, tall) = pushed(before, after, edit rng)
  options = Options {
    ..any_options(edit rng),
    search_radius: rng.below(5),
    max_row_shift: [0, 2, 12][rng.below(3)],
  }

  expect_within_limits(before, after, options)
  expect_within_limits(short, tall, options)
  expect_within_limits(tall, short, options)
}

fn with_bar(bar: Rect) -> Grid {
  var grid = page(100, 60, [(bar, black)])
  speckle(edit grid, Rect(0, 5, 100, 20), 1)
  grid
}

// The bar is in rows that only the taller picture has, so the background around it differs too.
test "the background that a wide block traded places with doesn't move by the block's width" {
  (left, dx, dy) = (each(1, 15), each(2, 12), each(0, 1))
  short = with_bar(Rect(left, 50, 70, 4))
  tall = with_strip(with_bar(Rect(left + dx, 50 + dy, 70, 4)), 0, 20, blue)
  expect_within_limits(short, tall, Options {})
  expect_within_limits(tall, short, Options {})
  expect all_but_moves(compare(short, tall)) == [(:inserted, Rect(0, 0, 100, 20))]
  expect all_but_moves(compare(tall, short)) == [(:removed, Rect(0, 0, 100, 20))]
}
