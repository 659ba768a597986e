import ./grid { Color, Grid }

test "the check of a move rejects a wrong offset, and one that leaves the picture" {
  before = Grid.filled_by(4, 1, (x, _) => Color(u8(10 * x + 10), 0, 0))
  after = Grid.filled_by(4, 1, (x, _) => Color(u8(10 * x), 0, 0))
  dx = each(-1..=3)
  region = Region { kind: :moved, area: Rect(2, 0, 2, 1), offset: Offset { dx }, pixel_count: 2 }
  expect matches_source(region, before, after, 9) == (dx == 1)
}
