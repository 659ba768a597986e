import ./alignment { Stretch }
import ./grid { Color, Grid }

test "a match is refused at a wrong offset, and at one that leaves the band" {
  before = Grid.filled_by(4, 1, (x, _) => Color(u8(10 * x + 10), 0, 0))
  after = Grid.filled_by(4, 1, (x, _) => Color(u8(10 * x), 0, 0))
  band = Band(before, after, Stretch { top: 0, height: 1, shift: 0 }, 9)
  (from, dx) = (Rect(1, 0, 2, 1), each(-2..=3))
  var matcher = Matcher(from)
  expect matcher.has_moved(band, from, Offset { dx }) == (dx == 1)
}
