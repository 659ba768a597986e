import ./geometry { Rect }
import ./grid { Color }
import ./marks { mark_differences }
import ./options { Options }

// A picture with a row for each letter.
fn picture(letters: [u8]) -> Grid {
  var grid = Grid.filled(32, letters.size, Color(255, 255, 255))
  for y, letter in letters { grid.fill(Rect(letter % 32, y, 1, 1), Color(0, 0, 0)) }
  grid
}

// The top, height and shift of each stretch.
fn aligned(before: [u8], after: [u8], reach: Size = 99) -> List<(Int, Int, Int)> {
  (a, b) = (picture(before), picture(after))
  marks = mark_differences(a, b, Options {})
  align_rows(Comparison(a, b, marks, Options {}), reach).map(s => (s.top, s.height, s.shift))
}

expect aligned("abc", "abc") == [(0, 3, 0)]
expect aligned("abcd", "axyd") == [(0, 4, 0)]
expect aligned("abcd", "abxycd") == [(0, 2, 0), (4, 2, 2)]
expect aligned("xyabc", "abc") == [(0, 0, 0), (0, 3, -2)]
expect aligned("abcdef", "axbcde") == [(0, 1, 0), (2, 4, 1), (6, 0, 0)]
expect aligned("abcdefgh", "axbcdqfgh") == [(0, 1, 0), (2, 7, 1)]

// Blank rows don't show a shift, and a strip starts at a row that has changed.
expect aligned("xy        ", "        pq") == [(0, 10, 0)]
expect aligned("x  ab", "y    ab") == [(0, 3, 0), (5, 2, 2)]

// A shift is found only within the limit.
expect aligned("abc", "xyabc", 2) == [(0, 0, 0), (2, 3, 2)]
expect aligned("abc", "xyabc", 1) == [(0, 3, 0), (5, 0, 2)]

type Letter = u8 where it < 4
type Reach = Int where 0 <= it <= 6

test "stretches run in order through both pictures" (
  a: List<Letter>,
  b: List<Letter>,
  reach: Reach,
) {
  if a.is_empty() or b.is_empty() { return }
  var old_end = 0, new_end = 0
  for (top, height, shift) in aligned(a.map(n => u8(n)), b.map(n => u8(n)), reach) {
    expect top >= new_end and top - shift >= old_end
    expect height == 0 or shift.abs() <= reach
    (old_end, new_end) = (top + height - shift, top + height)
  }

  expect (old_end, new_end) == (a.size, b.size)
}
