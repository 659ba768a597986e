import shotjudge { Options, Rect, compare, unlimited }
import ./drawing { black, blue, gray, kinds, moves, moves_allowed, page, red, speckle }
import ./lettering { label, sum_38, sum_88 }

type Nudge = Int where -32 <= it <= 32
type Length = Int where 1 <= it <= 24

test "a block is found at any offset in range" (
  dx: Nudge,
  dy: Nudge,
  width: Length,
  height: Length,
) {
  if dx == 0 and dy == 0 { return }
  (from, to) = (Rect(32, 32, width, height), Rect(32 + dx, 32 + dy, width, height))
  var before = page(88, 88, [(from, blue)]), after = page(88, 88, [(to, blue)])
  is_textured = each(false, true)
  if is_textured {
    speckle(edit before, from, 1)
    speckle(edit after, to, 1)
  }

  report = compare(before, after)
  expect moves(report) == [(to, dx, dy)] and report.regions[0].source() == from
  expect report.counts.moved == report.counts.differing
}

test "moved text fails unless moves are allowed" {
  (before, after) = (label(sum_38), label(sum_38, left: 9, top: 10))
  expect moves(compare(before, after)) == [(Rect(9, 10, 42, 10), 1, 2)]
  expect compare(before, after).verdict == :failed
  expect compare(before, after, moves_allowed).verdict == :passed
}

test "two blocks that move together are found, though one lands where the other was" {
  before = page(90, 20, [(Rect(5, 5, 20, 9), red), (Rect(36, 5, 20, 9), blue)])
  after = page(90, 20, [(Rect(20, 5, 20, 9), red), (Rect(51, 5, 20, 9), blue)])
  expect moves(compare(before, after)) == [(Rect(20, 5, 51, 9), 15, 0)]
}

test "the search stops at its radius" {
  before = page(60, 9, [(Rect(2, 2, 4, 4), red)])
  after = page(60, 9, [(Rect(42, 2, 4, 4), red)])
  expect kinds(compare(before, after, Options { search_radius: each(0, 39) }))
    == [:content, :content]
  expect kinds(compare(before, after, Options { search_radius: each(40, unlimited) })) == [:moved]
}

test "a moved block only has to match within the tolerance" {
  before = page(30, 9, [(Rect(2, 2, 4, 4), gray(10))])
  after = page(30, 9, [(Rect(9, 2, 4, 4), gray(13))])
  expect kinds(compare(before, after, Options { color_tolerance: 3 })) == [:moved]
  expect kinds(compare(before, after, Options { color_tolerance: 2 })) == [:content]
}

test "text that moves and changes is content" {
  expect kinds(compare(label(sum_38), label(sum_88, left: 12))) == [:content]
}

test "a block that's duplicated, lost or covered up is content, even if moves are allowed" {
  (left, middle, right) = (Rect(2, 2, 4, 4), Rect(22, 2, 4, 4), Rect(42, 2, 4, 4))
  one = page(50, 9, [(middle, red)])
  two = each(
    page(50, 9, [(left, red), (right, red)]),
    page(50, 9, [(left, red), (middle, red)]),
    page(50, 9, [(left, red), (middle, blue)]),
  )

  expect compare(one, two, moves_allowed).counts.content == 16
  expect compare(two, one, moves_allowed).counts.content == 16
}

test "a stroke that moves within a shape changes the shape" {
  bar = (Rect(3, 3, 2, 12), black)
  before = page(20, 20, [bar, (Rect(5, 3, 6, 2), black)])
  after = page(20, 20, [bar, (Rect(5, 13, 6, 2), black)])
  expect kinds(compare(before, after)) == [:content]
}

test "a scrolled pane has moved, and what left and entered it is content" {
  var before = page(60, 60), after = page(60, 60)
  speckle(edit before, Rect(-20, 10, 100, 30), 1)
  speckle(edit after, Rect(-25, 10, 100, 30), 1)
  report = compare(before, after)
  expect moves(report) == [(Rect(0, 10, 55, 30), -5, 0)]
  expect report.counts.moved == 50 * 30 and report.counts.content == 2 * 5 * 30
}

test "a card that's nudged on a photo has moved, and what it uncovered is content" {
  var before = page(60, 60)
  speckle(edit before, Rect(0, 0, 60, 60), 1)
  var after = copy before
  speckle(edit before, Rect(10, 10, 30, 30), 2)
  speckle(edit after, Rect(13, 12, 30, 30), 2)
  report = compare(before, after)
  expect kinds(report) == [:content, :moved] and moves(report) == [(Rect(13, 12, 30, 30), 3, 2)]
}
