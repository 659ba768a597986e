import shotjudge { Allowance, Color, Counts, Options, Rect, compare }
import ./drawing { black, gray, page }

test "equal pictures pass" {
  report = compare(page(3, 2), page(3, 2))
  expect report.verdict == :passed and report.counts == Counts {}
}

test "a difference of exactly the tolerance matches, and one more doesn't" {
  after = page(9, 9, [(Rect(2, 2, 3, 3), gray(245))])
  expect compare(page(9, 9), after, Options { color_tolerance: 10 }).counts.differing == 0
  expect compare(page(9, 9), after, Options { color_tolerance: 9 }).counts.differing == 9
}

test "a pixel whose alpha changed differs" {
  after = page(3, 3, [(Rect(1, 1, 1, 1), Color(255, 255, 255, 0))])
  expect compare(page(3, 3), after).verdict == :failed
}

test "ignored areas may overlap or lie outside, and mask each pixel once" {
  after = page(9, 9, [(Rect(0, 0, 4, 4), black)])
  far = Rect(Int.max_value(), 0, 9, 9)
  report =
    compare(page(9, 9), after, Options { ignore: [Rect(-5, -5, 8, 20), Rect(1, 0, 2, 4), far] })
  expect report.counts == Counts { differing: 16, masked: 12, content: 4 }
  expect report.marks[0][2..5] == [:masked, :content, :same]
}

test "an allowance is the most that passes" {
  after = page(9, 9, [(Rect(2, 2, 3, 3), black)])
  expect compare(page(9, 9), after, Options { allow: Allowance { content: 9 } }).verdict == :passed
  expect compare(page(9, 9), after, Options { allow: Allowance { content: 8 } }).verdict == :failed
}

test "a position that only one picture has differs at any tolerance, and one in neither doesn't" {
  report = compare(page(3, 2), page(2, 4), Options { color_tolerance: 255 })
  expect report.counts == Counts { differing: 6, content: 6 }
  expect report.marks[3] == [:content, :content, :same]
}
