import shotjudge { Allowance, Options, Rect, compare }
import ./drawing { black, found, gray, kinds, page }
import ./lettering { label, sum_38, sum_38_nudged, sum_88, write }

const box = (Rect(2, 2, 5, 6), black)

test "a hard edge that gains a gray fringe is smoothing, which passes unless it's limited" {
  (before, after) = (page(12, 10, [box]), page(12, 10, [box, (Rect(7, 2, 1, 6), gray(150))]))
  report = compare(before, after)
  expect found(report) == [(:smoothing, Rect(7, 2, 1, 6))] and report.verdict == :passed
  expect compare(after, before).counts.smoothing == 6
  expect compare(before, after, Options { allow: Allowance { smoothing: 5 } }).verdict == :failed
  expect compare(before, after, Options { smoothing_strength: 0 }).counts.smoothing == 0
}

test "a thin line that's spread over two pixels is smoothing" {
  sharp = page(9, 9, [(Rect(4, 0, 1, 9), black)])
  spread = page(9, 9, [(Rect(4, 0, 2, 9), gray(128))])
  expect found(compare(sharp, spread)) == [(:smoothing, Rect(4, 0, 2, 9))]
}

test "text that's drawn part of a pixel further on is smoothing" {
  counts = compare(label(sum_38), label(sum_38_nudged)).counts
  expect counts.differing > 150 and counts.smoothing == counts.differing
}

test "real changes at an edge aren't smoothing" {
  (before, after) = each(
    (page(12, 10, [box]), page(12, 10, [(Rect(2, 2, 6, 6), black)])),
    (page(12, 10), page(12, 10, [(Rect(4, 4, 1, 1), gray(250))])),
    (page(9, 9, [(Rect(4, 0, 1, 9), black)]), page(9, 9, [(Rect(4, 0, 1, 9), gray(10))])),
    (label(sum_38), label(sum_38, gray(40))),
    (label(sum_38), label(sum_38, left: 9)),
    (label(sum_38), label(sum_88)),
  )

  for report in [compare(before, after), compare(after, before)] {
    expect report.verdict == :failed and report.counts.smoothing == 0
  }
}

test "one changed digit is picked out of a paragraph that's smoothed anew" {
  var before = page(60, 50), after = page(60, 50)
  for line in 0..4 {
    write(edit before, 5, 2 + 11 * line, if line == 2 { sum_88 } else { sum_38 }, black)
    write(edit after, 5, 2 + 11 * line, sum_38_nudged, black)
  }

  report = compare(before, after)
  expect kinds(report) == [:smoothing, :content]
  expect Rect(33, 24, 7, 10).encloses(report.regions[1].area)
}
