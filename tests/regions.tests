import shotjudge { Options, Rect, compare }
import ./drawing { black, found, page }

test "differences within the merge gap make one region" {
  after = page(30, 9, [(Rect(2, 2, 3, 3), black), (Rect(9, 3, 3, 3), black)])
  joined = compare(page(30, 9), after, Options { merge_gap: 4 })
  expect found(joined) == [(:content, Rect(2, 2, 10, 4))] and joined.regions[0].pixel_count == 18

  apart = compare(page(30, 9), after, Options { merge_gap: 3 })
  expect found(apart) == [(:content, Rect(2, 2, 3, 3)), (:content, Rect(9, 3, 3, 3))]
}

test "a region leaves out what's masked" {
  after = page(30, 9, [(Rect(2, 2, 20, 3), black)])
  report = compare(page(30, 9), after, Options { ignore: [Rect(0, 0, 15, 9)] })
  expect found(report) == [(:content, Rect(15, 2, 7, 3))]
}

test "rows and columns that only one picture has are inserted or removed" {
  expect found(compare(page(8, 5), page(6, 9)))
    == [(:removed, Rect(6, 0, 2, 5)), (:inserted, Rect(0, 5, 6, 4))]
}
