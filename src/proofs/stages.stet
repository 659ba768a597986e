// Aligning rows changes nothing if moves and smoothing explain every difference without it.
part of stages

pub spec fn has_no_real_change(marks: [List<Mark>]) -> Bool {
  every row in marks {
    every mark in row { mark is not (:content | :color) }
  }
}

pub proof fn alignment_is_needless(
  before: Grid,
  after: Grid,
  off: Options,
  on: Options,
  overlays: [Overlay],
) {
  require off == Options { ..on, max_row_shift: 0 }
  require sort_differences(before, after, on, overlays) returns _
  require sort_differences(before, after, off, overlays) returns _
  require has_no_real_change(sort_differences(before, after, off, overlays).marks)

  claim sort_differences(before, after, on, overlays)
    == sort_differences(before, after, off, overlays)

  marks = mark_differences(before, after, off)
  first_marks_are_unique(marks, mark_differences(before, after, on), before, after, on)
  if marks.any(row => row.has(:content)) {
    comparison = Comparison(before, after, marks, on)
    found = findings_within(comparison.in_place(), comparison)

    // A real change would have kept its pixels, so none was found.
    kept = safeguarded(explain(comparison, 0), comparison, overlays)
    prove every finding in kept { not finding.is_real() or not finding.has_content(marks) }
    prove every finding in explain(comparison, 0) {
      not finding.is_real() or not finding.has_content(marks)
    }

    // Then everything was explained in place.
    prove is_explained_in_place(comparison, found)

    // So rows are never aligned, and the same findings are settled.
    prove explain(comparison, on.max_row_shift) == explain(comparison, 0)
  }
}

proof fn first_marks_are_unique(
  a: [List<Mark>],
  b: [List<Mark>],
  before: Grid,
  after: Grid,
  options: Options,
) {
  require are_faithful(a, before, after, options) and are_unsorted(a)
  require are_faithful(b, before, after, options) and are_unsorted(b)

  claim a == b
}
