// The steps of a comparison: mark the differences, explain them, and share them out among regions.
import ./disputes { Overlay, undisputed }
import ./explain { explain, findings_in_place, is_explained_in_place }
import ./grid { Grid }
import ./marks { Mark, Marks, are_faithful, are_unsorted, mark_differences, mark_strip }
import ./options { BandOptions, Options }
import ./regions { Finding, Kind, Region }
import ./settle { settle }

pub data Sorted { marks: Marks, regions: List<Region> }

pub fn sort_differences(
  before: Grid,
  after: Grid,
  options: Options,
  overlays: [Overlay],
) -> Sorted {
  marks = mark_differences(before, after, options)
  if not marks.any(row => row.has(:content)) { return Sorted { marks, regions: [] } }
  findings = undisputed(explain(before, after, marks, options), before, after, marks, overlays)
  settled(marks, findings, options.merge_gap)
}

// A picture with nothing to compare it to is one strip.
pub fn sort_strip(kind: Kind, picture: Grid, options: Options) -> Sorted {
  marks = mark_strip(picture, options.ignore)
  settled(marks, [Finding.whole(kind, picture.bounds())], options.merge_gap)
}

// A claim can compare two calls of this, as it can't for a function that edits its argument.
fn settled(take marks: Marks, take findings: List<Finding>, merge_gap: Size) -> Sorted {
  proved require are_unsorted(marks) and every finding in findings { finding.holds_its_parts() }

  regions = settle(edit marks, findings, merge_gap)
  Sorted { marks, regions }
}

pub spec fn has_no_real_change(marks: [List<Mark>]) -> Bool {
  every row in marks {
    every mark in row { mark is not (:content | :color) }
  }
}

pub proof fn alignment_is_needless(
  before: Grid,
  after: Grid,
  off: Options,
  on: Options,
  overlays: [Overlay],
) {
  require off == Options { ..on, max_row_shift: 0 }
  require sort_differences(before, after, on, overlays) returns _
  require sort_differences(before, after, off, overlays) returns _
  require has_no_real_change(sort_differences(before, after, off, overlays).marks)

  claim sort_differences(before, after, on, overlays)
    == sort_differences(before, after, off, overlays)

  marks = mark_differences(before, after, off)
  first_marks_are_unique(marks, mark_differences(before, after, on), before, after, on)
  if marks.any(row => row.has(:content)) {
    found = findings_in_place(before, after, marks, on.color_tolerance, BandOptions.of(on))

    // A real change would have kept its pixels, so none was found.
    prove every finding in explain(before, after, marks, off) {
      not finding.is_real() or not finding.has_content(marks)
    }

    // Then everything was explained in place.
    prove is_explained_in_place(before, after, marks, found)

    // So rows are never aligned, and the same findings are settled.
    prove explain(before, after, marks, on) == explain(before, after, marks, off)
  }
}

proof fn first_marks_are_unique(
  a: [List<Mark>],
  b: [List<Mark>],
  before: Grid,
  after: Grid,
  options: Options,
) {
  require are_faithful(a, before, after, options) and are_unsorted(a)
  require are_faithful(b, before, after, options) and are_unsorted(b)

  claim a == b
}
