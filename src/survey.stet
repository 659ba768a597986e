// Examines stretches of rows on request. It remembers what it found, since most of the stretches
// that are examined to choose the strips end up in the report.
import ./alignment { Stretch }
import ./band { Band }
import ./classify { changed_runs, clean_moves, examine }
import ./comparison { Comparison }
import ./geometry { Offset, Rect }
import ./groups { group_runs }
import ./moves { Move }
import ./regions { Finding }

pub type Survey {
  pub readonly comparison: Comparison,
  pub readonly max_row_shift: Size,
  known: Map<Stretch, List<Finding>>,
}
  // What it remembers is never stale.
  claim every rows, findings in @known { findings == findings_within(rows, @comparison) }

pub fn Survey.new(comparison: Comparison, max_row_shift: Size) -> Survey {
  Survey { comparison, max_row_shift, known: Map() }
}

pub fn Survey.band(self, rows: Stretch) -> Band { @comparison.band(rows) }

pub fn findings_within(rows: Stretch, comparison: Comparison) -> List<Finding> {
  examine(comparison.band(rows), comparison.marks, comparison.options)
}

// Whether an area of the second picture is just as it was, `shift` rows higher in the first.
pub fn Survey.is_unchanged(self, area: Rect, shift: Int) -> Bool {
  band = @band(Stretch { top: area.y, height: area.height, shift })
  band.after.bounds().encloses(area)
    and band.before.bounds().encloses(area.shifted(Offset { dy: -shift }))
    and changed_runs(Band { ..band, area }, @comparison.marks).is_empty()
}

// What differs within some rows, once their shift is allowed for.
pub fn Survey.findings(edit self, rows: Stretch) -> List<Finding> {
  claim every finding in result { finding.holds_its_parts() }
  claim every finding in result { finding.hides_no_change_in(@comparison) }
  claim result == findings_within(rows, @comparison)
  claim every finding in result {
    finding.suits(@band(rows), @comparison.options.search_radius)
  }

  if @known.get(rows) is some(findings) { return findings }
  findings = findings_within(rows, @comparison)
  @known[rows] = findings
  findings
}

// The blocks that moved cleanly there. This is much quicker than all of the findings.
pub fn Survey.clean_moves(self, rows: Stretch) -> List<Move> {
  band = @band(rows)
  Comparison { marks, options, .. } = @comparison
  clean_moves(band, group_runs(changed_runs(band, marks), options.merge_gap), marks, options)
}

// What moves and smoothing can't explain there.
pub fn Survey.real_changes(edit self, rows: Stretch) -> List<Finding> {
  @findings(rows).filter(finding => finding.kind is :content | :color)
}
