// Examines stretches of rows on request. It remembers what it found, since most of the stretches
// that are examined to choose the strips end up in the report.
import ./alignment { Stretch }
import ./band { Band }
import ./classify { changed_runs, clean_moves, examine }
import ./geometry { Offset, Rect }
import ./grid { Grid }
import ./groups { group_runs }
import ./marks { Marks }
import ./moves { Move }
import ./options { BandOptions, Options }
import ./regions { Finding }

pub type Survey {
  pub readonly before: read Grid,
  pub readonly after: read Grid,
  pub readonly marks: read Marks,
  pub readonly options: read Options,
  known: Map<Stretch, List<Finding>>,
}
  // What it remembers is never stale.
  claim every rows, findings in @known {
    findings == examine(
      Band(@before, @after, rows, @options.color_tolerance),
      @marks,
      BandOptions.of(@options),
    )
  }

pub fn Survey.new(before: Grid, after: Grid, marks: Marks, options: Options) -> Survey {
  Survey { before, after, marks, options, known: Map() }
}

pub fn Survey.band(self, rows: Stretch) -> Band {
  Band(@before, @after, rows, @options.color_tolerance)
}

// Whether an area of the second picture is just as it was, `shift` rows higher in the first.
pub fn Survey.is_unchanged(self, area: Rect, shift: Int) -> Bool {
  band = @band(Stretch { top: area.y, height: area.height, shift })
  @after.bounds().encloses(area)
    and @before.bounds().encloses(area.shifted(Offset { dy: -shift }))
    and changed_runs(Band { ..band, area }, @marks).is_empty()
}

// What differs within some rows, once their shift is allowed for.
pub fn Survey.findings(edit self, rows: Stretch) -> List<Finding> {
  claim every finding in result { finding.holds_its_parts() }
  claim every finding in result {
    finding.hides_no_change(@before, @after, @options.color_tolerance, @options.smoothing_strength)
  }

  claim result == examine(@band(rows), @marks, BandOptions.of(@options))
  claim every finding in result { finding.suits(@band(rows), @options.search_radius) }

  if @known.get(rows) is some(findings) { return findings }
  findings = examine(@band(rows), @marks, BandOptions.of(@options))
  @known[rows] = findings
  findings
}

// The blocks that moved cleanly there. This is much quicker than all of the findings.
pub fn Survey.clean_moves(self, rows: Stretch) -> List<Move> {
  band = @band(rows)
  clean_moves(
    band,
    group_runs(changed_runs(band, @marks), @options.merge_gap),
    @marks,
    BandOptions.of(@options),
  )
}

// What moves and smoothing can't explain there.
pub fn Survey.real_changes(edit self, rows: Stretch) -> List<Finding> {
  @findings(rows).filter(finding => finding.kind is :content | :color)
}
