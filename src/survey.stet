// Examines stretches of rows on request. It remembers what it found, since most of the stretches
// that are examined to choose the strips end up in the report.
import ./alignment { Stretch }
import ./band { Band }
import ./classify { examine }
import ./grid { Grid }
import ./marks { Marks }
import ./options { Options }
import ./regions { Finding }

pub data Survey {
  before: read Grid,
  after: read Grid,
  marks: read Marks,
  options: read Options,
  known: Map<Stretch, List<Finding>> = Map(),
}

pub fn Survey.band(self, rows: Stretch) -> Band {
  Band(@before, @after, rows, @options.color_tolerance)
}

// What differs within some rows, once their shift is allowed for.
pub fn Survey.findings(edit self, rows: Stretch) -> List<Finding> {
  if @known.get(rows) is some(findings) { return findings }
  findings = examine(@band(rows), @marks, @options)
  @known[rows] = findings
  findings
}

// What moves and smoothing can't explain there.
pub fn Survey.real_changes(edit self, rows: Stretch) -> List<Finding> {
  @findings(rows).filter(finding => finding.kind is :content | :color)
}
