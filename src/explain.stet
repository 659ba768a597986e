// Proposes an explanation for each difference between two pictures.
import ./band { Band }
import ./classify { examine }
import ./grid { Grid }
import ./marks { Marks }
import ./options { Options }
import ./regions { Finding }

// Returns findings in the order in which they get to count pixels.
pub fn explain(before: Grid, after: Grid, marks: Marks, options: Options) -> List<Finding> {
  area = before.bounds().overlap(after.bounds())
  var findings =
    examine(Band { before, after, area, tolerance: options.color_tolerance }, marks, options)
  for margin in after.bounds().without(area) { findings.push(Finding.whole(:inserted, margin)) }
  for margin in before.bounds().without(area) { findings.push(Finding.whole(:removed, margin)) }
  findings.sort_by_int(finding => Int(finding.kind))
  findings
}
