// Proposes an explanation for each difference between two pictures.
import ./band { Band }
import ./grid { Grid }
import ./groups { group_runs, runs_where }
import ./marks { Marks }
import ./options { Options }
import ./regions { Finding }

// Returns findings in the order in which they get to count pixels.
pub fn explain(before: Grid, after: Grid, marks: Marks, options: Options) -> List<Finding> {
  area = before.bounds().overlap(after.bounds())
  var findings =
    examine(Band { before, after, area, tolerance: options.color_tolerance }, marks, options)
  for margin in after.bounds().without(area) { findings.push(Finding.whole(:inserted, margin)) }
  for margin in before.bounds().without(area) { findings.push(Finding.whole(:removed, margin)) }
  findings.sort_by_int(finding => Int(finding.kind))
  findings
}

fn examine(band: Band, marks: Marks, options: Options) -> List<Finding> {
  changes = runs_where([band.area], (x, y) => marks[y][x] == :content)
  group_runs(changes, options.merge_gap).map(group => Finding.of(:content, group))
}
