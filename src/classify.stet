// Sorts the differences within one band of rows.
import ./band { Band }
import ./groups { Group, group_runs, pixel_count, runs_where }
import ./marks { Marks }
import ./options { Options }
import ./recolor { is_recolored }
import ./regions { Finding }
import ./smoothing { is_softened }

// Many pixels of a changed word look softened, but seldom more than seven in eight.
const soft_pixels_per_hard = 7

pub fn examine(band: Band, marks: Marks, options: Options) -> List<Finding> {
  changes = runs_where([band.area], (x, y) => marks[y][x] == :content)
  group_runs(changes, options.merge_gap).flat_map(group => classify(band, group, options))
}

// A real change takes its soft fringe with it. But in a group that's nearly all smoothing, such as
// a paragraph with one new letter, the real changes get regions of their own.
fn classify(band: Band, group: Group, options: Options) -> List<Finding> {
  hard = runs_where(group.runs, (x, y) => not is_softened(band, x, y, options.smoothing_strength))
  hard_count = pixel_count(hard)
  if pixel_count(group.runs) - hard_count <= hard_count * soft_pixels_per_hard {
    return [real_change(band, group)]
  }

  var findings = group_runs(hard, options.merge_gap).map(core => real_change(band, core))
  findings.push(Finding.of(:smoothing, group))  // It only counts what the others leave.
  findings
}

fn real_change(band: Band, take group: Group) -> Finding {
  Finding.of(if is_recolored(band, group.runs) { :color } else { :content }, group)
}
