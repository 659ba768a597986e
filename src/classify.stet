// Sorts the differences within one band of rows.
import ./band { Band }
import ./coverage { Coverage }
import ./geometry { Offset }
import ./groups { Group, group_runs, pixel_count, runs_where }
import ./marks { Marks }
import ./moves { find_move }
import ./options { Options }
import ./recolor { is_recolored }
import ./regions { Finding, Kind }
import ./smoothing { is_softened }

// Many pixels of a changed word look softened, but seldom more than seven in eight.
const soft_pixels_per_hard = 7

pub fn examine(band: Band, marks: Marks, options: Options) -> List<Finding> {
  changes = runs_where([band.area], (x, y) => {
    // Marks compare each position with itself, so they only describe a band that stayed in place.
    if band.shift == 0 { marks[y][x] == :content } else { band.has_changed(x, y) }
  })

  var findings = List<Finding>(), moved = Coverage(band.area)
  for group in group_runs(changes, options.merge_gap) {
    if group.runs.any(run => moved.touches(run)) or is_all_soft(band, group, options) { continue }
    move = find_move(band, group, options.search_radius) else continue

    // If two moves could share an end, a block that was duplicated or lost would count as moved.
    if moved.touches(move.from) or moved.touches(move.to()) { continue }
    moved.add(move.from)
    moved.add(move.to())
    offset = Offset { dx: move.offset.dx, dy: move.offset.dy + band.shift }
    parts = band.positions([move.from, move.to()])
    findings.push(Finding { kind: :moved, area: move.to(), offset, parts })
  }

  rest = runs_where(changes, (x, y) => not moved.has(x, y))
  for group in group_runs(rest, options.merge_gap) {
    findings.append(classify(band, group, options))
  }

  findings
}

fn is_all_soft(band: Band, group: Group, options: Options) -> Bool {
  group.runs.all(
    run => run.all_pixels((x, y) => is_softened(band, x, y, options.smoothing_strength))
  )
}

// A real change takes its soft fringe with it. But in a group that's nearly all smoothing, such as
// a paragraph with one new letter, the real changes get regions of their own.
fn classify(band: Band, group: Group, options: Options) -> List<Finding> {
  hard = runs_where(group.runs, (x, y) => not is_softened(band, x, y, options.smoothing_strength))
  hard_count = pixel_count(hard)
  if pixel_count(group.runs) - hard_count <= hard_count * soft_pixels_per_hard {
    return [real_change(band, group)]
  }

  var findings = group_runs(hard, options.merge_gap).map(core => real_change(band, core))
  findings.push(finding_of(band, group, :smoothing))  // It counts what the others leave.
  findings
}

fn real_change(band: Band, take group: Group) -> Finding {
  kind: Kind = if is_recolored(band, group.runs) { :color } else { :content }
  finding_of(band, group, kind)
}

fn finding_of(band: Band, take group: Group, kind: Kind) -> Finding {
  parts = band.positions(take group.runs)
  Finding { kind, area: group.area, offset: band.offset(), parts, is_notable: kind != :smoothing }
}
