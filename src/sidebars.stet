// A fixed sidebar or button only seems to have changed because the rest of its rows were pushed.
//
// Columns in which nothing differs needn't be one. A list's like icons land on each other, and so
// does its margin. So it takes something there that a push would have changed.
import ./band { Band }
import ./geometry { Offset, Rect }
import ./marks { Marks }
import ./regions { Finding }
import ./trades { background_near, is_background }

// What a column has, in the rows of both pictures where a band was or is.
type Column = differing | like_rows | sidebar

// Nothing in those columns is notable, so it's only reported if it has pixels in the extra rows.
pub fn around_sidebars(
  band: Band,
  findings: [Finding],
  marks: Marks,
  radius: Size,
) -> List<Finding> {
  claim every each in result {
    is_background(each, band, radius) or any was in findings { is_part_of(each, was) }
  }

  extra = extra_rows(band)
  columns = columns_of(band, extra, marks)
  var kept = List<Finding>(), backgrounds = List<Finding>()
  for finding in findings {
    own = [finding.area, finding.source()].flat_map(end => copy columns[end.x..end.right()])
    end = finding.area.overlap(extra)
    if own.has(:differing) {
      kept.push(finding)
    } else if finding.kind == :moved or end.is_empty() or not own.has(:sidebar) {
      kept.push(Finding { ..finding, is_notable: false })
    } else if is_bare(band, extra.overlap(end.grown(1))) {
      backgrounds.append(background_near(band, end, radius))
    } else {
      kept.push(Finding { ..finding, area: end, parts: [], is_notable: false })
    }
  }

  kept + backgrounds
}

// A move is left whole, and anything else may be cut down.
pub spec fn is_part_of(now: Finding, was: Finding) -> Bool {
  (now.kind, now.offset, now.push) == (was.kind, was.offset, was.push)
    and ((now.area == was.area and now.parts == was.parts)
      or (now.kind != :moved and now.parts.is_empty()))
}

// The part of a band that is, or was, in rows that only the taller picture has.
fn extra_rows(band: Band) -> Rect {
  top = min(band.before.height, band.after.height) + min(band.shift, 0)
  band.area.overlap(Rect.between(0, top, band.area.width, band.area.bottom()))
}

fn columns_of(band: Band, extra: Rect, marks: Marks) -> List<Column> {
  both_ends = band.area.hull(band.area.shifted(band.offset().reversed()))
  shared = both_ends.overlap(band.before.bounds()).overlap(band.after.bounds())
  List.filled_by(band.area.width, column => {
    if not Rect(column, shared.y, 1, shared.height).all_pixels((x, y) => marks[y][x] == :same) {
      return Column.differing
    }

    above_extra = Rect(column, band.area.y, 1, band.area.height - extra.height)
    if above_extra.all_pixels((x, y) => not band.has_changed(x, y)) { :like_rows } else { :sidebar }
  })
}

// Whether the taller picture has just one color in a part of its extra rows.
fn is_bare(band: Band, area: Rect) -> Bool {
  taller = band.lower_version()
  area.all_pixels((x, y) => {
    band.are_alike(band.color(taller, x, y), band.color(taller, area.x, area.y))
  })
}
