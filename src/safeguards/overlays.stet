// What an earlier pane can see of a later one.
import ../comparison { Comparison }
import ../explain { explain }
import ../geometry { Offset, Rect }
import ../grid { Grid, cut }
import ../marks { mark_differences }
import ../options { Options }
import ../regions { Finding }
import ./twins { with_twins_traced }

// The part of a later pane that lies over the pictures, and the options that it's judged with.
pub data Overlay {
  area: Rect,
  options: Options,

  // Whether it has more outside the earlier pane's rectangle. It never has for the rest.
  reaches_outside: Bool,
}

// The later pane is examined afresh, and only where the two overlap. Its own report can't be used,
// since that may depend on pixels that are outside the earlier pane.
pub fn findings_in(overlay: Overlay, comparison: Comparison, is_aligned: Bool) -> List<Finding> {
  was = cut(comparison.before, overlay.area) else return []
  now = cut(comparison.after, overlay.area) else return []
  marks = mark_differences(was, now, overlay.options)
  max_row_shift = if is_aligned { reach(was, now) } else { 0 }
  own = Comparison(was, now, marks, overlay.options)

  // It isn't believed about a move that its own twins refute.
  findings = with_twins_traced(explain(own, max_row_shift), own)
  corner = Offset { dx: overlay.area.x, dy: overlay.area.y }
  findings.map(each => Finding {
    ..each,
    area: each.area.shifted(corner),
    parts: each.parts.map(part => part.shifted(corner)),
  })
}

// Any distance in a pane of up to 5,792 rows. In a taller one that would take gigabytes, so it's
// less, but always the change in height and the default shift together.
fn reach(was: Grid, now: Grid) -> Size {
  affordable = (1 << 25) / max(was.height, now.height)
  (now.height - was.height).abs() + max(affordable, Options {}.max_row_shift)
}
