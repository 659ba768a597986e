// Searches the ignored areas for a twin that made a move of its own.
import ../comparison { Comparison }
import ../search { nearest_offset }
import ./footprints { Footprint, has_mark }
import ./links { Links }

// Whether an end that's ignored has an ignored twin nearby in the other picture, which nothing else
// explains. The push can take those two out of each other's reach.
pub fn slipped_unseen(end: Footprint, comparison: Comparison, links: Links) -> Bool {
  Comparison { before, after, marks, options, .. } = comparison
  if end.runs.is_empty() or end.is_counted(marks) { return false }

  (own, other) = if end.version == :old { (before, after) } else { (after, before) }
  (band, first) = (comparison.pushed_band(0), end.runs[0])
  slip = nearest_offset(band, options.search_radius, away => {
    is_twin = end.runs.all(run => run.all_pixels((x, y) => {
      (far_x, far_y) = (x + away.dx, y + away.dy)
      other.bounds().has(far_x, far_y)
        and marks[far_y][far_x] != :content
        and band.are_alike(own.rows[y][x], other.rows[far_y][far_x])
    }))

    is_twin
      and has_mark(marks, end.runs.map(run => run.shifted(away)), :masked)
      and links.finding_at(end.version.other(), first.x + away.dx, first.y + away.dy) is none
  })

  slip is not none
}
