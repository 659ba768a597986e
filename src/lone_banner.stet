// Tries the simplest account of a picture whose height changed: one banner of just that height.
//
// Rows are aligned by their summaries, so a block that moved can draw the strip away from its place
// by a chance match. This finds that place from the pixels themselves.
import ./alignment { Stretch, are_in_reach }
import ./coverage { Coverage }
import ./geometry { Rect }
import ./grid { Grid }
import ./profiles { repeats }
import ./survey { Survey }

// Returns the stretches above and below the banner, if moves and smoothing explain all of both.
pub fn around_lone_banner(edit survey: Survey) -> List<Stretch>? {
  claim if result is some(found) { are_in_reach(found, survey.max_row_shift) }

  growth = survey.comparison.growth()
  if growth == 0 or growth.abs() > survey.max_row_shift { return none }

  in_place = survey.comparison.in_place()
  above = Stretch { ..in_place, height: explained_rows(in_place, survey) }
  taller = if growth > 0 { survey.comparison.after } else { survey.comparison.before }
  edges = [above.height, above.height + growth.abs()]
  if not edges.all(y => has_edge_above(taller, y, survey.comparison.tolerance)) { return none }

  below = Stretch {
    top: above.height + max(growth, 0),
    height: in_place.height - above.height,
    shift: growth,
  }

  stretches: List<Stretch> = [above, below]
  if stretches.all(rows => survey.real_changes(rows).is_empty()) { stretches } else { none }
}

// How many rows at the top have no differences but those of clean moves.
fn explained_rows(in_place: Stretch, survey: Survey) -> Int {
  area = survey.band(in_place).area
  var moved = Coverage(area)
  for move in survey.clean_moves(in_place) {
    for end in [move.from, move.to()] { moved.add(end) }
  }

  for row in 0..area.height {
    is_explained = Rect(0, row, area.width, 1)
      .all_pixels((x, y) => { survey.comparison.marks[y][x] != :content or moved.has(x, y) })

    if not is_explained { return row }
  }

  area.height
}

// A strip without edges could be anywhere among its like, and could as well be several.
fn has_edge_above(picture: Grid, y: Int, tolerance: u8) -> Bool {
  y == 0 or y == picture.height or not repeats(picture.rows[y], picture.rows[y - 1], tolerance)
}
