// Takes out the strips that only a clean move paid for.
//
// A block that moves up or down is evidence for strips, which would count its pixels as content. So
// the rows are aligned a second time, as if such blocks matched where they are.
import ./alignment { Excuses, Stretch, align_rows, are_in_reach }
import ./comparison { Comparison }
import ./detours { changed_area, straighten }
import ./geometry { Offset, Rect }
import ./groups { pixel_count }
import ./leftovers { Leftovers }
import ./lone_banner { around_lone_banner }
import ./survey { Survey }

pub fn realign(edit stretches: List<Stretch>, edit survey: Survey) {
  proved require are_in_reach(stretches, survey.max_row_shift)
  claim are_in_reach(stretches, survey.max_row_shift)

  if not is_in_doubt(stretches, edit survey) { return }
  align_again(edit stretches, edit survey)

  trial = around_lone_banner(edit survey) else return
  if unexplained_area(trial, edit survey) < unexplained_area(stretches, edit survey) {
    stretches = trial
  }
}

// The second alignment is kept unless it leaves more unexplained, as it may if the blocks were
// truly pushed, and only happened to match where they are.
fn align_again(edit stretches: List<Stretch>, edit survey: Survey) {
  proved require are_in_reach(stretches, survey.max_row_shift)
  claim are_in_reach(stretches, survey.max_row_shift)

  excuses = excuses_for(stretches, edit survey) else return
  var trial = align_rows(survey.comparison, survey.max_row_shift, excuses)
  straighten(edit trial, edit survey)

  // A strip through a sprawling change makes its rectangles smaller, and explains nothing by that.
  // So an alignment that needs no strip is only charged for the pixels that changed.
  left = if trial is [rows] {
    survey.real_changes(rows).sum(change => pixel_count(change.parts))
  } else {
    unexplained_area(trial, edit survey)
  }

  if left <= unexplained_area(stretches, edit survey) { stretches = trial }
}

// Returns none if the alignment already leaves each block's rows alone.
fn excuses_for(stretches: [Stretch], edit survey: Survey) -> Excuses? {
  push = Offset { dy: survey.comparison.growth() }
  var excuses = Excuses {}, is_any_disturbed = false
  for rows in rows_to_search(stretches, edit survey) {
    for move in survey.clean_moves(rows) {
      extent = move.extent()
      is_any_disturbed =
        is_any_disturbed or not stretches.any(each => has_rows(each, extent, rows.shift))

      // The row below it is evidence too, since that's where the background returns.
      for y in extent.y..min(extent.bottom() + 1, rows.bottom()) {
        excuses.partners.get_or_insert(y - rows.shift, []).push_unique(y)
      }

      // A block that moved by just what the picture grew may have a blank strip at its top.
      if rows.shift == 0 and move.offset != push {
        for y in extent.y..extent.bottom() { excuses.held.add(y) }
      }
    }
  }

  if is_any_disturbed { excuses } else { none }
}

fn has_rows(stretch: Stretch, area: Rect, shift: Int) -> Bool {
  stretch.shift == shift and stretch.top <= area.y and area.bottom() <= stretch.bottom()
}

// Strips that only make up for the pictures' heights aren't in doubt, unless a change is near one,
// or is wide enough to be the true strip. This spares most pictures the search.
fn is_in_doubt(stretches: [Stretch], edit survey: Survey) -> Bool {
  if stretches.size == 1 { return false }
  if unpaired_rows(stretches, survey) > survey.comparison.growth().abs() { return true }

  reach = survey.comparison.options.search_radius
  for at, rows in stretches {
    for change in survey.findings(rows) {
      if change.kind == :smoothing { continue }
      if change.area.width * 2 > survey.comparison.after.width { return true }
      if at > 0 and change.area.y - rows.top <= reach { return true }
      if at < stretches.size - 1 and rows.bottom() - change.area.bottom() <= reach { return true }
    }
  }

  false
}

// Blocks are sought with the pictures' tops laid together, and with their bottoms. In a window of
// fixed height, the rows that a banner pushed are left out, since they show it to be a strip.
// Rows that are just as they were show nothing.
fn rows_to_search(stretches: [Stretch], edit survey: Survey) -> List<Stretch> {
  growth = survey.comparison.growth()
  in_place = survey.comparison.in_place()
  if growth != 0 {
    return [in_place, Stretch { ..in_place, top: max(growth, 0), shift: growth }]
  }

  changes = survey.real_changes(in_place)
  left = Leftovers(survey.band(in_place), changes)
  var parts = List<Stretch>(), top = 0
  for at in 1..stretches.size {
    (above, below) = (stretches[at - 1], stretches[at])
    if left.fill_strip(above, below) and not survey.is_unchanged(survey.band(below).area, 0) {
      parts.push(Stretch { top, height: above.bottom() - top, shift: 0 })
      top = below.bottom()
    }
  }

  parts.push(Stretch { top, height: in_place.height - top, shift: 0 })
  parts.filter(rows => rows.height > 0)
}

// The area of the strips and of the real changes.
fn unexplained_area(stretches: [Stretch], edit survey: Survey) -> Int {
  width = survey.band(survey.comparison.in_place()).area.width
  unpaired_rows(stretches, survey) * width + changed_area(stretches, edit survey)
}

fn unpaired_rows(stretches: [Stretch], survey: Survey) -> Int {
  Comparison { before, after, .. } = survey.comparison
  before.height + after.height - 2 * stretches.sum(rows => rows.height)
}
