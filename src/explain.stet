// Proposes an explanation for each difference between two pictures.
import ./alignment { Stretch, align_rows, are_in_reach }
import ./detours { straighten }
import ./geometry { Offset, Rect }
import ./grid { Grid }
import ./marks { Marks }
import ./options { Options }
import ./realign { realign }
import ./regions { Finding, are_sound }
import ./shifts { explain_shifted }
import ./survey { Survey }
import ./trades { traded_background }

pub fn explain(before: Grid, after: Grid, marks: Marks, options: Options) -> List<Finding> {
  claim are_sound(result, before, after, options)

  var survey = Survey(before, after, marks, options)
  stretches = pair_rows(edit survey)
  var findings = strips(before, after, stretches), backgrounds = List<Finding>()
  for rows in stretches {
    invariant are_sound(findings, before, after, options)
    invariant are_sound(backgrounds, before, after, options)

    if rows.height == 0 { continue }
    var within = survey.findings(rows)
    if rows.shift != 0 {
      band = survey.band(rows)
      within = explain_shifted(band, within, marks)
      for finding in within {
        invariant are_sound(backgrounds, before, after, options)

        if finding.kind == :moved {
          backgrounds.append(traded_background(band, finding, options.search_radius))
        }
      }
    }

    prove are_sound(within, before, after, options)
    findings.append(within)
  }

  // These come last, so that they only count what no other move can.
  findings.append(backgrounds)
  findings
}

// Rows are only aligned if moves and smoothing can't explain every difference where it is.
fn pair_rows(edit survey: Survey) -> List<Stretch> {
  claim are_in_reach(result, survey.options.max_row_shift)
  claim if survey.options.max_row_shift == 0 {
    1 <= result.size <= 2
      and result[0]
        == Stretch { top: 0, height: min(survey.before.height, survey.after.height), shift: 0 }
  }

  (old_height, new_height) = (survey.before.height, survey.after.height)
  in_place = Stretch { top: 0, height: min(old_height, new_height), shift: 0 }
  has_extra_rows = survey.marks[in_place.height..].any(row => row.has(:content))
  if not has_extra_rows and survey.real_changes(in_place).is_empty() { return [in_place] }

  if survey.options.max_row_shift == 0 {
    return [in_place, Stretch { top: new_height, height: 0, shift: new_height - old_height }]
  }

  var stretches = align_rows(survey.before, survey.after, survey.marks, survey.options)
  straighten(edit stretches, edit survey)
  realign(edit stretches, edit survey)
  stretches
}

// The rows between the stretches, and the columns that only the wider picture has.
fn strips(before: Grid, after: Grid, stretches: [Stretch]) -> List<Finding> {
  claim every strip in result {
    strip.kind is :inserted | :removed and strip.offset == Offset {}
  }

  claim if 1 <= stretches.size <= 2 and stretches[0].shift == 0 {
    every strip in result {
      strip.area.x >= min(before.width, after.width)
        or strip.area.y == stretches[0].top + stretches[0].height
    }
  }

  var found = List<Finding>()
  for at in 1..stretches.size {
    (above, below) = (stretches[at - 1], stretches[at])
    (old_top, old_bottom) = (above.bottom() - above.shift, below.top - below.shift)
    found.push(Finding.whole(:inserted, Rect.between(0, above.bottom(), after.width, below.top)))
    found.push(Finding.whole(:removed, Rect.between(0, old_top, before.width, old_bottom)))
  }

  found.push(Finding.whole(:inserted, Rect.between(before.width, 0, after.width, after.height)))
  found.push(Finding.whole(:removed, Rect.between(after.width, 0, before.width, before.height)))
  found.filter(finding => not finding.area.is_empty())
}
