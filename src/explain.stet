// Proposes an explanation for each difference between two pictures.
import ./alignment { Stretch, align_rows, are_in_reach }
import ./comparison { Comparison }
import ./detours { straighten }
import ./geometry { Offset, Rect, is_in }
import ./grid { Grid }
import ./realign { realign }
import ./regions { Finding, are_sound }
import ./rules { has_pixel }
import ./shifts { explain_shifted }
import ./sidebars { around_sidebars }
import ./survey { Survey, findings_within }
import ./trades { traded_background }

pub fn explain(comparison: Comparison, max_row_shift: Size) -> List<Finding> {
  proved require comparison.is_marked()

  claim are_sound(result, comparison, max_row_shift)

  // If everything is explained where it is, `max_row_shift` makes no difference. If it isn't, a
  // real change is found with alignment off.
  spec found = findings_within(comparison.in_place(), comparison)
  spec is_explained = is_explained_in_place(comparison, found)
  claim if is_explained {
    result == strips(comparison.before, comparison.after, [comparison.in_place()]) + found
  }

  claim if not is_explained and max_row_shift == 0 {
    any finding in result { finding.is_real() and finding.has_content(comparison.marks) }
  }

  var survey = Survey(comparison, max_row_shift)
  stretches = pair_rows(edit survey)
  between = strips(comparison.before, comparison.after, stretches)
  within = within_stretches(stretches, edit survey)
  prove if max_row_shift == 0 {
    every y, row in comparison.marks {
      every mark in row {
        if y >= min(comparison.before.height, comparison.after.height) and mark == :content {
          any strip in between { strip.is_real() and strip.has_content(comparison.marks) }
        }
      }
    }
  }

  between + within
}

fn within_stretches(stretches: [Stretch], edit survey: Survey) -> List<Finding> {
  proved require are_in_reach(stretches, survey.max_row_shift)

  claim are_sound(result, survey.comparison, survey.max_row_shift)
  claim if has_only_top_rows(stretches) {
    result == findings_within(stretches[0], survey.comparison)
  }

  var findings = List<Finding>(), backgrounds = List<Finding>()
  for at, rows in stretches {
    invariant if has_only_top_rows(stretches) {
      backgrounds.is_empty()
        and if at == 0 {
          findings.is_empty()
        } else {
          findings == findings_within(stretches[0], survey.comparison)
        }
    }

    invariant are_sound(backgrounds, survey.comparison, survey.max_row_shift)

    if rows.height == 0 { continue }
    var within = survey.findings(rows)
    if rows.shift != 0 {
      band = survey.band(rows)
      radius = survey.comparison.options.search_radius
      for finding in within {
        if finding.kind == :moved { backgrounds.append(traded_background(band, finding, radius)) }
      }

      within = around_sidebars(band, explain_shifted(band, within), survey.comparison.marks, radius)
    }

    findings.append(within)
  }

  // These come last, so that they only count what no other move can.
  findings.append(backgrounds)
  findings
}

spec fn has_only_top_rows(stretches: [Stretch]) -> Bool {
  stretches.size > 0
    and stretches[0].shift == 0
    and every at, rows in stretches { (rows.height > 0) == (at == 0) }
}

pub spec fn is_explained_in_place(comparison: Comparison, found: [Finding]) -> Bool {
  (every finding in found { not finding.is_real() }) and every y, row in comparison.marks {
    y < min(comparison.before.height, comparison.after.height) or not row.has(:content)
  }
}

// Rows are only aligned if moves and smoothing can't explain every difference where it is.
fn pair_rows(edit survey: Survey) -> List<Stretch> {
  claim are_in_reach(result, survey.max_row_shift)
  spec given = (old survey).comparison
  spec in_place = given.in_place()
  claim if is_explained_in_place(given, findings_within(in_place, given)) {
    result == [in_place]
  } else {
    survey.max_row_shift > 0 or result == [in_place, survey.comparison.at_end()]
  }

  rows = survey.comparison.in_place()
  has_extra_rows = survey.comparison.marks[rows.height..].any(row => row.has(:content))
  if not has_extra_rows and survey.real_changes(rows).is_empty() { return [rows] }
  if survey.max_row_shift == 0 { return [rows, survey.comparison.at_end()] }

  var stretches = align_rows(survey.comparison, survey.max_row_shift)
  straighten(edit stretches, edit survey)
  realign(edit stretches, edit survey)
  stretches
}

// The rows between the stretches, and the columns that only the wider picture has.
fn strips(before: Grid, after: Grid, stretches: [Stretch]) -> List<Finding> {
  claim every finding in result { finding.holds_its_parts() }
  claim every strip in result {
    strip.kind is :inserted | :removed and strip.offset == Offset {} and strip.push == 0
  }

  claim if 1 <= stretches.size <= 2 and stretches[0].shift == 0 {
    every strip in result {
      strip.area.x >= min(before.width, after.width)
        or strip.area.y == stretches[0].top + stretches[0].height
    }
  }

  claim if stretches == [Stretch.in_place(before, after), Stretch.at_end(before, after)] {
    every y in stretches[0].height..max(before.height, after.height) {
      every x in 0..max(before.width, after.width) {
        if has_pixel(before, x, y) or has_pixel(after, x, y) {
          any strip in result { is_in(strip.parts, x, y) }
        }
      }
    }
  }

  var found = List<Finding>()
  for at in 1..stretches.size {
    (above, below) = (stretches[at - 1], stretches[at])
    (old_top, old_bottom) = (above.bottom() - above.shift, below.top - below.shift)
    found.push(Finding.whole(:inserted, Rect.between(0, above.bottom(), after.width, below.top)))
    found.push(Finding.whole(:removed, Rect.between(0, old_top, before.width, old_bottom)))
  }

  found.push(Finding.whole(:inserted, Rect.between(before.width, 0, after.width, after.height)))
  found.push(Finding.whole(:removed, Rect.between(after.width, 0, before.width, before.height)))
  found.filter(finding => not finding.area.is_empty())
}
