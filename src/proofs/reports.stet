// The lemmas of `compare`: what follows for a report, once each pane is known to be rightly judged.
import ../grid { Grid, as_shown }
import ../marks { Counts, Mark, tally, tally_is_zero_if_absent }
import ../options { Options, Pane }
import ../pane_rules {
  are_all_ignored, marks_each_difference, owner, pixels_in, settings, tally_in, tolerance_at,
  with_rest,
}
import ../panes { Share, is_right_region, is_rightly_judged }
import ../regions { Region, counted }
import ../verdicts { PaneReport }

pub proof fn classes_are_empty_if_all_is_ignored(
  marks: [List<Mark>],
  before: Grid,
  after: Grid,
  options: Options,
) {
  require marks_each_difference(marks, before, after, options)

  claim are_all_ignored(before, after, options)
    == (tally(marks, :smoothing) == 0
      and tally(marks, :moved) == 0
      and tally(marks, :color) == 0
      and tally(marks, :content) == 0)

  tally_is_zero_if_absent(marks, :smoothing)
  tally_is_zero_if_absent(marks, :moved)
  tally_is_zero_if_absent(marks, :color)
  tally_is_zero_if_absent(marks, :content)
}

pub proof fn shares_add_up(
  marks: [List<Mark>],
  shares: [Share],
  reports: [PaneReport],
  total: Counts,
  before: Grid,
  after: Grid,
  options: Options,
) {
  require is_rightly_judged(marks, shares, before, after, options)
  require reports.size == shares.size
    and every at, report in reports { report.counts == shares[at].counts }
  require total.differing == reports.sum(report => report.counts.differing)
  require every mark: Mark {
    pixels_in(total, mark) == reports.sum(report => pixels_in(report.counts, mark))
  }

  claim total.tallies(marks)
  claim total.differing
    == total.masked + total.smoothing + total.moved + total.color + total.content
  claim every mark: Mark {
    every report in reports {
      0 <= pixels_in(report.counts, mark) <= pixels_in(total, mark)
    }
  }

  claim every mark: Mark {
    pixels_in(total, mark) == 0 or any report in reports { pixels_in(report.counts, mark) > 0 }
  }

  panes = with_rest(options)
  prove every mark: Mark {
    mark == :same or pixels_in(total, mark) == tally(marks, mark)
  } by {
    panes_share_the_tally(marks, panes, mark)
    prove mark == :same
      or reports.sum(report => pixels_in(report.counts, mark))
        == range_list(0, panes.size).sum(at => tally_in(marks, panes, at, mark))
  }

  prove total.differing
    == total.masked + total.smoothing + total.moved + total.color + total.content
  prove marks.sum(row => row.count(mark => mark != :same))
    == tally(marks, :masked)
      + tally(marks, :smoothing)
      + tally(marks, :moved)
      + tally(marks, :color)
      + tally(marks, :content)
}

// Each position has one owner.
proof fn panes_share_the_tally(marks: [List<Mark>], panes: [Pane], wanted: Mark) {
  require panes.size > 0

  claim range_list(0, panes.size).sum(at => tally_in(marks, panes, at, wanted))
    == tally(marks, wanted)

  first_panes_share_the_tally(marks, panes, panes.size, wanted)
  prove every y, row in marks {
    range_list(0, row.size).count(x => owner(panes, x, y) < panes.size and row[x] == wanted)
      == row.count(mark => mark == wanted)
  }
}

proof fn first_panes_share_the_tally(marks: [List<Mark>], panes: [Pane], count: Int, wanted: Mark) {
  require count >= 0

  claim range_list(0, count).sum(at => tally_in(marks, panes, at, wanted))
    == range_list(0, marks.size).sum(y => {
      range_list(0, marks[y].size).count(x => owner(panes, x, y) < count and marks[y][x] == wanted)
    })

  decreases count

  if count > 0 {
    first_panes_share_the_tally(marks, panes, count - 1, wanted)
    prove every y, row in marks {
      range_list(0, row.size).count(x => owner(panes, x, y) < count and row[x] == wanted)
        == range_list(0, row.size).count(x => owner(panes, x, y) < count - 1 and row[x] == wanted)
          + range_list(0, row.size).count(x => owner(panes, x, y) == count - 1 and row[x] == wanted)
    }
  }
}

pub proof fn regions_add_up(reports: [PaneReport], regions: [Region], total: Counts) {
  require is_permutation(regions, reports.flat_map(report => report.regions))
  require every class: Mark {
    pixels_in(total, class) == reports.sum(report => pixels_in(report.counts, class))
      and (class is :same | :masked or every report in reports {
        counted(report.regions, class) == pixels_in(report.counts, class)
      })
  }

  claim every class: Mark {
    class is :same | :masked or counted(regions, class) == pixels_in(total, class)
  } by {
    listing_together_keeps_counts(reports, class)
  }
}

proof fn listing_together_keeps_counts(reports: [PaneReport], class: Mark) {
  claim counted(reports.flat_map(report => report.regions), class)
    == reports.sum(report => counted(report.regions, class))

  if reports.size > 0 {
    listing_together_keeps_counts(reports[..reports.size - 1], class)
  }
}

pub proof fn alphas_are_respected(
  marks: [List<Mark>],
  before: Grid,
  after: Grid,
  options: Options,
) {
  require marks_each_difference(marks, as_shown(before), as_shown(after), options)

  claim every y in 0..min(before.height, after.height) {
    every x in 0..min(before.width, after.width) {
      (was, now) = (Int(before.rows[y][x].alpha), Int(after.rows[y][x].alpha))
      if marks[y][x] == :same {
        (now - was).abs() <= tolerance_at(options, x, y)
      } else {
        was > 0 or now > 0
      }
    }
  }
}

pub proof fn each_share_is_right(
  shares: [Share],
  reports: [PaneReport],
  marks: [List<Mark>],
  before: Grid,
  after: Grid,
  options: Options,
) {
  require is_rightly_judged(marks, shares, before, after, options)
  require reports.size == shares.size and every at, report in reports {
    report.counts == shares[at].counts and report.regions == shares[at].regions
  }

  spec panes = with_rest(options)
  claim every at, report in reports {
    every region in report.regions {
      is_right_region(region, before, after, panes[at].area, settings(panes[at], options))
    }
  }

  claim every class: Mark {
    class is :same | :masked or every report in reports {
      counted(report.regions, class) == pixels_in(report.counts, class)
    }
  }

  claim every at, report in reports {
    settings(panes[at], options).smoothing_strength > 0 or report.counts.smoothing == 0
  } by {
    prove settings(panes[at], options).smoothing_strength > 0
      or counted(report.regions, :smoothing) == 0
  }
}
